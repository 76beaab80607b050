type Zigzagger {}

Zigzagger is Player {
  fn keys(self) -> List<Steer> { [:left, :right, :right, :left] }
}

test "a heat ends though the player never stops turning" with Player = Zigzagger {} {
  var app = App.new(3)
  app.start_race()
  play_heat(edit app)
  expect app.race.entrants.all(entrant => entrant.run.verdicts.size == app.race.hill.gates.size)
}
