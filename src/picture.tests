fn whole_hill(race: Race) -> Text { draw(race, 0, length + floor_rows - first_row).text() }

test "the start shows the bowl, the skiers and the first gate" {
  text = draw(Race.new(1), 1, 22).text()
  expect text.contains("S U G A R") and text.contains("┃╌╌╌╌╌╌╌╌┃")
  expect ["|P|", "|@|", "|C|", "|M|"].all(skier => text.contains(skier))
  expect text.lines()[4].contains("3")  // The countdown.
}

test "the view follows its row, and stops at each end of the hill" {
  expect [1, 50, 149].map(focus => top_row(focus, 21)) == [-2, 43, 132]
  expect top_row(50, 500) == -2
}

test "a heat shows slides, and leaves tracks, verdicts and buried gates" {
  var race = Race.new(3), saw_slide = false
  while not race.is_heat_over() {
    race.tick()
    if race.player().run.skier.is_riding() {
      saw_slide =
        saw_slide or draw(race, race.player().run.skier.cell().row, 22).text().contains("▒▒")
    }
  }

  expect saw_slide and whole_hill(race).contains("||")
  expect whole_hill(race).count("+2s") == race.player().run.score().misses
  expect whole_hill(race).contains("{race.hill.slope.off_table.with_commas()} grains on the floor")

  race.start_next_heat()
  buried = race.hill.gates.count(gate => gate.is_buried)
  expect buried > 0 and whole_hill(race).count("buried") == buried
}
