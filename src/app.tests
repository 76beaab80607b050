// The player presses `c`, steers or does nothing.
type Press = coach | steer(Steer) | nothing

// Plays a tick of `app`, and then one of `twin`, which has no coach. Its player copies any turn
// with one key.
fn tick_both(edit app: App, edit twin: Race) {
  app.tick()
  (from, to) = (twin.player().run.skier.heading, app.race.player().run.skier.heading)
  if from != to {
    expect twin.ticks % 2 == 0  // That's 0.10 seconds between keys.
    twin.steer(Steer.all.first_where(key => from.after(key) == to) else panic("no key does that"))
  }

  twin.tick()
}

// Each heat starts with the coach. The presses then come over and over, 15 ticks apart.
test "the keys alone can give the same race as any coaching, in all three heats" (
  heap: u32,
  class: Class,
  presses: [Press; 7],
) {
  set_time_limit(120s)
  var app = App.new(heap, class), twin = Race.new(heap, class)
  for heat in 1..=3 {
    app.start_or_pause()
    app.toggle_coach()
    expect app.is_coach_steering()
    if heat > 1 { twin.start_next_heat() }

    while app.screen is :racing {
      match if twin.ticks % 15 == 0 { presses[twin.ticks / 15 % presses.size] } else { :nothing } {
        :coach => app.toggle_coach()
        :steer(key) => {
          app.steer(key)
          twin.steer(key)
        }
        :nothing => {}
      }

      tick_both(edit app, edit twin)
      expect app.race.entrants == twin.entrants
    }

    expect app.race.hill.slope.piles == twin.hill.slope.piles
  }
}
