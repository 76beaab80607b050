// The proof that every heat ends. The game doesn't call this, since view.stet is driven by the
// terminal.
//
// This steers and ticks as the game does. The game also calls the coach and pauses, which this
// leaves out. App claims that neither changes the race, and the proof holds from any point in a
// heat, whether or not the coach has the skis.
import ./app { App }
import ./race
import ./skier { Steer }

// The proof holds for any answers, so the player may press any number of keys before each tick.
pub port Player {
  keys() -> List<Steer>
}

// Plays a heat, from any point in it.
pub fn play_heat(edit app: App) {
  require app.screen is :racing

  // **Every heat ends.**
  claim terminates
  claim never panics except [race.out_of_ticks]
  claim app.screen is :heat_results | :final_results and app.race.is_heat_over()

  loop {
    decreases (app.race.way_to_go(), app.race.hill.unrest())

    spec before = app.race
    for key in Player.keys() {
      invariant app.screen is :racing and app.race.way_to_go() == before.way_to_go()
      invariant if before.way_to_go() == 0 { identical(app.race.hill, before.hill) }

      app.steer(key)
    }

    app.tick()
    if app.screen is not :racing { return }
  }
}
