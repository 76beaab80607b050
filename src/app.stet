// The state of the interface, and what the player can do to it.
import ./race { Race }
import ./skier { Steer }

// The race only moves while the screen is `racing`.
pub type Screen = title | racing | paused | results

pub type App {
  pub readonly seed: u32,
  pub readonly race: Race,
  pub readonly screen: Screen = :title,
}

pub fn App.new(seed: u32) -> App { App { seed, race: Race.new(seed) } }

// Starts, pauses or resumes a heat. It leaves the final results up.
pub fn App.start_or_pause(edit self) {
  // Getting from one heat to the next moves no grain and no gate.
  claim identical(@race.hill, old @race.hill)

  match @screen {
    :title | :paused => @screen = :racing
    :racing => @screen = :paused
    :results => if not @race.is_over() {
      @race.start_next_heat()
      @screen = :racing
    }
  }
}

pub fn App.pause(edit self) {
  if @screen is :racing { @screen = :paused }
}

pub fn App.steer(edit self, steer: Steer) {
  if @screen is :racing { @race.steer(steer) }
}

pub fn App.tick(edit self) {
  if @screen is not :racing { return }
  @race.tick()
  if @race.is_heat_over() { @screen = :results }
}

// The row of the hill to keep in view.
pub fn App.focus(self) -> Int { @race.player().run.skier.cell().row }
