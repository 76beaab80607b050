// Whole races for the tests to enter in a book.
import ./race { Class, Race }
import ./skier { Steer }

// The dodges turn that way when the player's clock shows 1.00 in heat 3, and straighten at 1.50.
// On heap 3 in Tablespoon, the totals are 98.18, 98.05 and 99.97.
pub type Line = no_steering | left_dodge | right_dodge

// The turn to make before the next tick.
pub fn Line.turn(self, race: Race) -> Steer? {
  if self is :no_steering or race.heat < 3 { return none }
  match race.player().run.time {
    100 => if self is :left_dodge { :left } else { :right }
    150 => :straighten
    else => none
  }
}

pub fn skied(line: Line, heap: u32 = 3, class: Class = :tablespoon) -> Race {
  var race = Race.new(heap, class)
  while not race.is_over() {
    if race.is_heat_over() { race.start_next_heat() }
    if line.turn(race) is some(steer) { race.steer(steer) }
    race.tick()
  }

  race
}
