// All that the heats share: the sugar, the gates, and the marks that skis and slides have left.
import random { Rng }
import ./gates { Gate, is_course, is_covered }
import ./heap
import ./skier { Heading, Skier, Steer, has_sprayed }
import ./slope { Cell, Slope, cell_count, energy, has_only_toppled, stands_too_high }

// A cell that has just toppled is `sliding`, and after one more step it's `settling`.
pub type Mark = bare | track(Heading) | sliding | settling

// A slide carries a skier once this many of the nine cells at and behind the skis are moving.
const cells_to_carry = 3

type Marks = List<Mark> where it.size == cell_count

pub type Hill { pub readonly slope: Slope, pub readonly gates: List<Gate>, marks: Marks }
  claim is_course(@gates)
  claim every method {
    @slope.spilled == old @slope.spilled and @gates.size == old @gates.size
  }

  // **Nothing is smoothed over.** Only a turn or a toppling pile moves a grain.
  claim every method except [turn] { has_only_toppled(old @slope, @slope) }

  // Loose sugar only covers a track. Nothing wipes one out unless its own pile is too steep.
  claim every method {
    every cell: Cell {
      if (old self).mark(cell) is :track(_) and @mark(cell) is not :track(_) {
        stands_too_high((old @slope).piles, cell)
      }
    }
  }

  // No gate moves or comes back up, and one is buried just when sugar has really piled up in it.
  claim every gate in @gates { gate.is_buried or not is_covered(gate, @slope) }
  claim every method { are_buried_by(@slope, old @gates, @gates) }

spec fn are_buried_by(slope: Slope, before: [Gate], after: [Gate]) -> Bool {
  after.size == before.size and every i, gate in before {
    after[i] == Gate { ..gate, is_buried: gate.is_buried or is_covered(gate, slope) }
  }
}

// This has to follow anything that moves a grain.
fn bury_covered(edit gates: List<Gate>, slope: Slope) {
  claim are_buried_by(slope, old gates, gates)
  claim every gate in gates { gate.is_buried or not is_covered(gate, slope) }

  for edit gate in gates { gate.bury_if_covered(slope) }
}

pub fn Hill.new(slope: Slope, take gates: List<Gate>) -> Hill {
  proved require is_course(gates)

  bury_covered(edit gates, slope)
  Hill { slope, gates, marks: List.filled(cell_count, Mark.bare) }
}

pub fn Hill.spill(edit rng: Rng) -> Hill { Hill(heap.spill(edit rng), gates.plant(edit rng)) }

pub fn Hill.mark(self, cell: Cell) -> Mark { @marks[cell.index()] }

pub fn Mark.is_moving(self) -> Bool { self is :sliding | :settling }

pub fn Hill.is_still(self) -> Bool {
  claim if result { @slope.is_at_rest() }

  not @marks.any(mark => mark.is_moving()) and @slope.is_at_rest()
}

// No more steps than this are left until the hill is still. The marks outlast the sugar by two.
pub spec fn Hill.unrest(self) -> Int {
  claim result >= 0

  3 * energy(@slope.piles) + steps_to_fade(@marks)
}

spec fn steps_to_fade(marks: [Mark]) -> Int {
  if marks.has(:sliding) { 2 } else if marks.has(:settling) { 1 } else { 0 }
}

// Moves the slides on by one cell. They wipe out tracks, and bury the gates that they cover.
pub fn Hill.slide(edit self) {
  claim if old @slope.is_at_rest() { identical(@slope, old @slope) }

  // **Every slide comes to rest,** and stays there.
  claim if (old self).is_still() { @is_still() } else { @unrest() < (old self).unrest() }
  claim @unrest() <= (old self).unrest()

  for edit mark in @marks {
    if mark.is_moving() {
      mark = if mark is :sliding { :settling } else { :bare }
    }
  }

  for cell in @slope.slide() { @marks[cell.index()] = :sliding }
  bury_covered(edit @gates, @slope)
}

fn Hill.carries(self, skier: Cell) -> Bool {
  var moving = 0
  for row in skier.row - 2..=skier.row {
    for column in skier.column - 1..=skier.column + 1 {
      if Cell.at(column, row) is some(cell) and @mark(cell).is_moving() { moving += 1 }
    }
  }

  moving >= cells_to_carry
}

pub fn Hill.turn(edit self, edit skier: Skier, steer: Steer) {
  claim if skier.heading == (old skier).heading { identical(self, old self) }
  claim has_sprayed(old skier, skier.heading, old @slope, @slope)

  skier.turn(steer, edit @slope)
  bury_covered(edit @gates, @slope)
}

// Moves a skier for one tick, leaving a track in each row.
pub fn Hill.glide(edit self, edit skier: Skier) {
  require skier.cell().row < gates.finish_row
  claim identical(@slope, old @slope) and @gates == old @gates

  from = skier.cell()
  skier.glide(@slope, @carries(from))
  if skier.cell().row > from.row and not @mark(from).is_moving() {
    @marks[from.index()] = :track(skier.heading)
  }
}
