// The toothpick gates: where they stand, when they're buried, and who has missed one.
import random { Rng }
import ./skier { start_row }
import ./slope { Cell, Column, Row, Slope, length, width }

pub const finish_row = length - 6

// A gate is buried once the sugar between its toothpicks has risen this many grains, on average.
pub const burial_depth = 3

const gate_cells = 5
const first_gate_row = 14
const last_gate_row = finish_row - 6

// The toothpicks stand in the columns `left` and `right`.
pub data Gate { row: Row, left: Column, right: Column, is_buried: Bool = false } where left < right

pub type Verdict = passed | missed | buried

// The gates are in order between the start and the finish, and no two share a row.
pub spec fn is_course(gates: [Gate]) -> Bool {
  every i, gate in gates {
    start_row < gate.row <= finish_row and every earlier in 0..i { gates[earlier].row < gate.row }
  }
}

// Plants gates from the top down, on alternate sides of the middle.
pub fn plant(edit rng: Rng) -> List<Gate> {
  claim is_course(result)

  var gates = List<Gate>(), row = first_gate_row, side = if rng.chance(0.5) { 1 } else { -1 }
  while row <= last_gate_row {
    left = (width - gate_cells) / 2 + side * rng.between(2, 5)
    gates.push(Gate { row, left, right: left + gate_cells - 1 })
    row += rng.between(9, 12)
    side = -side
  }

  gates
}

// The rule for burial: from one toothpick to the other, the sugar has risen 3 grains on average.
pub spec fn is_covered(gate: Gate, slope: Slope) -> Bool {
  risen(slope, gate.row, gate.left, gate.right + 1) >= 3 * (gate.right + 1 - gate.left)
}

spec fn risen(slope: Slope, row: Row, from: Int, to: Int) -> Int {
  range_list(from, to).sum(column => {
    (slope.piles.get(row * width + column) else 0)
      - (slope.spilled.get(row * width + column) else 0)
  })
}

// How far the sugar has risen in the gate, in whole grains.
pub fn Gate.depth(self, slope: Slope) -> Int {
  claim (result >= burial_depth) == is_covered(self, slope)

  var gain = 0
  for column in @left..=@right { gain += slope.gain(Cell { column, row: @row }) }
  gain.floor_div(@right - @left + 1)
}

// A gate stays buried even if the sugar moves on, so that it can't reappear in front of a skier.
pub fn Gate.bury_if_covered(edit self, slope: Slope) {
  claim self == Gate { ..old self, is_buried: old @is_buried or is_covered(old self, slope) }

  if @depth(slope) >= burial_depth { @is_buried = true }
}

// Judges a skier who reaches the gate's row in that column. Brushing a toothpick counts as a pass.
pub fn Gate.judge(self, column: Column) -> Verdict {
  claim (result is :missed) == (not @is_buried and (column < @left or column > @right))
  claim (result is :buried) == @is_buried

  if @is_buried { return :buried }
  if @left <= column <= @right { :passed } else { :missed }
}
