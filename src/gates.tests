import ./slope { cell_count }

const gate = Gate { row: 20, left: 10, right: 14 }

test "a skier passes between the toothpicks or against one, and misses outside them" {
  expect [9, 10, 12, 14, 15].map(column => gate.judge(column))
    == [:missed, :passed, :passed, :passed, :missed]
}

test "nobody misses a buried gate" (column: Column) {
  expect Gate { ..gate, is_buried: true }.judge(column) == :buried
}

test "a gate is buried by enough sugar, and stays buried when that has gone" {
  var slope = Slope.new(List.filled(cell_count, Size(50))), planted = gate
  (away, inside) = (Cell { column: 0, row: 0 }, Cell { column: 11, row: 20 })
  slope.push(away, inside, 5 * burial_depth - 1)
  planted.bury_if_covered(slope)
  expect not planted.is_buried

  slope.push(away, inside, 1)
  planted.bury_if_covered(slope)
  expect planted.is_buried

  slope.push(inside, away, 5 * burial_depth)
  planted.bury_if_covered(slope)
  expect planted.is_buried and planted.depth(slope) == 0
}

test "gates zigzag down to the finish, each within reach of the last" (seed: u32) {
  var rng = random.new(seed)
  gates = plant(edit rng)
  expect gates.size >= 11 and gates.all(next => next.row < finish_row and not next.is_buried)
  for i in 1..gates.size {
    sideways = (gates[i].left - gates[i - 1].left).abs()
    expect 4 <= sideways <= gates[i].row - gates[i - 1].row + 1
  }
}
