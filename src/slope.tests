// A slope that falls by `step` grains in each row, down to the edge of the table.
pub fn ramp(step: Size) -> Slope {
  Slope.new(List.filled_by(cell_count, i => step * (length - i / width)))
}

fn lone_pile(cell: Cell, height: Size) -> Slope {
  Slope.new(List.filled_by(cell_count, i => if i == cell.index() { height } else { 0 }))
}

const middle = Cell { column: 14, row: 70 }

test "a pile stands at the allowed step, and topples at one grain more" {
  for cell in [middle, Cell { column: 0, row: 0 }, Cell { column: width - 1, row: length - 1 }] {
    var standing = lone_pile(cell, 8), falling = lone_pile(cell, 9)
    expect standing.slide() == [] and standing.piles == standing.spilled
    expect falling.slide() == [cell] and falling.height(cell) == 5
  }
}

test "a pile sheds to a neighbor that's 7 below it, and not to one that's 6 below" {
  var odd = lone_pile(middle, 11), even = lone_pile(middle, 10)
  _ = odd.slide()
  _ = even.slide()
  expect odd.height(middle) == 5 and odd.piles.count(height => height == 2) == 3
  expect even.height(middle) == 6 and even.piles.count(height => height == 2) == 2
}

test "a pile doesn't topple if a neighbor's fall has just propped it up" {
  // Two piles stand 9 above the hole between them, and the lower one topples first.
  (upper, lower) = (Cell { ..middle, row: 69 }, Cell { ..middle, row: 71 })
  var piles = List.filled(cell_count, Size(5))
  for (cell, height) in [(upper, 9), (middle, 0), (lower, 9)] { piles[cell.index()] = height }

  var slope = Slope.new(piles)
  expect slope.is_too_steep(upper)
  expect slope.slide() == [lower]
  expect [upper, middle, lower].map(cell => slope.height(cell)) == [9, 2, 7]
}

test "a tall pile sheds to all eight neighbors, and no further" {
  var slope = lone_pile(middle, 100)
  _ = slope.slide()
  expect slope.height(middle) == 84 and slope.piles.count(height => height == 2) == 8
}

test "grains that pass the last row are counted off the table, and walls keep the rest" {
  var at_edge = lone_pile(Cell { column: 5, row: length - 1 }, 9)
  var at_wall = lone_pile(Cell { column: 0, row: 0 }, 100)
  _ = at_edge.slide()
  _ = at_wall.slide()
  expect at_edge.off_table == 4 and at_edge.piles.sum() == 5
  expect at_wall.off_table == 0 and at_wall.piles.sum() == 100
}

test "a ski can't push more grains than the pile has" {
  var slope = lone_pile(middle, 3)
  beside = Cell { ..middle, column: 15 }
  slope.push(middle, beside, 5)
  expect slope.gain(middle) == -3 and slope.gain(beside) == 3
}

test "a push does nothing more on gentle ground, and starts a slide on steep ground" {
  var gentle = ramp(2), steep = ramp(7)
  beside = Cell { ..middle, column: 15 }
  gentle.push(middle, beside, 4)
  steep.push(middle, beside, 4)
  expect gentle.is_at_rest()

  // The front moves one row at a time, and widens as it goes.
  for rows in 0..5 {
    toppled = steep.slide()
    expect toppled.map(cell => cell.row).max() == middle.row + rows
    expect toppled.size > rows
  }
}

type Step = Int where 0 <= it <= allowed_step

test "a slide keeps its grains" (step: Step, pushes: [(Cell, Cell, u8); 3]) {
  var slope = ramp(step)
  for (from, onto, grains) in pushes { slope.push(from, onto, grains) }
  for _ in 0..5 {
    was_at_rest = slope.is_at_rest()
    expect slope.slide().is_empty() == was_at_rest
    expect slope.piles.sum() + slope.off_table == ramp(step).piles.sum()
  }
}
