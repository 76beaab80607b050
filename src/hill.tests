import ./slope { width }

// A pitch that's ready to slide as far as row 30, with a gate on the shelf below it.
fn pitch_and_shelf() -> Hill {
  piles = List.filled_by(cell_count, i => Size(7 * max(30 - i / width, 0) + 5))
  Hill(Slope.new(piles), [
    Gate { row: 29, left: 12, right: 16 },
    Gate { row: 60, left: 5, right: 9 },
  ])
}

fn with_slide_at(cell: Cell) -> Hill {
  var hill = pitch_and_shelf()
  hill.slope.push(cell, Cell { ..cell, column: cell.column + 1 }, 4)
  hill
}

test "a slide carries a skier who is just ahead of it, and not one who is further off" {
  var hill = with_slide_at(Cell { column: 14, row: 10 })
  for _ in 0..4 { hill.slide() }  // Its front is now in row 13.
  expect hill.carries(Cell { column: 14, row: 14 })
  expect not hill.carries(Cell { column: 14, row: 16 })
  expect not hill.carries(Cell { column: 25, row: 13 })
  expect not hill.carries(Cell { column: 14, row: 4 })
}

test "it takes three moving cells to carry a skier, at the skis or up to two rows behind" {
  skier = Cell { column: 14, row: 40 }
  var hill = pitch_and_shelf()
  hill.marks[skier.index()] = :sliding
  hill.marks[Cell { column: 14, row: 39 }.index()] = :settling
  expect not hill.carries(skier)

  // An x is where a third one carries the skier. The two that are moving already are shown by o.
  places = [".....", ".xxx.", ".xox.", ".xox.", "....."]
  for down, line in places {
    for across, place in line.char_list() {
      var tried = copy hill
      tried.marks[Cell { column: 12 + across, row: 37 + down }.index()] = :sliding
      expect tried.carries(skier) == (place == 'x')
    }
  }
}

test "a slide comes to rest, and buries the gate at the foot of its pitch" {
  var hill = with_slide_at(Cell { column: 14, row: 10 })
  expect not hill.is_still()
  while not hill.is_still() { hill.slide() }
  expect hill.gates.map(gate => gate.is_buried) == [true, false]
}

test "a turn that fills a gate buries it at once" {
  var slope = Slope.new(List.filled(cell_count, Size(20))), skier = Skier.new(11)
  for column in 12..=16 {
    slope.push(
      Cell { column, row: 100 },
      Cell { column, row: 20 },
      if column == 12 { 2 } else { 3 },
    )
  }

  var hill = Hill(slope, [Gate { row: 20, left: 12, right: 16 }])
  while skier.cell().row < 21 { hill.glide(edit skier) }
  expect not hill.gates[0].is_buried  // It's one grain short.

  hill.turn(edit skier, :left)
  expect hill.gates[0].depth(hill.slope) == 3 and hill.gates[0].is_buried
}

test "gliding over loose heaps and ruts moves no grain" {
  var hill = pitch_and_shelf(), skier = Skier.new(14)
  for row in 0..40 {
    (here, beside) = (Cell { column: 14, row }, Cell { column: 15, row })
    if row % 2 == 0 { hill.slope.push(beside, here, 5) } else { hill.slope.push(here, beside, 5) }
  }

  disturbed = hill.slope.piles
  while skier.cell().row < 40 { hill.glide(edit skier) }
  expect hill.slope.piles == disturbed
}

test "a track stays until a slide wipes it out" {
  var hill = pitch_and_shelf(), skier = Skier.new(14)
  while skier.cell().row < 12 { hill.glide(edit skier) }
  hill.slide()
  behind = Cell { column: 14, row: 11 }
  expect hill.mark(behind) == :track(:straight)

  hill.turn(edit skier, :left)
  while not hill.is_still() { hill.slide() }
  expect hill.mark(behind) == :bare
}
