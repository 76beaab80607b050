import ./gates { Gate }
import ./slope { Slope, cell_count }

fn level_hill(gates: List<Gate>) -> Hill {
  Hill(Slope.new(List.filled(cell_count, Size(5))), gates)
}

test "a run straight down is timed, and pays for the gates that stand to one side" {
  var hill = level_hill([
    Gate { row: 10, left: 12, right: 16 },
    Gate { row: 20, left: 2, right: 6 },
    Gate { row: 30, left: 2, right: 6, is_buried: true },
    Gate { row: 31, left: 15, right: 19 },
  ])
  var run = Run.new(14, 0), ticks = 0
  while not run.is_finished() {
    run.tick(edit hill)
    ticks += 1
  }

  expect run.verdicts == [:passed, :missed, :buried, :missed]
  expect 5 * (ticks - 1) < run.time <= 5 * ticks
  expect run.score().with_penalties() == run.time + 400
}

test "nothing moves before the start or after the finish" {
  var hill = level_hill([]), run = Run.new(14, 3)
  run.steer(:left, edit hill)
  for _ in 0..3 { run.tick(edit hill) }
  expect run == Run.new(14, 0)

  while not run.is_finished() { run.tick(edit hill) }
  finished = run
  run.steer(:left, edit hill)
  run.tick(edit hill)
  expect run == finished and hill.slope.piles == hill.slope.spilled
}

test "a finish is timed to the hundredth, between two ticks" {
  var hill = level_hill([]), run = Run.new(14, 0), ticks = 0, from = 0
  while not run.is_finished() {
    from = run.skier.y
    run.tick(edit hill)
    ticks += 1
  }

  // The line is 158 into a stride of 243, which is 3.25 of that tick's 5 hundredths.
  expect (finish_row * cell_units - from, run.skier.y - from) == (158, 243)
  expect run.time == 5 * (ticks - 1) + 4
}
