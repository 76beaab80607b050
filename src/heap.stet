// Spills a heap of sugar from a seed: steep pitches that are ready to slide, with shelves between
// them where the slides come to rest.
import math { tau }
import random { Rng }
import ./slope { Column, Row, Slope, allowed_step, cell_count, length, width }

// The grains that each row stands above the next. The game is sensitive to a pitch's: at 6 few
// slides reach a gate, and at 6.5 the first heat brings down nearly all that can fall.
const shelf_step = 2.0
const pitch_step = 6.25

// The height of each row, from the table's edge up. The lowest stretch is a pitch, so that slides
// reach the edge.
fn profile(edit rng: Rng, rows: Size) -> List<F64> {
  var heights = List<F64>(), height = 0.0
  while heights.size < rows {
    for (step, stretch) in [(pitch_step, rng.between(20, 28)), (shelf_step, rng.between(9, 14))] {
      for _ in 0..stretch {
        height += step
        heights.push(height)
      }
    }
  }

  heights
}

spec fn is_under_steepest_heap(piles: [Size]) -> Bool {
  every i, height in piles { height <= allowed_step * (length - i / width) }
}

pub fn spill(edit rng: Rng) -> Slope {
  heights = profile(edit rng, length)
  phase = rng.float() * tau
  var piles = List.filled(cell_count, Size(0))
  for row in reverse 0..length {
    invariant is_under_steepest_heap(piles)

    for column in 0..width {
      swell = 2.0 * (F64(column) / 3.5 + phase).sin() * (F64(row) / 9.0).sin()
      grit = 2.0 * rng.float() - 1.0
      wanted = (heights[length - 1 - row] + swell + grit).round()
      piles[row * width + column] = wanted.to_int_clamped(0, tallest_standing(piles, column, row))
    }
  }

  prove every height in piles { height <= allowed_step * length }
  Slope.new(piles)
}

// The tallest pile that can stand there without toppling onto the row below.
fn tallest_standing(piles: [Size], column: Column, row: Row) -> Int {
  require piles.size == cell_count

  if row == length - 1 { return allowed_step }
  below = (row + 1) * width
  neighbors = piles[below + max(column - 1, 0)..below + min(column + 2, width)]
  (neighbors.min() else panic("every cell has one below it")) + allowed_step
}

test "a heap is at rest until someone skis on it" (seed: u32) {
  var rng = random.new(seed)
  expect spill(edit rng).is_at_rest()
}

test "a seed always spills the same heap, and another seed doesn't" {
  var first = random.new(1), again = random.new(1), other = random.new(2)
  piles = spill(edit first).piles
  expect piles == spill(edit again).piles and piles != spill(edit other).piles
}
