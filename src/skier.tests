import ./slope { ramp }

// A skier who has gone straight down that slope for two seconds.
fn under_way(slope: Slope, is_carried: Bool = false) -> Skier {
  var skier = Skier.new(14)
  for _ in 0..40 { skier.glide(slope, is_carried) }
  skier
}

test "a turn pushes grains from behind the skier to the outside" {
  (steer, outside) = each((Steer.left, 15), (Steer.right, 13))
  var slope = ramp(5), skier = under_way(slope)
  (row, speed) = (skier.cell().row - 1, skier.speed)
  skier.turn(steer, edit slope)
  expect slope.gain(Cell { column: 14, row }) == -6
  expect slope.gain(Cell { column: outside, row }) == 6
  expect skier.speed < speed
}

test "a turn costs 5% of the speed, and a faster one pushes more grains" {
  (speed, kept, grains) = each((120, 120, 2), (300, 285, 5), (500, 475, 8))
  var slope = ramp(5), skier = Skier { ..under_way(slope), speed }
  skier.turn(:left, edit slope)
  expect skier.speed == kept
  expect slope.gain(Cell { column: 15, row: skier.cell().row - 1 }) == grains
}

test "a key that doesn't turn the skis moves no sugar and costs no speed" {
  var slope = ramp(5), skier = under_way(slope)
  skier.turn(:left, edit slope)
  skier.turn(:left, edit slope)
  before = (skier, slope.piles)
  skier.turn(:left, edit slope)
  expect skier.heading == :hard_left and (skier, slope.piles) == before

  skier.turn(:straighten, edit slope)
  expect skier.heading == :straight and slope.piles != before.1
}

test "steep ground is faster than gentle ground, and a slide is faster still" {
  expect under_way(ramp(2)).y < under_way(ramp(6)).y
  expect under_way(ramp(6), is_carried: true).y > under_way(ramp(6)).y * 3 / 2
  expect under_way(ramp(6), is_carried: true).is_riding() and not under_way(ramp(6)).is_riding()
}

test "a hard turn still crosses the slope on the fastest ride" {
  (across, down) = under_way(ramp(6), is_carried: true).stride(:hard_right)
  expect across * 10 >= down * 9
}

test "loose sugar slows a skier" {
  var slope = ramp(4)
  for row in 0..40 {
    slope.push(Cell { column: 13, row }, Cell { column: 14, row }, 3)
  }

  expect under_way(slope).y < under_way(ramp(4)).y
}

test "a skier slides along a wall, and can turn away from it" {
  (toward, away, wall) = each((Steer.left, Steer.right, 0), (Steer.right, Steer.left, width - 1))
  var slope = ramp(3), skier = Skier.new(14)
  for _ in 0..100 {
    skier.turn(toward, edit slope)
    skier.glide(slope, false)
  }

  expect skier.cell().column == wall
  for _ in 0..20 {
    skier.turn(away, edit slope)
    skier.glide(slope, false)
  }

  expect skier.cell().column != wall
}
