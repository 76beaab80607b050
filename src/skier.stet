// How one skier turns and moves. Distances are in thousandths of a cell, and speeds are in those
// for each tick.
import ./slope { Cell, Column, Slope, length, width }

pub const cell_units = 1000
pub const start_row = 1

// `across` and `down` are the hundredths of the skier's speed that go each way, and `carried` is
// the hundredths of a ride that the skis take. A hard turn digs in, so that a skier can leave a
// slide and still make a gate.
pub table Heading | across: Int | down: Int | carried: Int {
  hard_left       | -78         | 66        | 35
  left            | -45         | 90        | 90
  straight        | 0           | 100       | 100
  right           | 45          | 90        | 90
  hard_right      | 78          | 66        | 35
}

pub type Steer = left | right | straighten

pub fn Heading.after(self, steer: Steer) -> Heading {
  match steer {
    :left => Heading.all.get(Int(self) - 1) else self
    :right => Heading.all.get(Int(self) + 1) else self
    :straighten => :straight
  }
}

const min_speed = 120
const max_speed = 520
const max_ride = 220

// The speed that a skier settles to is this much, plus some for each grain of drop under the skis,
// and less some for each grain of loose sugar that has piled up there.
const level_speed = 250
const speed_per_drop = 26
const drag_per_loose_grain = 22

// In each tick, the gap between a skier's speed and that one shrinks by one part in this many.
const inertia = 8

const ride_gained_per_tick = 45
const ride_lost_per_tick = 20

const percent_kept_in_turn = 95
const speed_per_sprayed_grain = 60

pub type Speed = Int where min_speed <= it <= max_speed
type Ride = Int where 0 <= it <= max_ride
type X = Int where 0 <= it < width * cell_units
type Y = Int where 0 <= it < length * cell_units

pub type Skier {
  pub readonly x: X,
  pub readonly y: Y = start_row * cell_units,
  pub readonly heading: Heading = :straight,
  pub readonly speed: Speed = min_speed,
  // What a slide adds, straight down the slope.
  pub readonly ride: Ride = 0,
}

pub fn Skier.new(column: Column) -> Skier { Skier { x: column * cell_units + cell_units / 2 } }

pub fn Skier.cell(self) -> Cell { Cell { column: @x / cell_units, row: @y / cell_units } }

pub fn Skier.is_riding(self) -> Bool { @ride >= max_ride / 3 }

// How far the skier would go in a tick with that heading, across the slope and down it.
pub fn Skier.stride(self, heading: Heading) -> (Int, Int) {
  (@speed * heading.across / 100, (@speed * heading.down + @ride * heading.carried) / 100)
}

// What a turn to `heading` does to the sugar. Grains go from the pile behind the skis to the next
// one on the outside of the turn, unless that's a wall, and no others move.
pub spec fn has_sprayed(skier: Skier, heading: Heading, before: Slope, after: Slope) -> Bool {
  here = skier.cell()
  outside = if heading.across < skier.heading.across { here.column + 1 } else { here.column - 1 }
  if heading != skier.heading
      and Cell.at(here.column, here.row - 1) is some(tails)
      and Cell.at(outside, here.row - 1) is some(beside) {
    grains = min(skier.speed / speed_per_sprayed_grain, before.height(tails))
    after.height(tails) == before.height(tails) - grains
      and after.height(beside) == before.height(beside) + grains
      and every cell: Cell {
        cell == tails or cell == beside or after.height(cell) == before.height(cell)
      }
  } else {
    identical(after, before)
  }
}

// A turn costs a little speed, and the tails of the skis push grains to the outside of it.
pub fn Skier.turn(edit self, steer: Steer, edit slope: Slope) {
  claim @y == old @y and slope.spilled == (old slope).spilled

  // A key that doesn't turn the skis does nothing, and one that does pushes sugar sideways.
  claim @heading == (old @heading).after(steer)
  claim if @heading == old @heading { self == old self and identical(slope, old slope) }
  claim slope.off_table == (old slope).off_table
  claim has_sprayed(old self, @heading, old slope, slope)

  heading = @heading.after(steer)
  if heading == @heading { return }

  here = @cell()
  outside = (@heading.across - heading.across).sign()
  if Cell.at(here.column, here.row - 1) is some(tails)
      and Cell.at(here.column + outside, here.row - 1) is some(beside) {
    slope.push(tails, beside, @speed / speed_per_sprayed_grain)
  }

  @heading = heading
  @speed = max(@speed * percent_kept_in_turn / 100, min_speed)
}

fn Skier.settled_speed(self, slope: Slope) -> Speed {
  here = @cell()
  pull = speed_per_drop * slope.drop(here, 0, 1)
  drag = drag_per_loose_grain * max(slope.gain(here), 0)
  (level_speed + pull - drag).clamp(min_speed, max_speed)
}

// Moves for one tick. A ride builds up quickly while a slide is behind the skier, and fades after.
pub fn Skier.glide(edit self, slope: Slope, is_carried: Bool) {
  require @cell().row < length - 1

  // **No skier gets stuck,** and none jumps a row, where a gate might be.
  claim old @y < @y < old @y + cell_units

  @speed += (@settled_speed(slope) - @speed) / inertia
  @ride = if is_carried {
    min(@ride + ride_gained_per_tick, max_ride)
  } else {
    max(@ride - ride_lost_per_tick, 0)
  }

  (across, down) = @stride(@heading)
  @x = (@x + across).clamp(0, width * cell_units - 1)  // The walls.
  @y += down
}
