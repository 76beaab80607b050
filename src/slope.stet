// The sugar: a grid of piles, and the only two ways that a grain moves. A ski pushes it, or its
// pile topples. Walls hold the top and the sides, and the last row is at the edge of the table.

pub const width = 28
pub const length = 150
pub const cell_count = width * length

// A pile is too steep once it stands more than this many grains above a neighbor.
pub const allowed_step = 8

// Moving sugar runs on gentler ground than it takes to start it, which is what makes a slide fan
// out. A pile that topples sheds `shed_grains` to each neighbor that's more than this far below it.
const running_step = 6
const shed_grains = 2

// The most that a Size can count.
const max_grains = 1 << 56

pub type Column = Int where 0 <= it < width
pub type Row = Int where 0 <= it < length

// Row 0 is the top of the heap.
pub data Cell { column: Column, row: Row }

pub fn Cell.at(column: Int, row: Int) -> Cell? {
  Cell { column: try Column.of(column), row: try Row.of(row) }
}

// The cell's place in a list that has one item for each cell, row by row.
pub fn Cell.index(self) -> Size { @row * width + @column }

// The eight neighbors, as (columns across, rows down). The lower ones are fed first.
const directions = [(0, 1), (-1, 1), (1, 1), (-1, 0), (1, 0), (0, -1), (-1, -1), (1, -1)]

// One push by a ski or one pile's fall, with the piles as they were just before it.
spec data Move { cause: Cause, before: List<Size> }
type Cause = pushed(from: Cell, onto: Cell) | toppled(Cell)

pub type Slope {
  pub readonly piles: List<Size>,
  // The piles as they were before anyone skied on them.
  pub readonly spilled: List<Size>,
  pub readonly off_table: Size = 0,
  // Every move since the spill. Only proofs read this, so the game doesn't store it.
  history: ProofOnly<List<Move>> = proof_only([]),
}
  claim @piles.size == cell_count and @spilled.size == cell_count
  claim @spilled.sum() <= max_grains

  // **No grain is lost or made.**
  claim @piles.sum() + @off_table == @spilled.sum()
  claim every method { @spilled == old @spilled }

  // **Nothing is smoothed over.** Any code that changes a pile has to account for it by a move.
  claim leads_to(@spilled, @history, @piles)

  // **A pile topples only when it's too steep.** `shed` is a part of toppling, and main.stet limits
  // who calls it.
  claim every method except [push, shed] { has_only_toppled(old self, self) }
  claim every method except [push] { @pushes() == (old self).pushes() }

// The spec's rule for toppling. The floor beyond the table's edge counts as a neighbor of height 0.
pub spec fn stands_too_high(piles: [Size], cell: Cell) -> Bool {
  height = piles[cell.row * width + cell.column]
  cell.row == length - 1 and height > allowed_step or any across in -1..=1 {
    any down in -1..=1 {
      0 <= cell.column + across < width
        and 0 <= cell.row + down < length
        and height - piles[(cell.row + down) * width + cell.column + across] > allowed_step
    }
  }
}

// Grains have left only the piles that stood too high.
pub spec fn has_only_toppled(before: Slope, after: Slope) -> Bool {
  every cell: Cell {
    if after.height(cell) < before.height(cell) { stands_too_high(before.piles, cell) }
  }
}

spec fn touches(cell: Cell, other: Cell) -> Bool {
  -1 <= cell.column - other.column <= 1 and -1 <= cell.row - other.row <= 1
}

// A push changes only its two piles. A fall takes grains only from a pile that stood too high, and
// gives them only to its neighbors.
spec fn Move.explains(self, after: [Size]) -> Bool {
  @before.size == cell_count and after.size == cell_count and match @cause {
    :pushed(from, onto) => every cell: Cell {
      cell == from or cell == onto or after[cell.index()] == @before[cell.index()]
    }
    :toppled(source) => stands_too_high(@before, source) and every cell: Cell {
      (cell == source or after[cell.index()] >= @before[cell.index()])
        and (touches(source, cell) or after[cell.index()] == @before[cell.index()])
    }
  }
}

// These moves, and nothing between them, have turned the spilled heap into `piles`.
spec fn leads_to(spilled: [Size], moves: [Move], piles: [Size]) -> Bool {
  last = moves.last() else return piles == spilled
  last.explains(piles) and leads_to(spilled, moves[..moves.size - 1], last.before)
}

// How many of the moves so far have been pushes.
pub spec fn Slope.pushes(self) -> Int { @history.count(move => move.cause is :pushed(_, _)) }

pub spec fn energy(piles: [Size]) -> Int {
  claim result >= 0

  piles.sum(height => height * height)
}

pub fn Slope.new(piles: List<Size>) -> Slope {
  require piles.size == cell_count
  proved require piles.sum() <= max_grains
  claim result.piles == piles and result.off_table == 0

  Slope { piles, spilled: piles }
}

pub fn Slope.height(self, cell: Cell) -> Size {
  claim result == @piles[cell.row * width + cell.column]

  @piles[cell.index()]
}

// The grains that are still on the slope.
pub fn Slope.grains(self) -> Size {
  claim result + @off_table == @spilled.sum()

  var total = 0
  for height in @piles { total += height }
  total
}

// How many grains deeper the sugar is than when it was spilled. It's negative in a rut.
pub fn Slope.gain(self, cell: Cell) -> Int { @piles[cell.index()] - @spilled[cell.index()] }

// How far the pile stands above its neighbor in that direction. Nothing falls toward a wall.
pub fn Slope.drop(self, cell: Cell, across: Int, down: Int) -> Int {
  require -1 <= across <= 1 and -1 <= down <= 1

  if cell.row + down == length { return @height(cell) }
  neighbor = Cell.at(cell.column + across, cell.row + down) else return 0
  @height(cell) - @height(neighbor)
}

pub fn Slope.is_too_steep(self, cell: Cell) -> Bool {
  claim result == stands_too_high(@piles, cell)

  directions.any(((across, down)) => @drop(cell, across, down) > allowed_step)
}

// Moves up to `grains` from one pile onto another, as a ski does.
pub fn Slope.push(edit self, from: Cell, onto: Cell, grains: Size) {
  claim @off_table == old @off_table
  claim every cell: Cell {
    cell == from or cell == onto or @height(cell) == (old self).height(cell)
  }

  claim if from != onto { @height(from) == max((old self).height(from) - grains, 0) }

  @history = proof_only(@history + [Move { cause: :pushed(from, onto), before: @piles }])
  moved = min(grains, @height(from))
  @piles[from.index()] -= moved
  @piles[onto.index()] += moved
}

// Topples one pile if it's too steep, and returns whether it was.
fn Slope.topple(edit self, cell: Cell) -> Bool {
  claim result == stands_too_high(old @piles, cell)
  claim if result { energy(@piles) < energy(old @piles) } else { identical(self, old self) }
  claim every i in 0..cell_count { i == cell.index() or @piles[i] >= (old @piles)[i] }
  claim every other: Cell {
    touches(cell, other) or @height(other) == (old self).height(other)
  }

  claim cell.row == length - 1 or @off_table == old @off_table

  if not @is_too_steep(cell) { return false }
  @history = proof_only(@history + [Move { cause: :toppled(cell), before: @piles }])

  // Every other row is mirrored, so that slides don't drift to one side.
  mirror = if cell.row % 2 == 0 { 1 } else { -1 }
  for (across, down) in directions { @shed(cell, across * mirror, down) }
  true
}

// What's shed counts toward the fall that `topple` has entered in the history.
fn Slope.shed(edit self, cell: Cell, across: Int, down: Int) {
  require -1 <= across <= 1 and -1 <= down <= 1
  proved require @history.last() is some(move) and move.cause == :toppled(cell)
  claim @history == old @history
  claim every i in 0..cell_count { i == cell.index() or @piles[i] >= (old @piles)[i] }
  claim every other: Cell {
    touches(cell, other) or @height(other) == (old self).height(other)
  }

  claim cell.row == length - 1 or @off_table == old @off_table
  claim if (old self).drop(cell, across, down) > running_step {
    energy(@piles) < energy(old @piles)
  } else {
    identical(self, old self)
  }

  if @drop(cell, across, down) <= running_step { return }
  @piles[cell.index()] -= shed_grains
  if Cell.at(cell.column + across, cell.row + down) is some(neighbor) {
    @piles[neighbor.index()] += shed_grains
  } else {
    @off_table += shed_grains
  }
}

// The piles that are too steep, from the bottom of the heap up.
fn Slope.steep_cells(self) -> List<Cell> {
  claim every cell in result { stands_too_high(@piles, cell) }
  claim every cell: Cell {
    if stands_too_high(@piles, cell) { result.has(cell) }
  }

  var cells = List<Cell>()
  for index in reverse 0..cell_count {
    invariant every cell: Cell {
      if cell.index() >= index and stands_too_high(@piles, cell) { cells.has(cell) }
    }

    next = Cell { column: index % width, row: index / width }
    if @is_too_steep(next) { cells.push(next) }
  }

  cells
}

pub fn Slope.is_at_rest(self) -> Bool {
  claim result == every cell: Cell { not stands_too_high(@piles, cell) }

  @steep_cells().is_empty()
}

// Moves every slide on by one cell, and returns the piles that toppled. A pile that this makes too
// steep waits for the next call, so that a slide spreads at a pace that a skier can ride.
pub fn Slope.slide(edit self) -> List<Cell> {
  // Every pile that got lower is returned, so that it's drawn sliding and can carry a skier.
  claim every cell in result { stands_too_high(old @piles, cell) }
  claim every cell: Cell {
    if @height(cell) < (old self).height(cell) { result.has(cell) }
  }

  // Its grains land beside it, or fall off the table from the last row. None passes a wall.
  claim every cell: Cell {
    if @height(cell) > (old self).height(cell) {
      any source: Cell {
        touches(source, cell) and stands_too_high(old @piles, source)
      }
    }
  }

  claim if @off_table != old @off_table {
    any source: Cell {
      source.row == length - 1 and stands_too_high(old @piles, source)
    }
  }

  // **Every slide comes to rest,** since energy can't fall below 0.
  claim if (old self).is_at_rest() {
    identical(self, old self) and result.is_empty()
  } else {
    energy(@piles) < energy(old @piles)
  }

  var toppled = List<Cell>()
  for cell in @steep_cells() {
    if @topple(cell) { toppled.push(cell) }
  }

  toppled
}
