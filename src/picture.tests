import random
import ./race { Keys, Line }
import ./skier { Skier, Steer }
import ./slope { Slope, cell_count }

fn text_of(race: Race, focus: Row, rows: Size) -> Text {
  draw(race, focus, rows, has_started: true, palette: :true_color).text()
}

pub fn whole_hill(race: Race) -> Text { text_of(race, 0, length + floor_rows - first_row) }

test "the start shows the bowl, the skiers and the first gate" {
  text = text_of(Race.new(1), 1, 22)
  expect text.contains("S U G A R") and text.contains("┃╌╌╌╌╌╌╌╌┃")
  expect ["|P|", "|@|", "|C|", "|M|"].all(skier => text.contains(skier))
  expect text.lines()[4].contains("3")  // The countdown.
}

test "the view follows its row, and stops at each end of the hill" {
  expect [1, 50, 149].map(focus => top_row(focus, 21)) == [-2, 43, 132]
  expect top_row(50, 500) == -2
}

test "a heat shows slides, and leaves tracks, verdicts and buried gates" {
  var race = Race.new(3), saw_slide = false
  while not race.is_heat_over() {
    race.tick()
    if race.player().run.skier.is_riding() {
      saw_slide = saw_slide or text_of(race, race.player().run.skier.cell().row, 22).contains("▒▒")
    }
  }

  expect saw_slide and whole_hill(race).contains("||")
  expect whole_hill(race).count("+2s") == race.player().run.score().misses
  expect whole_hill(race).contains("{race.hill.slope.off_table.with_commas()} grains on the floor")

  race.start_next_heat()
  buried = race.hill.gates.count(gate => gate.is_buried)
  expect buried > 0 and whole_hill(race).count("buried") == buried
}

// The places in a line of the picture where that character is.
fn places(line: Str, wanted: Char) -> List<Int> {
  var found = List<Int>()
  for place, char in line.char_list() {
    if char == wanted { found.push(place) }
  }

  found
}

// The column of the slope that's drawn at that place in a line. The wall comes first.
fn column_at(place: Int) -> Int { (place - 1) / 2 }

test "a gate's toothpicks enclose just the cells that pass it, however deep it's buried" {
  left = each(0, 11, width - 5)
  (depth, toothpick) = each((0, '┃'), (2, '▼'), (3, '.'))
  standing = Gate { row: 20, left, right: left + 4 }
  var slope = Slope.new(List.filled(cell_count, Size(50))), frame = Frame.new((columns, 3))
  slope.push(Cell { column: 0, row: 0 }, Cell { column: left, row: 20 }, 5 * depth)
  gate = Gate { ..standing, is_buried: depth == 3 }
  draw_gate(edit frame, Hill(slope, [gate]), 19, gate, none)

  drawn = places(frame.text().lines()[1], toothpick)
  expect drawn.size == 2
  for place in 1..columns - 1 {
    expect (drawn[0] <= place <= drawn[1]) == (standing.judge(column_at(place)) is :passed)
  }
}

// Three rows of the picture, of which the middle one has that row of the slope.
fn lines_around(race: Race, row: Int) -> List<Text> {
  text_of(race, row, 3).split('\n').map(line => copy line)
}

test "the player is penalized just when the picture shows them outside the toothpicks" {
  heap = u32(each(1..=3))
  var race = Race.new(heap), keys = random.new(heap), gates_seen = 0
  while not race.player().run.is_finished() {
    if keys.chance(0.1) { race.steer(Steer.all[keys.below(3)]) }
    before = race.player().run
    toothpicks = places(lines_around(race, before.skier.cell().row)[2], '┃')
    race.tick()

    // A rival may hide a toothpick.
    after = race.player().run
    if toothpicks.size != 2 or after.skier.cell().row == before.skier.cell().row { continue }
    [player] = places(lines_around(race, after.skier.cell().row)[1], '@') else panic("no player")
    expect column_at(player) == after.skier.cell().column

    is_between = toothpicks[0] <= player <= toothpicks[1]
    expect after.verdicts == before.verdicts + [if is_between { :passed } else { :missed }]
    gates_seen += 1
  }

  expect gates_seen >= 6
}

test "the clock stops on the line that's drawn" {
  var race = Race.new(1)
  while not race.player().run.is_finished() { race.tick() }
  line = lines_around(race, race.player().run.skier.cell().row)[1]
  expect line.contains("|@|") and line.contains("▀▄")
}

// The two characters that a line of the picture has for that column of the slope.
fn shown_in(line: Str, column: Int) -> Text {
  chars = line.pad_end(columns).char_list()
  "{chars[1 + 2 * column]}{chars[2 + 2 * column]}"
}

test "a pile has a dot if it's 8 above the one straight below, and not for a diagonal one" {
  race = Race.new(3)
  (slope, line) = (race.hill.slope, lines_around(race, 4)[1])
  (marked, unmarked) = (Cell { column: 19, row: 4 }, Cell { column: 18, row: 4 })
  expect slope.drop(marked, 0, 1) == 8 and shown_in(line, marked.column) == "· "
  expect slope.drop(unmarked, 0, 1) == 7 and shown_in(line, unmarked.column) == "  "
  expect max(slope.drop(unmarked, -1, 1), slope.drop(unmarked, 1, 1)) == 8
}

test "sugar shows as scoured once it has lost 5 grains" {
  var race = Race.new(3)
  while not race.is_heat_over() { race.tick() }
  for (column, gain, shown) in [(18, -5, "‿ "), (16, -4, "  "), (20, -4, "· ")] {
    expect race.hill.slope.gain(Cell { column, row: 0 }) == gain
    expect shown_in(lines_around(race, 0)[1], column) == shown
  }
}

test "a loose heap shows on a track, and a smaller rise or a rut doesn't" {
  var race = Race.new(3)
  while not race.is_heat_over() { race.tick() }
  for (row, column, gain, shown) in [
    (12, 13, 4, "∴ "),
    (11, 12, 3, "∴ "),
    (79, 19, 5, "∴∴"),
    (13, 13, 2, "||"),
    (87, 16, -5, "||"),
  ] {
    cell = Cell { column, row }
    expect race.hill.mark(cell) is :track(_) and race.hill.slope.gain(cell) == gain
    expect shown_in(lines_around(race, row)[1], column) == shown
  }
}

test "a track shows again once a turn has pushed the heap off it" {
  cell = Cell { column: 14, row: 1 }
  var slope = Slope.new(List.filled(cell_count, Size(50))), skier = Skier.new(14)
  slope.push(Cell { column: 0, row: 100 }, cell, 4)
  var hill = Hill(slope, [])
  while skier.cell().row == cell.row { hill.glide(edit skier) }
  expect texture(hill, cell) == "∴ "

  hill.turn(edit skier, :left)
  hill.slide()
  expect hill.slope.gain(cell) == 1 and texture(hill, cell) == "||"
}

// Whether a gate, the finish line, a skier or the countdown may be drawn on that cell.
fn may_be_covered(race: Race, cell: Cell) -> Bool {
  cell.row == finish_row
    or race.hill.gates.any(gate => {
      gate.row - 1 <= cell.row <= gate.row and gate.left <= cell.column <= gate.right
    })
    or race.entrants.any(entrant => {
      at = entrant.run.skier.cell()
      rows_below = if entrant.run.ticks_to_start > 0 { 1 } else { 0 }
      at.row <= cell.row <= at.row + rows_below and (at.column - cell.column).abs() <= 1
    })
}

// This is about as long as three heats.
type RaceTicks = Int where 0 <= it <= 1800

test "every loose heap can be seen, and so can every track that isn't under one" (
  heap: u32,
  keys: Keys,
  ticks: RaceTicks,
) {
  set_time_limit(120s)
  var race = Race.new(heap)
  for _ in 0..ticks {
    if race.is_over() { break }
    if race.is_heat_over() { race.start_next_heat() }
    Line.repeating(keys).steer(edit race)
    race.tick()
  }

  lines = whole_hill(race).split('\n').map(line => copy line)
  expect lines[finish_row - first_row].count("∴") == 0
  for row in 0..length {
    for column in 0..width {
      cell = Cell { column, row }
      if may_be_covered(race, cell) { continue }
      (shown, gain) = (shown_in(lines[row - first_row], column), race.hill.slope.gain(cell))
      mark = race.hill.mark(cell)
      if mark is :sliding | :settling {
        expect shown is "▒▒" | "░░"
      } else {
        expect (shown == "∴ ") == (3 <= gain <= 4) and (shown == "∴∴") == (gain >= 5)
        expect (shown is "//" | "||" | `\\`) == (mark is :track(_) and gain < 3)
      }
    }
  }
}

test "the marks on steep sugar are white only in 16 colors" {
  palette = each(ColorSupport.all)
  runs = draw(Race.new(3), 0, 19, has_started: true, palette: palette).runs().flat_map(line => line)
  marks = runs.filter(part => part.text.contains("·"))
  color = if palette is :ansi16 { white } else { shadow }
  expect marks.size > 0 and marks.all(part => part.style.color == color)
}
