// Draws the hill from above, with the top of the heap at the top. A cell is two characters wide.
// Whatever matters has a shape as well as a color, so the game can be played without colors.
import colors { ColorSupport }
import extra/tui { Color, Frame, Style }
import ./gates { Gate, Verdict, finish_row }
import ./hill { Hill }
import ./race { Entrant, Race, Racer }
import ./run { Run, miss_penalty }
import ./skier { Heading, cell_units }
import ./slope { Cell, Row, allowed_step, length, width }

// The sugar, and a wall on each side.
pub const columns = 2 * width + 2

// The sugar bowl is drawn above the heap, and the floor below it.
const bowl = ["│  ❀     ❀     S U G A R     ❀     ❀  │", "╰─────────────────────────────────────╯"]
const first_row = -2
const floor_rows = 3

// A row of the bowl, the slope or the floor, which goes on for as far as the terminal does.
pub type PictureRow = Int where it >= first_row

const white = Color.rgb(255, 255, 255)
const wood = Color.rgb(135, 85, 35)
const shadow = Color.rgb(115, 122, 165)
pub const green = Color.rgb(0, 140, 70)
pub const red = Color.rgb(215, 30, 50)

// In 16 colors this is cyan. A purer blue would be the same there as steep sugar.
const blue = Color.rgb(0, 95, 175)

pub table color_of(racer: Racer) -> Color {
  :you   => red
  :pip   => :rgb(0, 135, 135)
  :clove => :rgb(135, 60, 200)
  :mote  => :rgb(165, 95, 0)  // In 16 colors this is yellow. A darker brown would be red, like :you.
}

// White is hard to read on the cyan and the yellow that Pip and Mote have in 16 colors.
fn badge(racer: Racer) -> Style {
  match racer {
    :you | :clove => Style { color: white, background: color_of(racer), bold: true }
    :pip | :mote => Style { color: :rgb(0, 0, 0), background: color_of(racer) }
  }
}

// What's drawn to the left and the right of a skier.
table skis(heading: Heading) -> (Str, Str) {
  :hard_left  => ("<", "=")
  :left       => ("/", "/")
  :straight   => ("|", "|")
  :right      => ("\\", "\\")
  :hard_right => ("=", ">")
}

table track(heading: Heading) -> Str {
  :hard_left or :left   => "//"
  :straight             => "||"
  :hard_right or :right => "\\\\"
}

// The row to draw first, so that `focus` is a third of the way down a picture of that many rows.
pub fn top_row(focus: Row, rows: Size) -> PictureRow {
  max(min(focus - rows / 3, length + floor_rows - rows), first_row)
}

pub type Scroll = Int where -length <= it <= length

// The focus that moves the picture that many rows down. Near an end of the hill, that's not
// `focus + down`, since the picture has stopped following its focus there.
pub fn scrolled(focus: Row, down: Scroll, rows: Size) -> Row {
  (top_row(focus, rows) + rows / 3 + down).clamp(0, length - 1)
}

type Shade = Int where 0 <= it <= allowed_step

fn shade_of(hill: Hill, cell: Cell) -> Shade {
  (hill.slope.drop(cell, 0, 1) - 1).clamp(0, allowed_step)
}

// Level sugar is white, and it turns blue as it steepens. Moving sugar is gold.
fn ground(hill: Hill, cell: Cell) -> Color {
  match hill.mark(cell) {
    :sliding => :rgb(245, 165, 30)
    :settling => :rgb(255, 205, 95)
    :bare | :track(_) => {
      shade = shade_of(hill, cell)
      :rgb(u8(255 - 8 * shade), u8(253 - 7 * shade), u8(250 - shade))
    }
  }
}

// The grains that a cell has to have gained or lost since the spill, for that to show.
const small_heap = 3
const large_heap = 5
const scoured_depth = 5

fn texture(hill: Hill, cell: Cell) -> Str {
  gain = hill.slope.gain(cell)
  match hill.mark(cell) {
    :sliding => "▒▒"
    :settling => "░░"
    // A loose heap slows a skier, so it covers a track.
    _ if gain >= large_heap => "∴∴"
    _ if gain >= small_heap => "∴ "
    :track(heading) => track(heading)
    :bare if gain <= -scoured_depth => "‿ "
    // Only the pile straight below counts here, though a pile can topple toward any neighbor.
    :bare if hill.slope.drop(cell, 0, 1) >= allowed_step => "· "
    :bare => "  "
  }
}

// In 16 colors a shadow is blue, and sugar is bright blue from this shade on. Some terminals show a
// bright background as the plain one, so a shadow can't be seen there.
const first_blue_shade = 5

fn texture_color(hill: Hill, cell: Cell, palette: ColorSupport) -> Color {
  if hill.mark(cell).is_moving() { return white }
  if palette is :ansi16 and shade_of(hill, cell) >= first_blue_shade { white } else { shadow }
}

fn draw_sugar(edit frame: Frame, hill: Hill, row: Row, line: Int, palette: ColorSupport) {
  for column in 0..width {
    cell = Cell { column, row }
    frame.put(1 + 2 * column, line, texture(hill, cell), Style {
      color: texture_color(hill, cell, palette),
      background: ground(hill, cell),
    })
  }

  draw_wall(edit frame, 0, line, "CORN FLAKES    ", row, :rgb(230, 170, 30))
  draw_wall(edit frame, columns - 1, line, "WHOLE MILK   ", row, :rgb(70, 130, 200))
}

fn draw_wall(edit frame: Frame, column: Int, line: Int, label: Str, row: Row, background: Color) {
  require label.size > 0 and label.is_ascii()

  at = row % label.size
  frame.put(column, line, label[at..at + 1], Style { color: white, background, bold: true })
}

fn draw_band(edit frame: Frame, line: Int, text: Str, style: Style) {
  frame.put(0, line, " ".repeat(columns), style)
  frame.put((columns - text.char_count()) / 2, line, text, style)
}

fn draw_row(edit frame: Frame, hill: Hill, row: PictureRow, line: Int, palette: ColorSupport) {
  if row < 0 {
    china = Style { color: white, background: :rgb(50, 90, 170), bold: true }
    return draw_band(edit frame, line, bowl[row - first_row], china)
  }

  if row == length {
    return draw_band(edit frame, line, "edge of the table", Style {
      color: white,
      background: wood,
    })
  }

  if row > length {
    fallen = "{hill.slope.off_table.with_commas()} grains on the floor"
    floor = Style { color: white, background: :rgb(45, 40, 45) }
    return draw_band(edit frame, line, if row == length + 2 { fallen } else { "" }, floor)
  }

  draw_sugar(edit frame, hill, row, line, palette)
  if row == finish_row {
    frame.put(1, line, "▀▄".repeat(width), Style { color: :rgb(30, 30, 30), background: white })
  }
}

// Writes on the sugar, keeping its color. `x` counts characters from the left wall.
fn write_on(
  edit frame: Frame,
  hill: Hill,
  top: PictureRow,
  x: Int,
  row: Int,
  text: Str,
  color: Color,
) {
  require x < columns

  for i, char in text.char_list() {
    if Cell.at((x + i).floor_div(2), row) is some(cell) {
      style = Style { color, background: ground(hill, cell), bold: true }
      frame.put(1 + x + i, row - top, "{char}", style)
    }
  }
}

// `verdict` is the player's, once the player has reached the gate.
fn draw_gate(edit frame: Frame, hill: Hill, top: PictureRow, gate: Gate, verdict: Verdict?) {
  (left, right) = (2 * gate.left, 2 * gate.right + 1)
  frill = if gate.left + gate.right < width { red } else { blue }
  (label, color) = match verdict {
    some(:passed) => ("✓✓", green)
    some(:missed) => ("+{miss_penalty / 100}s", red)
    _ if gate.is_buried => ("buried", wood)
    else => ("╌".repeat(right - left - 1), frill)
  }

  write_on(
    edit frame,
    hill,
    top,
    (left + right + 1 - label.char_count()) / 2,
    gate.row,
    label,
    color,
  )

  // A toothpick shows less of itself as the sugar rises.
  for x in [left, right] {
    if gate.is_buried {
      write_on(edit frame, hill, top, x, gate.row, ".", wood)
    } else if gate.depth(hill.slope) >= gates.burial_depth - 1 {
      write_on(edit frame, hill, top, x, gate.row, "▼", frill)
    } else {
      write_on(edit frame, hill, top, x, gate.row - 1, "▼", frill)
      write_on(edit frame, hill, top, x, gate.row, "┃", wood)
    }
  }
}

fn draw_skier(edit frame: Frame, top: PictureRow, entrant: Entrant) {
  skier = entrant.run.skier
  (x, row) = (skier.x * 2 / cell_units, skier.cell().row)
  (left, right) = skis(skier.heading)
  body = if entrant.racer is :you { "@" } else { entrant.racer.title[..1] }
  frame.put(x, row - top, "{left}{body}{right}", badge(entrant.racer))
}

// The countdown is under the player, since that's where they're looking.
fn draw_countdown(edit frame: Frame, hill: Hill, top: PictureRow, run: Run) {
  if run.ticks_to_start == 0 { return }
  (x, row) = (run.skier.x * 2 / cell_units, run.skier.cell().row)
  write_on(edit frame, hill, top, x, row + 1, "{run.seconds_to_start()}", red)
}

// Draws that many rows of the hill, with the row `focus` in view. The countdown shows only once the
// race has started.
pub fn draw(race: Race, focus: Row, rows: Size, has_started: Bool, palette: ColorSupport) -> Frame {
  var frame = Frame.new((columns, rows))
  top = top_row(focus, rows)
  for line in 0..rows { draw_row(edit frame, race.hill, top + line, line, palette) }

  player = race.player()
  for i, gate in race.hill.gates {
    draw_gate(edit frame, race.hill, top, gate, player.run.verdicts.get(i))
  }

  // The player is drawn again last, so that no rival hides them.
  for entrant in race.entrants { draw_skier(edit frame, top, entrant) }
  draw_skier(edit frame, top, player)
  if has_started { draw_countdown(edit frame, race.hill, top, player.run) }
  frame
}
