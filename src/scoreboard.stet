// The panel beside the hill: the player's speed and gates, everyone's times, and the grains.
import extra/tui { Frame, Style }
import ./app { App }
import ./gates { Gate, Verdict }
import ./picture { color_of, green, red }
import ./race { Race, heat_count }
import ./run { Gap, Hundredths, Run, Score }
import ./slope { Slope }

pub const columns = 20

const faint = Style { dim: true }
const bold = Style { bold: true }
const gold = Style { color: :rgb(225, 150, 0), bold: true }

const speed_per_bar = 55

// The row that each part of the panel starts on. The smallest screen has no room below the last.
const heading_row = 0
const gates_row = 4
const progress_row = 5
const split_row = 7
const times_row = 8
const grains_row = 14
const coach_row = 18

// The column that follows "Gates ", "Speed " and "Split ".
const after_label = 6

pub fn seconds(time: Hundredths) -> Text { "{time / 100}.{(time % 100).zero_pad(2)}" }

// A time and its penalty in whole seconds, as in "21.40 +4". The times line up in a column.
pub fn score_text(score: Score) -> Text {
  penalty = score.with_penalties() - score.time
  added = if penalty == 0 { "" } else { "+{penalty / 100}" }
  "{seconds(score.time).pad_start(6)} {added.pad_end(3)}"
}

expect score_text(Score { time: 2105, misses: 0 }) == " 21.05    "
expect score_text(Score { time: 7, misses: 12 }) == "  0.07 +24"

pub fn draw(app: App, rows: Size) -> Frame {
  var frame = Frame.new((columns, rows))
  draw_heading(edit frame, app.race)
  draw_gates(edit frame, app.race)
  if app.has_started() { draw_progress(edit frame, app.race.player().run) }
  if app.gap() is some(gap) { draw_split(edit frame, gap) }
  draw_times(edit frame, app.race)
  draw_grains(edit frame, app.race.hill.slope)
  if coach_line(app) is some(line) { frame.put(0, coach_row, line, gold) }
  frame
}

fn draw_heading(edit frame: Frame, race: Race) {
  frame.put(0, heading_row, "SUGAR BOWL SLALOM", bold)
  frame.put(0, heading_row + 1, "Heap {race.contest.heap}", faint)
  frame.put(0, heading_row + 2, race.contest.class.title, faint)
  frame.put(0, heading_row + 3, "Heat {race.heat} of {heat_count}", bold)
}

fn gate_symbol(gate: Gate, verdict: Verdict?) -> (Str, Style) {
  match verdict {
    some(:passed) => ("✓", Style { color: green })
    some(:missed) => ("✗", Style { color: red })
    _ if gate.is_buried => ("_", gold)
    else => ("·", faint)
  }
}

fn draw_gates(edit frame: Frame, race: Race) {
  frame.put(0, gates_row, "Gates", Style {})
  verdicts = race.player().run.verdicts
  for i, gate in race.hill.gates {
    (symbol, style) = gate_symbol(gate, verdicts.get(i))
    frame.put(after_label + i, gates_row, symbol, style)
  }
}

fn draw_progress(edit frame: Frame, run: Run) {
  if run.ticks_to_start > 0 {
    frame.put(0, progress_row, "Start in {run.seconds_to_start()}", bold)
  } else if run.is_finished() {
    frame.put(0, progress_row, "Finished", bold)
  } else {
    own = run.skier.speed / speed_per_bar
    frame.put(0, progress_row, "Speed {"█".repeat(own)}", Style {})
    frame.put(after_label + own, progress_row, "▒".repeat(run.skier.ride / speed_per_bar), gold)
    if run.skier.is_riding() { frame.put(0, progress_row + 1, "Riding the slide!", gold) }
  }
}

// How a split compares with the record's. It's ahead if the gap is negative.
fn gap_text(gap: Gap) -> (Text, Style) {
  if gap < 0 {
    return ("-{seconds(-gap)}", Style { color: green, bold: true })
  }

  if gap > 0 { return ("+{seconds(gap)}", Style { color: red, bold: true }) }
  (seconds(0), Style {})
}

fn draw_split(edit frame: Frame, gap: Gap) {
  (text, style) = gap_text(gap)
  frame.put(0, split_row, "Split", Style {})
  frame.put(after_label, split_row, text, style)
}

fn draw_pair(edit frame: Frame, row: Int, label: Str, value: Str, style: Style) {
  frame.put(0, row, label, style)
  frame.put(columns - value.char_count(), row, value, style)
}

fn draw_times(edit frame: Frame, race: Race) {
  frame.put(0, times_row, "This heat", faint)
  for i, entrant in race.entrants {
    (row, style) = (times_row + 1 + i, Style { bold: entrant.racer is :you })
    draw_pair(edit frame, row, "  {entrant.racer.title}", score_text(entrant.run.score()), style)
    frame.put(0, row, "●", Style { color: color_of(entrant.racer) })
  }
}

fn draw_grains(edit frame: Frame, slope: Slope) {
  frame.put(0, grains_row, "Grains", faint)
  draw_pair(edit frame, grains_row + 1, "On slope", slope.grains().with_commas(), Style {})
  draw_pair(edit frame, grains_row + 2, "Off table", slope.off_table.with_commas(), Style {})
}

fn coach_line(app: App) -> Str? {
  if app.is_coach_steering() { return "Coach steering" }
  if app.is_coached { "No record: coached" } else { none }
}
