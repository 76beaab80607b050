// The panel beside the hill: the player's speed and gates, everyone's times, and the grains.
import extra/tui { Frame, Style }
import ./gates { Gate, Verdict }
import ./picture { color_of, green, red }
import ./race { Race, heat_count }
import ./run { Gap, Hundredths, Run, Score }

pub const columns = 20

const faint = Style { dim: true }
const bold = Style { bold: true }
const gold = Style { color: :rgb(225, 150, 0), bold: true }

const speed_per_bar = 55

pub fn seconds(time: Hundredths) -> Text { "{time / 100}.{(time % 100).zero_pad(2)}" }

// A time and its penalty in whole seconds, as in "21.40 +4". The times line up in a column.
pub fn score_text(score: Score) -> Text {
  penalty = score.with_penalties() - score.time
  added = if penalty == 0 { "" } else { "+{penalty / 100}" }
  "{seconds(score.time).pad_start(6)} {added.pad_end(3)}"
}

fn gate_symbol(gate: Gate, verdict: Verdict?) -> (Str, Style) {
  match verdict {
    some(:passed) => ("✓", Style { color: green })
    some(:missed) => ("✗", Style { color: red })
    _ if gate.is_buried => ("_", gold)
    else => ("·", faint)
  }
}

fn draw_progress(edit frame: Frame, line: Size, run: Run) {
  if run.ticks_to_start > 0 {
    frame.put(0, line, "Start in {run.seconds_to_start()}", bold)
  } else if run.is_finished() {
    frame.put(0, line, "Finished", bold)
  } else {
    own = run.skier.speed / speed_per_bar
    frame.put(0, line, "Speed {"█".repeat(own)}", Style {})
    frame.put(6 + own, line, "▒".repeat(run.skier.ride / speed_per_bar), gold)
    if run.skier.is_riding() { frame.put(0, line + 1, "Riding the slide!", gold) }
  }
}

fn draw_pair(edit frame: Frame, line: Int, label: Str, value: Str, style: Style) {
  frame.put(0, line, label, style)
  frame.put(columns - value.char_count(), line, value, style)
}

// How a split compares with the record's. It's ahead if the gap is negative.
fn gap_text(gap: Gap) -> (Text, Style) {
  if gap < 0 {
    return ("-{seconds(-gap)}", Style { color: green, bold: true })
  }

  if gap > 0 { return ("+{seconds(gap)}", Style { color: red, bold: true }) }
  (seconds(0), Style {})
}

pub fn draw(
  race: Race,
  rows: Size,
  gap: Gap? = none,
  has_started: Bool = true,
  is_coach_steering: Bool = false,
  is_coached: Bool = false,
) -> Frame {
  var frame = Frame.new((columns, rows))
  frame.put(0, 0, "SUGAR BOWL SLALOM", bold)
  frame.put(0, 1, "Heap {race.contest.heap}", faint)
  frame.put(0, 2, race.contest.class.title, faint)
  frame.put(0, 3, "Heat {race.heat} of {heat_count}", bold)

  run = race.player().run
  frame.put(0, 4, "Gates", Style {})
  for i, gate in race.hill.gates {
    (symbol, style) = gate_symbol(gate, run.verdicts.get(i))
    frame.put(6 + i, 4, symbol, style)
  }

  if has_started { draw_progress(edit frame, 5, run) }
  if gap is some(difference) {
    (text, style) = gap_text(difference)
    frame.put(0, 7, "Split", Style {})
    frame.put(6, 7, text, style)
  }

  frame.put(0, 8, "This heat", faint)
  for i, entrant in race.entrants {
    style = Style { bold: entrant.racer is :you }
    draw_pair(edit frame, 9 + i, "  {entrant.racer.title}", score_text(entrant.run.score()), style)
    frame.put(0, 9 + i, "●", Style { color: color_of(entrant.racer) })
  }

  slope = race.hill.slope
  frame.put(0, 14, "Grains", faint)
  draw_pair(edit frame, 15, "On slope", slope.grains().with_commas(), Style {})
  draw_pair(edit frame, 16, "Off table", slope.off_table.with_commas(), Style {})
  if is_coach_steering {
    frame.put(0, 18, "Coach steering", gold)
  } else if is_coached {
    frame.put(0, 18, "No record: coached", gold)
  }

  frame
}

expect score_text(Score { time: 2105, misses: 0 }) == " 21.05    "
expect score_text(Score { time: 7, misses: 12 }) == "  0.07 +24"
