// The cards that lie over the hill when nobody is skiing: the rules, the results and the records.
import extra/tui { Frame, Style }
import ./app { App }
import ./book { Book }
import ./book_file { Receipt }
import ./picture
import ./race { Class, Contest, Race, Racer, heat_count }
import ./run { miss_penalty }
import ./scoreboard { score_text, seconds }

// `highlighted` is a position in `lines`.
pub data Card { title: Text, lines: List<Text>, highlighted: Size? = none }

// A card starts below the row where the skiers wait. Its border and its title take some rows too.
const highest_row = 5
const framing_rows = 4

const unreadable = "Can't read the record book"

// With the title and the border, ten lines are all that fit on the smallest screen.
pub fn welcome(contest: Contest, book: Frozen<Book>?) -> Card {
  Card {
    title: "SUGAR BOWL SLALOM",
    lines: [
      "You are |@|. Ski between the toothpicks. Each gate",
      "that you miss adds {miss_penalty / 100} seconds, unless it's buried.",
      "On steep, blue ground a turn starts a slide ▒▒. Stay",
      "just ahead for a fast ride, or turn hard to get off.",
      "Three heats, one slope. The lowest combined time wins.",
      "",
      "∴ loose sugar, which slows you    ‿ scoured sugar",
      "· a pile that's about to topple",
      "",
      "Class {class_picker(contest.class)}    {record_line(contest, book)}",
    ],
  }
}

fn record_line(contest: Contest, book: Frozen<Book>?) -> Text {
  some(found) = book else return unreadable
  record = found.records.get(contest) else return "No record yet"
  "Record {seconds(record.total)}"
}

// An arrow shows only if there's another class that way.
fn class_picker(class: Class) -> Text {
  left = if Int(class) > 0 { "←" } else { " " }
  right = if Int(class) < Class.all.size - 1 { "→" } else { " " }
  "{left} {class.title.pad_end(10)} {right}"
}

expect Class.all.map(class => class_picker(class))
  == ["  Teaspoon   →", "← Tablespoon →", "← Ladle       "]

fn headline(race: Race) -> Text {
  if not race.is_over() { return "After heat {race.heat} of {heat_count}" }
  announce(race.winners())
}

fn announce(winners: [Racer]) -> Text {
  match winners {
    [:you] => "You win the Sugar Bowl!"
    [winner] => "{winner.title} wins the Sugar Bowl"
    else => "A dead heat: {winners.map(winner => winner.title).join(" and ")}"
  }
}

expect announce([:you]) == "You win the Sugar Bowl!"
expect announce([:clove]) == "Clove wins the Sugar Bowl"
expect announce([:pip, :you]) == "A dead heat: Pip and You"

pub fn results(race: Race) -> Card {
  // **The lowest combined time wins,** on the screen too.
  claim if race.is_over() { result.title == announce(race.winners()) }

  var heading = " ".repeat(7)
  for heat in 1..=heat_count { heading.add(" Heat {heat}    ") }

  var lines: List<Text> = ["{heading}  Total"]
  for entrant in race.entrants.sorted_by(entrant => race.place(entrant)) {
    heats = entrant.scores().map(score => " {score_text(score)}").join("")
    name = "{race.place(entrant)} {entrant.racer.title}"
    lines.push(
      "{name.pad_end(7)}{heats.pad_end(11 * heat_count)}{seconds(entrant.total()).pad_start(7)}"
    )
  }

  buried = race.hill.gates.count(gate => gate.is_buried)
  fallen = race.hill.slope.off_table.with_commas()
  lines.append(["", "{buried.with_noun("gate", "gates")} buried, {fallen} grains off the table."])
  Card { title: headline(race), lines }
}

fn receipt_line(receipt: Receipt) -> Text {
  match receipt {
    :entered(:first_record) => "First record"
    :entered(:new_record(by)) => "New record by {seconds(by)}"
    :entered(:record_stands(at)) => "Record stands at {seconds(at)}"
    :unreadable => unreadable
    :not_saved => "Record not saved"
  }
}

// The results, and what came of the race in the book.
pub fn final_results(app: App) -> Card {
  claim if app.race.is_over() { result.title == announce(app.race.winners()) }

  var card = results(app.race)
  if app.is_coached {
    card.lines.append(["", "No record, since the coach steered"])
  }

  if app.receipt is some(receipt) { card.lines.append(["", receipt_line(receipt)]) }
  card
}

table ordinal(place: Size) -> Str {
  1    => "st"
  2    => "nd"
  3    => "rd"
  else => "th"
}

fn list_row(mark: Str, heap: Str, class: Str, total: Str, place: Str) -> Text {
  "{mark} {heap.pad_start(10)}  {class.pad_end(10)} {total.pad_start(7)}  {place.pad_start(5)}"
}

// As many records as fit in a picture of that many rows, with the chosen one near the middle.
pub fn list(book: Frozen<Book>?, chosen: Size, rows: Size) -> Card {
  title = "RECORDS"
  some(found) = book else return Card { title, lines: [unreadable] }
  count = found.records.size
  if count == 0 { return Card { title, lines: ["No records yet"] } }

  var lines: List<Text> = [list_row(" ", "Heap", "Class", "Total", "Place")]
  shown = min(count, rows - highest_row - framing_rows - lines.size)
  first = max(min(chosen - shown / 2, count - shown), 0)
  var highlighted: Size? = none
  for position in first..first + shown {
    contest = found.recent(position)
    record = found.records.get(contest) else panic("a listed record is in the book")
    if position == chosen { highlighted = lines.size }
    mark = if position == chosen { ">" } else { " " }
    place = "{record.place}{ordinal(record.place)}"
    lines.push(list_row(mark, "{contest.heap}", contest.class.title, seconds(record.total), place))
  }

  Card {
    title: "{title}  {(chosen + 1).with_commas()} of {count.with_commas()}",
    lines,
    highlighted,
  }
}

// Draws the card in the middle of the frame, but below the start, where the skiers wait.
pub fn Card.draw(self, edit frame: Frame) {
  paper = Style { color: :rgb(255, 245, 225), background: :rgb(70, 45, 35) }
  inside = @lines.map(line => line.char_count()).max() else panic("a card has some text")
  left = (picture.columns - inside - 4) / 2
  top = max((frame.rows - @lines.size - framing_rows) / 2, highest_row)

  frame.put(left, top, "╭{"─".repeat(inside + 2)}╮", paper)
  for row in 1..@lines.size + 3 {
    frame.put(left, top + row, "│{" ".repeat(inside + 2)}│", paper)
  }

  frame.put(left, top + @lines.size + 3, "╰{"─".repeat(inside + 2)}╯", paper)

  title = Style { ..paper, color: :rgb(255, 205, 90), bold: true }
  frame.put(left + 2 + (inside - @title.char_count()) / 2, top + 1, @title, title)

  highlight = Style { color: paper.background, background: title.color }
  for i, line in @lines {
    style = if @highlighted == i { highlight } else { paper }
    frame.put(left + 1, top + 3 + i, " {line.pad_end(inside)} ", style)
  }
}
