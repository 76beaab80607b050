// Reads what a screen of 80 columns says.
import ../picture
import ../race { Class }

pub fn last_line(screen: Str) -> Text { copy (screen.lines().last() else panic("no lines")).trim() }

// The lines of the picture of the hill, which is at the left of a screen of 80 columns.
pub fn hill_lines(screen: Str) -> List<Text> {
  screen.split('\n').map(line => {
    var text = ""
    for char in line.char_list().first_items(picture.columns) { text.push_char(char) }
    copy text.trim_end()
  })
}

// The rows of the card that's up, each as a list of its words.
fn card_rows(screen: Str) -> List<List<Text>> {
  hill_lines(screen)
    .filter_map(line => (try line.split_text("│").get(1)).words().map(word => copy word))
}

// The rows of the results that are for a skier. Each starts with the name, and ends with the total.
fn skier_rows(screen: Str) -> List<List<Text>> {
  card_rows(screen)
    .filter(words => words is [_, "Pip" | "Clove" | "Mote" | "You", _, ..])
    .map(words => copy words[1..])
}

// The results, as each name with its total.
pub fn totals_on(screen: Str) -> Text {
  skier_rows(screen).map(words => "{words[0]} {words[words.size - 1]}").join(", ")
}

// These are for heap 3 in Tablespoon, with no steering.
pub const usual_totals = "Clove 61.97, Mote 72.85, Pip 77.16, You 98.18"

// The results of heat 1: each name with its time and penalty, and then the line below them.
pub fn heat_on(screen: Str) -> Text {
  times = skier_rows(screen).map(words => words[..words.size - 1].join(" "))
  below = card_rows(screen).filter(words => words is [_, _, "buried,", ..])
  (times + below.map(words => words.join(" "))).join(", ")
}

// The rows of the list of records, with one space between their words.
pub fn listed_on(screen: Str) -> List<Text> {
  card_rows(screen)
    .map(words => words.join(" "))
    .filter(row => Class.all.any(class => row.contains(class.title)))
}

// The class that the panel shows.
pub fn class_on(screen: Str) -> Class? {
  Class.all.first_where(class => screen.lines()[2].ends_with(" {class.title}"))
}

pub fn split_on(screen: Str) -> Text? {
  (_, some(rest)) = screen.cut_text("Split ") else return none
  copy try rest.words().first()
}
