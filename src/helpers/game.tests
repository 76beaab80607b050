// A game for tests to play. A file that uses it says `with view`, for the fake disk and the rest.
import colors { ColorSupport }
import crc
import io
import tasks
import extra/term_ui as ui
import extra/tui { Frame }
import ../app { App }
import ../book_file { shelved }
import ../picture { whole_hill }
import ../race { Contest, Line, Race }
import ../view

pub const left = "\x1b[D"
pub const right = "\x1b[C"
pub const up = "\x1b[A"
pub const down = "\x1b[B"
pub const ctrl_z = "\x1a"

// The keys that do something outside a heat, apart from Space.
pub table MenuKey | sent: Str {
  left            | "a"
  right           | "d"
  up              | "w"
  down            | "s"
  list            | "b"
  enter           | "\r"
  rematch         | "r"
  new             | "n"
}

pub data Game { app: App, session: ui.Session }

pub fn Game.new(size: (Int, Int) = (80, 24), take app: App = App.new(1)) -> Game {
  Game { app, session: ui.Session.new(size) }
}

pub fn Game.frame(edit self, palette: ColorSupport) -> Frame {
  view.render(edit @session, edit @app, shelved(), palette)
}

pub fn Game.screen(edit self) -> Text { @frame(:true_color).text() }

// Returns the screen after these keys.
pub fn Game.press(edit self, keys: Str) -> Text {
  @session.send_keys(keys)
  @screen()
}

// Presses Space to end a pause, after the half second in which a stall may have it ignored.
pub fn Game.carry_on(edit self) {
  _ = tasks.sleep(500ms)
  expect not @press(" ").contains("PAUSED")
}

pub fn Game.wait(edit self, ticks: Int) {
  for _ in 0..ticks {
    @session.advance(50ms)
    _ = @screen()
  }
}

// On heap 1, just after the player's start.
pub fn under_way() -> Game {
  var game = Game.new()
  _ = game.press(" ")
  game.wait(70)
  game
}

// This skips the drawing, which is most of the work.
pub fn Game.finish_heat(edit self) -> Text {
  while @app.screen is :racing { @app.tick() }
  @screen()
}

// Runs the heat until the player's clock shows that time.
pub fn Game.ski_until(edit self, time: Int) {
  while @app.race.player().run.time < time { @app.tick() }
}

// Plays the next tick, with the turn that the line has for it. This mostly skips the drawing.
pub fn Game.follow(edit self, line: Line) {
  if line.turn(@app.race) is some(steer) {
    _ = @press(match steer {
      :left => left
      :right => right
      :straighten => down
    })
  }

  @app.tick()
}

// Skis the rest of the race, and returns the final results.
pub fn Game.ski(edit self, line: Line) -> Text {
  while not @app.race.is_over() {
    if @app.screen is not :racing { _ = @press(" ") }
    @follow(line)
  }

  @screen()
}

// This is about as long as a heat.
pub type HeatTicks = Int where 0 <= it <= 600

pub type Stage =
  | title
  | looking_before
  | countdown
  | skiing
  | paused
  | finished_early
  | results
  | looking_after
  | final_results
  | list

pub fn Game.at(stage: Stage) -> Game {
  var game = Game.new()
  _ = game.press(
    if stage is :title | :list { "" } else if stage is :looking_before { down } else { " " }
  )
  match stage {
    :title | :looking_before | :countdown => {}
    :list => _ = game.press("b")
    :skiing | :paused => for _ in 0..70 { game.app.tick() }
    :finished_early => while not game.app.race.player().run.is_finished() { game.app.tick() }
    :results | :looking_after | :final_results => _ = game.finish_heat()
  }

  if stage is :paused { _ = game.press(" ") }
  if stage is :looking_after { _ = game.press(up) }
  while stage is :final_results and not game.app.race.is_over() {
    _ = game.press(" ")
    _ = game.finish_heat()
  }

  game
}

// A new start on heap 3, on the smallest screen.
pub fn on_heap_3() -> Game {
  var game = Game.new((80, 20), App.new(3))
  _ = game.screen()
  game
}

// Heap 3 in Tablespoon, with a record of 99.00 to beat.
pub fn against_99() -> Game {
  shelve([`[{"heap":3,"class":"tablespoon"},{"total":9900,"place":4,"splits":[]}]`])
  on_heap_3()
}

pub fn a_second_in() -> Game {
  var game = against_99()
  _ = game.press(" ")
  game.ski_until(100)
  game
}

pub fn shelve(entries: [Text]) {
  body = `{"records":[` + entries.join(",") + "]}"
  io.make_folders(shelved().folder)
  io.save(shelved().path, "{body}\n{Int(crc.crc32(0, body)).hex(8)}\n")
}

// Saves a book that has a record of 60.00 in Ladle for each heap and place, set in this order.
pub fn shelve_places(places: [(Int, Int)]) {
  shelve(places.map(((heap, place)) => {
    `[{"heap":`
      + "{heap}"
      + `,"class":"ladle"},{"total":6000,"place":`
      + "{place}"
      + `,"splits":[]}]`
  }))
}

pub fn shelve_records(heaps: [Int]) { shelve_places(heaps.map(heap => (heap, 1))) }

// The record that the book has for that heap in Tablespoon.
pub fn shelved_total(heap: u32) -> Int? {
  book = book_file.read(shelved()) else panic("the book can't be read")
  book.records.get(Contest { heap, class: :tablespoon }).map(record => Int(record.total))
}

// Compares all that a tick or a turn can change. The picture has the gates and the marks.
pub fn is_same_race(race: Race, other: Race) -> Bool {
  (race.heat, race.ticks) == (other.heat, other.ticks)
    and race.hill.slope.piles == other.hill.slope.piles
    and whole_hill(race) == whole_hill(other)
    and race.entrants == other.entrants
}
