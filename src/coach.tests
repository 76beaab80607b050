// The coach: how it's called and steers, what the panel says of it, and what it costs a record.
import io
import ./app { App }
import ./book_file { shelved }
import ./helpers/game {
  Game, Stage, a_second_in, against_99, ctrl_z, down, is_same_race, left, on_heap_3, right,
  shelved_total, up,
}
import ./helpers/screen { heat_on, hill_lines, last_line, split_on, totals_on, usual_totals }
import ./helpers/terminal { FakeScreen, type_into }
import ./race { Class, Race, skied }
import ./scoreboard
import ./skier { Steer }
import ./view

with view

const coached_heat = "You 21.18, Mote 20.38 +6, Pip 21.10 +8, Clove 19.57 +12, "
  + "3 gates buried, 786 grains off the table."

test "the coach steers from the countdown to the finish, and not in the next heat" {
  var game = on_heap_3()
  _ = game.press("{left} c")
  while not game.app.race.player().run.is_finished() {
    expect game.app.is_coach_steering()
    game.app.tick()
  }

  expect not game.screen().contains("Coach steering") and game.app.screen == :racing
  expect heat_on(game.finish_heat()) == coached_heat

  _ = game.press(" ")
  while game.app.screen is :racing {
    expect not game.app.is_coach_steering()
      and game.app.race.player().run.skier.heading == :straight
    game.app.tick()
  }
}

test "the coach can take over partway down, and a penalty from before stays" {
  var game = on_heap_3()
  _ = game.press(" ")
  game.ski_until(500)
  expect game.app.race.player().run.verdicts[0] == :missed
  _ = game.press(each("c", "C"))
  expect heat_on(game.finish_heat())
    == "Clove 22.15, You 21.04 +2, Pip 21.82 +6, Mote 21.50 +8, "
      + "2 gates buried, 1,422 grains off the table."
}

test "c again gives the skis back, pointing as they are" {
  var game = on_heap_3()
  _ = game.press(" c")
  game.ski_until(1000)
  before = game.app.race
  _ = game.press("c")
  expect not game.app.is_coach_steering() and is_same_race(game.app.race, before)
  expect heat_on(game.finish_heat())
    == "Clove 20.73 +2, Pip 21.85 +6, Mote 20.13 +12, You 24.90 +10, "
      + "1 gate buried, 0 grains off the table."
}

test "a steering key gives the skis back, and steers" {
  (key, score) = each((down, "19.99 +6"), (left, "20.70 +12"))
  var game = on_heap_3()
  _ = game.press(" c")
  game.ski_until(1000)
  expect game.press(key).contains("|@|") == (key == down) and not game.app.is_coach_steering()

  results = heat_on(game.finish_heat())
  expect results.contains("You {score}, ")
  expect results.replace("You {score}, ", "")
    == "Clove 20.77 +2, Pip 22.01 +6, Mote 20.42 +8, 1 gate buried, 862 grains off the table."
}

test "in the countdown too, only c and the steering keys give the skis back" {
  var game = on_heap_3()
  _ = game.press(" c{up}wrnb\r")
  expect game.app.is_coach_steering()
  _ = game.press(each("c", left, right, down, "a", "d", "s"))
  expect not game.app.is_coach_steering() and is_same_race(game.app.race, Race.new(3))
}

type Interruption = space | shell | stall | small_terminal

test "the coach stays through any pause, in which c and the steering keys do nothing" {
  run_as_written()
  var game = on_heap_3()
  _ = game.press("{left} c")
  game.ski_until(1000)
  _ = game.screen()
  match each(Interruption.all) {
    :space => game.session.send_keys(" ")
    :shell => type_into(edit game.app, [(10ms, ctrl_z), (5s, "")], FakeScreen { away: 3s })
    :stall => game.session.advance(3s)
    :small_terminal => game.session.resize((60, 20))
  }

  _ = game.screen()
  game.session.resize((80, 20))
  for key in ["c", left] {
    expect game.press(key).contains("PAUSED") and game.screen().contains("Coach steering")
  }

  game.carry_on()
  expect heat_on(game.finish_heat()) == coached_heat
}

test "c works only in a heat that's running, until the player's finish" {
  stage = each(Stage.all)
  var game = Game.at(stage)
  expect game.press("c").contains("Coach steering") == (stage is :countdown | :skiing)
}

test "a c that does nothing isn't kept for later, and the coach can ski heat 2" {
  var game = on_heap_3()
  _ = game.press("c ")
  while not game.app.race.player().run.is_finished() { game.app.tick() }
  _ = game.press("c")
  expect heat_on(game.finish_heat())
    .starts_with("Clove 21.65, Mote 20.74 +6, Pip 22.29 +6, You 18.95 +18, ")

  _ = game.press("c c")
  results = game.finish_heat()
  expect results.contains("18.95 +18  21.60   ")
  expect totals_on(results) == "Clove 42.94, Mote 48.43, Pip 49.28, You 58.55"
}

// The player presses `c`, steers or does nothing.
type Press = coach | steer(Steer) | nothing

// Plays a tick of `app`, and then one of `twin`, which has no coach. Its player copies any turn
// with one key.
fn tick_both(edit app: App, edit twin: Race) {
  app.tick()
  (from, to) = (twin.player().run.skier.heading, app.race.player().run.skier.heading)
  if from != to {
    expect twin.ticks % 2 == 0  // That's 0.10 seconds between keys.
    twin.steer(Steer.all.first_where(key => from.after(key) == to) else panic("no key does that"))
  }

  twin.tick()
}

// Each heat starts with the coach. The presses then come over and over, 15 ticks apart.
test "the keys alone can give the same race as any coaching, in all three heats" (
  heap: u32,
  class: Class,
  presses: [Press; 7],
) {
  set_time_limit(120s)
  var app = App.new(heap, class), twin = Race.new(heap, class)
  for heat in 1..=3 {
    if heat == 1 { app.start_race() } else { app.start_next_heat() }
    app.toggle_coach()
    expect app.is_coach_steering()
    if heat > 1 { twin.start_next_heat() }

    while app.screen is :racing {
      match if twin.ticks % 15 == 0 { presses[twin.ticks / 15 % presses.size] } else { :nothing } {
        :coach => if not app.race.player().run.is_finished() { app.toggle_coach() }
        :steer(key) => {
          app.steer(key)
          twin.steer(key)
        }
        :nothing => {}
      }

      tick_both(edit app, edit twin)
      expect app.race.entrants == twin.entrants
    }

    expect app.race.hill.slope.piles == twin.hill.slope.piles
  }
}

const no_record = "No record, since the coach steered"

test "a coached race has splits and final results, but leaves the player's record standing" {
  _ = book_file.save(shelved(), skied(:no_steering))
  (saved, coached) = (io.read(shelved().path), each(1, 2, 3))
  var game = on_heap_3(), results = ""
  for heat in 1..=3 {
    _ = game.press(if heat == coached { " c" } else { " " })
    results = game.finish_heat()
  }

  total = game.app.race.player().total()
  expect total < 9818 and split_on(results) == "-{scoreboard.seconds(9818 - total)}"
  expect results.contains("the Sugar Bowl") and results.contains(no_record)
  expect io.read(shelved().path) == saved and game.press("bb") == results

  expect game.press("r").contains("Record 98.18")
  expect game.ski(:left_dodge).contains("New record by 0.13")
}

test "a race that's taken back from the coach sets no record, and the next heap's does" {
  var game = against_99()
  saved = io.read(shelved().path)
  _ = game.press(" c")
  game.ski_until(1000)
  expect coach_line(game.press(down)) == coached_note

  var results = game.ski(:no_steering)
  expect totals_on(results).contains("You 95.02") and results.contains(no_record)
  expect io.read(shelved().path) == saved

  title = game.press("n")
  expect title.contains("Heap 4") and game.app.screen == :title and coach_line(title) == ""
  results = game.ski(:no_steering)
  expect totals_on(results).contains("You 98.86") and results.contains("First record")
  expect shelved_total(3) == 9900 and shelved_total(4) == 9886
}

test "a race is the player's own if the coach leaves at the start, but not one tick later" {
  is_late = each(false, true)
  var game = on_heap_3()
  _ = game.press(" c")
  while not game.app.race.player().run.is_under_way() { game.app.tick() }
  if is_late { game.app.tick() }
  _ = game.press("c")

  results = game.ski(:no_steering)
  expect results.contains(if is_late { no_record } else { "First record" })
  expect io.exists("games") == not is_late
  expect is_late or totals_on(results) == usual_totals
}

const coached_note = "No record: coached"

// The last line of the panel, on the smallest screen.
fn coach_line(screen: Str) -> Text {
  line = screen.lines()[18]
  copy line[hill_lines(line)[0].size..].trim()
}

test "the coach's line on the panel and its key fit the smallest screen, and hide nothing" {
  set_time_limit(120s)
  _ = book_file.save(shelved(), skied(:no_steering))
  var game = on_heap_3(), was_panel_full = false
  _ = game.press(" c")
  while not game.app.race.player().run.is_finished() {
    (alone, coached) = (game.press("c"), game.press("c"))
    expect coached.contains("Coach steering") and not alone.contains("Coach steering")
    note = if game.app.race.player().run.time > 0 { coached_note } else { "" }
    expect coached.replace("Coach steering", note).lines().map(line => line.trim_end())
      == alone.lines()
    expect last_line(coached) == "← → turn   ↓ point straight down   c coach   Space pause   q quit"
    if coached.contains("Riding the slide!") and coached.contains("Split") { was_panel_full = true }
    for _ in 0..5 { game.app.tick() }
  }

  expect was_panel_full
}

test "from the coach's finish until the next title card, the panel says that there's no record" {
  var game = against_99()
  saved = io.read(shelved().path)
  _ = game.press(" c")
  while not game.app.race.is_over() {
    if game.app.screen is :heat_results {
      expect coach_line(game.screen()) == coached_note and game.screen().contains("You    20.87  ")
      _ = game.press(" ")
    }

    is_steered = game.app.race.heat == 1 and not game.app.race.player().run.is_finished()
    expect coach_line(game.screen()) == if is_steered { "Coach steering" } else { coached_note }
    for _ in 0..20 { game.app.tick() }
  }

  results = game.screen()
  expect totals_on(results).contains("You 83.37") and results.contains(no_record)
  expect coach_line(results) == coached_note and io.read(shelved().path) == saved
  expect coach_line(game.press("b")) == coached_note and coach_line(game.press("br")) == ""
}

test "after a slip onto c, the panel says at once that there's no record, even in a pause" {
  var game = a_second_in()
  _ = game.press("c")
  game.ski_until(110)
  expect coach_line(game.press("c")) == coached_note and coach_line(game.press(" ")) == coached_note
}

test "after c twice in the countdown, the panel has no warning and the record is set" {
  var game = against_99()
  _ = game.press(" cc")
  while not game.app.race.is_over() {
    expect coach_line(game.press(if game.app.screen is :heat_results { " " } else { "" })) == ""
    for _ in 0..20 { game.app.tick() }
  }

  expect coach_line(game.screen()) == "" and game.screen().contains("New record by 0.82")
}

table Move | keys: Str | ticks: Int {
  coach    | "c"       | 0
  space    | " "       | 0
  steer    | "a"       | 0
  look     | "w"       | 0
  list     | "b"       | 0
  rematch  | "r"       | 0
  tick     | ""        | 1
  ski      | ""        | 60
  finish   | ""        | 1000
}

// The race starts with the coach, so that most are coached.
test "the panel warns just when the clock has run under the coach, and the results agree" (
  moves: [Move; 16],
) {
  set_time_limit(120s)
  var game = on_heap_3(), screen = game.press(" c"), has_run = false
  for move in moves[..] + [:space, :finish, :space, :finish, :space, :finish] {
    clock = game.app.race.player().run.time
    for _ in 0..move.ticks { game.app.tick() }
    if coach_line(screen) == "Coach steering" and game.app.race.player().run.time > clock {
      has_run = true
    }

    screen = game.press(move.keys)
    if game.app.screen is :title { has_run = false }
    if game.app.is_coach_steering() {
      expect coach_line(screen) == "Coach steering"
    } else {
      expect coach_line(screen) == if has_run { coached_note } else { "" }
    }

    if screen.contains("rematch") { expect screen.contains(no_record) == has_run }
  }
}
