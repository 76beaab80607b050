import ./app { App }
import ./helpers/game { Game, a_second_in, under_way }
import ./helpers/screen { heat_on, last_line }
import ./helpers/terminal { FakeScreen, Freeze, drawn, type_into }
import ./view

with view

test "the clock keeps real time, and a terminal that stalls costs none" {
  var game = under_way()
  start = game.app.race.player().run.time
  for _ in 0..100 {
    game.session.advance(10ms)
    _ = game.screen()
  }

  expect game.app.race.player().run.time == start + 100

  game.session.advance(3s)
  expect game.screen().contains("PAUSED") and game.app.race.player().run.time == start + 100

  // It may stall again before the next tick.
  game.carry_on()
  game.session.advance(400ms)
  expect game.screen().contains("PAUSED") and game.app.race.player().run.time == start + 100

  game.carry_on()
  game.session.advance(399ms)
  expect not game.screen().contains("PAUSED") and game.app.race.player().run.time == start + 105
}

// Starts a heat on a terminal with no buffer, and quits a second after its stall.
fn after_stall(start: Duration, stall: Duration) -> App {
  var app = App.new(1)
  app.start_race()
  freeze = Freeze(start, start + stall, room: 0)
  type_into(edit app, [(start + stall + 999ms, "")], FakeScreen { freeze })
  app
}

test "no gate is missed while the terminal is stalled" {
  run_as_written()
  app = after_stall(3s, 8s)
  expect app.race.player().run.verdicts == []
  expect app.screen == :paused
}

// These are in milliseconds. The player sets off 2.7 seconds into the heat.
type TimeSkied = Int where 100 <= it <= 2000
type Stall = Int where 0 <= it <= 5000

test "the player skis no further than a stalled terminal shows" (skied: TimeSkied, stall: Stall) {
  run_as_written()
  set_time_limit(120s)
  app = after_stall(2.7s + Duration.from_ms(skied), Duration.from_ms(stall))
  expect app.screen is :racing or stall > 300

  // A race that wasn't paused has gone on for the second after the stall.
  shown = if app.screen is :paused { skied } else { skied + 1000 }

  // The stall may begin and end partway through a tick.
  expect (10 * app.race.player().run.time - shown).abs() <= 100
}

// This is about a quarter of a second of a heat.
const pty_bytes = 20_000

// Runs the event loop on a terminal that freezes after the first frame, and wakes at `stall`.
fn Game.play_frozen(edit self, stall: Duration, room: Int, keys: [(Duration, Str)]) {
  type_into(edit @app, keys, FakeScreen { colors: :ansi16, freeze: Freeze(1ms, stall, room) })
}

test "Space on a frozen screen doesn't set the race going" {
  run_as_written()
  set_time_limit(120s)
  cases: List<(Duration, List<(Duration, Str)>)> = [
    (2s, [(1s, " ")]),
    (2s, [(100ms, " ")]),
    (2s, [(300ms, " ")]),
    (2s, [(1s, " "), (300ms, " ")]),
    (2s, [(1s, " "), (300ms, " "), (300ms, " ")]),
    (2s, [(1200ms, " "), (300ms, "d")]),
    (10s, [(9s, " ")]),
  ]
  (stall, keys) = each(cases)
  var game = a_second_in()
  game.play_frozen(stall, each(pty_bytes, 0), keys + [(7s, "")])
  expect last_line(drawn().text()).starts_with("PAUSED")
  expect game.app.race.player().run.time <= 130 and game.app.race.player().run.verdicts == []

  _ = game.press(" ")
  expect heat_on(game.finish_heat()).contains("You 18.95 +18")
}

// Presses Space at those moments of a stall, and once more half a second after it. The race has to
// wait for that last press, and then carry on. All the times are in milliseconds.
fn check_presses(app: App, stall: Int, room: Int, moments: [Int]) {
  var keys = List<(Duration, Str)>(), last = 0
  for moment in moments.sorted() + [stall + 500] {
    keys.push((Duration.from_ms(moment - last), " "))
    last = moment
  }

  var game = Game.new(app: app)
  game.play_frozen(Duration.from_ms(stall), room, keys)
  expect game.app.screen == :racing and game.app.race.player().run.time <= 130
}

test "a stalled race waits for a Space after the terminal wakes, whichever were pressed before" {
  run_as_written()
  set_time_limit(120s)
  (app, room) = (a_second_in().app, each(0, pty_bytes))
  moments = [30, 120, 420, 1000, 1700, 1999]
  for chosen in 0..1 << moments.size {
    var pressed = List<Int>()
    for i, moment in moments {
      if (chosen >> i) % 2 == 1 { pressed.push(moment) }
    }

    check_presses(app, 2000, room, pressed)
  }
}

type LongStall = Int where 800 <= it <= 20_000
type Room = Int where 0 <= it <= pty_bytes
type Percent = Int where 1 <= it <= 100

test "a stalled race waits for that Space after a stall of any length, with any presses in it" (
  stall: LongStall,
  room: Room,
  presses: List<Percent>,
) {
  run_as_written()
  set_time_limit(120s)
  check_presses(a_second_in().app, stall, room, presses.map(percent => stall * percent / 100))
}

test "q during a stall quits, as soon as the terminal can be put back" {
  run_as_written()
  var game = a_second_in()
  start = Clock.monotonic()
  game.play_frozen(2s, each(0, pty_bytes), [(100ms, each("", " ")), (1s, " ")])
  expect game.app.screen == :paused and Clock.monotonic() - start < 2100ms
}

test "on a terminal that's awake, Space carries on at once, and the probe doesn't show" {
  run_as_written()
  var game = Game.at(:skiing)
  type_into(edit game.app, [(10ms, " "), (10ms, " ")])
  expect game.app.screen == :racing

  type_into(edit game.app, [(10ms, " ")])
  expect game.app.screen == :paused and drawn().text().trim_end() == game.screen().trim_end()
}

test "a terminal that's only slow isn't taken for a frozen one in a pause" {
  run_as_written()
  var game = a_second_in()

  // This takes 20 KB a second. So a frame isn't a stall, but a probe in one piece would be.
  slow = FakeScreen { time_per_byte: 50us }
  type_into(edit game.app, [(10ms, " "), (1s, " "), (2s, "")], slow)
  expect game.app.screen == :racing and game.app.race.player().run.time > 130
}
