// Going to the shell with Ctrl-Z, and coming back.
import ./helpers/game { Game, HeatTicks, Stage, ctrl_z, is_same_race, left }
import ./helpers/screen { last_line }
import ./helpers/terminal { FakeScreen, drawn, type_into }
import ./view

with view

test "after Ctrl-Z the race waits where it was, until one press of Space" {
  run_as_written()
  var game = Game.new()
  _ = game.press(" ")
  for _ in 0..119 { game.app.tick() }
  left_at = game.app.race
  expect left_at.player().run.time == 325

  type_into(edit game.app, [(10ms, ctrl_z), (5s, left)], FakeScreen { away: 3s })
  expect Log.lines == ["suspended"] and last_line(drawn().text()).starts_with("PAUSED")
  expect is_same_race(game.app.race, left_at)

  type_into(edit game.app, [(10ms, " "), (1010ms, "")])
  expect game.app.screen == :racing and game.app.race.player().run.time == 425
}

test "after Ctrl-Z in the countdown, it's paused with the same count" {
  run_as_written()
  var game = Game.new()
  type_into(edit game.app, [(10ms, " "), (1s, ctrl_z), (5s, "")], FakeScreen { away: 3s })
  expect last_line(drawn().text()).starts_with("PAUSED") and drawn().text().contains("Start in 2")
}

// Checks a trip to the shell against a twin game that stops at the moment of the Ctrl-Z. `behind`
// was meant for the shell, but reaches the game along with the Ctrl-Z.
fn check_trip(take twin: Game, before: Duration, away: Duration, behind: Str = "") {
  var game = Game.new(app: twin.app)
  type_into(edit twin.app, [(before - 1ms, "")])
  twin.app.pause()

  // The key that follows the trip does nothing, except on the title card.
  if twin.app.screen is :title { _ = twin.press(left) }

  type_into(edit game.app, [(before, ctrl_z + behind), (away + 500ms, left)], FakeScreen { away })
  expect Log.lines == ["suspended"]
  expect game.app.screen == twin.app.screen and is_same_race(game.app.race, twin.app.race)
  expect drawn().text().trim_end() == twin.screen().trim_end()
}

test "after Ctrl-Z a heat is paused, and every other screen is as it was" {
  run_as_written()
  stage = each(Stage.all)
  check_trip(Game.at(stage), before: 10ms, away: 3s)
  is_in_heat = stage is :countdown | :skiing | :paused | :finished_early
  expect last_line(drawn().text()).starts_with("PAUSED") == is_in_heat
}

test "keys that are typed right behind Ctrl-Z don't reach the game" {
  run_as_written()
  check_trip(Game.at(each(Stage.all)), before: 10ms, away: 3s, behind: "ls -r\r")
}

// These are in milliseconds.
type Lead = Int where 1 <= it <= 100
type Away = Int where 0 <= it <= 3_600_000

test "a trip to the shell costs nothing, whenever it starts and however long it takes" (
  ticks: HeatTicks,
  before: Lead,
  away: Away,
) {
  run_as_written()
  set_time_limit(120s)
  var game = Game.at(:countdown)
  for _ in 0..ticks { game.app.tick() }
  check_trip(game, Duration.from_ms(before), Duration.from_ms(away))
}
