// Records as the player meets them: when a race is saved, and the splits against the one to beat.
import file_details
import io
import ./book_file { shelved }
import ./helpers/game {
  Game, MenuKey, ctrl_z, is_same_race, on_heap_3, right, shelve_records, shelved_total, up,
}
import ./helpers/screen { split_on, totals_on, usual_totals }
import ./helpers/terminal { FakeScreen, type_into }
import ./race { Class, Line, Race, skied }
import ./view

with view

test "the first race sets a record, which the next game shows for that heap and class" {
  var game = on_heap_3()
  expect game.screen().contains("No record yet")
  results = game.ski(:no_steering)
  expect totals_on(results) == usual_totals and results.contains("First record")
  expect results.count("╯") == 1 and game.press(up + " ") == results

  game = on_heap_3()
  expect game.screen().contains("Record 98.18") and game.press(right).contains("No record yet")

  var on_heap_1 = Game.new()
  expect on_heap_1.screen().contains("No record yet")
}

test "the results say whether the record was beaten, and only then does the book change" {
  var game = on_heap_3()
  _ = game.ski(:no_steering)
  expect game.press("r").contains("Record 98.18")
  results = game.ski(:left_dodge)
  expect totals_on(results).ends_with("You 98.05") and results.contains("New record by 0.13")

  saved = io.read(shelved().path)
  for (line, total) in [
    (Line.no_steering, "98.18"),
    (:right_dodge, "99.97"),
    (:left_dodge, "98.05"),
  ] {
    expect game.press("r").contains("Record 98.05")
    again = game.ski(line)
    expect totals_on(again).ends_with("You {total}") and again.contains("Record stands at 98.05")
    expect io.read(shelved().path) == saved
  }
}

test "a race has to beat what another game has saved meanwhile, and keeps that game's record" {
  (key, verdict, count) = each(("", "Record stands at 98.05", 1), (right, "First record", 2))
  var first = on_heap_3(), second = on_heap_3()
  _ = first.press(" ")
  _ = second.press("{key} ")
  expect first.ski(:left_dodge).contains("First record")
  expect second.ski(:no_steering).contains(verdict)

  expect book_file.read(shelved())?.records.size == count
  expect first.press("r").contains("Record 98.05")
}

test "quitting after the last finish, but before the results, leaves no record" {
  var game = on_heap_3()
  while game.app.race.heat < 3 or not game.app.race.player().run.is_finished() {
    if game.app.screen is not :racing { _ = game.press(" ") }
    game.app.tick()
  }

  expect game.press("q").contains("Finished") and game.session.has_quit()
  expect not io.exists("games")
}

test "a race with pauses and a Ctrl-Z in it counts like any other" {
  run_as_written()
  var game = on_heap_3()
  type_into(edit game.app, [(10ms, " "), (4s, " "), (1s, " "), (1s, ctrl_z), (5s, "")], FakeScreen {
    away: 3s,
  })

  expect Log.lines == ["suspended"] and game.app.screen == :paused
  results = game.ski(:no_steering)
  expect totals_on(results) == usual_totals and results.contains("First record")
}

test "with a damaged book the race goes on without records, and the file is unchanged" {
  for class in Class.all {
    _ = book_file.save(shelved(), skied(:no_steering, class: class))
  }

  whole = io.read(shelved().path)
  damaged = copy each("porridge".bytes, whole[..whole.size / 2])
  io.save(shelved().path, damaged)

  var game = on_heap_3()
  expect game.screen().contains("Can't read the record book")
  expect game.press("b\r").contains("Can't read the record book") and game.app.screen == :list
  _ = game.press("b")
  results = game.ski(:no_steering)
  expect totals_on(results) == usual_totals and results.contains("Can't read the record book")
  expect io.read(shelved().path) == damaged
}

test "a race gets no splits from a damaged book, but is saved if that has gone by its end" {
  io.make_folders(shelved().folder)
  io.save(shelved().path, "porridge")
  var game = on_heap_3()
  expect game.screen().contains("Can't read the record book")

  _ = game.press(" ")
  game.app.tick()
  io.remove(shelved().path)
  expect all_show(game.splits_shown(:no_steering), none)
  expect game.screen().contains("First record") and shelved_total(3) == 9818
}

test "a save that has failed isn't tried again" {
  io.make_folders("games")
  io.save(shelved().folder, "not a folder")
  var game = on_heap_3()
  expect game.ski(:no_steering).contains("Record not saved")

  io.remove(shelved().folder)
  expect game.press("b").contains("No records yet")
  expect game.press("b").contains("Record not saved")
  _ = game.press("q")
  expect game.session.has_quit() and not io.exists(shelved().folder)
}

test "if the book's folder can't be written, the results say so and the game goes on" {
  io.make_folders(shelved().folder)
  file_details.chmod(shelved().folder, 0o555)
  var game = on_heap_3()
  expect game.ski(:no_steering).contains("Record not saved")
  expect game.press("r").contains("No record yet") and game.app.screen == :title
}

// Skis the rest of the race, and returns what the panel showed at each split of each heat.
fn Game.splits_shown(edit self, line: Line) -> List<List<Text?>> {
  var heats = List.filled(3, List<Text?>()), shown: Text? = none
  while not @app.race.is_over() {
    if @app.screen is not :racing { expect split_on(@press(" ")) == shown }
    splits = @app.race.player().splits.size
    @follow(line)
    if @app.race.player().splits.size > splits {
      shown = split_on(@screen())
      heats[@app.race.heat - 1].push(shown)
    } else if @app.race.ticks % 20 == 0 or @app.screen is not :racing {
      expect split_on(@screen()) == shown
    }
  }

  expect heats.all(heat => heat.size == @app.race.hill.gates.size + 1)
  heats
}

fn all_show(heats: [List<Text?>], text: Str?) -> Bool {
  heats.all(heat => heat.all(shown => shown == text))
}

test "each split is compared with the record's, and stays up until the next" {
  set_time_limit(120s)
  var game = on_heap_3()
  expect all_show(game.splits_shown(:no_steering), none)

  expect split_on(game.press("r")) is none
  var heats = game.splits_shown(:left_dodge)
  expect all_show(heats[..2], "0.00")
  expect heats[2][..4].filter_map(shown => shown) == ["-2.05", "-0.05", "0.00", "+2.05"]
  expect heats[2].last() == some("-0.13") and split_on(game.screen()) == "-0.13"

  _ = game.press("r")
  heats = game.splits_shown(:no_steering)
  expect heats[2][0] == "+2.05" and heats[2].last() == some("+0.13")

  _ = game.press("r")
  expect game.splits_shown(:right_dodge)[2].last() == some("+1.92")

  _ = game.press("r")
  expect all_show(game.splits_shown(:left_dodge), "0.00")
}

test "the splits are compared with the record that stood when heat 1 started" {
  set_time_limit(120s)
  var early = on_heap_3(), late = on_heap_3()
  _ = early.press(" ")
  _ = book_file.save(shelved(), skied(:no_steering))
  _ = late.press(" ")
  _ = book_file.save(shelved(), skied(:left_dodge))

  // Each is in the countdown, so these pause it.
  _ = (early.press(" "), late.press(" "))
  expect all_show(early.splits_shown(:no_steering), none)
  expect all_show(late.splits_shown(:no_steering), "0.00")
  expect late.screen().contains("Record stands at 98.05")
}

test "another class's record gives no splits" {
  _ = book_file.save(shelved(), skied(:no_steering, class: :ladle))
  var game = on_heap_3()
  expect all_show(game.splits_shown(:no_steering), none)
}

test "looking at the list after a race leaves its last split up" {
  _ = book_file.save(shelved(), skied(:no_steering))
  var game = on_heap_3()
  results = game.ski(:left_dodge)
  expect split_on(game.press("b")) == "-0.13" and game.press("b") == results
}

test "no key before the start, and nothing in the book, changes the race" (
  keys: [MenuKey; 16],
  has_records: Bool,
) {
  set_time_limit(120s)
  if has_records { shelve_records([3, 4]) }
  var game = on_heap_3()
  for key in keys { _ = game.press(key.sent) }
  if game.app.screen is :list { _ = game.press("b") }
  while game.app.screen is not :racing { _ = game.press(" ") }

  var plain = Race.new(game.app.race.contest.heap, game.app.race.contest.class)
  for _ in 0..150 {
    game.app.tick()
    plain.tick()
  }

  expect is_same_race(game.app.race, plain)
}
