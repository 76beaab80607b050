import ./book_file { shelved }
import ./helpers/game {
  Game, down, is_same_race, left, on_heap_3, right, shelve_places, shelve_records, up,
}
import ./helpers/screen { class_on, listed_on, totals_on, usual_totals }
import ./race { rig_totals, skied }
import ./view

with view

test "the rules fit on the smallest screen" {
  var game = Game.new((80, 20))
  screen = game.screen()
  expect welcome(game.app.race.contest, game.app.book).lines.all(line => screen.contains(line))
  expect screen.count("╯") == 2
}

test "the title card explains the marks on the sugar" {
  var game = Game.new((80, 20))
  screen = game.screen()
  expect ["∴ loose", "‿ scoured", "· a pile"].all(entry => screen.contains(entry))
}

test "the results give each heat, add them up with their penalties, and name the winner" {
  var game = Game.new(), screen = ""
  for heat in 1..=3 {
    _ = game.press(" ")
    screen = game.finish_heat()
    expect screen.contains("After heat {heat} of 3") == (heat < 3)
  }

  var totals = List<Int>()
  for place, line in results(game.app.race).lines[1..5] {
    expect screen.contains(line)
    words = line.words().list()
    times = words[2..].map(word => ((word.to_float() else panic("not a time")) * 100.0).round())
    expect words[0] == "{place + 1}" and times[..times.size - 1].sum() == times[times.size - 1]
    expect screen.contains("{words[1]} wins the Sugar Bowl") == (place == 0)
    totals.push(times[times.size - 1].to_int() else panic("not a time"))
  }

  expect totals.is_sorted()
}

test "the results name the lowest combined time, whoever was best in the last heat" {
  var race = skied(:no_steering, heap: 1)
  for (winner, title) in [
    (Racer.pip, "Pip wins the Sugar Bowl"),
    (:you, "You win the Sugar Bowl!"),
    (:clove, "Clove wins the Sugar Bowl"),
    (:mote, "Mote wins the Sugar Bowl"),
  ] {
    rig_totals(edit race, racer => if racer == winner { 19_999 } else { 20_000 })
    card = results(race)
    expect card.title == title and card.lines[1].starts_with("1 {winner.title}")
    expect card.lines[1].ends_with(" 199.99")
    expect card.lines[2..5].all(line => line.starts_with("2 ") and line.ends_with(" 200.00"))
  }

  rig_totals(edit race, racer => if racer is :you | :mote { 19_999 } else { 20_000 })
  tied = race.entrants.filter(entrant => entrant.racer is :you | :mote)
  expect results(race).title == "A dead heat: {tied[0].racer.title} and {tied[1].racer.title}"
}

test "the results give the heats in order, and count the buried gates" {
  var race = skied(:no_steering)
  rig_totals(edit race, _ => 20_000)
  lines = results(race).lines
  expect lines[1..5].all(line => line[7..].starts_with("  20.00 +2 "))

  buried = race.hill.gates.count(gate => gate.is_buried)
  expect buried > 1 and lines[6].starts_with("{buried} gates buried")
}

test "the list has the latest record first, and Enter brings up its title card" {
  set_time_limit(120s)
  _ = book_file.save(shelved(), skied(:left_dodge))
  var game = on_heap_3()
  _ = game.press(left + left)
  var results = game.ski(:no_steering)
  expect totals_on(results) == "Pip 77.51, Clove 84.56, Mote 91.42, You 103.89"
  expect results.contains("3 gates buried, 92 grains") and results.contains("First record")

  _ = game.press("r" + right.repeat(3))
  results = game.ski(:no_steering)
  expect totals_on(results) == "Clove 62.47, Pip 64.42, Mote 65.45, You 100.03"
  expect results.contains("4 gates buried, 1,234 grains") and results.contains("First record")

  listed = game.press("b")
  expect listed_on(listed)
    == ["> 3 Ladle 100.03 4th", "3 Teaspoon 103.89 4th", "3 Tablespoon 98.05 4th"]
  expect game.press(" rn{left}{right}{up}") == listed
  expect game.press("{down}b") == results and game.press("B") == listed
  expect listed_on(game.press("ssssw"))[1].starts_with(">") and game.press("W") == listed

  title = game.press("{down}{down}\r")
  expect title.contains("Heap 3") and class_on(title) == :tablespoon
  expect title.contains("Record 98.05") and game.app.screen == :title
  _ = game.press(right + left)
  expect totals_on(game.ski(:no_steering)) == usual_totals
}

test "the list gives each record's place" {
  shelve_places([(1, 1), (2, 2), (3, 3), (4, 4)])
  var game = on_heap_3()
  expect listed_on(game.press("b"))
    == ["> 4 Ladle 60.00 4th", "3 Ladle 60.00 3rd", "2 Ladle 60.00 2nd", "1 Ladle 60.00 1st"]
}

test "an empty list says so, and shows another game's record when it's next opened" {
  var game = on_heap_3()
  title = game.screen()
  expect game.press("b{down}{up}\r").contains("No records yet") and game.press("b") == title

  _ = book_file.save(shelved(), skied(:no_steering, heap: 5))
  expect listed_on(game.press("b")).size == 1
  expect game.press("\r").contains("Heap 5") and is_same_race(game.app.race, Race.new(5))
}

test "a list of 1,000 records scrolls, and each can be chosen" {
  set_time_limit(120s)
  last = 4_294_967_295
  shelve_records(List.filled_by(1000, i => last - 999 + i))
  var game = on_heap_3(), screen = game.press("b")
  for position in 0..1000 {
    rows = listed_on(screen)
    expect rows.size == 9 and screen.count("╯") == 2  // The card and the bowl have one each.
    expect rows.filter(row => row.starts_with(">")) == ["> {last - position} Ladle 60.00 1st"]
    if position % 111 == 0 {
      var twin = copy game.app
      twin.open_chosen()
      expect twin.race.contest.heap == last - position
    }

    screen = game.press(down)
  }

  expect screen.contains("1,000 of 1,000") and game.press("\r").contains("Heap {last - 999}")
}

test "the highlight stays on the chosen row when the list scrolls" {
  shelve_records(List.filled_by(20, heap => heap))
  var game = on_heap_3()
  _ = game.press("b")
  for chosen in 0..20 {
    shown = list(game.app.book, chosen, 19)
    expect shown.highlighted is some(at) and shown.lines[at].starts_with(">")
  }
}
