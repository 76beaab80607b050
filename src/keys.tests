// What each key does on each screen.
import ./app { App }
import ./book_file { shelved }
import ./helpers/game { Game, Stage, down, is_same_race, left, right, under_way, up }
import ./helpers/screen { class_on, hill_lines }
import ./picture
import ./race { Class, Race, skied }
import ./view

with view

test "arrows and letters turn the skis" {
  (to_left, to_right, straight) = each((left, right, down), ("a", "d", "s"), ("A", "D", "S"))
  var game = under_way()
  expect game.press(to_left).contains("/@/")
  expect game.press(to_left).contains("<@=")
  expect game.press(straight).contains("|@|")
  expect game.press(to_right).contains(`\@\`)
}

test "a pause stops the clock, the skis and the sugar" {
  var game = under_way()
  paused = game.press("a ")
  expect paused.contains("PAUSED") and paused.contains("/@/")
  game.wait(20)
  expect game.press("d") == paused and game.app.race.player().run.time == 80

  _ = game.press(" ")
  game.wait(20)
  expect game.app.race.player().run.time == 180
}

test "Space starts each of three heats, and no fourth" {
  var game = Game.new()
  for heat in 1..=3 {
    _ = game.press(" ")
    expect game.app.race.heat == heat and game.app.screen == :racing
    expect game.finish_heat().contains("next heat") == (heat < 3)
  }

  _ = game.press(" ")
  expect game.app.race.is_over() and game.app.screen == :final_results
}

test "the slope can be looked over between heats, and not during one" {
  var game = under_way()
  expect game.press(up) == game.press("") and game.app.screen == :racing

  results = game.finish_heat()
  expect game.press(down) == results
  expect not game.press(up).contains("Total")
  expect game.press(up.repeat(40)).contains("S U G A R")
  expect game.press(down.repeat(40)).contains("edge of the table")
  expect game.press(" ") == results
}

test "the first press of the up key scrolls a tall screen" {
  var game = Game.new((80, 50))
  _ = game.press(" ")
  expect game.finish_heat().contains("edge of the table")
  expect not game.press(up).contains("edge of the table")
}

type Rows = Int where 20 <= it <= 170

test "each look moves the picture four rows, or to its end" (
  rows: Rows,
  is_after_heat: Bool,
  ups: [Bool; 8],
) {
  set_time_limit(120s)
  var game = Game.new((80, rows))
  if is_after_heat {
    _ = game.press(" ")
    _ = game.finish_heat()
  }

  // With the bowl and the floor, the hill has 155 lines. The help takes one of the screen's.
  hill = picture.draw(game.app.race, 0, 155, has_started: is_after_heat, palette: :true_color)
  whole = hill_lines(hill.text())
  visible = min(rows - 1, 155)
  var top = if is_after_heat { 155 - visible } else { 0 }
  for i, wants_up in ups {
    is_up = wants_up or i == 0 and is_after_heat  // Only the up key puts the results away.
    top = (if is_up { top - 4 } else { top + 4 }).clamp(0, 155 - visible)
    screen = game.press(if is_up { up } else { down })
    expect hill_lines(screen)[..visible] == whole[top..top + visible]
  }
}

test "the game opens on Tablespoon, and arrows and letters choose a class, stopping at the ends" {
  (easier, harder) = each((left, right), ("a", "d"), ("A", "D"))
  var game = Game.new()
  for (keys, class) in [
    ("", Class.tablespoon),
    (easier, Class.teaspoon),
    (easier, Class.teaspoon),
    (harder, Class.tablespoon),
    (harder, Class.ladle),
    (harder, Class.ladle),
    (easier, Class.tablespoon),
  ] {
    screen = game.press(keys)
    expect class_on(screen) == class and screen.count(class.title) == 2
    expect is_same_race(game.app.race, Race.new(1, class))
  }
}

test "the class can be changed only on the title card" {
  stage = each(Stage.all)
  var game = Game.at(stage)
  screen = game.press(each(left, right))
  expect (class_on(screen) == :tablespoon) == (stage is not :title)
}

test "only a finished race can be left for a rematch or a new heap" {
  (key, heap) = each(("r", u32(1)), ("n", u32(2)))
  var game = Game.new()
  for heat in 1..=3 {
    _ = game.press("{key} {key}")
    expect game.app.race.heat == heat and game.app.screen == :racing
    _ = game.finish_heat()
  }

  expect game.press(key).contains("Heap {heap}") and game.app.screen == :title
  expect game.app.race.hill.slope.piles == App.new(heap).race.hill.slope.piles
}

test "a rematch and a new heap keep the class" {
  (key, heap) = each(("r", u32(1)), ("n", u32(2)))
  var game = Game.new()
  _ = game.press(right)
  for _ in 1..=3 {
    _ = game.press(" ")
    expect class_on(game.finish_heat()) == :ladle
  }

  expect class_on(game.press(key)) == :ladle and is_same_race(game.app.race, Race.new(heap, :ladle))
}

test "during a look at the slope, r and n work only if the race is over" {
  (stage, key) = (each(Stage.title, :results, :final_results), each("r", "n"))
  var game = Game.at(stage)
  looking = game.press(up)
  screen = game.press(key)
  expect if stage is :final_results { game.app.screen == :title } else { screen == looking }
}

test "the heap after the last one is heap 0" {
  var game = Game.new(app: App.new(4_294_967_295))
  for _ in 1..=3 {
    _ = game.press(" ")
    expect game.finish_heat().contains("Heap 4294967295")
  }

  expect game.press("n").contains("Heap 0") and game.app.race.contest.heap == 0
}

test "b works only on the title card, the final results and the list, and Enter only on the list" {
  _ = book_file.save(shelved(), skied(:no_steering))
  stage = each(Stage.all)
  var game = Game.at(stage)
  before = game.screen()
  if stage is not :list { expect game.press("\r") == before }
  expect (game.press("b") == before) == (stage is not :title | :final_results | :list)
  expect game.press("b") == before
}

test "b does nothing on the results of heat 2" {
  var game = Game.at(:results)
  _ = game.press(" ")
  results = game.finish_heat()
  expect results.contains("After heat 2") and game.press("b") == results
}
