import ./helpers/game { Game, up }
import ./helpers/screen { hill_lines }
import ./view

with view

test "it counts down, and then shows the gates, the times and the grains" {
  var app = App.new(1)
  app.start_race()
  expect draw(app, 19).text().contains("Start in 3")

  while app.screen is :racing { app.tick() }
  (text, score) = (draw(app, 19).text(), app.race.player().run.score())
  expect text.count("✗") == score.misses and text.contains(score_text(score).trim())
  expect text.contains(app.race.hill.slope.piles.sum().with_commas())
}

test "it gives each skier their own time, and each gate the player's verdict" {
  var app = App.new(3)
  app.start_race()
  while app.screen is :racing { app.tick() }
  app.start_next_heat()
  while app.race.player().run.verdicts.size < 6 { app.tick() }

  (race, text) = (app.race, draw(app, 19).text())
  lines = text.lines()
  expect lines[3] == "Heat 2 of 3"
  for i, entrant in race.entrants {
    expect lines[9 + i].starts_with("● {entrant.racer.title} ")
    expect lines[9 + i].ends_with(score_text(entrant.run.score()).trim())
  }

  symbols = lines[4].trim_prefix("Gates ").char_list()
  expect symbols.size == race.hill.gates.size
  expect ['✓', '✗', '_', '·'].all(symbol => symbols.has(symbol))
  for i, gate in race.hill.gates {
    expect symbols[i] == match race.player().run.verdicts.get(i) {
      some(:passed) => '✓'
      some(:missed) => '✗'
      some(:buried) => '_'
      none => if gate.is_buried { '_' } else { '·' }
    }
  }
}

test "a split is green if it's ahead, red if it's behind, and otherwise plain" {
  (gap, text, color) = each((-205, "-2.05", green), (1, "+0.01", red), (0, "Split 0.00", :usual))
  var frame = Frame.new((columns, 19))
  draw_split(edit frame, gap)
  parts = frame.runs()[7]
  expect parts.any(part => part.text.trim() == text and part.style.color == color)
}

test "no countdown shows until Space is pressed" {
  var game = Game.new()
  screen = game.press(each("", up, "b"))
  expect not screen.contains("Start in") and not hill_lines(screen)[4].contains("3")

  while game.app.screen is not :racing {
    _ = game.press(if game.app.screen is :list { "b" } else { " " })
  }

  for keys in ["", " "] {
    counting = game.press(keys)
    expect counting.contains("Start in 3") and hill_lines(counting)[4].contains("3")
  }
}

fn number_in(word: Str?) -> Int {
  (word else panic("no number")).replace(",", "").to_int() else panic("not a number")
}

fn number_after(screen: Str, label: Str) -> Int {
  (_, some(rest)) = screen.cut_text(label) else panic("{label} isn't shown")
  number_in(rest.words().first())
}

fn number_before(screen: Str, label: Str) -> Int {
  (start, some(_)) = screen.cut_text(label) else panic("{label} isn't shown")
  number_in(start.words().last())
}

test "the two counts of grains on the screen add up to what was spilled, all through a race" {
  var game = Game.new((80, 20)), screen = game.screen()
  spilled = game.app.race.hill.slope.piles.sum()
  expect number_after(screen, "On slope") == spilled and number_after(screen, "Off table") == 0

  for _ in 1..=3 {
    _ = game.press(" ")
    while game.app.screen is :racing {
      for _ in 0..50 { game.app.tick() }
      screen = game.screen()
      expect number_after(screen, "On slope") == game.app.race.hill.slope.piles.sum()
      expect number_after(screen, "On slope") + number_after(screen, "Off table") == spilled
    }

    expect number_before(screen, "grains off the table") == number_after(screen, "Off table")
  }

  expect number_after(screen, "Off table") > 0
}
