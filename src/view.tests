import ./app { Screen }
import ./helpers/game { Game, under_way }

with view

test "the race goes on at 80 by 20, and pauses at one column or row less" {
  (size, screen) = each(((80, 20), Screen.racing), ((79, 20), :paused), ((80, 19), :paused))
  var game = under_way()
  game.session.resize(size)
  _ = game.screen()
  expect game.app.screen == screen
}

test "the race pauses if the terminal becomes too small" {
  var game = under_way()
  game.session.resize((60, 24))
  expect game.screen().contains("at least 80 by 20")
  expect game.press(" ").contains("at least") and game.app.screen == :paused
}

test "a screen of any size can be drawn, and q quits it" (columns: u8, rows: u8) {
  var game = Game.new((Int(columns), Int(rows)))
  _ = game.press(" q")
  expect game.session.has_quit()
}
