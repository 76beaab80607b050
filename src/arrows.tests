import tasks
import ./app { App, Screen }
import ./helpers/game { Game, MenuKey, Stage, a_second_in, against_99, down, left, on_heap_3 }
import ./helpers/screen { class_on, totals_on, usual_totals }
import ./helpers/terminal { Backlog, FakeScreen, Unread, drawn, type_into }
import ./race { Class }
import ./view

with view

// Sends the arrow that ends in that letter with one gap in it, in each of the usual ways.
fn Game.press_in_pieces(edit self, letter: Str) -> Text {
  (front, rest) = each(("\x1b", "["), ("\x1b[", ""), ("\x1b", "O"), ("\x1bO", ""))
  type_into(edit @app, [(10ms, front), (each(80ms, 900ms), rest + letter)])
  @screen()
}

test "→ in two pieces doesn't call the coach, or cost the record" {
  run_as_written()
  set_time_limit(120s)
  var game = against_99()
  _ = game.press(" ")
  expect not game.press_in_pieces("C").contains("Coach steering")
  results = game.ski(:no_steering)
  expect totals_on(results) == usual_totals and results.contains("New record by 0.82")
}

test "on the title card, an arrow in two pieces doesn't act as a letter" {
  run_as_written()
  (letter, class, screen) = each(
    ("D", Class.teaspoon, Screen.title),
    ("B", :tablespoon, :looking(9)),
    ("A", :tablespoon, :looking(1)),
  )
  var game = on_heap_3()
  expect class_on(game.press_in_pieces(letter)) == class and game.app.screen == screen
}

test "in a heat, an arrow in two pieces doesn't act as a letter" {
  run_as_written()
  (letter, skier) = each(("D", "/@/"), ("A", "|@|"))
  var game = a_second_in()
  expect game.press_in_pieces(letter).contains(skier)
}

test "a letter acts at once, by itself or after a lone Esc" {
  run_as_written()
  var game = a_second_in()
  if each(false, true) {
    type_into(edit game.app, [(10ms, "\x1b"), (80ms, each("d", "D"))])
  } else {
    type_into(edit game.app, [(10ms, "D")])
  }

  expect drawn().text().contains(`\@\`)
}

// ↑ ↓ → ← as terminals send them, in each of their two modes, and then with a key held.
table Form   | front: Str | letters: Str {
  normal     | "\x1b["    | "ABCD"
  keypad     | "\x1bO"    | "ABCD"
  shift      | "\x1b[1;2" | "ABCD"
  old_ctrl   | "\x1bO5"   | "ABCD"
  rxvt_shift | "\x1b["    | "abcd"
}

type Direction = Int where 0 <= it < 4

// This is in milliseconds.
type KeyGap = Int where 0 <= it <= 1000

// Sends an arrow with those gaps between its bytes, and checks it against a twin game that gets it
// whole, at the moment of the last. Both then get the keys in `next`.
fn check_pieces(app: App, form: Form, direction: Direction, gaps: [KeyGap], next: Str = "") {
  arrow = form.front + form.letters[direction..direction + 1]
  spread = gaps[..arrow.size - 1].sum()

  // This puts the last byte between two ticks, where the order of events is certain.
  lead = 60 - spread % 50
  var keys = List.filled_by(arrow.size, i => {
    (Duration.from_ms(if i == 0 { lead } else { gaps[i - 1] }), arrow[i..i + 1])
  })

  keys.push((1ms, next))

  var game = Game.new(app: app)
  var twin = Game.new(app: app)
  type_into(edit game.app, keys)
  type_into(edit twin.app, [(Duration.from_ms(lead + spread), arrow), (1ms, next)])
  expect game.screen() == twin.screen() and game.app.race.entrants == twin.app.race.entrants
}

test "an arrow does what it would do whole, wherever it's split" {
  run_as_written()
  set_time_limit(120s)
  (stage, gap) = each((Stage.title, KeyGap(1000)), (Stage.skiing, KeyGap(60)))
  (app, form) = (Game.at(stage).app, each(Form.all))
  for direction in 0..4 {
    for splits in 1..1 << form.front.size {
      gaps: List<KeyGap> =
        List.filled_by(form.front.size, i => if (splits >> i) % 2 == 1 { gap } else { 0 })
      check_pieces(app, form, direction, gaps)
    }
  }
}

test "on any screen and with any gaps, an arrow in pieces and the next key do what they should" (
  stage: Stage,
  form: Form,
  direction: Direction,
  gaps: [KeyGap; 5],
  next: MenuKey,
) {
  run_as_written()
  set_time_limit(120s)
  check_pieces(Game.at(stage).app, form, direction, gaps, next.sent)
}

test "the front of an arrow that never ends takes no other key, and no letter for long" {
  run_as_written()
  (wait, keys, shown) =
    each((80ms, " ", "PAUSED"), (80ms, left, "/@/"), (80ms, "sD", `\@\`), (1300ms, "D", `\@\`))
  var game = a_second_in()
  type_into(edit game.app, [(10ms, each("\x1b", "\x1b[", "\x1bO")), (wait, keys)])
  expect drawn().text().contains(shown)
}

test "a paste presses no key, and still ends if there's a long gap in the mark that ends it" {
  run_as_written()
  (end, at) = ("\x1b[201~", each(1..6))
  var game = on_heap_3()
  type_into(edit game.app, [(10ms, "\x1b[200~b" + end[..at]), (5s, end[at..] + "d")])
  expect class_on(drawn().text()) == :ladle and game.app.screen == :title
}

test "an arrow is still joined if the game is busy between its pieces, as in a slow save" {
  run_as_written()
  Stdin.after(10ms, "s\x1b[")
  Stdin.after(90ms, "B")
  with Unread = Backlog.new(), ScreenIo = FakeScreen {} {
    with Arriving = Pieces.new(), ScreenIo = Joined {} {
      expect ScreenIo.read(100) == :bytes(copy "s".bytes)
      _ = tasks.sleep(5s)
      expect ScreenIo.read(100) == :bytes(copy down.bytes)
    }
  }
}
