// What the screen shows, and what each key does.
import colors { ColorSupport }
import screen_io { ScreenIo }
import extra/term_ui as ui
import extra/tui { Frame, Style }
import ./app { App }
import ./arrows
import ./book_file { BookFile }
import ./cards { Card }
import ./picture
import ./run { tick_time }
import ./scoreboard
import ./stalls { Stalls, longest_stall }

const tick = 10ms * tick_time

// A smaller screen would hide the next gate.
const min_columns = 80
const min_rows = 20

const scroll_rows = 4

// Runs the game on the terminal until it ends.
pub fn play(edit app: App, file: BookFile?) -> ui.Ending {
  palette = ScreenIo.palette()
  with arrows.Arriving = arrows.Pieces.new(), ScreenIo = arrows.Joined {} {
    with Stalls = stalls.Watch.new(), ScreenIo = stalls.Watched {} {
      ui.run(
        edit app,
        ui.Options { uses_mouse: false },
        (edit draft, edit provider) => with ui.View = edit provider {
          show(edit draft, file, palette)
        },
      )
    }
  }
}

fn show(edit app: App, file: BookFile?, palette: ColorSupport) {
  // All three heats use one slope, so nothing else may start afresh.
  claim never uses App.new except [App.play_again, App.choose_class, App.open_chosen]

  keep_book(edit app, file)

  // This undoes a Space that was pressed on a frozen screen, before it leads to a frame or a tick.
  if Stalls.is_stalled() { app.pause() }

  // The key is passed on to the event loop, which suspends the program.
  ui.intercept_keys(event => {
    if event is :key(:char('z'), :ctrl) { app.pause() }
    false
  })

  ui.with_size((columns, rows) => {
    if columns < min_columns or rows < min_rows {
      app.pause()
      ui.text("Make the terminal at least {min_columns} by {min_rows}, or press q to quit.")
    } else {
      ui.canvas((edit frame) => draw(edit frame, app, palette))
      handle_keys(edit app, picture_rows: rows - 1)
    }
  })

  // Each tick renames the first of these timers, which restarts it.
  if app.screen is :racing and ui.after("stall {app.race.ticks}", longest_stall) {
    Stalls.note_stall()
    app.pause()
  }

  if app.screen is :racing and ui.every("tick", tick) { app.tick() }
  if is_pressed('q') { ui.quit() }
}

// Reads or saves the book if the last event called for it. This comes before any drawing or key, so
// the final results can't be seen or left until the race has been saved.
fn keep_book(edit app: App, file: BookFile?) {
  claim if app.is_race_over() { app.receipt is not none }

  // **A record is a whole race that the player skied.**
  claim if app.is_coached { book_file.save never called }

  if app.wants_book { app.see_book(book_file.read(file)) }
  if app.is_race_over() and app.receipt is none {
    app.keep_receipt(if app.is_coached { :coached } else { book_file.save(file, app.race) })
  }
}

// Caps Lock shouldn't cost anyone a race.
fn is_pressed(letter: Char) -> Bool {
  ui.is_pressed(:char(letter)) or ui.is_pressed(:char(letter.upper_ascii()))
}

fn handle_keys(edit app: App, picture_rows: Size) {
  if ui.is_pressed(:char(' ')) {
    app.start_or_pause()

    // The player may have paused because the screen has just frozen.
    Stalls.set_probe(app.screen is :paused)
  }

  if ui.is_pressed(:left) or is_pressed('a') {
    if app.screen is :racing { app.steer(:left) } else { app.choose_class(is_harder: false) }
  }

  if ui.is_pressed(:right) or is_pressed('d') {
    if app.screen is :racing { app.steer(:right) } else { app.choose_class(is_harder: true) }
  }

  if ui.is_pressed(:up) or is_pressed('w') {
    if app.screen is :list {
      app.choose_record(is_down: false)
    } else {
      app.scroll(-scroll_rows, picture_rows)
    }
  }

  if ui.is_pressed(:down) or is_pressed('s') {
    match app.screen {
      :racing => app.steer(:straighten)
      :list => app.choose_record(is_down: true)
      :title | :paused | :results => app.scroll(scroll_rows, picture_rows)
    }
  }

  if is_pressed('c') { app.toggle_coach() }
  if is_pressed('r') { app.play_again(is_new_heap: false) }
  if is_pressed('n') { app.play_again(is_new_heap: true) }
  if is_pressed('b') { app.toggle_list() }
  if ui.is_pressed(:enter) { app.open_chosen() }
}

fn key_help(app: App) -> Str {
  if app.inspected is not none { return "↑ ↓ look over the slope   Space back   q quit" }
  match app.screen {
    :title => "Space start   ← → class   b records   ↑ ↓ look over the slope   q quit"
    :racing => "← → turn   ↓ point straight down   c coach   Space pause   q quit"
    :paused => "PAUSED   Space carry on   q quit"
    :results if app.is_race_over() =>
      "r rematch   n new heap   b records   ↑ ↓ look over the slope   q quit"
    :results => "Space next heat   ↑ ↓ look over the slope   q quit"
    :list => "↑ ↓ choose   Enter race it   b back   q quit"
  }
}

fn card(app: App, picture_rows: Size) -> Card? {
  if app.inspected is not none { return none }
  match app.screen {
    :title => cards.welcome(app.race.contest, app.book)
    :racing | :paused => none  // A card would hide the next gate until the race went on.
    :results => cards.results(app.race, app.receipt)
    :list => cards.list(app.book, app.chosen, picture_rows)
  }
}

fn draw(edit frame: Frame, app: App, palette: ColorSupport) {
  if frame.columns < min_columns or frame.rows < min_rows { panic("the canvas fills the terminal") }

  left = (frame.columns - min_columns) / 2
  var hill = picture.draw(app.race, app.focus(), frame.rows - 1, app.has_started(), palette)
  if card(app, hill.rows) is some(shown) { shown.draw(edit hill) }
  frame.put_frame(left, 0, hill)
  frame.put_frame(
    left + picture.columns + 1,
    0,
    scoreboard.draw(
      app.race,
      frame.rows - 1,
      app.gap(),
      app.has_started(),
      app.is_coach_steering(),
      app.is_coached,
    ),
  )
  frame.put(left + 1, frame.rows - 1, key_help(app), Style { bold: app.screen is not :racing })
}
