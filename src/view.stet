// Runs the game on the terminal, and lays out its screen.
import colors { ColorSupport }
import screen_io { ScreenIo }
import extra/term_ui as ui
import extra/tui { Frame, Style }
import ./app { App }
import ./arrows
import ./book_file { BookFile }
import ./cards { Card }
import ./keys
import ./picture
import ./run { tick_time }
import ./scoreboard
import ./stalls { Stalls }

const tick = 10ms * tick_time

// A smaller screen would hide the next gate.
const min_columns = 80
const min_rows = 20

// Runs the game on the terminal until it ends.
pub fn play(edit app: App, file: BookFile?) -> ui.Ending {
  palette = ScreenIo.palette()
  with arrows.Arriving = arrows.Pieces.new(), ScreenIo = arrows.Joined {} {
    with Stalls = stalls.Watch.new(), ScreenIo = stalls.Watched {} {
      ui.run(
        edit app,
        ui.Options { uses_mouse: false },
        (edit draft, edit provider) => with ui.View = edit provider {
          show(edit draft, file, palette)
        },
      )
    }
  }
}

fn show(edit app: App, file: BookFile?, palette: ColorSupport) {
  // All three heats use one slope, so nothing else may start afresh.
  claim never uses App.new except [App.play_again, App.choose_class, App.open_chosen]

  keep_book(edit app, file)
  keys.handle_leaving(edit app)
  ui.with_size((columns, rows) => {
    if columns < min_columns or rows < min_rows {
      app.pause()
      ui.text("Make the terminal at least {min_columns} by {min_rows}, or press q to quit.")
    } else {
      stalls.guard(edit app, (edit guarded) => {
        ui.canvas((edit frame) => draw(edit frame, guarded, palette))
        keys.handle(edit guarded, picture_rows: rows - 1)
      })
    }
  })

  if app.screen is :racing and ui.every("tick", tick) { app.tick() }
}

// Reads or saves the book if the last event called for it. This comes before any drawing or key, so
// the final results can't be seen or left until the race has been saved.
fn keep_book(edit app: App, file: BookFile?) {
  claim if app.race.is_over() and not app.is_coached { app.receipt is not none }

  // **A record is a whole race that the player skied.**
  claim if app.is_coached { book_file.save never called }

  if app.wants_book { app.see_book(book_file.read(file)) }
  if app.receipt is none and not app.is_coached and app.race.is_over() {
    app.keep_receipt(book_file.save(file, app.race))
  }
}

fn card(app: App, picture_rows: Size) -> Card? {
  match app.screen {
    :title => cards.welcome(app.race.contest, app.book)
    :racing | :paused => none  // A card would hide the next gate until the race went on.
    :looking(_) => none
    :heat_results => cards.results(app.race)
    :final_results => cards.final_results(app)
    :list => cards.list(app.book, app.chosen, picture_rows)
  }
}

fn draw(edit frame: Frame, app: App, palette: ColorSupport) {
  if frame.columns < min_columns or frame.rows < min_rows { panic("the canvas fills the terminal") }

  // The last row is for the line of keys.
  (left, rows) = ((frame.columns - min_columns) / 2, frame.rows - 1)
  var hill = picture.draw(app.race, app.focus(), rows, app.has_started(), palette)
  if card(app, rows) is some(shown) { shown.draw(edit hill) }
  frame.put_frame(left, 0, hill)
  frame.put_frame(left + picture.columns + 1, 0, scoreboard.draw(app, rows))
  frame.put(left + 1, rows, keys.help(app.screen), Style { bold: app.screen is not :racing })
}
