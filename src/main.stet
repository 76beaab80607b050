// sugar [HEAP] [--book FILE]
//
// Runs Sugar Bowl Slalom on the terminal until the player quits.
must only panic explicitly

import cli
import io
import screen_io { ScreenIo }
import terminal
import extra/term_ui as ui
import ./app { App }
import ./book_file { BookFile }
import ./run
import ./skier
import ./slope
import ./view

// **Nothing is smoothed over.** Anywhere in the program, only a turn pushes grains, only a pile
// that topples sheds them, and only a new race gets a fresh slope.
claim never uses slope.Slope.push except [skier.Skier.turn]
claim never uses skier.Skier.turn except [run.Run.steer]
claim never uses slope.Slope.shed except [slope.Slope.topple]
claim never uses slope.Slope.new except [App.new]

// **A record is never lost.** Nothing but a save changes a file.
claim never uses files except [files.read, book_file.save]

// Every save goes past the test that keeps a coached race out of the book.
claim never uses book_file.save except [view.keep_book]

// Ski three heats down a heap of spilled sugar.
data Options {
  heap: u32?,       // the number of the heap to ski, or a random one if it's left out
  book: cli.File?,  // keep the records in this file, and not in the usual one
}

Options is cli.Cli {
  heap as "HEAP"
  book as "--book FILE"
}

// A heap that's picked at random has a number that's short enough to remember.
const random_heaps = 100_000

// How long the program has to finish after a signal such as SIGTERM.
const time_to_stop = 5s

// Takes over the terminal, runs the view until it ends, and then puts the terminal back.
fn run_on_screen(edit app: App, file: BookFile?) -> ui.Ending {
  (ending, received) = terminal.full_screen(time_to_stop, screen => with ScreenIo = screen.io() {
    view.play(edit app, file)
  })

  // If a signal stopped the program, it exits by that signal once main has returned.
  if received is some(signal) { Signals.exit_with_signal(signal) }
  ending
}

fn main() -> u8 {
  options = cli.read<Options>("sugar") catch e { return cli.report(e) }
  var app = App.new(options.heap else u32(Random.below(random_heaps)))
  ending = run_on_screen(edit app, book_file.locate(options.book)) catch e {
    return io.report(1, "sugar: can't use the terminal: {e}")
  }

  match ending {
    :quit => 0
    :interrupted => 130  // as a shell reports Ctrl-C
  }
}
