// Keeps the book in a file, which other games may be reading and saving too.
import cli
import io
import settings
import ./book { Book, Outcome, keeps_records }
import ./race { Race }

pub data BookFile { path: Path, folder: Path }

// The file that the player chose, or else the usual one. There's none without a home folder.
pub fn locate(chosen: cli.File?) -> BookFile? {
  if chosen is some(file) {
    return BookFile { path: file.path(), folder: "{file.setting().parent_folder()}" }
  }

  folder = try (data_folder() catch _ { none })
  BookFile { path: "{folder}/records", folder }
}

fn data_folder() -> Path? fails settings.Invalid {
  settings.path("XDG_DATA_HOME/sugar-bowl-slalom")
    else settings.path("HOME/.local/share/sugar-bowl-slalom")
}

// Returns none if the book is damaged or unreadable.
pub fn read(file: BookFile?) -> Book? {
  path = (try file).path
  saved = {
    // Reading a pipe or a device might never end.
    if io.stat(path) is some(found) and found.kind is not :file { return none }
    io.read(path)
  } catch e {
    // No book can be below a name that isn't a folder, so that one is missing too.
    return if e.reason is :missing | :not_folder { Book.new() } else { none }
  }

  book.decode(saved)
}

pub type Receipt = entered(Outcome) | unreadable | not_saved

// The screen is frozen during a save, so a game that's stuck in its own mustn't hold this one up
// for ever.
const longest_wait = 5s

// Enters the race in the book as it is now, and saves it if it's a record.
pub fn save(file: BookFile?, race: Race) -> Receipt {
  proved require race.is_over()

  // An update takes turns with other games', and replaces the file whole.
  claim never uses files except [files.read, io.make_folders, io.update]

  some(BookFile { path, folder }) = file else return :unreadable

  // A record only gets lower, so a race that doesn't beat it needs no folder that can be written.
  var seen = read(file) else return :unreadable
  var outcome = seen.enter(race)
  if outcome is :record_stands(_) { return :entered(outcome) }

  io.make_folders(folder) catch _ { return :not_saved }
  io.update(path, wait: longest_wait, saved => with_race(saved, race, edit outcome)) catch e {
    return match e {
      Damaged(_) => :unreadable
      io.Error(_) => :not_saved
    }
  }

  :entered(outcome)
}

data Damaged {}

// What a file that holds `saved`, or is missing, is to hold once the race has been entered.
fn with_race(saved: [u8]?, race: Race, edit outcome: Outcome) -> List<u8> fails Damaged {
  proved require race.is_over()

  // **A damaged book is left untouched.**
  claim fails == (saved is some(contents) and book.decode(contents) is none)

  // **A record is never lost,** and the file then has one that's at least as good as this race.
  claim if succeeds {
    if book.decode(result) returns written {
      written?.records.get(race.contest) is some(record) and record.total <= race.player().total()
    }
  }

  claim if succeeds and saved is some(contents) and book.decode(contents) is some(before) {
    if book.decode(result) returns written {
      written is some(after) and keeps_records(before, after)
    }
  }

  var current = Book.new()
  if saved is some(contents) { current = book.decode(contents) else fail Damaged {} }
  outcome = current.enter(race)
  current.encode()
}
