import file_details
import system { FakeDisk, FakeEnv }
import tasks
import ./race { Class, Contest, skied }

with Fs, Disk, FileInfo, FileControl = FakeDisk.new(), Env = FakeEnv { vars: Map(), arguments: [] }

// Where the tests keep their book.
pub fn shelved() -> BookFile { BookFile { path: "games/sugar/book", folder: "games/sugar" } }

fn best(class: Class) -> Int? {
  found = read(shelved()) else panic("the book can't be read")
  found.records.get(Contest { heap: 3, class }).map(record => Int(record.total))
}

test "the usual file is with the programs' data, under the home folder" {
  expect locate(none) is none

  Env.vars["HOME"] = "/home/ann"
  expect locate(none)?.path.display() == "/home/ann/.local/share/sugar-bowl-slalom/records"

  Env.vars["XDG_DATA_HOME"] = "/home/ann/data"
  expect locate(none)?.path.display() == "/home/ann/data/sugar-bowl-slalom/records"
}

test "a missing book is empty, and is made at the first record, with its folders" {
  expect read(shelved()) == Book.new() and not io.exists("games")
  expect save(shelved(), skied(:no_steering)) == :entered(:first_record)
  expect best(:tablespoon) == 9818 and best(:ladle) is none
}

test "a lower total is saved, and any other leaves the file as it was" {
  _ = save(shelved(), skied(:no_steering))
  expect save(shelved(), skied(:left_dodge)) == :entered(:new_record(13))

  before = io.read(shelved().path)
  Fs.free_bytes = 0
  expect save(shelved(), skied(each(:no_steering, :left_dodge, :right_dodge)))
    == :entered(:record_stands(9805))
  expect io.read(shelved().path) == before and best(:tablespoon) == 9805
}

test "a damaged book is left untouched" {
  _ = save(shelved(), skied(:no_steering))
  whole = io.read(shelved().path)
  damaged = copy each("porridge".bytes, "".bytes, whole[..whole.size / 2])
  io.save(shelved().path, damaged)

  expect read(shelved()) is none and save(shelved(), skied(:left_dodge)) == :unreadable
  expect io.read(shelved().path) == damaged

  // It may also be damaged between the first look and the save.
  var outcome = Outcome.first_record
  expect with_race(damaged[..], skied(:left_dodge), edit outcome) fails Damaged {}
}

test "a book that can't be read is left untouched" {
  _ = save(shelved(), skied(:no_steering))
  Fs.denied = ["games/sugar/book"]
  expect read(shelved()) is none and save(shelved(), skied(:left_dodge)) == :unreadable

  Fs.denied = []
  expect best(:tablespoon) == 9818
}

test "a folder, a pipe or a device isn't a book" {
  io.make_folders(shelved().folder)
  file_details.make_pipe(shelved().path, 0o600)
  for path in [shelved().folder, shelved().path, "/dev/null"] {
    expect read(BookFile { ..shelved(), path }) is none
  }
}

test "with no home folder there's no book" {
  expect read(none) is none and save(none, skied(:no_steering)) == :unreadable
}

test "a record isn't saved on a full disk, and the old one stays" {
  _ = save(shelved(), skied(:no_steering))
  Fs.free_bytes = 0
  expect save(shelved(), skied(:left_dodge)) == :not_saved and best(:tablespoon) == 9818
}

test "a record isn't saved where its folder can't be made" {
  io.save("games", "not a folder")
  expect read(shelved()) == Book.new() and save(shelved(), skied(:no_steering)) == :not_saved
}

// Checks what a save of `better` that was cut short has left, on a disk that `had` that record.
fn check_whole(had: Int?, better: Race) {
  expect best(:tablespoon) == had or best(:tablespoon) == 9805

  // Nothing that was left behind stops the next save.
  expect save(shelved(), better) is :entered(_) and best(:tablespoon) == 9805
}

const most_changes = 20

test "wherever a save is killed, the book is whole, with or without the new record" {
  (first, better) = (skied(:no_steering), skied(:left_dodge))
  had = each(none, some(9818))
  for changes in 0..=most_changes {
    killed = with Fs, Disk, FileInfo, FileControl = FakeDisk.new() {
      if had is not none { _ = save(shelved(), first) }
      Disk.snapshot_at = changes
      _ = save(shelved(), better)
      if changes == most_changes { expect not Disk.has_snapshot() }  // So no point was left out.
      Disk.at_snapshot()
    }

    with Fs, Disk, FileInfo, FileControl = take killed { check_whole(had, better) }
  }
}

test "wherever the power fails, the book is whole, and has any record that was announced" {
  (first, better) = (skied(:no_steering), skied(:left_dodge))
  had = each(none, some(9818))
  for changes in 0..=most_changes {
    for losses in 0..5 {
      with Fs, Disk, FileInfo, FileControl = FakeDisk.new() {
        if had is not none { _ = save(shelved(), first) }
        Disk.power_loss_after = changes
        receipt = save(shelved(), better)
        Disk.restart(losses)
        Disk.power_loss_after = -1

        if receipt is :entered(_) { expect best(:tablespoon) == 9805 }
        if changes == most_changes { expect receipt is :entered(_) }
        check_whole(had, better)
      }
    }
  }
}

test "games that save at once keep each other's records, and each must beat the latest" {
  set_time_limit(120s)
  finished = [skied(:no_steering), skied(:left_dodge), skied(:no_steering, class: :ladle)]

  // The skiing is the slow part, so each run of the simulation tries many orders.
  simulate(
    only: [],
    () => for _ in 0..50 {
      io.remove_tree("games")
      receipts = tasks.map(finished, race => save(shelved(), race))
      expect best(:tablespoon) == 9805 and best(:ladle) == 10_003
      expect receipts[2] == :entered(:first_record)
      expect (receipts[0], receipts[1]) is (:entered(:first_record), :entered(:new_record(13)))
        | (:entered(:record_stands(9805)), :entered(:first_record))
    },
  )
}
