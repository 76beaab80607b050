import ./race { skied }

const usual = Contest { heap: 3, class: :tablespoon }

test "a record has the player's total, place and splits, though the race was lost" {
  var book = Book.new()
  race = skied(:no_steering)
  expect book.enter(race) == :first_record
  expect book.records.entry_list().map(entry => entry.key) == [usual]
  expect book.records[usual] == Record { total: 9818, place: 4, splits: race.player().splits }
}

test "only a lower total replaces a record" {
  var book = Book.new()
  _ = book.enter(skied(:no_steering))
  expect book.enter(skied(:left_dodge)) == :new_record(13)

  best = book
  expect book.enter(skied(:right_dodge)) == :record_stands(9805) and book == best
  expect book.records[usual].splits == skied(:left_dodge).player().splits
}

test "a record is beaten by a hundredth, and an equal total leaves it" {
  (total, outcome) = each((9818, Outcome.record_stands(9818)), (9819, Outcome.new_record(1)))
  var book = Book.new()
  book.records[usual] = Record { total, place: 1, splits: [] }
  expect book.enter(skied(:no_steering)) == outcome
  expect book.records[usual].splits.is_empty() == (total == 9818)
}

fn Book.listed(self) -> List<Contest> { List.filled_by(@records.size, i => @recent(i)) }

test "each heap and class has its own record, and the latest to be set comes first" {
  (ladle, other_heap) = (Contest { ..usual, class: :ladle }, Contest { ..usual, heap: 4 })
  var book = Book.new()
  for contest in [usual, ladle, other_heap] {
    expect book.enter(skied(:no_steering, contest.heap, contest.class)) == :first_record
  }

  _ = book.enter(skied(:no_steering))
  expect book.listed() == [other_heap, ladle, usual]

  _ = book.enter(skied(:left_dodge))
  expect book.listed() == [usual, other_heap, ladle]
}

// This is how books have been saved, so it has to stay readable.
const saved_book = `{"records":[[{"heap":3,"class":"tablespoon"},`
  + `{"total":9818,"place":4,"splits":[205,9818]}],[{"heap":4294967295,"class":"ladle"},`
  + `{"total":6000,"place":1,"splits":[6000]}]]}`
  + "\ne4b26bd1\n"

test "a saved book reads back, in the same order" {
  book = decode(saved_book) else panic("it's damaged")
  expect book.listed() == [Contest { heap: 4_294_967_295, class: :ladle }, usual]
  expect book.records[usual] == Record { total: 9818, place: 4, splits: [205, 9818] }
  expect book.encode() == saved_book.bytes
}

test "a book that's cut off anywhere, or has any bit changed, is damaged" {
  for at in 0..saved_book.size {
    expect decode(saved_book.bytes[..at]) is none
    for bit in 0..8 {
      var changed = copy saved_book.bytes
      changed[at] ^= u8(1) << bit
      expect decode(changed) is none
    }
  }
}

test "a book that has something unknown in it is refused, since saving would drop that" {
  body = each(`{"records":[],"ghosts":[]}`, "porridge")
  expect decode(body + checksum(body)) is none
}

test "a book that lists a heap and class twice is refused" {
  entry = `[{"heap":3,"class":"ladle"},{"total":1,"place":1,"splits":[]}]`
  body = `{"records":[` + "{entry},{entry}]}"
  expect decode(body + checksum(body)) is none
}
