import ./races { skied }

const usual = Contest { heap: 3, class: :tablespoon }

test "a record has the player's total, place and splits, though the race was lost" {
  var book = Book.new()
  race = skied(:no_steering)
  expect book.enter(race) == :first_record
  expect book.records.entry_list().map(entry => entry.key) == [usual]
  expect book.records[usual] == Record { total: 9818, place: 4, splits: race.player().splits }
}

test "only a lower total replaces a record" {
  var book = Book.new()
  _ = book.enter(skied(:no_steering))
  expect book.enter(skied(:left_dodge)) == :new_record(13)

  best = book
  expect book.enter(skied(:right_dodge)) == :record_stands(9805) and book == best
  expect book.records[usual].splits == skied(:left_dodge).player().splits
}

test "a record is beaten by a hundredth, and an equal total leaves it" {
  (total, outcome) = each((9818, Outcome.record_stands(9818)), (9819, Outcome.new_record(1)))
  var book = Book.new()
  book.records[usual] = Record { total, place: 1, splits: [] }
  expect book.enter(skied(:no_steering)) == outcome
  expect book.records[usual].splits.is_empty() == (total == 9818)
}

fn Book.listed(self) -> List<Contest> { List.filled_by(@records.size, i => @recent(i)) }

test "each heap and class has its own record, and the latest to be set comes first" {
  (ladle, other_heap) = (Contest { ..usual, class: :ladle }, Contest { ..usual, heap: 4 })
  var book = Book.new()
  for contest in [usual, ladle, other_heap] {
    expect book.enter(skied(:no_steering, contest.heap, contest.class)) == :first_record
  }

  _ = book.enter(skied(:no_steering))
  expect book.listed() == [other_heap, ladle, usual]

  _ = book.enter(skied(:left_dodge))
  expect book.listed() == [usual, other_heap, ladle]
}
