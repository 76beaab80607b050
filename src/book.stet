// The book of the player's records: the best race for each heap and class.
import crc
import json { Json }
import ./race { Contest, Race }
import ./run { Hundredths }

// Only this module can make a record, from a race that's over or from a saved book.
pub type Record {
  pub readonly total: Hundredths,
  pub readonly place: Size,
  pub readonly splits: List<Hundredths>,
}

// The records are in the order that they were set.
pub type Book { pub readonly records: Map<Contest, Record> = Map() }
  // **A record is never lost, and only a lower total replaces it.**
  claim every method { keeps_records(old self, self) }

Book is Json { is_saved = true }
Record is Json

pub spec fn keeps_records(before: Book, after: Book) -> Bool {
  every contest, record in before.records {
    after.records.get(contest) is some(kept) and (kept == record or kept.total < record.total)
  }
}

pub fn Book.new() -> Book { Book {} }

// How a race compared with the book.
pub type Outcome = first_record | new_record(by: Hundredths) | record_stands(at: Hundredths)

// Makes the race the record for its heap and class, unless there's one that's as good.
pub fn Book.enter(edit self, race: Race) -> Outcome {
  proved require race.is_over()

  claim match (old @records).get(race.contest) {
    none => result is :first_record
    some(standing) if standing.total <= race.player().total() =>
      result is :record_stands(at) and at == standing.total
    some(standing) => result is :new_record(by) and by == standing.total - race.player().total()
  }

  // **A record is the total of a whole race that the player skied on that heap in that class.**
  claim if result is :record_stands(_) {
    identical(self, old self)
  } else {
    @records.get(race.contest) is some(record)
      and record.total == race.player().total()
      and record.place == race.place(race.player())
      and record.splits == race.player().splits
  }

  claim every other: Contest {
    other == race.contest or @records.get(other) == (old @records).get(other)
  }

  player = race.player()
  total = player.total()
  outcome = match @records.get(race.contest) {
    none => Outcome.first_record
    some(standing) if standing.total <= total => return :record_stands(standing.total)
    some(standing) => :new_record(standing.total - total)
  }

  // A Map would leave the new record in the old one's position.
  @records.retain((contest, _) => contest != race.contest)
  @records[race.contest] = Record { total, place: race.place(player), splits: player.splits }
  outcome
}

// Counts from 0, which is the record that was set most recently.
pub fn Book.recent(self, position: Size) -> Contest {
  require position < @records.size

  @records.key_at(@records.size - 1 - position)
}

// A saved book is a line of JSON, and then a line with its checksum. Without that, a damaged digit
// could pass for a record that nobody skied.
const checksum_size = 10

fn checksum(body: [u8]) -> Text { "\n{Int(crc.crc32(0, body)).hex(8)}\n" }

pub fn Book.encode(self) -> List<u8> {
  claim decode(result) == self

  body = json.encode(self)
  concat([body, checksum(body)])
}

// Returns none if the book is damaged.
pub fn decode(saved: [u8]) -> Book? {
  if saved.size < checksum_size { return none }
  body = saved[..saved.size - checksum_size]
  if saved[body.size..] != checksum(body).bytes { return none }
  json.decode_saved<Book>(body) catch _ { none }
}
