// Puts an arrow key back together when it arrives in pieces, as it may on an uneven connection.
//
// An arrow is Esc, then [ or O, then numbers if a key such as Shift is held, and then a letter. The
// event loop waits only 50 ms for the rest of one, and would then take that letter for a key.
import screen_io { ScreenIo }

// This is a second, with some to spare for a busy machine.
const longest_gap = 1150ms

const escape = '\x1b'

pub type Pieces {
  // The last bytes that arrived, if they may be the front of an arrow.
  held: List<u8> = [],
  // How long the terminal has been silent since then.
  gap: Duration = 0s,
}

pub fn Pieces.new() -> Pieces { Pieces {} }

fn Pieces.wait(edit self, time: Duration) { @gap += time }

// Returns the keys that are now whole. A front that comes to nothing is dropped, since Esc and Alt
// do nothing in the game.
fn Pieces.push(edit self, arrived: [u8]) -> List<u8> {
  if arrived.first() is some(next) and not @goes_on_with(next) { @held.clear() }
  var keys = concat([@held, arrived])
  @held = if keys.find_last(escape) is some(at) and is_unfinished(keys[at + 1..]) {
    keys.split_off(at)
  } else {
    []
  }

  @gap = 0s
  keys
}

fn Pieces.goes_on_with(self, next: u8) -> Bool {
  if @held.size == 1 { return next is '[' | 'O' }
  match next {
    // Other keys end in a capital too, as F2 does in Q, and rxvt sends a to d for Shift-arrows.
    'A'..='Z' | 'a'..='d' => @gap <= longest_gap
    // These do nothing as keys, so they can be as late as they like. The mark that ends a paste is
    // made of them, and mustn't be lost.
    '0'..='9' | ';' | '~' => true
    else => false
  }
}

fn is_unfinished(after_escape: [u8]) -> Bool {
  after_escape.is_empty()
    or after_escape[0] is '[' | 'O' and after_escape[1..].all(byte => byte is '0'..='9' | ';')
}

pub shared port Arriving = Pieces { wait, push }

// The terminal, with each arrow read whole, even if that takes a read past `max_bytes`.
pub data Joined {}

pub Joined is ScreenIo {
  forward size, palette, is_full_screen, hold, release, draw, write, wait_for_resize, suspend

  fn read(self, max_bytes: Size) -> ScreenIo.read {
    loop {
      // Only the time in a read is a gap. During a slow save, the next piece may be there already.
      start = Clock.monotonic()
      answer = ScreenIo.read(max_bytes)
      Arriving.wait(Clock.monotonic() - start)

      :bytes(arrived) = answer else return answer
      keys = Arriving.push(arrived)
      if not keys.is_empty() { return :bytes(keys) }
    }
  }
}
