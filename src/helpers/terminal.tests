// Runs the real event loop on a fake terminal. That's for what a Session can't show: stalls, trips
// to the shell, keys that come in pieces, and the bytes that are sent.
import colors { ColorSupport }
import screen_io { ScreenIo }
import tasks
import extra/tui { Frame, Pane }
import ../app { App }
import ../book_file { shelved }
import ../view

with view

// Its screen is Stdout, and its keyboard is Stdin. With the defaults, it's an ordinary terminal.
pub data FakeScreen {
  colors: ColorSupport = :plain,
  // How long its player stays in the shell after a Ctrl-Z.
  away: Duration = 0s,
  time_per_byte: Duration = 0s,
  freeze: Freeze? = none,
}

// Between these times, a terminal takes only `room` bytes before it holds the game up.
pub data Freeze { starts_at: MonotonicTime, ends_at: MonotonicTime, room: Int }

pub fn Freeze.new(starts_in: Duration, ends_in: Duration, room: Int) -> Freeze {
  now = Clock.monotonic()
  Freeze { starts_at: now + starts_in, ends_at: now + ends_in, room }
}

// Counts the bytes that a terminal has been sent since it froze.
pub type Backlog { bytes: Int = 0 }

pub fn Backlog.new() -> Backlog { Backlog {} }

fn Backlog.add(edit self, size: Size) -> Int {
  @bytes += size
  @bytes
}

pub shared port Unread = Backlog { add }

fn FakeScreen.time_to_take(self, text: Str) -> Duration {
  now = Clock.monotonic()
  if @freeze is some(freeze)
      and freeze.starts_at <= now < freeze.ends_at
      and Unread.add(text.size) > freeze.room {
    return freeze.ends_at - now
  }

  @time_per_byte * text.size
}

pub FakeScreen is ScreenIo {
  fn size(self) -> (Int, Int) { (80, 24) }
  fn palette(self) -> ColorSupport { @colors }
  fn is_full_screen(self) -> Bool { true }
  fn hold(self) {}
  fn release(self) {}
  fn write(self, _text: Str) {}

  fn draw(self, text: Str) -> ScreenIo.draw {
    wait = @time_to_take(text)
    if wait > 0s and tasks.sleep(wait) is not :woke { return :canceled }
    Stdout.write(text)
    :done
  }

  fn suspend(self) -> ScreenIo.suspend {
    Log.line("suspended")
    _ = tasks.sleep(@away)
    :resumed
  }

  fn read(self, max_bytes: Size) -> ScreenIo.read {
    if Stdin.read(max_bytes) is :ok(bytes) { :bytes(bytes) } else { :canceled }
  }

  fn wait_for_resize(self) -> ScreenIo.wait_for_resize {
    _ = tasks.sleep(24h)
    :canceled
  }
}

// Runs the event loop, types each of the keys that long after the last, and then quits. A test that
// calls this needs `run_as_written()`, since the game would rightly keep running if the q were
// lost.
pub fn type_into(edit app: App, keys: [(Duration, Str)], screen: FakeScreen = FakeScreen {}) {
  var at = 0ms
  for (wait, text) in keys {
    at += wait
    Stdin.after(at, text)
  }

  Stdin.after(at + 1ms, "q")
  with Unread = Backlog.new(), ScreenIo = screen { _ = view.play(edit app, shelved()) }
}

// What the event loop has left on the terminal.
pub fn drawn() -> Frame {
  var pane = Pane.new(80, 24, 0)
  _ = pane.push(Stdout.out)
  pane.frame(0)
}
