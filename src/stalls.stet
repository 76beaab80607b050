// Pauses the race when the terminal stalls. The event loop doesn't: it waits half a second for one
// that has stopped taking output, and then lets the ticks and the keys go on unseen.
//
// A stall is noticed in two ways, and it takes both:
// - A timer notices a late tick, whatever held it up. That may be several slow draws, a busy
//   machine or a stopped process, in which no one draw takes long. But it can't tell when the stall
//   ends, and there are no ticks in a pause.
// - `Watch` times each draw, so it knows for how long the screen stays frozen, even in a pause.
import screen_io { ScreenIo }
import extra/term_ui as ui
import ./app { App }

// Being held up for this long is a stall. It has to be less than the event loop's wait.
const longest_stall = 400ms

// Keys that were pressed during a stall may be read this long after it.
const time_to_wake = 300ms

// A frozen terminal takes some 20 KB before it holds a draw up. A race soon sends that much, but a
// pause doesn't, so a probe sends 32 KB of filler. That only turns off the mouse, which is off
// already. It goes in pieces the size of a small frame, so a slow terminal doesn't seem stalled.
const filler: Text = "\x1b[?1000l".repeat(128)
const filler_pieces = 32

// **A race that a stall has paused stays paused until Space is pressed on a terminal that's
// awake.** `show` draws the screen and handles its keys. The caller ticks the race afterward.
pub fn guard(edit app: App, show: fn(edit App)) {
  // This also undoes a Space that was pressed on a frozen screen, before it leads to a frame or a
  // tick.
  if Stalls.is_stalled() { app.pause() }

  // The player may pause because the screen has just frozen, and only a probe would show that.
  before = app.screen
  show(edit app)
  if app.screen != before { Stalls.set_probe(app.screen is :paused) }

  // Each tick renames this timer, which restarts it.
  if app.screen is :racing and ui.after("stall {app.race.ticks}", longest_stall) {
    Stalls.note_stall()
    app.pause()
  }
}

pub type Watch {
  drawing_since: MonotonicTime? = none,
  woke_at: MonotonicTime? = none,
  filler_left: Size = 0,
}

pub fn Watch.new() -> Watch { Watch {} }

fn Watch.is_held_up(self) -> Bool {
  @drawing_since is some(start) and Clock.monotonic() - start >= longest_stall
}

// Whether a key that's read now may have been pressed on a frozen screen.
fn Watch.is_stalled(self) -> Bool {
  @is_held_up() or @woke_at is some(end) and Clock.monotonic() - end < time_to_wake
}

fn Watch.note_stall(edit self) { @woke_at = Clock.monotonic() }

fn Watch.begin_draw(edit self) { @drawing_since = Clock.monotonic() }

fn Watch.end_draw(edit self) {
  if @is_held_up() { @note_stall() }
  @drawing_since = none
}

// Has filler follow the next frame, or drops what's left of it.
fn Watch.set_probe(edit self, is_on: Bool) {
  @filler_left = if is_on { filler_pieces } else { 0 }
}

fn Watch.take_filler(edit self) -> Bool {
  if @filler_left == 0 { return false }
  @filler_left -= 1
  true
}

pub shared port Stalls = Watch {
  is_stalled,
  note_stall,
  set_probe,
  begin_draw,
  end_draw,
  take_filler,
}

// The terminal, with each draw timed.
pub data Watched {}

pub Watched is ScreenIo {
  forward size, palette, is_full_screen, hold, release, write, read, wait_for_resize, suspend

  fn draw(self, text: Str) -> ScreenIo.draw {
    answer = timed_draw(text)
    while Stalls.take_filler() and timed_draw(filler) is :done {}
    answer
  }
}

fn timed_draw(text: Str) -> ScreenIo.draw {
  Stalls.begin_draw()
  answer = ScreenIo.draw(text)
  Stalls.end_draw()
  answer
}
