// Types into the built program, PROGRAM, on a terminal of its own, and checks what it draws.
//
// Keep this to starting, a key or two and quitting. Test whole screens with a ui.Session.
import exec
import net
import settings
import tasks
import extra/tui

// Steers with `keys`, and plays the program's output on `screen`, which is a terminal emulator,
// until that shows `text`.
fn wait_for(terminal: net.Conn, edit screen: tui.Pane, text: Str, keys: Str = "") {
  terminal.add(keys.bytes)
  var was_paused = false
  while not screen.frame(0).text().contains(text) {
    // A busy machine can stall the race, and then a player would carry on.
    is_paused = screen.frame(0).text().contains("PAUSED")
    if is_paused and not was_paused { terminal.add(" {keys}".bytes) }
    was_paused = is_paused

    output = tasks.limit_waits(10s, () => terminal.next()) catch _ { none }
    _ = screen.push(output else panic("it didn't show {text}, but {screen.frame(0).text()}"))
  }
}

fn main() {
  program = settings.program("PROGRAM") else panic("PROGRAM isn't set")
  options = exec.Start {
    input: :terminal,
    output: :terminal,
    rows: 24,
    columns: 80,
    input_permit: exec.any_input(),
  }

  :started(child) = exec.start("{program} 1", options) else panic("it didn't start")
  terminal = Exec.stream(child, :input) else panic("it has no terminal")
  var screen = tui.Pane.new(80, 24, 0)
  wait_for(terminal, edit screen, "S U G A R")
  terminal.add(" ".bytes)

  // Going straight down misses a gate.
  wait_for(terminal, edit screen, "+2s")
  wait_for(terminal, edit screen, "/@/", keys: "\x1b[D")

  // The coach makes a gate.
  wait_for(terminal, edit screen, "Coach steering", keys: "c")
  wait_for(terminal, edit screen, "✓✓")
  terminal.add("q".bytes)

  // Read to the end, since it can't end while the terminal's buffer is full.
  while tasks.limit_waits(10s, () => terminal.next()) is not none {}
  if not exec.wait_for_end(child) is :exited(0) { panic("it didn't end cleanly") }
}
