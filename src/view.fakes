// What the view runs on in tests. A file of tests gets these providers by saying `with view`.
import system { FakeDisk, FakeLog, FakeStdin, FakeStdout }

with Log = FakeLog.new(),
  Fs, Disk, FileInfo, FileControl = FakeDisk.new(),
  Stalls = stalls.Watch.new(),
  Stdin = FakeStdin { input: [], stays_open: true },
  Stdout, Console = FakeStdout.new()

// Runs the view with no terminal, on the events that the session has been sent.
pub fn render(
  edit session: ui.Session,
  edit app: App,
  file: BookFile,
  palette: ColorSupport,
) -> Frame {
  session.render((edit provider) => with ui.View = edit provider { show(edit app, file, palette) })
}
