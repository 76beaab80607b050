// These tests run the real main on a fake terminal. Time is simulated, so waiting takes no time.
import sockets { FakeSignals }
import system { FakeDisk, FakeEnv, FakeLog, FakeStdin, FakeStdout }
import unix { FakeTerminal }

with Env = FakeEnv { vars: Map(), arguments: ["1"] },
  Fs, Disk, FileInfo, FileControl = FakeDisk.new(),
  Log = FakeLog.new(),
  Signals = FakeSignals.new(),
  Stdin = FakeStdin { input: [], stays_open: true },
  Stdout, Console = FakeStdout.new(),
  Terminal = FakeTerminal.new()

test "q quits, and the terminal is put back" {
  // If the q were lost, the program would rightly keep running.
  run_as_written()
  Stdin.after(1s, " ")
  Stdin.after(2s, "q")
  expect main() == 0 and Terminal.mode is :normal
  expect Stdout.out.contains("S U G A R")
}

test "Ctrl-C isn't a success" {
  run_as_written()
  Stdin.after(1s, "\x03")
  expect main() == 130
}

test "the terminal is put back after SIGTERM" {
  run_as_written()  // If the signal were lost, the program would rightly keep running.
  Signals.after(1s, :term)
  _ = main()
  expect Terminal.mode is :normal and Signals.exit_signal == :term
}

test "Ctrl-Z puts the terminal back for the shell, and the heat returns paused" {
  run_as_written()
  Stdin.after(1s, " ")
  Stdin.after(2s, "\x1a")
  Stdin.after(3s, "q")
  expect main() == 0

  // These leave the alternate screen, and enter it.
  (_, some(shell)) = Stdout.out.cut_bytes("\x1b[?1049l") else panic("it kept the screen")
  (_, some(back)) = shell.cut_bytes("\x1b[?1049h") else panic("it didn't come back")
  expect back.contains("PAUSED") and not back.contains("Space pause")
}

test "it says so if there's no terminal" {
  Terminal.attached = false
  expect main() == 1 and Log.lines.any(line => line.contains("can't use the terminal"))
}

test "it spills the heap that's asked for" {
  run_as_written()
  heap = each("0", "77", "4294967295")
  Env.arguments = [heap]
  Stdin.after(1s, "q")
  expect main() == 0 and Stdout.out.contains("Heap {heap}")
}

test "a heap's number that's out of range is refused" {
  Env.arguments = [each("-1", "4294967296", "sweet")]
  expect main() == 2
}

test "a race's record goes under the home folder, or in the file that's asked for" {
  run_as_written()
  set_time_limit(120s)
  (arguments, path) = each(
    ("3", "/home/ann/.local/share/sugar-bowl-slalom/records"),
    ("3 --book new/folder/mine", "new/folder/mine"),
  )
  Env.vars["HOME"] = "/home/ann"
  Env.arguments = arguments.words().map(word => copy word)
  for minute in 0..3 { Stdin.after(1s + 1m * minute, " ") }
  Stdin.after(3m, "q")
  expect main() == 0 and Stdout.out.contains("First record")
  expect Fs.files.size == 1 and Fs.files[path].contains(`"total":9818`)
}

test "the game can be played with no home folder" {
  run_as_written()
  Stdin.after(1s, "q")
  expect main() == 0 and Stdout.out.contains("Can't read the record book")
}
