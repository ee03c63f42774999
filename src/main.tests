// These tests run the real main on a fake terminal. Time is simulated, so waiting takes no time.
import sockets { FakeSignals }
import system { FakeDisk, FakeEnv, FakeLog, FakeStdin, FakeStdout }
import unix { FakeTerminal }
import extra/tui

with Env = FakeEnv { vars: Map(), arguments: ["songs"] },
  Fs, Disk, FileInfo, FileControl = FakeDisk.new(),
  Log = FakeLog.new(),
  Signals = FakeSignals.new(),
  Stdin = FakeStdin { input: [], stays_open: true },
  Stdout, Console = FakeStdout.new(),
  Terminal = FakeTerminal.new()

test "q quits, and the terminal is put back" {
  // If the q were lost, the program would rightly keep running.
  run_as_written()
  Stdin.after(1s, "t")
  Stdin.after(2s, "qsa\r")
  expect main() == 0 and Terminal.mode is :normal

  // Only what changes is sent to the terminal, so it takes an emulator to read the screen.
  var pane = tui.Pane.new(80, 24, 0)
  _ = pane.push(Stdout.out.cut_bytes("\x1b[?1049l").0)
  expect pane.frame(0).text().contains("ti ra ki ta dha tin")
}

test "Ctrl-C isn't a success" {
  run_as_written()
  Stdin.after(1s, "\x03")
  expect main() == 130
}

test "Ctrl-C keeps unsaved work, and replaces nothing" {
  run_as_written()
  for keys in ["\x03", "\x15d\x03", "\x15n\x03"] {
    Stdin.after(1s, keys)
    _ = main()
  }

  expect library.names("songs") == ["unsaved 1", "unsaved 2"]
  expect library.open("songs", "unsaved 1").phrase == [:dha]
  expect library.open("songs", "unsaved 2").phrase == [:na]
}

test "unsaved work that can't be kept is printed" {
  run_as_written()
  Fs.free_bytes = 0
  Stdin.after(1s, "u\x03")
  expect main() == 130 and Stdout.out.contains(`"tun"`)
  expect Log.lines.any(line => line.contains("printed above"))
}

test "after SIGTERM the terminal is put back, and unsaved work is kept" {
  run_as_written()  // If the signal were lost, the program would rightly keep running.
  Stdin.after(500ms, "\x15h")
  Signals.after(1s, :term)
  _ = main()
  expect Terminal.mode is :normal and Signals.exit_signal == :term
  expect library.open("songs", "unsaved 1").phrase == [:dhin]
}

test "it says so if there's no terminal" {
  Terminal.attached = false
  expect main() == 1 and Log.lines.any(line => line.contains("can't use the terminal"))
}
