// These tests run the real main on a fake terminal. Time is simulated, so waiting takes no time.
import sockets { FakeSignals }
import system { FakeDisk, FakeEnv, FakeLog, FakeStdin, FakeStdout }
import tasks
import unix { FakeTerminal, SignalKind }
import extra/tui
import ./ledger { Fate, Ledger, Step, Steps, each_short_run, saved_work }
import ./student { ctrl_c, ctrl_u, home, in_new_window }

with Env = FakeEnv { vars: Map(), arguments: ["songs"] },
  Fs, Disk, FileInfo, FileControl = FakeDisk.new(),
  Log = FakeLog.new(),
  Signals = FakeSignals.new(),
  Stdin = FakeStdin { input: [], stays_open: true },
  Stdout, Console = FakeStdout.new(),
  Terminal = FakeTerminal.new()

// Only what changes is sent to the terminal, so it takes an emulator to read the screen.
fn last_screen() -> Text {
  var pane = tui.Pane.new(80, 24, 0)
  _ = pane.push(Stdout.out.cut_bytes("\x1b[?1049l").0)
  pane.frame(0).text()
}

test "q quits, and the terminal is put back" {
  // If the q were lost, the program would rightly keep running.
  run_as_written()
  Stdin.after(1s, "t")
  Stdin.after(2s, "qsa\r")
  expect main() == 0 and Terminal.mode is :normal
  expect last_screen().contains("ti ra ki ta dha tin")
}

test "Ctrl-C isn't a success" {
  run_as_written()
  Stdin.after(1s, ctrl_c)
  expect main() == 130
}

test "Ctrl-C keeps unsaved work, and replaces nothing" {
  run_as_written()
  for keys in [ctrl_c, "{ctrl_u}d{ctrl_c}", "{ctrl_u}n{ctrl_c}"] {
    Stdin.after(1s, keys)
    _ = main()
  }

  expect library.names("songs") == ["unsaved 1", "unsaved 2"]
  expect library.open("songs", "unsaved 1").phrase == [:dha]
  expect library.open("songs", "unsaved 2").phrase == [:na]
}

test "Ctrl-C keeps a lead-in that has no phrase yet" {
  run_as_written()
  Stdin.after(1s, "{ctrl_u}Ldg{ctrl_c}")
  expect main() == 130 and library.open("songs", "unsaved 1").lead_in == [:dha, :ge]
}

test "Ctrl-C keeps the screen, and then a copy with the phrase that only z has" {
  run_as_written()
  Stdin.after(1s, "{ctrl_u}dgtnp\r{ctrl_c}")
  expect main() == 130 and library.names("songs") == ["unsaved 1", "unsaved 2"]
  screen = library.open("songs", "unsaved 1")
  expect screen.phrase == [:ti, :te, :dha] and screen.subdivision == 2 and screen.held == :gap(3)

  var put_back = copy screen
  put_back.phrase = [:dha, :ge, :tin, :na]
  expect library.open("songs", "unsaved 2") == put_back
  expect Log.lines.size == 2
  expect Log.lines[0].contains("unsaved 1") and Log.lines[1].contains("unsaved 2")
}

test "if the screen has no changes, Ctrl-C keeps just the copy" {
  run_as_written()
  Stdin.after(1s, "{ctrl_u}dgtnz{ctrl_c}")
  expect main() == 130 and library.names("songs") == ["unsaved 1"]
  expect library.open("songs", "unsaved 1").phrase == [:dha, :ge, :tin, :na]
}

test "Ctrl-C keeps one copy with both of z's lines" {
  run_as_written()
  Stdin.after(1s, "{ctrl_u}dg{ctrl_u}Ln{ctrl_u}{ctrl_c}")
  expect main() == 130 and library.names("songs") == ["unsaved 1"]
  kept = library.open("songs", "unsaved 1")
  expect kept.lead_in == [:na] and kept.phrase == [:dha, :ge]
}

test "Ctrl-C keeps a copy with z's line even if the screen has the same one" {
  run_as_written()
  Stdin.after(1s, "{ctrl_u}dg{ctrl_u}dg{ctrl_c}")
  expect main() == 130 and library.names("songs") == ["unsaved 1", "unsaved 2"]
  screen = library.open("songs", "unsaved 1")
  expect screen.phrase == [:dha, :ge] and library.open("songs", "unsaved 2") == screen
}

test "Ctrl-C keeps saved work whose file has been deleted" {
  run_as_written()
  Stdin.after(1s, "gsone\r")
  Stdin.after(3s, ctrl_c)
  _ = tasks.all(
    () => main(),
    () => {
      _ = tasks.sleep(2s)
      io.remove("songs/one.json")
    },
  )

  expect library.names("songs") == ["unsaved 1"]
  expect library.open("songs", "unsaved 1").phrase == [:ti, :ra, :ki, :ta, :dha, :ge]
}

test "with a folder in place of the file, q asks and says so, and Ctrl-C keeps the work" {
  run_as_written()
  Stdin.after(1s, "gsone\r")
  Stdin.after(3s, "q")
  Stdin.after(4s, ctrl_c)
  _ = tasks.all(
    () => main(),
    () => {
      _ = tasks.sleep(2s)
      io.remove("songs/one.json")
      io.make_folders("songs/one.json")
    },
  )

  expect last_screen().contains("Its file can't be read: it's a folder.")
  expect library.open("songs", "unsaved 1").phrase == [:ti, :ra, :ki, :ta, :dha, :ge]
}

test "the screen and the copy are both printed if they can't be kept" {
  run_as_written()
  Fs.free_bytes = 0
  Stdin.after(1s, "{ctrl_u}u{ctrl_u}h{ctrl_c}")
  expect main() == 130 and Stdout.out.contains(`"dhin"`) and Stdout.out.contains(`"tun"`)
  expect Log.lines.count(line => line.contains("printed above")) == 2
}

test "unsaved work that can't be kept is printed" {
  run_as_written()
  Fs.free_bytes = 0
  Stdin.after(1s, "u{ctrl_c}")
  expect main() == 130 and Stdout.out.contains(`"tun"`)
  expect Log.lines.any(line => line.contains("printed above"))

  // What's printed can be put in a file and opened.
  Fs.files["songs/pasted.json"] = Stdout.out[Stdout.out.find_or_end('{')..]
  expect library.open("songs", "pasted").phrase == [:ti, :ra, :ki, :ta, :dha, :tun]
}

test "after SIGTERM or SIGHUP the terminal is put back, and unsaved work is kept" {
  run_as_written()  // If the signal were lost, the program would rightly keep running.
  Stdin.after(500ms, "{ctrl_u}h")
  signal = each(SignalKind.term, :hup)
  Signals.after(1s, signal)
  _ = main()
  expect Terminal.mode is :normal and Signals.exit_signal == signal
  expect library.open("songs", "unsaved 1").phrase == [:dhin]
}

test "it says so if there's no terminal" {
  Terminal.attached = false
  expect main() == 1 and Log.lines.any(line => line.contains("can't use the terminal"))
}

test "Ctrl-C keeps unsaved work from under any dialog" {
  run_as_written()
  Stdin.after(1s, "{ctrl_u}h{each("q", "o", "sa", "c7", "/", "p", "?", " ")}{ctrl_c}")
  expect main() == 130 and library.open("songs", "unsaved 1").phrase == [:dhin]
}

test "unsaved work is kept if the input ends" {
  run_as_written()
  (Stdin.input, Stdin.stays_open) = ("{ctrl_u}h".bytes, false)
  expect main() == 130 and library.open("songs", "unsaved 1").phrase == [:dhin]
}

fn check_stopping(steps: [Step], fate: Fate) {
  run_as_written()
  var student = in_new_window()
  record = Ledger.new(edit student, steps, fate)
  keep_unsaved_work(student.app, "songs")
  kept = library.names("songs").filter(name => name.starts_with("unsaved"))
  expect kept.map(name => library.open("songs", name)) == record.at_stake()
  expect Log.lines.size == kept.size
}

test "whatever is pressed, stopping keeps exactly the work that would be lost" (
  steps: Steps,
  fate: Fate,
) {
  check_stopping(steps, fate)
}

test "after any three steps, stopping keeps exactly the work that would be lost" {
  check_stopping(each_short_run(), :untouched)
}

test "whatever becomes of the file, stopping keeps exactly the work that would be lost" {
  check_stopping(saved_work + [each(Step.all), each(Step.all)], each(Fate.all))
}

test "work that the student discards isn't kept" {
  run_as_written()
  Stdin.after(1s, "hqD")
  expect main() == 0 and library.names("songs").is_empty()
}

test "the playhead moves by the clock, from the moment that Space is pressed" {
  run_as_written()
  Stdin.after(1s, "{ctrl_u}1ied{">".repeat(12)}")
  Stdin.after(1m, " ")

  // Four beats to count in, three of the phrase, three of the opening gap, and one and a half more.
  Stdin.after(1m + 5750ms, ctrl_c)
  _ = main()
  expect last_screen().contains("▶ 2nd time: te")
}

test "compositions are kept under XDG_DATA_HOME, or else under HOME" {
  run_as_written()
  Env.arguments = []
  for (name, value) in [("HOME", "/home/asha"), ("XDG_DATA_HOME", "/data")] {
    Env.vars[name] = value
    Stdin.after(1s, "s{name}\rq")
    expect main() == 0
  }

  expect library.names("/home/asha/.local/share/tihai") == ["HOME"]
  expect library.names("/data/tihai") == ["XDG_DATA_HOME"]
}

test "it doesn't start with a wrong option, or with two folders" {
  Env.arguments = each(["--fast"], ["songs", "more"], [""])
  expect main() == 2 and Log.lines.any(line => line.contains("--help"))
  expect Stdout.out.is_empty()
}

test "it doesn't start with nowhere to keep compositions" {
  Env.arguments = []
  expect main() == 2 and Log.lines.any(line => line.contains("name a folder"))
}
