// These tests run the real main on a simulated machine, where a signal that isn't caught ends it.
import server/scenarios {
  HostProcess, becomes_true, read_file, remove_file, set_disk_fault, start_command, wait,
}
import unix { SignalKind }
import ./main
import ./student { ctrl_c, ctrl_u }

fn window_with_unsaved_work() -> HostProcess {
  window = start_command("songs", has_terminal: true)
  expect becomes_true(1s, () => window.terminal_output().contains("lands on sam"))
  window.type_text("{ctrl_u}u")
  expect becomes_true(1s, () => window.terminal_output().contains("last tun"))
  window
}

fn has_kept_work() -> Bool {
  read_file("songs/unsaved 1.json") is some(saved) and saved.contains(`"tun"`)
}

test "Ctrl-C twice keeps unsaved work, on a slow disk too" with scenarios {
  scenarios.run(main.main, autostart: false, () => {
    window = window_with_unsaved_work()
    set_disk_fault(:slow(50ms))
    window.type_text(ctrl_c)
    wait(100ms)

    // The terminal has been put back by now, and so it sends Ctrl-C as a signal.
    window.signal(:int)
    expect window.wait_for_exit(10s) == 130 and has_kept_work()
  })
}

// Every way to be told to stop that a program can do something about.
type Interruption = ctrl_c | end_of_input | signal(SignalKind)

const interruptions: List<Interruption> = [
  :ctrl_c,
  :end_of_input,
  :signal(:int),
  :signal(:term),
  :signal(:hup),
  :signal(:quit),
]

fn interrupt(window: HostProcess, interruption: Interruption) {
  match interruption {
    :ctrl_c => window.type_text(ctrl_c)
    :end_of_input => window.close_input()
    :signal(kind) => window.signal(kind)
  }
}

test "however it's interrupted, no signal ends it before the work is kept" with scenarios {
  first = each(interruptions)
  second = each(SignalKind.int, :term, :hup, :quit)
  delay = each(0ms, 20ms, 120ms, 300ms)
  scenarios.run(main.main, autostart: false, () => {
    window = window_with_unsaved_work()
    set_disk_fault(:slow(100ms))
    interrupt(window, first)
    wait(delay)
    window.signal(second)
    expect window.wait_for_exit(10s) is not none and has_kept_work()
  })
}

test "every interruption keeps z's line too, though it was saved, if the file has gone"
    with scenarios {
  interruption = each(interruptions)
  scenarios.run(main.main, autostart: false, () => {
    window = window_with_unsaved_work()
    window.type_text("sone\r{ctrl_u}h")
    expect becomes_true(1s, () => window.terminal_output().contains("dhin lands"))
    remove_file("songs/one.json")
    set_disk_fault(:slow(100ms))
    interrupt(window, interruption)
    wait(300ms)
    window.signal(:term)
    expect window.wait_for_exit(20s) is not none
    expect read_file("songs/unsaved 1.json") is some(screen) and screen.contains(`"dhin"`)
    expect read_file("songs/unsaved 2.json") is some(put_back) and put_back.contains(`"tun"`)
  })
}
