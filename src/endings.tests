// These tests run the real main on a simulated machine, where a signal that isn't caught ends it.
import server/scenarios {
  HostProcess, becomes_true, read_file, set_disk_fault, start_command, wait,
}
import ./main

fn window_with_unsaved_work() -> HostProcess {
  window = start_command("songs", has_terminal: true)
  expect becomes_true(1s, () => window.terminal_output().contains("lands on sam"))
  window.type_text("\x15u")
  expect becomes_true(1s, () => window.terminal_output().contains("last tun"))
  window
}

fn has_kept_work() -> Bool {
  read_file("songs/unsaved 1.json") is some(saved) and saved.contains(`"tun"`)
}

test "Ctrl-C twice keeps unsaved work, on a slow disk too" with scenarios {
  scenarios.run(main.main, autostart: false, () => {
    window = window_with_unsaved_work()
    set_disk_fault(:slow(50ms))
    window.type_text("\x03")
    wait(100ms)

    // The terminal has been put back by now, and so it sends Ctrl-C as a signal.
    window.signal(:int)
    expect window.wait_for_exit(10s) == 130 and has_kept_work()
  })
}
