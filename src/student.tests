// A student at a terminal, for the tests that press keys and read the screen.
import extra/term_ui as ui
import extra/tui { Frame }
import ./app { App }
import ./view

pub const backspace = "\x7f"
pub const delete = "\x1b[3~"
pub const up = "\x1b[A"
pub const down = "\x1b[B"
pub const right = "\x1b[C"
pub const left = "\x1b[D"
pub const shift_left = "\x1b[1;2D"
pub const shift_right = "\x1b[1;2C"
pub const shift_tab = "\x1b[Z"
pub const page_up = "\x1b[5~"
pub const page_down = "\x1b[6~"
pub const escape = "\x1b"
pub const home = "\x1b[H"
pub const end = "\x1b[F"
pub const ctrl_c = "\x03"
pub const ctrl_u = "\x15"

// From an empty phrase, these keys give ti te dha, with one pulse to a beat and no gaps.
pub const lesson = "1ied"

pub data Student { app: App, session: ui.Session }

// The student begins with an empty phrase.
pub fn Student.new(size: (Int, Int) = (80, 24)) -> Student {
  Student { app: App {}, session: ui.Session.new(size) }
}

// The student begins with the opening example.
pub fn in_new_window(size: (Int, Int) = (80, 24)) -> Student {
  Student { ..Student.new(size), app: App.new() }
}

pub fn Student.frame(edit self) -> Frame {
  @session.render((edit provider) => with ui.View = edit provider { view.show(edit @app, "songs") })
}

// Presses the keys, and returns the text on the screen.
pub fn Student.press(edit self, keys: Str) -> Text {
  @session.send_keys(keys)
  @frame().text()
}

// Lets time pass, and returns the text on the screen.
pub fn Student.wait(edit self, time: Duration) -> Text {
  @session.advance(time)
  @frame().text()
}

pub fn screen_after(keys: Str) -> Text {
  var student = Student.new()
  student.press(keys)
}

// The screen's words with one space between them, so that a sentence is found even if it wraps.
pub fn flattened(screen: Str) -> Text { screen.words().list().join(" ") }

pub fn expect_to_see(screen: Str, parts: [Str]) {
  for part in parts { expect screen.contains(part) }
}
