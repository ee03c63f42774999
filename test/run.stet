// Types into the built program, PROGRAM, on a terminal of its own, and checks what it draws. This
// covers what the fakes can't: the real clock, real files and a very large composition.
import exec
import io
import settings
import tasks
import extra/tui

// A script can't import these from src/student.tests.
const ctrl_c = "\x03"
const ctrl_u = "\x15"

// The program, and an emulator of the terminal that it draws on.
type Window { child: exec.Child, screen: tui.Pane }

fn Window.open() -> Window {
  program = settings.program("PROGRAM") else panic("PROGRAM isn't set")
  options = exec.Start {
    input: :terminal,
    output: :terminal,
    rows: 24,
    columns: 80,
    input_permit: exec.any_input(),
  }

  :started(child) = exec.start("{program} songs", options) else panic("it didn't start")
  var window = Window { child, screen: tui.Pane.new(80, 24, 0) }
  window.press("", until: "lands on sam")
  window
}

fn Window.press(edit self, keys: Str, until: Str) {
  terminal = Exec.stream(@child, :input) else panic("it has no terminal")
  terminal.add(keys.bytes)
  while not @screen.frame(0).text().contains(until) {
    output = tasks.limit_waits(20s, () => terminal.next()) catch _ { none }
    _ = @screen.push(output else panic("it didn't show {until}, but {@screen.frame(0).text()}"))
  }
}

fn Window.quit(edit self, keys: Str, exit_code: Int = 0) {
  terminal = Exec.stream(@child, :input) else panic("it has no terminal")
  terminal.add(keys.bytes)

  // Read to the end, since it can't end while the terminal's buffer is full.
  while tasks.limit_waits(20s, () => terminal.next()) is not none {}
  :exited(code) = exec.wait_for_end(@child) else panic("it didn't end cleanly")
  if code != exit_code { panic("it ended with {code}") }
}

fn compose_recite_and_reopen() {
  var first = Window.open()
  first.press("{ctrl_u}dtn", until: "(3)  dha tin na")
  first.press("1{">".repeat(36)}", until: "240 bpm")

  // That's four beats to count in and eight more to sam. A busy machine can only make it later.
  began = Clock.monotonic()
  first.press(" ", until: "Sam!")
  if Clock.monotonic() - began < 3s { panic("the playhead ran ahead of the tempo") }

  first.press("slesson\r", until: "Saved as lesson.")
  first.quit("q")

  var second = Window.open()
  second.press("o\r", until: "(3)  dha tin na")
  second.press("", until: "1 pulse a beat · 240 bpm")
  second.quit("q")
}

// Writes a composition with the longest cycle, and a million syllables in each of these lines. It's
// left as the only one in the folder, so that o and Enter open it.
fn write_largest(name: Str, lines: [Str], numbers: Str) {
  for file in io.list_names("songs") { io.remove("songs/{file}") }

  bols = List.filled(1_000_000, `"dhin"`).join(",")
  fields = lines.map(line => "\"{line}\":[{bols}]").join(",")
  sections = List.filled(65_535, `{"beats":1}`).join(",")
  io.save("songs/{name}.json", "\{{fields},\"cycle\":\{\"sections\":[{sections}]},{numbers}}")
}

// A million syllables, with every number at the top of its range.
fn edit_the_largest() {
  numbers = `"subdivision":65535,"tempo":65535,"held":{"gap":4294967295}`
  write_largest("huge", ["phrase"], numbers)
  var window = Window.open()
  window.press("o\r", until: "gaps of 4,294,967,295 pulses")
  window.press("d", until: "Phrase (1000001)")
  window.press(" ", until: "Space stops.")
  window.press("1ct\r", until: "Teental, 16 beats · 1 pulse a beat")
  window.press("s\r", until: "Saved as huge.")
  window.quit("q")
}

// A million syllables in each line, in a farmaishi whose gap is at the top of its range.
fn edit_the_largest_chakradar() {
  numbers = `"subdivision":65535,"tempo":65535,"inner_gap":4294967295,"held":"farmaishi"`
  write_largest("chakradar", ["lead_in", "phrase"], numbers)
  var window = Window.open()
  window.press("o\r", until: "✓ Farmaishi from")
  window.press(".,", until: "with gap 4294967294")
  window.press("Ld", until: "Lead-in (1000001)")
  window.press("\x1b[A", until: "Your pause stays")
  window.press(" ", until: "Space stops.")
  window.press("CF1ct\r", until: "Teental, 16 beats · 1 pulse a beat")
  window.press("", until: "✓ Farmaishi from")
  window.press("s\r", until: "Saved as chakradar.")
  window.quit("q")
}

// A million syllables in each line, with the subdivision, the gap and the pause as large as can
// still be doubled.
fn double_the_largest() {
  numbers = `"subdivision":32767,"tempo":65535,"inner_gap":2147483647,"held":{"pause":2147483647}`
  write_largest("broad", ["lead_in", "phrase"], numbers)
  var window = Window.open()
  window.press("o\r", until: "Phrase (1000000)")
  window.press("+", until: "Lead-in (2000000)")
  window.press("", until: "with gap 4294967294")
  window.press("+", until: "Can't double")
  window.press("\x7fg_", until: "drop the ge on pulse 2,000,000 of the phrase")
  window.press("\x7f_", until: "Phrase (1000000)")

  // It's just as it was opened, so there's no question about saving it.
  window.quit("q")
}

// Both lines are doubled as far as they can be, saved and put aside, and then the file is deleted.
fn rescue_the_longest() {
  var window = Window.open()
  window.press("gLgggggg{"+".repeat(14)}2++++", until: "Lead-in (1572864)")
  window.press("+", until: "a line can't have more than 2,000,000 pulses")
  window.press("slong\r", until: "Saved as long.")
  saved = io.read("songs/long.json")
  io.remove("songs/long.json")
  window.press("{ctrl_u}L{ctrl_u}q", until: "Its file is missing.")
  window.quit(ctrl_c, exit_code: 130)
  if io.read("songs/unsaved 2.json") != saved { panic("z's lines weren't kept") }
}

fn main() {
  compose_recite_and_reopen()
  edit_the_largest()
  edit_the_largest_chakradar()
  double_the_largest()
  rescue_the_longest()
}
