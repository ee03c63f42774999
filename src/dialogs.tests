import ./phrase { Bol }
import ./student { Student, backspace, down, escape, left, screen_after }
import ./cycle

test "a cycle of one's own is marked on the grid, and t brings teental back" {
  var student = Student.new()
  screen = student.press("1iedc2+3+(2)+3\r")
  expect screen.contains("10 beats") and screen.contains("✓ From beat 3, with no gaps")
  expect screen.contains("╥3 2") and screen.contains("╥6 0") and screen.contains("╥8 3")
  expect student.press("ct\r").contains("Teental") and student.app.piece.phrase.size == 3
}

test "a cycle that's refused stays to be corrected" {
  var student = Student.new()
  expect student.press("c7+0\r").contains("Each section needs at least one beat.")
  expect student.press("{backspace}2\r").contains("9 beats")
}

test "a cycle that's typed in words is refused, and none of it reaches the main screen" {
  var student = Student.new()
  _ = student.press("iedc7\r")
  before = student.app.piece
  screen = student.press("c{each("ektal", "jhaptal", "tintal", "12 beats")}\r")
  expect student.app.piece == before and screen.contains("Write a number of beats")
}

// Until Enter, whatever is typed belongs to the input. If a character could close the dialog, those
// after it would edit the phrase, or save over a file.
test "no character acts in a dialog that has an input" {
  var student = Student.new()
  _ = student.press("iedc7\r{each("c", "/", "s")}")
  before = student.app
  typed = "{each("", "1", "teenta")}{Char(u8(each(0x20..=0x7e)))}"
  _ = student.press(typed)
  expect student.app == App { ..before, typed }
}

test "a refusal isn't carried into the next dialog" {
  var student = Student.new()
  _ = student.press("c0\r{escape}")
  expect student.press("/") == screen_after("/")
}

test "any subdivision can be typed" {
  expect screen_after("ied/12\r").contains("12 pulses a beat")
  expect screen_after("/{each("0", "-1", "65536", "two")}\r").contains("Type a whole number")
}

test "a dialog that's left changes nothing" {
  keys = each("c7d{escape}", "c\r", "/7{escape}", "/\r")
  expect screen_after("ied" + keys) == screen_after("ied")
}

test "each starter phrase can be chosen, and lands" {
  row = each(0..starters.phrases.size)
  var student = Student.new()
  expect student.press("p{down.repeat(row)}\r").contains("lands on sam.")
  expect student.app.piece.phrase == starters.phrases[row]
}

type Change = cycle(cycle.Count) | subdivision(cycle.Count) | teental | start

test "no change of cycle or subdivision touches either line" (
  lead_in: List<Bol>,
  bols: List<Bol>,
  changes: List<Change>,
) {
  var student = Student.new()
  student.app.piece.phrase = bols
  student.app.piece.lead_in = lead_in
  for change in changes.first_items(8) {
    _ = student.press(match change {
      :cycle(beats) => "c{beats}\r"
      :subdivision(pulses) => "/{pulses}\r"
      :teental => "ct\r"
      :start => left
    })

    expect student.app.piece.phrase == bols and student.app.dialog is none
    expect student.app.piece.lead_in == lead_in
    if change is :cycle(beats) { expect student.app.piece.cycle.beats() == beats }
    if change is :subdivision(pulses) { expect student.app.piece.subdivision == pulses }
  }
}
