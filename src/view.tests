import system { FakeDisk, FakeLog }
import ./student {
  Student, backspace, ctrl_u, delete, down, end, home, in_new_window, left, lesson, right,
  screen_after, shift_left, shift_tab, up,
}

fn phrase_after(keys: Str) -> Text { screen_after(keys).lines()[2].trim() }

fn lead_in_after(keys: Str) -> Text { screen_after(keys).lines()[1].trim() }

test "each syllable is typed with one key" {
  expect phrase_after("dtn-d") == "Phrase (5)  dha tin na - dha"
}

test "the screen shows the key for each syllable" {
  bol = each(Bol.all)
  expect screen_after("").contains("{bol.key} {bol.name}")
}

test "the phrase is edited at the cursor" {
  expect phrase_after("dn[t") == "Phrase (3)  dha tin na"
  expect phrase_after("dtn[{backspace}") == "Phrase (2)  dha na"
  expect phrase_after("dtn{home}{delete}]d{end}h") == "Phrase (4)  tin dha na dhin"
}

test "Backspace erases on a terminal that sends it as Ctrl-H" {
  expect phrase_after("dtn\x08") == "Phrase (2)  dha tin"
}

test "a key does the same however the terminal spells it" {
  (usual, other) = each(
    (backspace, "\x08"),
    (home, "\x1bOH"),
    (home, "\x1b[1~"),
    (home, "\x1b[7~"),
    (end, "\x1bOF"),
    (end, "\x1b[4~"),
    (end, "\x1b[8~"),
    (up, "\x1bOA"),
    (down, "\x1bOB"),
    (right, "\x1bOC"),
    (left, "\x1bOD"),
    (shift_left, "\x1b[d"),
    ("\r", "\x1bOM"),
  )
  setup = "dtn[{down}{down}{left}"
  expect screen_after("{setup}{usual}hh") != screen_after("{setup}hh")
  expect screen_after("{setup}{other}hh") == screen_after("{setup}{usual}hh")
}

test "the cursor is shown on its syllable" {
  var student = Student.new()
  _ = student.press("dun[[")
  expect student.frame().runs()[2].filter(run => run.style.reverse).map(run => run.text) == ["tun"]
}

test "nothing happens beyond either end of the phrase" {
  expect phrase_after("d]]{delete}n") == "Phrase (2)  dha na"
  expect phrase_after("d[[{backspace}n") == "Phrase (2)  na dha"
}

test "a long phrase scrolls to the cursor" {
  keys = "h" + "n".repeat(60) + "u"
  expect phrase_after(keys).contains("…") and phrase_after(keys).ends_with("na tun")
  expect phrase_after(keys + home).starts_with("Phrase (62)  dhin na")
  expect phrase_after(keys + home).ends_with("…")
}

test "the lead-in is edited like the phrase, and leaves the phrase alone" {
  keys = each(
    "dtn-d",
    "dn[t",
    "dtn[{backspace}",
    "dtn{home}{delete}]d{end}h",
    "d]]{delete}n",
    "d[[{backspace}n",
    "hh{ctrl_u}{ctrl_u}zn",
    "hh{ctrl_u}nzz",
  )
  expect lead_in_after("iedL{keys}") == phrase_after(keys).replace("Phrase", "Lead-in")
  expect phrase_after("iedL{keys}") == "Phrase (3)  ti te dha"
}

test "L takes the cursor to the end of the other line" {
  expect phrase_after("dt{home}Lggg{home}Ln") == "Phrase (3)  dha tin na"
  expect lead_in_after("Lg{home}LdddLn") == "Lead-in (2)  ge na"
}

test "only the line that has the cursor shows it" {
  (keys, lit) = each(("uLg[", ["ge", ""]), ("LgLu[", ["", "tun"]))
  var student = Student.new()
  _ = student.press(keys)
  for row, runs in student.frame().runs()[1..3] {
    expect runs.filter(run => run.style.reverse).map(run => run.text).join("") == lit[row]
  }
}

test "a long lead-in scrolls to the cursor, and is shown from its beginning without it" {
  keys = "Lh" + "n".repeat(60) + "u"
  expect lead_in_after(keys).contains("…") and lead_in_after(keys).ends_with("na tun")
  expect lead_in_after("{keys}L").starts_with("Lead-in (62)  dhin na")
  expect lead_in_after("{keys}L").ends_with("…")
}

test "a phrase with no stroke has no tihai" {
  screen = screen_after(each("", "--", "{down}{left}\t\r"))
  expect screen.contains("It needs at least one stroke") and not screen.contains("gap 0")
}

test "the list of tihais is browsed by gap" {
  var student = Student.new()
  screen = student.press(lesson)
  expect screen.contains("✓ From beat 9, with no gaps, the last dha lands on sam.")
  expect screen.contains("gap 1   from beat 7") and screen.contains("gap 4   from beat 1 ")

  expect student.press(down.repeat(6) + up).contains("✓ From beat 15, with gaps of 5 pulses")
  expect ui.highlighted_text(student.frame()).contains("gap 5   from beat 15      crosses 1 sam")
}

test "the start is moved by a pulse or by a beat" {
  expect screen_after(lesson + left + left).contains("✓ From beat 7, with gaps of 1 pulse,")
  expect screen_after("4ied{right}{right}").contains("✓ From beat 15+2/4, with gaps of 31 pulses")
  expect screen_after("4ied{shift_left}").contains("✓ From beat 14, with gaps of 2 pulses")
}

test "Tab goes through the gaps of one start" {
  expect screen_after("{lesson}\t\t{shift_tab}").contains("✓ From beat 9, with gaps of 8 pulses")
}

test "Tab isn't offered past the longest gap" {
  screen = screen_after("{lesson}c65535\r/65535\r\t")
  expect screen.contains("with gaps of 4,294,836,225 pulses") and not screen.contains("Tab tries")
}

test "the gap that Tab is said to try is the one that it takes" (piece: Composition) {
  var student = Student.new((200, 24))
  student.app.piece = piece
  _ = student.press("d\r")
  for _ in 0..3 {
    before = student.app.piece
    promised = student.press("").cut_text("Tab tries ").1.map(rest => rest.cut_text(" from").0)
    screen = student.press("\t")
    expect (promised is none) == (student.app.piece == before)
    if promised is some(gaps) {
      expect screen.contains(if piece.is_chakradar() { " and {gaps}." } else { ", with {gaps}, " })
    }
  }
}

test "a start that can't work is said to, and the nearest are shown" {
  var student = Student.new()
  screen = student.press(lesson + left)
  expect screen.contains("✗ A start on beat 8 can't work") and not screen.contains("✓")
  expect screen.contains("Enter takes the nearest: beat 9, gap 0. As near: beat 7, gap 1.")
  expect student.press("\r").contains("✓ From beat 9, with no gaps")
}

test "Enter takes the earlier start, if that's the one that's named and drawn" {
  var student = Student.new()
  screen = student.press(lesson + right)
  expect screen.contains("✗ A start on beat 10 can't work")
  expect screen.contains("Enter takes the nearest: beat 9, gap 0. As near: beat 11, gap 7.")
  expect student.press("\r").contains("✓ From beat 9, with no gaps")
}

test "a chakradar's start, gap and pause are given in words, and its pauses are listed" {
  var student = Student.new()
  screen = student.press("{lesson}C..,{down}{down}")
  expect screen.contains("✓ Chakradar from beat 13, with gaps of 1 pulse and pauses of 2 pulses.")
  expect screen.contains("Your pause stays as you edit. Tab tries pauses of 10 pulses from here.")
  expect screen.contains("Chakradars with gap 1") and screen.contains("↑↓ pause")
  expect ui.highlighted_text(student.frame()).contains("pause 2   from beat 13      crosses 2 sams")
}

test "a farmaishi is said to be one however it's reached, and whatever else is being said" {
  // By its pause, by asking, by its start, as the nearest to a start that can't work, and while
  // it's recited.
  keys = each("", "F", "{left}{right}", "{left}", " ")
  var student = Student.new(each((40, 14), (80, 24)))
  expect student.press("{lesson}{down}C{keys}").contains("★ Farmaishi")
  expect not student.press(up).contains("Farmaishi")
}

test "the list marks the chakradars that are farmaishi" {
  screen = screen_after("{lesson}{down}C{up}")
  expect screen.contains("│ ★ pause 1   from beat 15") and screen.count("★ pause") == 1
}

// With half a cycle more of pause, only the first and the third of the strokes are on sam.
test "two of the three strokes on sam don't make a farmaishi" {
  screen = screen_after("{lesson}{down}C\t")
  expect screen.contains("✓ Chakradar from beat 15, with gaps of 1 pulse and pauses of 9 pulses.")
  expect not screen.contains("Farmaishi") and not screen.contains("X★")
}

test "a chakradar is seen to be on even with no tihai, and on a small terminal" {
  var student = Student.new((40, 14))
  expect student.press("C").contains("Chakradar") and not student.press("C").contains("Chakradar")
}

test "the screen lists the keys for the lead-in and the chakradar" {
  expect screen_after("").contains(" L lead-in or phrase  C chakradar  , . its gap  F farmaishi")
}

test "a digit sets the subdivision, and the phrase stays" {
  digit = each(2..10)
  screen = screen_after("{lesson}{left}{digit}")
  expect screen.contains("{digit} pulses a beat") and screen.contains("Phrase (3)  ti te dha")
}

fn has_list_of_tihais(columns: Int, rows: Int) -> Bool {
  var student = Student.new((columns, rows))
  student.press(lesson).contains("Tihais that land")
}

test has_list_of_tihais {
  72, 20 => true
  71, 20 => false
  72, 19 => false
}

test "a small terminal still has the grid, and the keys are a page away" {
  var student = Student.new((50, 16))
  screen = student.press(lesson)
  expect screen.contains("║ DHA") and screen.contains("? keys")
  expect student.press("?").contains("d dha")
}

test "the page of keys fits an ordinary terminal" {
  screen = screen_after("?")
  expect screen.contains("- rest") and screen.contains("Shift-Tab") and screen.contains("back")
  expect screen.contains("the farmaishi with") and screen.contains("save, open, quit")
}

test "a screen of any size can be drawn" (columns: u8, rows: u8) {
  var student = Student.new((Int(columns), Int(rows)))
  _ = student.press("dtn-dhhh[[")
}

test "any composition that a file can hold is drawn and played" (piece: Composition, wait: u16) {
  var student = Student.new()
  student.app.piece = piece
  screen = student.press("")
  has_stroke = piece.phrase.any(bol => bol != :rest)
  expect (screen.contains("✓") or screen.contains("can't work")) == has_stroke
  expect student.press("\t{left} ").contains("▶") == has_stroke
  _ = student.wait(1ms * wait)
}

test "whatever is pressed, the cursor stays in its line and only a tihai is played" (
  choices: List<u8>,
) with Fs, Disk, FileInfo, FileControl = FakeDisk.new(), Log = FakeLog.new() {
  var student = in_new_window()
  _ = student.frame()
  for choice in choices.first_items(40) {
    events = student.session.active_events()
    student.session.send_event(events[choice % events.size])
    _ = student.wait(700ms)
    expect student.app.cursor <= student.app.piece.bols(student.app.line).size
    expect student.app.playhead is none or student.app.piece.shown() is not none
  }
}
