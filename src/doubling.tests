// Doubling and halving the grid, at the keyboard. Pulses are counted from 1, at the start.
import system { FakeDisk, FakeLog }
import ./app { App }
import ./reading { marked_pulses }
import ./student {
  Student, backspace, ctrl_u, down, escape, expect_to_see, flattened, home, in_new_window, left,
  right, screen_after, up,
}

with Fs, Disk, FileInfo, FileControl = FakeDisk.new(), Log = FakeLog.new()

test "the opening example is doubled, and halved to leave nothing unsaved" {
  var student = in_new_window()
  opening = student.press("")
  expect_to_see(student.press("+"), [
    "Teental, 16 beats · 4 pulses a beat · 60 bpm",
    "Phrase (10)  ti - ra - ki - ta - dha -",
    "✓ From beat 7, with gaps of 6 pulses",
    "Your gap stays",
  ])
  expect marked_pulses(edit student) == [41]
  expect student.press("_") == opening and student.app == App.new()
  _ = student.press("q")
  expect student.session.has_quit()
}

test "a quick syllable is fitted in at the cursor" {
  var student = in_new_window()
  expect_to_see(student.press("{home}]+{backspace}g"), [
    "Phrase (10)  ti ge ra - ki - ta - dha -",
    "✓ From beat 7, with gaps of 6 pulses",
  ])
}

test "a start that couldn't work stays chosen, and works when it's doubled" {
  var student = Student.new()
  expect student.press("1ied{left}").contains("✗ A start on beat 8 can't work")
  expect_to_see(student.press("+"), [
    "2 pulses a beat",
    "Phrase (6)  ti - te - dha -",
    "✓ From beat 8, with gaps of 1 pulse,",
    "Your start stays",
  ])
}

test "a chakradar's gap and its chosen pause are doubled and halved" {
  var student = Student.new()
  expect student.press("1ied{down}C")
    .contains("✓ Farmaishi from beat 15, with gaps of 1 pulse and pauses of 1 pulse.")
  expect_to_see(student.press("+"), [
    "✓ Farmaishi from beat 15, with gaps of 2 pulses and pauses of 2 pulses.",
    "Your pause stays",
  ])
  expect marked_pulses(edit student) == [5, 37, 69]
  expect student.press("_")
    .contains("✓ Farmaishi from beat 15, with gaps of 1 pulse and pauses of 1 pulse.")
}

test "a farmaishi with a lead-in stays chosen when it's doubled" {
  var student = Student.new()
  expect student.press("c(3)+2+2\r3ied-L-dgF")
    .contains("✓ Farmaishi from beat 6+1/3, with no gaps and pauses of 2 pulses.")
  expect_to_see(student.press("+"), [
    "7 beats · 6 pulses a beat",
    "Lead-in (6)  - - dha - ge -",
    "Phrase (8)  ti - te - dha - - -",
    "✓ Farmaishi from beat 6+2/6, with no gaps and pauses of 4 pulses.",
    "Your farmaishi stays",
  ])
  expect marked_pulses(edit student) == [11, 53, 95]
}

test "a line of odd length is halved rounding up, and a chosen gap rounding down" {
  var student = Student.new()
  expect student.press("4d-d-d{down.repeat(3)}").contains("✓ From beat 12, with gaps of 3 pulses")
  expect_to_see(student.press("_"), [
    "2 pulses a beat",
    "Phrase (3)  dha dha dha",
    "✓ From beat 12, with gaps of 1 pulse,",
    "Your gap stays",
  ])
}

test "a chakradar's start that couldn't work stays chosen, and works when it's halved" {
  var student = Student.new()
  expect student.press("4a-d-Lg---C...{right.repeat(35)}")
    .contains("✗ A start on beat 9+3/4 can't work: with gap 3,")
  expect_to_see(student.press("_"), [
    "2 pulses a beat",
    "Lead-in (2)  ge -",
    "Phrase (2)  ta dha",
    "✓ Chakradar from beat 9+1/2, with gaps of 1 pulse and pauses of 9 pulses.",
    "Your start stays",
  ])
}

test "the pulses before the cursor are halved, rounding up" {
  (before, typed) =
    each((0, "na dha ge"), (1, "dha na ge"), (2, "dha na ge"), (3, "dha ge na"), (4, "dha ge na"))
  expect screen_after("d-g-{home}{"]".repeat(before)}_n").contains("Phrase (3)  {typed}")
}

test "halving straight after doubling gives back any composition" (piece: Composition) {
  var student = Student.new()
  student.app.piece = piece
  if not student.press("+").contains("Can't double") {
    expect student.app.piece.subdivision == 2 * piece.subdivision
    _ = student.press("_")
  }

  expect student.app.piece == piece
}

test "the cursor stays in the lead-in" {
  expect_to_see(screen_after("d-Lg-g-[[_n"), ["Lead-in (3)  ge na ge", "Phrase (1)  dha"])
  expect_to_see(screen_after("dLgg[+n"), ["Lead-in (5)  ge - na ge -", "Phrase (2)  dha -"])
}

test "the playhead stops if the grid changes, and not if that's refused" {
  expect not screen_after("d- {each("+", "_")}").contains("▶")
  expect screen_after("d/40000\r +").contains("▶") and screen_after("dd _").contains("▶")
}

test "in a dialog, the keys leave the grid alone" {
  var student = Student.new()
  _ = student.press("d-{each("c", "/", "s", "p", "?", "q", "o")}")
  before = student.app.piece
  _ = student.press(each("+", "_"))
  _ = student.press(escape)
  expect student.app.piece == before and student.app.dialog is none
}

// The key changes nothing but the foot of the screen, so the grid keeps its lines.
fn expect_refusal(edit student: Student, key: Str, reason: Str) {
  screen = student.press("")
  before = student.app
  refused = student.press(key)
  expect refused.lines()[23].trim() == reason and refused.lines()[..23] == screen.lines()[..23]
  expect App { ..student.app, notice: none } == before
}

test "a beat can't be doubled past its limit" {
  var student = Student.new()
  _ = student.press("d-d-d[/{each(32_768, 40_000, 65_535)}\r")
  expect_refusal(edit student, "+", "Can't double: a beat can't have more than 65,535 pulses.")
  expect student.press("/32767\r+").contains("65,534 pulses a beat")
}

test "a gap or a pause can't be doubled past its limit" {
  (is_chakradar, is_inner) = each((false, false), (true, false), (true, true))
  var student = Student.new()
  _ = student.press(if is_chakradar { "LgLdC" } else { "LgLd" })
  if is_inner {
    student.app.piece.change_inner_gap(2_147_483_648)
  } else {
    student.app.piece.change_outer_gap(2_147_483_648)
  }

  noun = if is_chakradar and not is_inner { "pause" } else { "gap" }
  reason = "Can't double: a {noun} can't have more than 4,294,967,295 pulses."
  expect_refusal(edit student, "+", reason)
  expect student.press(if is_inner { ",+" } else { "{up}+" }).contains("{noun}s of 4,294,967,294")
}

test "a phrase can't be doubled without end by setting the pulses back" {
  var student = in_new_window()
  _ = student.press("g{"+".repeat(14)}2")
  expect_to_see(student.press("++++"), ["32 pulses a beat", "Phrase (1572864)"])
  expect_refusal(edit student, "+", "Can't double: a line can't have more than 2,000,000 pulses.")
}

test "if a beat and a line would both pass their limits, the beat's is the reason given" {
  var student = in_new_window()
  _ = student.press("g{"+".repeat(14)}2++++/40000\r")
  expect_refusal(edit student, "+", "Can't double: a beat can't have more than 65,535 pulses.")
  expect_to_see(student.press("2+"), [
    "Can't double: a line can't have more than 2,000,000 pulses.",
    "Phrase (1572864)",
  ])
}

test "either line can be doubled up to its limit and no further, but can be typed past it" {
  var student = Student.new()
  _ = student.press(each("", "L"))
  line = student.app.line
  student.app.piece.bols(line) = List.filled(1_000_000, Bol.rest)
  _ = student.press("g")
  expect_refusal(edit student, "+", "Can't double: a line can't have more than 2,000,000 pulses.")
  expect student.press("{backspace}+").contains("(2000000)")
  expect student.press("g").contains("(2000001)")
}

test "an odd number of pulses can't be halved" {
  (keys, pulses) = each(("3", "3 pulses"), ("1", "1 pulse"), ("/65535\r", "65,535 pulses"))
  var student = Student.new()
  _ = student.press("d-d-d[{keys}")
  expect_refusal(edit student, "_", "Can't halve: a beat has {pulses}, which is an odd number.")
}

test "halving never drops a syllable from either line, or moves one off its moment" {
  (keys, syllable) = each(
    ("irkad", "ra on pulse 2 of the phrase"),
    ("d--g", "ge on pulse 4 of the phrase"),
    ("-dLg-", "dha on pulse 2 of the phrase"),
    ("Lg-ghLd-d", "dhin on pulse 4 of the lead-in"),
    ("Lgg", "ge on pulse 2 of the lead-in"),
  )
  var student = Student.new()
  _ = student.press("{keys}{each("", down, left, "F..")}")
  expect_refusal(edit student, "_", "Can't halve: it would drop the {syllable}.")
}

test "a lead-in of odd length can't be halved until it's made even" {
  var student = in_new_window()
  _ = student.press("{ctrl_u}d-dLg")
  expect_refusal(edit student, "_", "Can't halve: the lead-in has an odd number of pulses.")
  expect_to_see(student.press("-_"), [
    "1 pulse a beat",
    "Lead-in (1)  ge",
    "Phrase (2)  dha dha",
    "✓ From beat 9, with gaps of 1 pulse,",
  ])
}

test "with a lead-in of odd length, any other reason not to halve comes first" {
  (keys, reason) = each(
    ("3d-dLg", "a beat has 3 pulses, which is an odd number"),
    ("dnLg", "it would drop the na on pulse 2 of the phrase"),
    ("d-dLgng", "it would drop the na on pulse 2 of the lead-in"),
  )
  expect screen_after("{keys}_").contains("Can't halve: {reason}.")
}

test "a refusal is shown for three seconds from the latest key" {
  var student = Student.new()
  _ = student.press("/40000\r+")
  _ = student.wait(2s)
  _ = student.press("+")
  expect student.wait(2999ms).contains("Can't double")
  expect student.wait(1ms).contains("? keys")
}

test "a refusal gives way to a key that works, and to a save" {
  expect not screen_after("/40000\r+{each("2+", "_")}").contains("Can't")
  expect screen_after("/40000\r+sfine\r").contains("Saved as fine.")
}

test "a small terminal has the whole reason" {
  var student = Student.new((40, 14))
  text = flattened(student.press("d/40000\r+"))
  expect text.contains("Can't double: a beat can't have more than 65,535 pulses.")
}

test "the page of keys lists both" {
  expect screen_after("?").contains("+  _              double or halve them, at the same speed")
}
