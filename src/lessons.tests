// A teacher's worked examples. Pulses are counted from 1, at the start.
import system { FakeDisk, FakeLog }
import ./reading { marked_pulses, recited }
import ./student {
  Student, ctrl_u, down, escape, expect_to_see, in_new_window, left, lesson, right, screen_after,
  up,
}

with Fs, Disk, FileInfo, FileControl = FakeDisk.new(), Log = FakeLog.new()

test "the first tihai in README.md is composed, recited, saved and opened again" {
  var student = in_new_window(), next_time = in_new_window()
  expect student.press("{ctrl_u}1ied{up}{up}") == screen_after(lesson + down)
  expect_to_see(student.press(right), ["beat 8 can't work", "beat 9, gap 0", "beat 7, gap 1"])
  expect student.press("\r").contains("✓ From beat 9, with no gaps")

  expect student.press(" ").contains("▶ Come in on beat 9: 4")
  expect student.wait(12s).contains("▶ Sam!")
  expect not student.wait(1s).contains("▶")

  expect student.press("sfirst\r").contains("Saved as first.")
  _ = student.press("q")
  expect student.session.has_quit()
  expect_to_see(next_time.press("o\r"), ["Phrase (3)  ti te dha", "✓ From beat 9, with no gaps"])
}

test "a lead-in brings the opening example's start forward" {
  var student = in_new_window()
  expect student.press("").contains("✓ From beat 7, with gaps of 3 pulses")
  expect student.press("Lddie").contains("✓ From beat 5, with gaps of 3 pulses")
  expect marked_pulses(edit student) == [25]
}

test "a chosen start stays as the lead-in grows, even when it can't work" {
  var student = in_new_window()
  expect student.press("Lddie{right.repeat(4)}").contains("✓ From beat 7, with gaps of 1 pulse,")
  screen = student.press("n")
  expect screen.contains("✗ A start on beat 7 can't work")
  expect screen.contains("the nearest: beat 7+1/2, gap 0. As near: beat 6+1/2, gap 1.")
  expect student.app.piece.shown() is some(drawn) and (drawn.start, drawn.gap()) == (13, 0)
}

test "a chakradar is switched on, found to be farmaishi, and switched off" {
  var student = Student.new()
  expect student.press(lesson + down).contains("✓ From beat 7, with gaps of 1 pulse,")
  expect student.press("C")
    .contains("✓ Farmaishi from beat 15, with gaps of 1 pulse and pauses of 1 pulse.")
  expect marked_pulses(edit student) == [3, 19, 35]
  expect student.press(up).contains("✓ Chakradar from beat 1, with gaps of 1 pulse and no pauses.")
  expect marked_pulses(edit student) == [33]
  expect student.press("C").contains("✓ From beat 7, with gaps of 1 pulse,")
}

test "a chakradar's start is chosen, refused and kept" {
  var student = Student.new()
  expect student.press("{lesson}{down}C{left.repeat(6)}")
    .contains("beat 9, with gaps of 1 pulse and pauses of 4 pulses.")
  expect student.press("\t").contains("beat 9, with gaps of 1 pulse and pauses of 12 pulses.")
  screen = student.press(right)
  expect screen.contains("✗ A start on beat 10 can't work")
  expect screen.contains("Nearest (Enter): beat 11, pause 3. As near: beat 9, pause 4.")
  expect student.press("\r.").contains("from beat 11, with gaps of 2 pulses and no pauses.")
}

test "a farmaishi follows the gap, until a pause is chosen" {
  var student = Student.new()
  screen = student.press("{lesson}{down}LddieddunaaiedgF")
  expect screen.contains("(14)  dha dha ti te dha dha tun na ta ta ti te dha ge")
  expect screen.contains("✓ Farmaishi from beat 1, with gaps of 1 pulse and pauses of 3 pulses.")
  expect marked_pulses(edit student) == [17, 49, 81]
  expect student.press(".")
    .contains("✓ Farmaishi from beat 1, with gaps of 2 pulses and no pauses.")
  expect marked_pulses(edit student) == [17, 49, 81]
  expect student.press(down)
    .contains("✓ Chakradar from beat 15, with gaps of 2 pulses and pauses of 1 pulse.")
  expect student.press(down.repeat(15))
    .contains("✓ Farmaishi from beat 1, with gaps of 2 pulses and pauses of 16 pulses.")
  expect marked_pulses(edit student) == [17, 65, 113]
}

const with_rests = "c(3)+2+2\r3ied-L-dgC"

test "a chakradar may begin and end with a rest" {
  var student = Student.new()
  expect student.press(with_rests)
    .contains("✓ Chakradar from beat 7+2/3, with no gaps and no pauses.")
  expect marked_pulses(edit student) == [44]
  expect recited(edit student)[44..].map(pulse => pulse.text) == ["-"]
  expect student.press("F")
    .contains("✓ Farmaishi from beat 6+1/3, with no gaps and pauses of 2 pulses.")
  expect marked_pulses(edit student) == [6, 27, 48]
}

test "a farmaishi reopens as it was, and is still one in another cycle" {
  var first = Student.new(), second = in_new_window()
  _ = first.press("{with_rests}FLsrupak\r")
  saved = first.wait(3s)
  _ = first.press("q")
  expect first.session.has_quit()

  expect second.press("o\r") == saved and second.app.piece == first.app.piece
  screen = second.press("ct\r2")
  expect screen.contains("Lead-in (3)  - dha ge") and screen.contains("Phrase (4)  ti te dha -")
  expect screen.contains("✓ Farmaishi from beat 14+1/2, with no gaps and pauses of 13 pulses.")
  expect marked_pulses(edit second) == [6, 38, 70]
}

test "a lead-in alone is work, and each line is brought back by itself" {
  var student = in_new_window()
  expect student.press("{ctrl_u}Ldg").contains("It needs at least one stroke")
  expect student.press("q").contains("aren't saved")
  _ = student.press(escape)
  expect student.press(ctrl_u).contains("Lead-in (0)")
  screen = student.press("z")
  expect screen.contains("Lead-in (2)  dha ge") and screen.contains("Phrase (0)")
  whole = student.press("Lz")
  expect whole.contains("Phrase (5)  ti ra ki ta dha") and whole.contains("✓ From beat 6,")
}
