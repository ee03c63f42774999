// Choosing a start, a gap or a pause at the keyboard, and what the screen says of each.
import extra/term_ui as ui
import ./composition { Composition }
import ./student { Student, down, left, lesson, right, screen_after, shift_left, shift_tab, up }

test "a phrase with no stroke has no tihai" {
  screen = screen_after(each("", "--", "{down}{left}\t\r"))
  expect screen.contains("It needs at least one stroke") and not screen.contains("gap 0")
}

test "the list of tihais is browsed by gap" {
  var student = Student.new()
  screen = student.press(lesson)
  expect screen.contains("✓ From beat 9, with no gaps, the last dha lands on sam.")
  expect screen.contains("gap 1   from beat 7") and screen.contains("gap 4   from beat 1 ")

  expect student.press(down.repeat(6) + up).contains("✓ From beat 15, with gaps of 5 pulses")
  expect ui.highlighted_text(student.frame()).contains("gap 5   from beat 15      crosses 1 sam")
}

test "the start is moved by a pulse or by a beat" {
  expect screen_after(lesson + left + left).contains("✓ From beat 7, with gaps of 1 pulse,")
  expect screen_after("4ied{right}{right}").contains("✓ From beat 15+2/4, with gaps of 31 pulses")
  expect screen_after("4ied{shift_left}").contains("✓ From beat 14, with gaps of 2 pulses")
}

test "Tab goes through the gaps of one start" {
  expect screen_after("{lesson}\t\t{shift_tab}").contains("✓ From beat 9, with gaps of 8 pulses")
}

test "Tab isn't offered past the longest gap" {
  screen = screen_after("{lesson}c65535\r/65535\r\t")
  expect screen.contains("with gaps of 4,294,836,225 pulses") and not screen.contains("Tab tries")
}

test "the gap that Tab is said to try is the one that it takes" (piece: Composition) {
  var student = Student.new((200, 24))
  student.app.piece = piece
  _ = student.press("d\r")
  for _ in 0..3 {
    before = student.app.piece
    promised = student.press("").cut_text("Tab tries ").1.map(rest => rest.cut_text(" from").0)
    screen = student.press("\t")
    expect (promised is none) == (student.app.piece == before)
    if promised is some(gaps) {
      expect screen.contains(if piece.is_chakradar() { " and {gaps}." } else { ", with {gaps}, " })
    }
  }
}

test "a start that can't work is said to, and the nearest are shown" {
  var student = Student.new()
  screen = student.press(lesson + left)
  expect screen.contains("✗ A start on beat 8 can't work") and not screen.contains("✓")
  expect screen.contains("Enter takes the nearest: beat 9, gap 0. As near: beat 7, gap 1.")
  expect student.press("\r").contains("✓ From beat 9, with no gaps")
}

test "Enter takes the earlier start, if that's the one that's named and drawn" {
  var student = Student.new()
  screen = student.press(lesson + right)
  expect screen.contains("✗ A start on beat 10 can't work")
  expect screen.contains("Enter takes the nearest: beat 9, gap 0. As near: beat 11, gap 7.")
  expect student.press("\r").contains("✓ From beat 9, with no gaps")
}

test "a chakradar's start, gap and pause are given in words, and its pauses are listed" {
  var student = Student.new()
  screen = student.press("{lesson}C..,{down}{down}")
  expect screen.contains("✓ Chakradar from beat 13, with gaps of 1 pulse and pauses of 2 pulses.")
  expect screen.contains("Your pause stays as you edit. Tab tries pauses of 10 pulses from here.")
  expect screen.contains("Chakradars with gap 1") and screen.contains("↑↓ pause")
  expect ui.highlighted_text(student.frame()).contains("pause 2   from beat 13      crosses 2 sams")
}

test "a farmaishi is said to be one however it's reached, and whatever else is being said" {
  // By its pause, by asking, by its start, as the nearest to a start that can't work, and while
  // it's recited.
  keys = each("", "F", "{left}{right}", "{left}", " ")
  var student = Student.new(each((40, 14), (80, 24)))
  expect student.press("{lesson}{down}C{keys}").contains("★ Farmaishi")
  expect not student.press(up).contains("Farmaishi")
}

test "the list marks the chakradars that are farmaishi" {
  screen = screen_after("{lesson}{down}C{up}")
  expect screen.contains("│ ★ pause 1   from beat 15") and screen.count("★ pause") == 1
}

// With half a cycle more of pause, only the first and the third of the strokes are on sam.
test "two of the three strokes on sam don't make a farmaishi" {
  screen = screen_after("{lesson}{down}C\t")
  expect screen.contains("✓ Chakradar from beat 15, with gaps of 1 pulse and pauses of 9 pulses.")
  expect not screen.contains("Farmaishi") and not screen.contains("X★")
}

test "a chakradar is seen to be on even with no tihai, and on a small terminal" {
  var student = Student.new((40, 14))
  expect student.press("C").contains("Chakradar") and not student.press("C").contains("Chakradar")
}

test "a digit sets the subdivision, and the phrase stays" {
  digit = each(2..10)
  screen = screen_after("{lesson}{left}{digit}")
  expect screen.contains("{digit} pulses a beat") and screen.contains("Phrase (3)  ti te dha")
}
