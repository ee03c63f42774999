// The screen as a whole: the keys that it lists, and what it has room for at each size.
import ./student { Student, left, lesson, screen_after }

test "the screen shows the key for each syllable" {
  bol = each(Bol.all)
  expect screen_after("").contains("{bol.key} {bol.name}")
}

test "the screen lists the keys for the lead-in and the chakradar" {
  expect screen_after("").contains(" L lead-in or phrase  C chakradar  , . its gap  F farmaishi")
}

fn has_list_of_tihais(columns: Int, rows: Int) -> Bool {
  var student = Student.new((columns, rows))
  student.press(lesson).contains("Tihais that land")
}

test has_list_of_tihais {
  72, 20 => true
  71, 20 => false
  72, 19 => false
}

test "a small terminal still has the grid, and the keys are a page away" {
  var student = Student.new((50, 16))
  screen = student.press(lesson)
  expect screen.contains("║ DHA") and screen.contains("? keys")
  expect student.press("?").contains("d dha")
}

test "the page of keys fits an ordinary terminal" {
  screen = screen_after("?")
  expect screen.contains("- rest") and screen.contains("Shift-Tab") and screen.contains("back")
  expect screen.contains("the farmaishi with") and screen.contains("save, open, quit")
}

test "a screen of any size can be drawn" (columns: u8, rows: u8) {
  var student = Student.new((Int(columns), Int(rows)))
  _ = student.press("dtn-dhhh[[")
}

test "any composition that a file can hold is drawn and played" (piece: Composition, wait: u16) {
  var student = Student.new()
  student.app.piece = piece
  screen = student.press("")
  has_stroke = piece.phrase.any(bol => bol != :rest)
  expect (screen.contains("✓") or screen.contains("can't work")) == has_stroke
  expect student.press("\t{left} ").contains("▶") == has_stroke
  _ = student.wait(1ms * wait)
}
