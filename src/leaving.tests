// The steps of quitting and of opening. What counts as unsaved work is in unsaved.tests.
import system { FakeDisk, FakeLog }
import ./student { Student, backspace, ctrl_u, down, escape, in_new_window, screen_after }

with Fs, Disk, FileInfo, FileControl = FakeDisk.new(), Log = FakeLog.new()

test "the composition to open is chosen from a list" {
  expect screen_after("o\r").contains("Nothing has been saved yet.")
  _ = screen_after("dsa\r")
  _ = screen_after("hsb\r")
  expect screen_after("o{down}\rn").contains("(2)  dhin na")
}

test "a file that isn't a composition is reported, and changes nothing" {
  io.make_folders("songs")
  io.save("songs/list.json", "milk")
  var student = Student.new()
  expect student.press("o\r").contains("list isn't a valid composition")
  expect student.press(escape) == screen_after("")
}

test "a file that has gone since it was listed is reported, and the work on the screen stays" {
  var student = Student.new()
  _ = student.press("dsa\rnoD")
  io.remove("songs/a.json")
  expect student.press("\r").contains("Can't open a")
  expect student.press(escape).contains("(2)  dha na")
  expect student.press("q").contains("aren't saved")
}

test "a folder that can't be listed is reported" {
  io.save("songs", "")
  expect screen_after("o").contains("Can't list the compositions")
}

test "unsaved work is left only after D" {
  var student = Student.new()
  expect student.press("hqdq\r").contains("aren't saved") and not student.session.has_quit()
  expect student.press("{escape}").contains("(1)  dhin")
  _ = student.press("qD")
  expect student.session.has_quit() and Fs.files.is_empty()
}

test "work can be saved on the way out" {
  var student = Student.new()
  _ = student.press("hqsa\r")
  expect student.session.has_quit() and library.open("songs", "a").phrase == [:dhin]
}

test "a save on the way out that fails or is called off doesn't quit" {
  var student = Student.new()
  Fs.free_bytes = 0
  _ = student.press("hqsa\r{escape}")
  Fs.free_bytes = 1 << 20
  expect student.press("sa\r").contains("Saved as a.") and not student.session.has_quit()
}

test "a save on the way out asks before replacing, and quits after R" {
  var first = in_new_window(), second = in_new_window()
  _ = first.press("sone\rq")
  expect first.session.has_quit()
  expect second.press("gqsone\r").contains("already saved as one.")
    and not second.session.has_quit()
  _ = second.press("R")
  expect second.session.has_quit()
  expect library.open("songs", "one").phrase == [:ti, :ra, :ki, :ta, :dha, :ge]
}

test "Esc in place of R calls off quitting too" {
  var first = in_new_window(), second = in_new_window()
  _ = first.press("sone\rq")
  _ = second.press("gqsone\r{escape}")
  expect second.press("stwo\r").contains("Saved as two.") and not second.session.has_quit()
  expect library.open("songs", "one") == first.app.piece
}

test "opening another composition asks about unsaved work too" {
  var student = Student.new()
  expect student.press("dsa\rno").contains("aren't saved")
  expect student.press("D\r").contains("(1)  dha")
  expect student.press("hos{ctrl_u}b\r\r").contains("(1)  dha")
  expect library.open("songs", "b").phrase == [:dha, :dhin]
}

test "opening asks if the file goes while the list is up" {
  _ = screen_after("hsa\r")
  var student = in_new_window()
  _ = student.press(each("gsone\ro", "gosone\r"))
  io.remove("songs/one.json")
  expect student.press("\r").contains("Its file is missing.") and student.app.piece.phrase.has(:ge)
  expect student.press("D\r").contains("Phrase (1)  dhin")
}

test "D no longer counts once the list has been closed" {
  var student = in_new_window()
  expect student.press("gsone\rnoD{escape}").contains("Phrase (7)  ti ra ki ta dha ge na")
  expect student.press("q").contains("aren't saved")
  _ = student.press(escape)
  screen = student.press("{backspace}o")
  expect screen.contains("enter open") and not screen.contains("aren't saved")
  io.remove("songs/one.json")
  expect student.press("\r").contains("Its file is missing.")
}

test "opening a composition leaves z with nothing to bring back" {
  var student = in_new_window()
  screen = student.press("sone\rg{ctrl_u}Ln{ctrl_u}oD\rzLz")
  expect screen.contains("Lead-in (0)") and screen.contains("Phrase (5)  ti ra ki ta dha")
  _ = student.press("q")
  expect student.session.has_quit()
}
