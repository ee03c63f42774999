import system { FakeDisk, FakeLog }
import ./ledger { Fate, Ledger, Step, Steps, each_short_run, saved_work }
import ./student {
  Student, backspace, ctrl_u, down, escape, flattened, in_new_window, left, screen_after,
}

with Fs, Disk, FileInfo, FileControl = FakeDisk.new(), Log = FakeLog.new()

const z_warning = "z has a line which saving won't keep."

test "a composition reopens in a later sitting just as it was" {
  var student = Student.new()
  expect student.press("3ie-dc2+3+(2)+3\r>{left}slesson one\r").contains("Saved as lesson one.")
  screen = student.wait(3s)
  expect screen.starts_with(" lesson one ") and screen.contains("can't work")
  expect screen_after("o\r") == screen
}

test "saving again under one's own name doesn't ask" {
  var student = Student.new()
  expect student.press("dsa\rn").starts_with(" a (edited)")
  expect not student.press("s\r").contains("(edited)")
  expect library.open("songs", "a").phrase == [:dha, :na]
}

test "another composition is replaced only after R" {
  _ = screen_after("dsa\r")
  var student = Student.new()
  expect student.press("nsb\rs{ctrl_u}a\r").contains("already saved as a.")
  _ = student.press("ry\r{escape}")
  expect library.open("songs", "a").phrase == [:dha]
  _ = student.press("s{ctrl_u}a\rR")
  expect library.open("songs", "a").phrase == [:na]
}

test "what another window has saved meanwhile isn't replaced without asking" {
  var first = Student.new(), second = Student.new()
  _ = first.press("dsa\r")
  _ = second.press("o\rns\r")
  expect first.press("ts\r").contains("already saved as a.")
  expect library.open("songs", "a").phrase == [:dha, :na]
}

test "the composition to open is chosen from a list" {
  expect screen_after("o\r").contains("Nothing has been saved yet.")
  _ = screen_after("dsa\r")
  _ = screen_after("hsb\r")
  expect screen_after("o{down}\rn").contains("(2)  dhin na")
}

test "a bad name is refused" {
  expect screen_after("ds{each("", "  ", "../a", ".a")}\r").contains("A name can't be")
  expect Fs.files.is_empty()
}

test "spaces around a name aren't part of it" {
  _ = screen_after("ds a \r")
  expect library.names("songs") == ["a"]
}

test "a save that fails says so, and can be tried again" {
  var student = Student.new()
  Fs.free_bytes = 0
  expect student.press("dsa\r").contains("Not saved") and student.app.saved is none
  Fs.free_bytes = 1 << 20
  expect student.press("\r").contains("Saved as a.")
}

test "a file that isn't a composition is reported, and changes nothing" {
  io.make_folders("songs")
  io.save("songs/list.json", "milk")
  var student = Student.new()
  expect student.press("o\r").contains("list isn't a valid composition")
  expect student.press(escape) == screen_after("")
}

test "a file that has gone since it was listed is reported, and the work on the screen stays" {
  var student = Student.new()
  _ = student.press("dsa\rnoD")
  io.remove("songs/a.json")
  expect student.press("\r").contains("Can't open a")
  expect student.press(escape).contains("(2)  dha na")
  expect student.press("q").contains("aren't saved")
}

test "a folder that can't be listed is reported" {
  io.save("songs", "")
  expect screen_after("o").contains("Can't list the compositions")
}

test "with nothing to lose, q quits at once" {
  var student = in_new_window()
  _ = student.press(each("q", " q", "dsa\rq"))
  expect student.session.has_quit()
}

test "unsaved work is left only after D" {
  var student = Student.new()
  expect student.press("hqdq\r").contains("aren't saved") and not student.session.has_quit()
  expect student.press("{escape}").contains("(1)  dhin")
  _ = student.press("qD")
  expect student.session.has_quit() and Fs.files.is_empty()
}

test "every kind of change counts as unsaved work" {
  var student = in_new_window()
  _ = student.press(each("", "sa\r"))
  change = each("d", "Ld", "C", "F", "3", "/7\r", "c7\r", ">", left, down, "p\r")
  expect student.press("{change}q").contains("aren't saved")
}

test "a lead-in alone counts as unsaved work" {
  expect screen_after("Ldg{each("q", "o")}").contains("aren't saved")
}

test "clearing a saved composition's phrase counts as unsaved work" {
  expect screen_after("dsa\r{ctrl_u}q").contains("aren't saved")
}

test "work can be saved on the way out" {
  var student = Student.new()
  _ = student.press("hqsa\r")
  expect student.session.has_quit() and library.open("songs", "a").phrase == [:dhin]
}

test "a save on the way out that fails or is called off doesn't quit" {
  var student = Student.new()
  Fs.free_bytes = 0
  _ = student.press("hqsa\r{escape}")
  Fs.free_bytes = 1 << 20
  expect student.press("sa\r").contains("Saved as a.") and not student.session.has_quit()
}

test "a save on the way out asks before replacing, and quits after R" {
  var first = in_new_window(), second = in_new_window()
  _ = first.press("sone\rq")
  expect first.session.has_quit()
  expect second.press("gqsone\r").contains("already saved as one.")
    and not second.session.has_quit()
  _ = second.press("R")
  expect second.session.has_quit()
  expect library.open("songs", "one").phrase == [:ti, :ra, :ki, :ta, :dha, :ge]
}

test "Esc in place of R calls off quitting too" {
  var first = in_new_window(), second = in_new_window()
  _ = first.press("sone\rq")
  _ = second.press("gqsone\r{escape}")
  expect second.press("stwo\r").contains("Saved as two.") and not second.session.has_quit()
  expect library.open("songs", "one") == first.app.piece
}

test "opening another composition asks about unsaved work too" {
  var student = Student.new()
  expect student.press("dsa\rno").contains("aren't saved")
  expect student.press("D\r").contains("(1)  dha")
  expect student.press("hos{ctrl_u}b\r\r").contains("(1)  dha")
  expect library.open("songs", "b").phrase == [:dha, :dhin]
}

test "quitting and opening ask about a line that only z has" {
  (keys, line) = each(
    ("{ctrl_u}dgtnz", "Phrase (4)  dha ge tin na"),
    ("{ctrl_u}dgtn{ctrl_u}", "Phrase (4)  dha ge tin na"),
    ("Lg{ctrl_u}", "Lead-in (1)  ge"),
    ("Lied{ctrl_u}", "Lead-in (3)  ti te dha"),
  )
  var student = in_new_window()
  expect student.press(keys + each("q", "o")).contains(z_warning)
  expect not student.session.has_quit()
  _ = student.press(escape)
  expect student.press("z").contains(line)
}

test "a line that only z has is let go after D, or after saving the screen" {
  var student = in_new_window()
  expect student.press("{ctrl_u}dgtnzq").contains(z_warning)
  _ = student.press(each("D", "sa\r"))
  expect student.session.has_quit()
}

test "q doesn't ask if z has a starter, a line from before the save, or the line that was saved" {
  var student = in_new_window()
  _ = student.press(
    each("{ctrl_u}q", "+{ctrl_u}q", "{ctrl_u}dgtn{ctrl_u}nnstwo\rq", "{ctrl_u}dgstwo\r{ctrl_u}dgq")
  )
  expect student.session.has_quit()
}

test "if the file is deleted, q asks, and saving writes it again" {
  var student = in_new_window()
  _ = student.press("gsone\r")
  io.remove("songs/one.json")
  expect student.press("q").contains("Its file is missing.") and not student.session.has_quit()
  _ = student.press("s\r")
  expect student.session.has_quit() and library.open("songs", "one") == student.app.piece
}

test "if another window has replaced the file, q asks, and so does saving over it" {
  var first = in_new_window(), second = in_new_window()
  _ = first.press("gsone\r")
  _ = second.press("o\rns\r")
  expect first.press("q").contains("Its file now holds something else.")
  expect first.press("s\r").contains("already saved as one.") and not first.session.has_quit()
  _ = second.press("q")
  expect second.session.has_quit() and library.open("songs", "one") == second.app.piece
}

test "if the file can't be read, q and o ask and say why" {
  var student = in_new_window()
  _ = student.press("gsone\r")
  Fs.denied = ["songs/one.json"]
  expect student.press(each("q", "o")).contains("Its file can't be read: access is denied.")
}

test "opening asks if the file goes while the list is up" {
  _ = screen_after("hsa\r")
  var student = in_new_window()
  _ = student.press(each("gsone\ro", "gosone\r"))
  io.remove("songs/one.json")
  expect student.press("\r").contains("Its file is missing.") and student.app.piece.phrase.has(:ge)
  expect student.press("D\r").contains("Phrase (1)  dhin")
}

test "D no longer counts once the list has been closed" {
  var student = in_new_window()
  expect student.press("gsone\rnoD{escape}").contains("Phrase (7)  ti ra ki ta dha ge na")
  expect student.press("q").contains("aren't saved")
  _ = student.press(escape)
  screen = student.press("{backspace}o")
  expect screen.contains("enter open") and not screen.contains("aren't saved")
  io.remove("songs/one.json")
  expect student.press("\r").contains("Its file is missing.")
}

test "a line from before the save is unsaved again once z has swapped it in and out" {
  var student = in_new_window()
  swapped_in = student.press("{ctrl_u}dgtn{ctrl_u}nnstwo\rz")
  expect swapped_in.starts_with(" two (edited)") and swapped_in.contains("(4)  dha ge tin na")
  swapped_out = student.press("z")
  expect swapped_out.starts_with(" two  ") and swapped_out.contains("(2)  na na")
  expect student.press("q").contains(z_warning) and not student.session.has_quit()
}

test "opening a composition leaves z with nothing to bring back" {
  var student = in_new_window()
  screen = student.press("sone\rg{ctrl_u}Ln{ctrl_u}oD\rzLz")
  expect screen.contains("Lead-in (0)") and screen.contains("Phrase (5)  ti ra ki ta dha")
  _ = student.press("q")
  expect student.session.has_quit()
}

test "a small terminal has the whole question" {
  var student = Student.new((40, 14))
  _ = student.press("gsone\r{ctrl_u}")
  Fs.denied = ["songs/one.json"]
  text = flattened(student.press("q").replace("│", ""))
  expect text.contains("aren't saved. Its file can't be read: access is denied. {z_warning}")
  expect text.contains("s save first") and text.contains("shift+d discard them")
}

fn check_quitting(steps: [Step], fate: Fate) {
  var student = in_new_window()
  record = Ledger.new(edit student, steps, fate)
  screen = student.press("q")
  expect student.session.has_quit() == record.at_stake().is_empty()
  expect screen.contains(z_warning) == not record.lines_at_stake().is_empty()
}

test "whatever is pressed, q and o ask exactly when work would be lost" (steps: Steps, fate: Fate) {
  check_quitting(steps, fate)
}

test "after any three steps, q and o ask exactly when work would be lost" {
  check_quitting(each_short_run(), :untouched)
}

test "whatever becomes of the file, q asks exactly when work would be lost" {
  check_quitting(saved_work + [each(Step.all), each(Step.all)], each(Fate.all))
}
