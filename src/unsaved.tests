// What counts as unsaved work, going by whether q and o ask, and what they say.
import io
import system { FakeDisk, FakeLog }
import ./ledger { Fate, Ledger, Step, Steps, each_short_run, saved_work }
import ./student { Student, ctrl_u, down, escape, flattened, in_new_window, left, screen_after }

with Fs, Disk, FileInfo, FileControl = FakeDisk.new(), Log = FakeLog.new()

const z_warning = "z has a line which saving won't keep."

test "with nothing to lose, q quits at once" {
  var student = in_new_window()
  _ = student.press(each("q", " q", "dsa\rq"))
  expect student.session.has_quit()
}

test "every kind of change counts as unsaved work" {
  var student = in_new_window()
  _ = student.press(each("", "sa\r"))
  change = each("d", "Ld", "C", "F", "3", "/7\r", "c7\r", ">", left, down, "p\r")
  expect student.press("{change}q").contains("aren't saved")
}

test "a lead-in alone counts as unsaved work" {
  expect screen_after("Ldg{each("q", "o")}").contains("aren't saved")
}

test "clearing a saved composition's phrase counts as unsaved work" {
  expect screen_after("dsa\r{ctrl_u}q").contains("aren't saved")
}

test "quitting and opening ask about a line that only z has" {
  (keys, line) = each(
    ("{ctrl_u}dgtnz", "Phrase (4)  dha ge tin na"),
    ("{ctrl_u}dgtn{ctrl_u}", "Phrase (4)  dha ge tin na"),
    ("Lg{ctrl_u}", "Lead-in (1)  ge"),
    ("Lied{ctrl_u}", "Lead-in (3)  ti te dha"),
  )
  var student = in_new_window()
  expect student.press(keys + each("q", "o")).contains(z_warning)
  expect not student.session.has_quit()
  _ = student.press(escape)
  expect student.press("z").contains(line)
}

test "a line that only z has is let go after D, or after saving the screen" {
  var student = in_new_window()
  expect student.press("{ctrl_u}dgtnzq").contains(z_warning)
  _ = student.press(each("D", "sa\r"))
  expect student.session.has_quit()
}

test "q doesn't ask if z has a starter, a line from before the save, or the line that was saved" {
  var student = in_new_window()
  _ = student.press(
    each("{ctrl_u}q", "+{ctrl_u}q", "{ctrl_u}dgtn{ctrl_u}nnstwo\rq", "{ctrl_u}dgstwo\r{ctrl_u}dgq")
  )
  expect student.session.has_quit()
}

test "a line from before the save is unsaved again once z has swapped it in and out" {
  var student = in_new_window()
  swapped_in = student.press("{ctrl_u}dgtn{ctrl_u}nnstwo\rz")
  expect swapped_in.starts_with(" two (edited)") and swapped_in.contains("(4)  dha ge tin na")
  swapped_out = student.press("z")
  expect swapped_out.starts_with(" two  ") and swapped_out.contains("(2)  na na")
  expect student.press("q").contains(z_warning) and not student.session.has_quit()
}

test "if the file is deleted, q asks, and saving writes it again" {
  var student = in_new_window()
  _ = student.press("gsone\r")
  io.remove("songs/one.json")
  expect student.press("q").contains("Its file is missing.") and not student.session.has_quit()
  _ = student.press("s\r")
  expect student.session.has_quit() and library.open("songs", "one") == student.app.piece
}

test "if another window has replaced the file, q asks, and so does saving over it" {
  var first = in_new_window(), second = in_new_window()
  _ = first.press("gsone\r")
  _ = second.press("o\rns\r")
  expect first.press("q").contains("Its file now holds something else.")
  expect first.press("s\r").contains("already saved as one.") and not first.session.has_quit()
  _ = second.press("q")
  expect second.session.has_quit() and library.open("songs", "one") == second.app.piece
}

test "if the file can't be read, q and o ask and say why" {
  var student = in_new_window()
  _ = student.press("gsone\r")
  Fs.denied = ["songs/one.json"]
  expect student.press(each("q", "o")).contains("Its file can't be read: access is denied.")
}

test "a small terminal has the whole question" {
  var student = Student.new((40, 14))
  _ = student.press("gsone\r{ctrl_u}")
  Fs.denied = ["songs/one.json"]
  text = flattened(student.press("q").replace("│", ""))
  expect text.contains("aren't saved. Its file can't be read: access is denied. {z_warning}")
  expect text.contains("s save first") and text.contains("shift+d discard them")
}

fn check_quitting(steps: [Step], fate: Fate) {
  var student = in_new_window()
  record = Ledger.new(edit student, steps, fate)
  screen = student.press("q")
  expect student.session.has_quit() == record.at_stake().is_empty()
  expect screen.contains(z_warning) == not record.lines_at_stake().is_empty()
}

test "whatever is pressed, q and o ask exactly when work would be lost" (steps: Steps, fate: Fate) {
  check_quitting(steps, fate)
}

test "after any three steps, q and o ask exactly when work would be lost" {
  check_quitting(each_short_run(), :untouched)
}

test "whatever becomes of the file, q asks exactly when work would be lost" {
  check_quitting(saved_work + [each(Step.all), each(Step.all)], each(Fate.all))
}
