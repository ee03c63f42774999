import system { FakeDisk, FakeLog }
import ./student { Student, ctrl_u, escape, left, screen_after }

with Fs, Disk, FileInfo, FileControl = FakeDisk.new(), Log = FakeLog.new()

test "a composition reopens in a later sitting just as it was" {
  var student = Student.new()
  expect student.press("3ie-dc2+3+(2)+3\r>{left}slesson one\r").contains("Saved as lesson one.")
  screen = student.wait(3s)
  expect screen.starts_with(" lesson one ") and screen.contains("can't work")
  expect screen_after("o\r") == screen
}

test "saving again under one's own name doesn't ask" {
  var student = Student.new()
  expect student.press("dsa\rn").starts_with(" a (edited)")
  expect not student.press("s\r").contains("(edited)")
  expect library.open("songs", "a").phrase == [:dha, :na]
}

test "another composition is replaced only after R" {
  _ = screen_after("dsa\r")
  var student = Student.new()
  expect student.press("nsb\rs{ctrl_u}a\r").contains("already saved as a.")
  _ = student.press("ry\r{escape}")
  expect library.open("songs", "a").phrase == [:dha]
  _ = student.press("s{ctrl_u}a\rR")
  expect library.open("songs", "a").phrase == [:na]
}

test "what another window has saved meanwhile isn't replaced without asking" {
  var first = Student.new(), second = Student.new()
  _ = first.press("dsa\r")
  _ = second.press("o\rns\r")
  expect first.press("ts\r").contains("already saved as a.")
  expect library.open("songs", "a").phrase == [:dha, :na]
}

test "a bad name is refused" {
  expect screen_after("ds{each("", "  ", "../a", ".a")}\r").contains("A name can't be")
  expect Fs.files.is_empty()
}

test "spaces around a name aren't part of it" {
  _ = screen_after("ds a \r")
  expect library.names("songs") == ["a"]
}

test "a save that fails says so, and can be tried again" {
  var student = Student.new()
  Fs.free_bytes = 0
  expect student.press("dsa\r").contains("Not saved") and student.app.saved is none
  Fs.free_bytes = 1 << 20
  expect student.press("\r").contains("Saved as a.")
}
