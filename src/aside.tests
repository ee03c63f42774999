// What z brings back, at the keyboard.
import ./student { Student, ctrl_u, down, expect_to_see, in_new_window, screen_after }

test "a phrase that's replaced or cleared can be brought back" {
  expect screen_after("hh{each("p\r", ctrl_u, "{ctrl_u}{ctrl_u}")}zn").contains("(3)  dhin dhin na")
  expect screen_after("hhp\rzz").contains("(3)  ti te dha")
  expect screen_after("hhz").contains("(2)  dhin dhin")
}

test "one's own phrase comes back after trying several starters" {
  expect screen_after("hhp\r{each("p{down}\r", ctrl_u, "{ctrl_u}p\rp\r")}z")
    .contains("(2)  dhin dhin")
}

test "a starter comes back if there's no phrase of one's own" {
  expect screen_after("p\rp{down}\r{ctrl_u}z").contains("(4)  dha tin na dha")
}

test "a starter replaces only the phrase, and z undoes it, wherever the cursor was" {
  var student = Student.new()
  expect student.press("hhLgp\r").contains("Phrase (3)  ti te dha")
  screen = student.press("z")
  expect screen.contains("Lead-in (1)  ge") and screen.contains("Phrase (2)  dhin dhin")
}

test "each line keeps its own to bring back" {
  var student = Student.new()
  expect student.press("hh{ctrl_u}Lz").contains("Lead-in (0)")
  screen = student.press("g{ctrl_u}Lz")
  expect screen.contains("Lead-in (0)") and screen.contains("Phrase (2)  dhin dhin")
  expect student.press("Lz").contains("Lead-in (1)  ge")
}

test "a lead-in that's the same as a starter can be brought back too" {
  expect screen_after("Lhh{ctrl_u}ied{ctrl_u}z").contains("Lead-in (3)  ti te dha")
}

test "z still brings each line back as it was written" {
  var student = Student.new()
  _ = student.press("tn{ctrl_u}d-Lgg{ctrl_u}k-{each("+", "_")}")
  expect_to_see(student.press("zLz"), ["Lead-in (2)  ge ge", "Phrase (2)  tin na"])
}

test "a starter that's doubled or halved doesn't push one's own phrase out of z" {
  keys = each("p\r+p{down}\r", "p\r++p{down}\r", "p{down.repeat(5)}\r_{ctrl_u}")
  var student = in_new_window()
  expect student.press("{ctrl_u}dgtn{keys}z").contains("Phrase (4)  dha ge tin na")
}

test "a doubled starter with a syllable added is one's own phrase" {
  var student = in_new_window()
  expect student.press("{ctrl_u}dgtnp\r+g{ctrl_u}z").contains("Phrase (7)  ti - te - dha - ge")
}

type Row = Int where 0 <= it < 10
type Try = starter(Row) | double | halve | four_pulses | clear
type Tries = List<Try> where it.size <= 12

test "however starters are tried, doubled and halved, z has one's own phrase" (
  first: Row,
  tries: Tries,
) {
  var student = Student.new()
  _ = student.press("dgtnp{down.repeat(first)}\r")
  for step in tries {
    _ = student.press(match step {
      :starter(row) => "p{down.repeat(row)}\r"
      :double => "+"
      :halve => "_"
      :four_pulses => "4"
      :clear => ctrl_u
    })
  }

  expect student.press("{ctrl_u}z").contains("Phrase (4)  dha ge tin na")
}
