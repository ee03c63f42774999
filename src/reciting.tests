// Follows the playhead on the screen, to the millisecond.
import ./reading
import ./student { Student, down, left, lesson, right, screen_after }

test "the playhead counts in, sweeps the tihai in tempo, and stops after sam" {
  var student = Student.new()
  expect student.press("{lesson}{down} ").contains("▶ Come in on beat 7: 4")
  expect student.wait(3999ms).contains("▶ Come in on beat 7: 1")
  expect student.wait(1ms).contains("▶ Ti │ te ║dha │ ~  │ Ti")
  expect student.wait(3s).contains("▶ Gap")
  expect student.wait(2s).contains("▶ 2nd time: te")
  screen = student.wait(5s)
  expect screen.contains("▶DHA") and screen.contains("▶ Sam!")
  expect not student.wait(1s).contains("▶")
}

test "the playhead keeps the tempo that was set before it, and rests on sam for a whole beat" {
  (tempo_keys, pulse) = each(("<<<<<<", 500ms), (">".repeat(18), 100ms))
  var student = Student.new()
  _ = student.press("4ied{down}{tempo_keys}")
  _ = student.wait(1h)
  expect student.press(" ").contains("▶ Come in on beat 14+2/4: 4")

  // Each of these is seen until the last millisecond of its pulses.
  script = [
    (": 4", 4),
    (": 3", 4),
    (": 2", 4),
    (": 1", 4),
    (": and…", 2),
    ("1st time: ti", 1),
    ("1st time: te", 1),
    ("1st time: dha", 1),
    ("▶ Gap", 1),
    ("2nd time", 3),
    ("▶ Gap", 1),
    ("3rd time", 2),
    ("▶ Sam!", 4),
  ]
  for (words, pulses) in script {
    expect student.wait(0s).contains(words)
    expect student.wait(pulse * pulses - 1ms).contains(words)
    _ = student.wait(1ms)
  }

  expect not student.wait(16ms).contains("▶")
}

test "the playhead counts in to the lead-in, and plays it" {
  var student = Student.new()
  expect student.press("{lesson}L-g ").contains("▶ Come in on beat 7: 4")
  expect student.wait(4s).contains("▶ Lead-in: -")
  expect student.wait(1s).contains("▶ Lead-in: ge")
  expect student.wait(1s).contains("▶ 1st time: ti")
  expect student.wait(8s).contains("▶ Sam!")
}

test "the playhead says which round of a chakradar it's in, and stops a beat after the last" {
  var student = Student.new()
  expect student.press("1dLgC.{down} ").contains("▶ Come in on beat 14: 4")
  _ = student.wait(3s)
  parts = ["Lead-in: ge", "1st time: dha", "Gap", "2nd time: dha", "Gap"]
  for round in 1..=3 {
    for part in parts { expect student.wait(1s).contains("▶ Round {round} · {part}") }
    if round < 3 {
      expect student.wait(1s).contains("▶ Round {round} · 3rd time: dha")
      expect student.wait(1s).contains("▶ Pause after round {round}")
    }
  }

  expect student.wait(1s).contains("▶ Sam!")
  expect not student.wait(1s).contains("▶")
}

test "the grid follows the playhead through a chakradar, from its lead-in to its last stroke" {
  var student = Student.new()
  var screen = student.press("4{"n".repeat(10)}L{"g".repeat(10)}C ")
  for _ in 0..4 * 4 + 3 * 40 + 4 {
    expect screen.lines()[3..11].any(line => line.contains("▶"))
    if screen.contains("▶ Sam!") { return }
    screen = student.wait(250ms)
  }

  panic("it didn't reach sam")
}

test "the count-in may begin in the cycle before" {
  var student = Student.new()
  expect student.press("2iedc4\r ").contains("▶ Come in on beat 1: 4")
  for beat in 1..=4 {
    lit = reading.visible_lines(student.frame()).join([]).filter(pulse => pulse.is_lit)
    expect lit.map(pulse => pulse.beat) == [beat]
    expect student.wait(500ms).contains("▶ Come in on beat 1: {5 - beat}")
    _ = student.wait(500ms)
  }
}

test "sam is called on the last stroke, and not on a rest after it" {
  var student = Student.new()
  _ = student.press("1d- ")
  expect student.wait(7999ms).contains("▶ 2nd time: -")
  expect student.wait(1ms).contains("▶ Sam!")
}

test "the screen is drawn often while the playhead runs, even under a dialog, and not after" {
  var student = Student.new()
  _ = student.press("{lesson} {each("", "?")}")
  expect student.session.next_timeout() is some(wait) and wait <= 20ms
  _ = student.wait(1m)
  expect student.app.playhead is none and student.session.next_timeout() is none
}

test "if the start can't work, the nearest tihai is the one that's played" {
  var student = Student.new()
  expect student.press("{lesson}{each(left, right)} ").contains("▶ Come in on beat 9: 4")
  expect student.wait(11_999ms).contains("▶ 3rd time: te")
  expect student.wait(1ms).contains("▶ Sam!")
  expect student.wait(1s).contains("can't work")
}

test "the playhead takes a new tempo in its stride" {
  var student = Student.new()
  _ = student.press("{lesson} ")
  _ = student.wait(4s)
  screen = student.press(">".repeat(12))
  expect screen.contains("120 bpm") and screen.contains("▶ 1st time: ti")
  expect student.wait(1s).contains("▶ 1st time: dha")
}

test "the tempo stays above 0" { expect screen_after("<".repeat(20)).contains(" 5 bpm") }

test "Space or an edit stops the playhead" {
  expect not screen_after("{lesson} {each(" ", "n", "Ln", "C", "F", "3", "c7\r", "{down}")}")
    .contains("▶")
  expect not screen_after("-- ").contains("▶")
}

test "the grid follows the playhead from before the first sam to the last" {
  var student = Student.new()
  var screen = student.press("4" + "n".repeat(64) + " ")
  for _ in 0..4 * 4 + 3 * 64 {
    expect screen.lines()[3..11].any(line => line.contains("▶"))
    screen = student.wait(250ms)
  }

  expect screen.contains("▶ Sam!")
}

test "someone who's reciting can see the next line" {
  var student = Student.new()
  _ = student.press("4c4\r{"n".repeat(40)} ")
  while not student.wait(1s).contains("Sam!") {
    lines = reading.visible_lines(student.frame())
    expect lines[..lines.size - 1].any(line => line.any(pulse => pulse.is_lit))
  }
}
