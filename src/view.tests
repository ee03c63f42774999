import ./student { Student, backspace, delete, end, home, screen_after }

fn phrase_after(keys: Str) -> Text { screen_after(keys).lines()[1].trim() }

test "each syllable is typed with one key" {
  expect phrase_after("dtn-d") == "Phrase (5)  dha tin na - dha"
}

test "the screen shows the key for each syllable" {
  bol = each(Bol.all)
  expect screen_after("").contains("{bol.key} {bol.name}")
}

test "the phrase is edited at the cursor" {
  expect phrase_after("dn[t") == "Phrase (3)  dha tin na"
  expect phrase_after("dtn[{backspace}") == "Phrase (2)  dha na"
  expect phrase_after("dtn{home}{delete}]d{end}h") == "Phrase (4)  tin dha na dhin"
}

test "nothing happens beyond either end of the phrase" {
  expect phrase_after("d]]{delete}n") == "Phrase (2)  dha na"
  expect phrase_after("d[[{backspace}n") == "Phrase (2)  na dha"
}

test "a long phrase scrolls to the cursor" {
  keys = "h" + "n".repeat(60) + "u"
  expect phrase_after(keys).contains("…") and phrase_after(keys).ends_with("na tun")
  expect phrase_after(keys + home).starts_with("Phrase (62)  dhin na")
  expect phrase_after(keys + home).ends_with("…")
}

test "a screen of any size can be drawn" (columns: u8, rows: u8) {
  var student = Student.new((Int(columns), Int(rows)))
  _ = student.press("dtn-dhhh[[")
}
