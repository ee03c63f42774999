import ./student { Student, backspace, ctrl_u, delete, end, home, screen_after }

fn phrase_after(keys: Str) -> Text { screen_after(keys).lines()[2].trim() }

fn lead_in_after(keys: Str) -> Text { screen_after(keys).lines()[1].trim() }

test "each syllable is typed with one key" {
  expect phrase_after("dtn-d") == "Phrase (5)  dha tin na - dha"
}

test "the phrase is edited at the cursor" {
  expect phrase_after("dn[t") == "Phrase (3)  dha tin na"
  expect phrase_after("dtn[{backspace}") == "Phrase (2)  dha na"
  expect phrase_after("dtn{home}{delete}]d{end}h") == "Phrase (4)  tin dha na dhin"
}

test "the cursor is shown on its syllable" {
  var student = Student.new()
  _ = student.press("dun[[")
  expect student.frame().runs()[2].filter(run => run.style.reverse).map(run => run.text) == ["tun"]
}

test "nothing happens beyond either end of the phrase" {
  expect phrase_after("d]]{delete}n") == "Phrase (2)  dha na"
  expect phrase_after("d[[{backspace}n") == "Phrase (2)  na dha"
}

test "a long phrase scrolls to the cursor" {
  keys = "h" + "n".repeat(60) + "u"
  expect phrase_after(keys).contains("…") and phrase_after(keys).ends_with("na tun")
  expect phrase_after(keys + home).starts_with("Phrase (62)  dhin na")
  expect phrase_after(keys + home).ends_with("…")
}

test "the lead-in is edited like the phrase, and leaves the phrase alone" {
  keys = each(
    "dtn-d",
    "dn[t",
    "dtn[{backspace}",
    "dtn{home}{delete}]d{end}h",
    "d]]{delete}n",
    "d[[{backspace}n",
    "hh{ctrl_u}{ctrl_u}zn",
    "hh{ctrl_u}nzz",
  )
  expect lead_in_after("iedL{keys}") == phrase_after(keys).replace("Phrase", "Lead-in")
  expect phrase_after("iedL{keys}") == "Phrase (3)  ti te dha"
}

test "L takes the cursor to the end of the other line" {
  expect phrase_after("dt{home}Lggg{home}Ln") == "Phrase (3)  dha tin na"
  expect lead_in_after("Lg{home}LdddLn") == "Lead-in (2)  ge na"
}

test "only the line that has the cursor shows it" {
  (keys, lit) = each(("uLg[", ["ge", ""]), ("LgLu[", ["", "tun"]))
  var student = Student.new()
  _ = student.press(keys)
  for row, runs in student.frame().runs()[1..3] {
    expect runs.filter(run => run.style.reverse).map(run => run.text).join("") == lit[row]
  }
}

test "a long lead-in scrolls to the cursor, and is shown from its beginning without it" {
  keys = "Lh" + "n".repeat(60) + "u"
  expect lead_in_after(keys).contains("…") and lead_in_after(keys).ends_with("na tun")
  expect lead_in_after("{keys}L").starts_with("Lead-in (62)  dhin na")
  expect lead_in_after("{keys}L").ends_with("…")
}
