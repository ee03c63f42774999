fn marks(text: Str) -> Text {
  cycle = Cycle.parse(text)
  List.filled_by(cycle.beats(), beat => cycle.mark(beat) else ".").join("")
}

test marks {
  "4+4+(4)+4"           => "X...2...0...3..."
  " 2 + 3 + ( 2 ) + 3 " => "X.2..0.3.."
  "(3)+2+2"             => "X..1.2."
  "5"                   => "X...."
  "1"                   => "X"
}

expect Cycle.parse("4+4+(4)+4").title() == "Teental, 16 beats"
expect Cycle.parse("t") == Cycle.teental() and Cycle.parse(" Teental ") == Cycle.teental()
expect Cycle.parse("16").title() == "16 beats"
expect Cycle.parse("65535").beats() == 65_535

test "what isn't a cycle is refused" {
  expect Cycle.parse(
    each("", "x", "4+", "+4", "-4", "4 4", "(4", "()", "3.5", "(", "४")
  ) fails :not_a_number
}

test "a cycle's size is checked" {
  expect Cycle.parse(each("0", "4+(0)")) fails :empty_section
  expect Cycle.parse(each("65536", "65535+1", "99999999999999999999999")) fails :too_many_beats
}

test "a cycle reads back as it's written" (cycle: Cycle) {
  expect Cycle.parse(cycle.written()) == cycle
}

expect Problem.too_many_beats.message == "A cycle can't have more than 65,535 beats."
