import ./paper
import ./phrase { Bol }
import ./reading { Seen }
import ./student { Student, down, left, page_down, page_up, right, screen_after }
import ./tihai { Plan }

type Few = Int where 1 <= it <= 9
type ShortPhrase = List<Bol> where it.size <= 12

// Ti te dha, with one pulse to a beat.
const lesson = "1ied"

test "the lesson's tihai is drawn under its beats" {
  expect screen_after(lesson + down).lines()[3..7].map(line => line.trim_end()) == [
    "╥1 X─┬2───┬3───┬4───╥5 2─┬6───┬7───┬8───╥9 0─┬10──┬11──┬12──╥13 3┬14──┬15──┬16──",
    "║ ·  │ ·  │ ·  │ ·  ║ ·  │ ·  │ Ti │ te ║dha │ ~  │ Ti │ te ║dha │ ~  │ Ti │ te",
    "╥1 X─┬2───┬3───┬4───╥5 2─┬6───┬7───┬8───╥9 0─┬10──┬11──┬12──╥13 3┬14──┬15──┬16──",
    "║DHA │ ·  │ ·  │ ·  ║ ·  │ ·  │ ·  │ ·  ║ ·  │ ·  │ ·  │ ·  ║ ·  │ ·  │ ·  │ ·",
  ]
}

test "each repetition has a color of its own" {
  var student = Student.new()
  _ = student.press(lesson + down)
  rows = student.frame().runs()
  cells = (rows[4] + rows[6]).filter(run => run.style.background != :usual)
  expect cells.map(run => run.style.background)
    == [:cyan, :cyan, :cyan, :yellow, :yellow, :yellow, :green, :green, :green]
  expect cells.all(run => run.style.color == :black)
}

test "the lead-in has a color of its own, straight before the first repetition" {
  var student = Student.new()
  expect student.press("{lesson}Ld-g").contains(" lead-in   1st ")
  expect reading.whole_grid(edit student)[4..9].map(pulse => (pulse.text[..], pulse.color))
    == [("·", :usual), ("dha", :magenta), ("-", :magenta), ("ge", :magenta), ("Ti", :cyan)]
}

test "a start that can't work is marked beside the nearest that can" {
  expect screen_after(lesson + left).contains("│ ·  │ ✗  ║ Ti │ te │dha")
  expect screen_after(lesson + right).contains("║ Ti ✗ te │dha")

  // The chosen start is the last beat of the cycle, and the nearest is the sam after it.
  lines = screen_after(lesson + left.repeat(9)).lines()
  expect lines[4].trim_end().ends_with("│ ✗") and lines[6].starts_with("║ Ti │ te │dha")
}

// It may be outside the nearest tihai, or on a syllable, a rest or a gap of it.
test "the cross is on the chosen start just when that can't work" {
  bols: List<Bol> = each([:dha], [:dha, :rest], [:rest, :dha], [:ti, :te, :dha])
  subdivision = each(1, 4)
  keys = bols.map(bol => "{bol.key}").join("")
  var student = Student.new()
  _ = student.press("{subdivision}c{16 / subdivision}\r{left}{keys}")

  plan = Plan { phrase: bols, cycle_pulses: 16 }

  // Each line of the grid is one cycle, with five columns to a pulse.
  for start in 0..16 {
    rows = student.press(right).lines()[3..11]
    crossed = rows.filter_map(row => row.char_list().find('✗')).map(column => column / 5)
    expect crossed == if paper.gaps_that_land(plan, start).is_empty() { [start] } else { [] }
  }
}

test "a long tihai is scrolled by pages, and an edit goes back to its start" {
  var student = Student.new()
  opening = student.press("4u" + "n".repeat(60) + "h")
  expect opening.contains("Tun") and opening.contains("PgDn ▼ 9 lines")
  expect student.press(page_down).contains("PgUp ▲ 4 lines  PgDn ▼ 5 lines")
  ending = student.press(page_down + page_down)
  expect ending.contains("║DHIN") and not ending.contains("PgDn")
  expect student.press(page_up).contains("PgUp ▲ 5 lines  PgDn ▼ 4 lines")
  expect student.press(page_up.repeat(3)) == opening
  expect not student.press(page_down + down).contains("PgUp")
}

test "a long cycle's numbers aren't cut into other numbers" {
  expect screen_after("1iedc1+1+1+1+1+1+1+1+1+1+1+1\r/2\r").contains("╥12 12─")
  expect screen_after("1iedc100+3\r").contains("╥101─┬102")
  expect screen_after("1iedc20000\r").contains("┬199…┬199…")
}

// Reads the screen as a student would, knowing only that a cell is five columns wide.
test "the grid has the phrase three times, with equal gaps, and its last stroke under X" (
  bols: ShortPhrase,
  beats: Few,
  subdivision: Few,
  gap: Few?,
) {
  if bols.all(bol => bol == :rest) { return }
  var piece = Composition.new()
  piece.phrase = bols
  piece.set_cycle(Cycle.parse("{beats}"))
  piece.set_subdivision(subdivision)
  piece.change_outer_gap(gap else 0)

  // Each line is one cycle.
  columns = 5 * beats * subdivision
  line_count = 3 + 54 / (beats * subdivision)
  var frame = Frame.new((columns, 2 * line_count))
  lines = Layout { ..Layout.new(columns, 2, beats, subdivision), visible_lines: line_count }
  Scene.new(piece).draw(edit frame, lines, 0)

  var heard = List<Text>(), last_ruler = ""
  rows = frame.text().lines().map(row => row.pad_end(columns).char_list())
  for line in rows.chunks(2) {
    for column in 0..columns by 5 {
      text = line[1][column + 1..column + 5].map(char => "{char}").join("").trim().lower_ascii()
      if text != "·" { heard.push(text) }
      if text is not "·" | "~" | "-" {
        last_ruler = line[0][column..column + 4].map(char => "{char}").join("")
      }
    }
  }

  once = bols.map(bol => if bol == :rest { "-" } else { "{bol.name}" })
  pause = List.filled(gap else 0, "~").map(mark => "{mark}")
  expect heard == once + pause + once + pause + once
  expect last_ruler == "╥1 X"
}

type Columns = Int where 40 <= it <= 200
type Rows = Int where 14 <= it <= 60

// What the grid should have from the tihai's start to the end of its third repetition.
fn written_out(bols: [Bol], gap: Int) -> List<Seen> {
  var page = List<Seen>()
  for repetition, color in [tui.Color.cyan, :yellow, :green] {
    if repetition > 0 { page.grow_by(gap, Seen { text: "~" }) }
    for index, bol in bols {
      text = if bol == :rest {
        "-"
      } else if repetition == 2 and bols[index + 1..].all(later => later == :rest) {
        bol.name.upper_ascii()
      } else if index == 0 {
        bol.name[..1].upper_ascii() + bol.name[1..]
      } else {
        bol.name
      }

      page.push(Seen { text, color })
    }
  }

  page
}

// The beats are counted back and on from the last stroke, which has to be under beat 1.
fn check_whole_grid(size: (Int, Int), bols: [Bol], beats: Int, subdivision: Int, gap: Int) {
  var student = Student.new(size)
  keys = bols.map(bol => "{bol.key}").join("")
  _ = student.press("{keys}c{beats}\r/{subdivision}\r{down.repeat(gap)}")
  seen = reading.whole_grid(edit student)

  first = seen.find_where(pulse => pulse.text != "·") else panic("the grid is empty")
  var expected = List.filled(first, Seen { text: "·" }) + written_out(bols, gap)
  expected.grow_to(seen.size, Seen { text: "·" })
  sam = expected.find_last_where(pulse => pulse.text is not "·" | "-") else panic("no stroke")
  for at, edit pulse in expected {
    if (at - sam) % subdivision == 0 {
      pulse.beat = ((at - sam) / subdivision).floor_mod(beats) + 1
    }
  }

  expect seen == expected
}

test "the whole tihai can be read on a terminal of any shape" (
  columns: Columns,
  rows: Rows,
  bols: ShortPhrase,
  beats: Few,
  subdivision: Few,
  gap: Few?,
) {
  if bols.all(bol => bol == :rest) { return }
  check_whole_grid((columns, rows), bols, beats, subdivision, gap else 0)
}

test "the whole tihai can be read on small, tall and wide terminals" {
  size = each((40, 14), (80, 24), (80, 50), (131, 40), (200, 60))
  (beats, subdivision) = each((16, 1), (16, 4), (7, 3), (3, 37))
  check_whole_grid(size, [:dhin, :rest, :ti, :ra, :ki, :ta, :dhin], beats, subdivision, 5)
}

test "rests after sam can be scrolled to" {
  check_whole_grid((80, 24), [:ti, :te, :dha, :rest, :rest, :rest], 3, 1, 0)
}

test "the playhead lights the one pulse that's due, on a tall terminal too" {
  var student = Student.new(each((40, 14), (80, 24), (140, 50)))
  _ = student.press("2ie-dc5\r{down} ")
  for text in "· · · · · · · · · Ti te - dha ~ Ti te - dha ~ Ti te - DHA DHA".words() {
    lit = reading.visible_lines(student.frame()).join([]).filter(pulse => pulse.is_lit)
    expect lit.map(pulse => pulse.text) == [text]
    _ = student.wait(500ms)
  }
}
