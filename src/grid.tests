import ./paper
import ./phrase { Bol }
import ./reading { Seen }
import ./student { Student, down, left, lesson, page_down, page_up, right, screen_after }
import ./tihai { Plan }

type Few = Int where 1 <= it <= 9
type ShortPhrase = List<Bol> where it.size <= 12

test "the lesson's tihai is drawn under its beats" {
  expect screen_after(lesson + down).lines()[3..7].map(line => line.trim_end()) == [
    "╥1 X─┬2───┬3───┬4───╥5 2─┬6───┬7───┬8───╥9 0─┬10──┬11──┬12──╥13 3┬14──┬15──┬16──",
    "║ ·  │ ·  │ ·  │ ·  ║ ·  │ ·  │ Ti │ te ║dha │ ~  │ Ti │ te ║dha │ ~  │ Ti │ te",
    "╥1 X─┬2───┬3───┬4───╥5 2─┬6───┬7───┬8───╥9 0─┬10──┬11──┬12──╥13 3┬14──┬15──┬16──",
    "║DHA │ ·  │ ·  │ ·  ║ ·  │ ·  │ ·  │ ·  ║ ·  │ ·  │ ·  │ ·  ║ ·  │ ·  │ ·  │ ·",
  ]
}

test "each repetition has a color of its own" {
  var student = Student.new()
  _ = student.press(lesson + down)
  rows = student.frame().runs()
  cells = (rows[4] + rows[6]).filter(run => run.style.background != :usual)
  expect cells.map(run => run.style.background)
    == [:cyan, :cyan, :cyan, :yellow, :yellow, :yellow, :green, :green, :green]
  expect cells.all(run => run.style.color == :black)
}

test "the lead-in has a color of its own, straight before the first repetition" {
  var student = Student.new()
  expect student.press("{lesson}Ld-g").contains(" lead-in   1st ")
  expect reading.whole_grid(edit student)[0][4..9].map(pulse => (pulse.text[..], pulse.color))
    == [("·", :usual), ("dha", :magenta), ("-", :magenta), ("ge", :magenta), ("Ti", :cyan)]
}

test "a start that can't work is marked beside the nearest that can" {
  expect screen_after(lesson + left).contains("│ ·  │ ✗  ║ Ti │ te │dha")
  expect screen_after(lesson + right).contains("║ Ti ✗ te │dha")

  // The chosen start is the last beat of the cycle, and the nearest is the sam after it.
  lines = screen_after(lesson + left.repeat(9)).lines()
  expect lines[4].trim_end().ends_with("│ ✗") and lines[6].starts_with("║ Ti │ te │dha")
}

// It may be outside the nearest tihai, or on a syllable, a rest or a gap of it.
test "the cross is on the chosen start just when that can't work" {
  bols: List<Bol> = each([:dha], [:dha, :rest], [:rest, :dha], [:ti, :te, :dha])
  subdivision = each(1, 4)
  keys = bols.map(bol => "{bol.key}").join("")
  var student = Student.new()
  _ = student.press("{subdivision}c{16 / subdivision}\r{left}{keys}")

  plan = Plan { phrase: bols, cycle_pulses: 16 }

  // Each line of the grid is one cycle, with five columns to a pulse.
  for start in 0..16 {
    rows = student.press(right).lines()[3..11]
    crossed = rows.filter_map(row => row.char_list().find('✗')).map(column => column / 5)
    expect crossed == if paper.outer_gaps_that_land(plan, start).is_empty() { [start] } else { [] }
  }
}

test "a long tihai is scrolled by pages, and an edit goes back to its start" {
  var student = Student.new()
  opening = student.press("4u" + "n".repeat(60) + "h")
  expect opening.contains("Tun") and opening.contains("PgDn ▼ 9 lines")
  expect student.press(page_down).contains("PgUp ▲ 4 lines  PgDn ▼ 5 lines")
  ending = student.press(page_down + page_down)
  expect ending.contains("║DHIN") and not ending.contains("PgDn")
  expect student.press(page_up).contains("PgUp ▲ 5 lines  PgDn ▼ 4 lines")
  expect student.press(page_up.repeat(3)) == opening
  expect not student.press(page_down + down).contains("PgUp")
}

test "a long cycle's numbers aren't cut into other numbers" {
  expect screen_after("1iedc1+1+1+1+1+1+1+1+1+1+1+1\r/2\r").contains("╥12 12─")
  expect screen_after("1iedc100+3\r").contains("╥101─┬102")
  expect screen_after("1iedc20000\r").contains("┬199…┬199…")
}

type Columns = Int where 40 <= it <= 200
type Rows = Int where 14 <= it <= 60

// What the grid should have from a round's first repetition to the end of its third. The
// last stroke of the repetition `landing` is in capitals.
fn repetitions(bols: [Bol], gap: Int, landing: Int?) -> List<Seen> {
  var page = List<Seen>()
  for repetition, color in [tui.Color.cyan, :yellow, :green] {
    if repetition > 0 { page.grow_by(gap, Seen { text: "~" }) }
    for index, bol in bols {
      text = if bol == :rest {
        "-"
      } else if repetition == landing and bols[index + 1..].all(later => later == :rest) {
        bol.name.upper_ascii()
      } else if index == 0 {
        bol.name[..1].upper_ascii() + bol.name[1..]
      } else {
        bol.name
      }

      page.push(Seen { text, color })
    }
  }

  page
}

// What's typed for a test of the whole grid. It's a chakradar if it has a pause.
data Piece {
  lead_in: List<Bol> = [],
  bols: List<Bol>,
  beats: Int,
  subdivision: Int,
  gap: Int,
  pause: Int? = none,
}

fn Piece.keys(self) -> Text {
  (lead_in, bols) = (@lead_in.map(bol => "{bol.key}"), @bols.map(bol => "{bol.key}"))
  plain = "L{lead_in.join("")}L{bols.join("")}c{@beats}\r/{@subdivision}\r"
  pause = @pause else return plain + down.repeat(@gap)
  plain + "C" + ".".repeat(@gap) + down.repeat(pause)
}

// From the start to the end of the last round. In a chakradar, each pulse has its round's number.
fn Piece.written_out(self) -> List<Seen> {
  lead_in =
    @lead_in.map(bol => Seen { text: if bol == :rest { "-" } else { bol.name }, color: :magenta })
  pause = @pause else return lead_in + repetitions(@bols, @gap, landing: 2)
  plan = Plan {
    lead_in: @lead_in,
    phrase: @bols,
    cycle_pulses: @beats * @subdivision,
    inner_gap: @gap,
  }

  is_farmaishi = List
    .filled_by(plan.cycle_pulses, start => start)
    .any(start => not paper.farmaishi_strokes(plan, start, pause).is_empty())
  var page = List<Seen>()
  for round in 1..=3 {
    if round > 1 { page.grow_by(pause, Seen { text: "=", color: :blue }) }
    landing: Int? = if is_farmaishi or round == 3 { round - 1 } else { none }
    for pulse in lead_in + repetitions(@bols, @gap, landing) {
      is_capitals =
        pulse.text != pulse.text.lower_ascii() and pulse.text == pulse.text.upper_ascii()
      page.push(Seen { ..pulse, round, is_starred: is_farmaishi and is_capitals })
    }
  }

  page
}

fn check_whole_grid(size: (Int, Int), piece: Piece) {
  var student = Student.new(size)
  _ = student.press(piece.keys())
  expect piece.pause is not none or reading.visible_lines(student.frame()).size >= 2
  check_lines(reading.whole_grid(edit student), piece)
}

// The beats are counted back and on from the last stroke, which has to be under beat 1 and its X.
fn check_lines(lines: [List<Seen>], piece: Piece) {
  seen = lines.join([])
  begins_line = lines.flat_map(line => List.filled_by(line.size, cell => cell == 0))

  first = seen.find_where(pulse => pulse.text != "·") else panic("the grid is empty")
  var expected = List.filled(first, Seen { text: "·" }) + piece.written_out()
  expected.grow_to(seen.size, Seen { text: "·" })
  sam = expected.find_last_where(pulse => pulse.text is not "·" | "-") else panic("no stroke")
  var round_before: Int? = none
  for at, edit pulse in expected {
    if (at - sam) % piece.subdivision == 0 {
      pulse.beat = ((at - sam) / piece.subdivision).floor_mod(piece.beats) + 1
      pulse.is_sam = pulse.beat == 1
    }

    // A round's number is shown only where the round or a line begins.
    is_same_round = replace(edit round_before, pulse.round) == pulse.round
    if is_same_round and begins_line.get(at) != true { pulse.round = none }
  }

  expect seen == expected
}

test "the whole tihai can be read on a terminal of any shape" (
  columns: Columns,
  rows: Rows,
  bols: ShortPhrase,
  beats: Few,
  subdivision: Few,
  gap: Few?,
) {
  if bols.all(bol => bol == :rest) { return }
  check_whole_grid((columns, rows), Piece { bols, beats, subdivision, gap: gap else 0 })
}

// This grid may be 5 columns wide or 405, which is beyond the terminals above.
test "with five columns for each pulse, a cycle fits on a line" (
  bols: ShortPhrase,
  beats: Few,
  subdivision: Few,
  gap: Few?,
) {
  if bols.all(bol => bol == :rest) { return }
  piece = Piece { bols, beats, subdivision, gap: gap else 0 }
  var student = Student.new()
  _ = student.press(piece.keys())

  pulses = beats * subdivision
  line_count = 3 + 54 / pulses
  var frame = Frame.new((5 * pulses, 2 * line_count))
  whole = Layout { ..Layout.new(5 * pulses, 2, beats, subdivision), visible_lines: line_count }
  Scene.new(student.app.piece).draw(edit frame, whole, 0)

  lines = reading.bare_lines(frame)
  expect lines.all(line => line.size == pulses) and reading.has_cells_of(frame, columns: 5)
  check_lines(lines, piece)
}

type UpToFour = Int where 0 <= it <= 4
type FewBols = List<Bol> where it.size <= 4

test "a lead-in and a chakradar can be read whole on a terminal of any shape" (
  columns: Columns,
  rows: Rows,
  lead_in: FewBols,
  bols: FewBols,
  beats: Few,
  subdivision: Few,
  gap: UpToFour,
  pause: UpToFour?,
) {
  if bols.all(bol => bol == :rest) { return }
  check_whole_grid((columns, rows), Piece { lead_in, bols, beats, subdivision, gap, pause })
}

test "the whole tihai can be read on small, tall and wide terminals" {
  size = each((40, 14), (80, 24), (80, 50), (131, 40), (200, 60))
  (beats, subdivision) = each((16, 1), (16, 4), (7, 3), (3, 37))
  piece = Piece { bols: [:dhin, :rest, :ti, :ra, :ki, :ta, :dhin], beats, subdivision, gap: 5 }
  check_whole_grid(size, each(piece, Piece { ..piece, lead_in: [:rest, :dhin], pause: 2 }))
}

test "a farmaishi's three strokes are marked on small, tall and wide terminals" {
  size = each((40, 14), (80, 24), (80, 50), (131, 40), (200, 60))
  check_whole_grid(size, Piece {
    bols: [:ti, :te, :dha],
    beats: 16,
    subdivision: 1,
    gap: 1,
    pause: 1,
  })

  var student = Student.new(size)
  _ = student.press("{lesson}{down}C")
  starred = reading.whole_grid(edit student).join([]).filter(pulse => pulse.is_starred)
  expect starred.map(pulse => (pulse.text[..], pulse.color))
    == [("DHA", :cyan), ("DHA", :yellow), ("DHA", :green)]
}

test "rests after sam can be scrolled to" {
  bols: List<Bol> = [:ti, :te, :dha, :rest, :rest, :rest]
  check_whole_grid((80, 24), Piece { bols, beats: 3, subdivision: 1, gap: 0, pause: each(none, 1) })
}

test "a chakradar's parts and rounds can be told apart without color" {
  screen = screen_after("{lesson}LgC.{down}{down}")
  expect [4, 6, 8, 10, 11].map(row => screen.lines()[row].trim_end()) == [
    "║ ·  │ ·  │ ·  │ ·  ║ ·  │ ·  │ ·  │ ·  ║ ·  1 ge │ Ti │ te ║dha │ ~  │ Ti │ te",
    "1dha │ ~  │ Ti │ te ║dha │ =  │ =  2 ge ║ Ti │ te │dha │ ~  ║ Ti │ te │dha │ ~",
    "2 Ti │ te │dha │ =  ║ =  3 ge │ Ti │ te ║dha │ ~  │ Ti │ te ║dha │ ~  │ Ti │ te",
    "3DHA │ ·  │ ·  │ ·  ║ ·  │ ·  │ ·  │ ·  ║ ·  │ ·  │ ·  │ ·  ║ ·  │ ·  │ ·  │ ·",
    "  lead-in   1st   2nd   3rd   ~ gap  = pause  1 round  X sam  2 clap  0 khali",
  ]
}

test "the playhead lights the one pulse that's due, on a tall terminal too" {
  var student = Student.new(each((40, 14), (80, 24), (140, 50)))
  _ = student.press("2ie-dc5\r{down} ")
  for text in "· · · · · · · · · Ti te - dha ~ Ti te - dha ~ Ti te - DHA DHA".words() {
    lit = reading.visible_lines(student.frame()).join([]).filter(pulse => pulse.is_lit)
    expect lit.map(pulse => pulse.text) == [text]
    _ = student.wait(500ms)
  }
}
