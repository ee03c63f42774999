// Reads the grid off the screen as a student would, knowing nothing of how it's laid out.
import extra/tui { Color, Frame, Style }
import ./student { Student, page_down, page_up }

// What's seen of one pulse. `beat` is the ruler's number, if there's a bar line just before it,
// and `round` is the number that's beside it.
pub data Seen {
  text: Text,
  color: Color = :usual,
  beat: Int? = none,
  is_lit: Bool = false,
  round: Int? = none,
  // The ruler has a double bar and "1 X" over it, and whether it has a star after those.
  is_sam: Bool = false,
  is_starred: Bool = false,
}

type Row { chars: List<Char> = [], styles: List<Style> = [] }

fn Row.text(self, from: Size, to: Size) -> Text { @chars[from..to].map(char => "{char}").join("") }

fn Row.is_ruler(self) -> Bool { @chars.any(char => char is '─' | '┬' | '╥') }

fn rows_of(frame: Frame) -> List<Row> {
  frame.runs().map(runs => {
    var row = Row {}
    for run in runs {
      row.chars.append(run.text.char_list())
      row.styles.grow_to(row.chars.size, run.style)
    }

    row.chars.grow_to(frame.columns + 1, ' ')
    row.styles.grow_to(frame.columns + 1, Style {})
    row
  })
}

// Each word is in the middle of the rows under its ruler, and its color fills them all.
fn read_line(ruler: Row, body: [Row]) -> List<Seen> {
  middle = body[body.size / 2]
  var line = List<Seen>(), from = 0, beat: Int? = none, round: Int? = none
  var is_sam = false, is_starred = false
  for column, char in middle.chars {
    if char is not ' ' | '│' | '║' | '▶' | '1'..='3' { continue }
    if from < column {
      style = middle.styles[from]
      expect body.all(row => row.styles[from..column].all(other => other == style))
      text = middle.text(from, column)
      line.push(Seen {
        text,
        color: style.background,
        beat: beat.take(),
        is_lit: style.reverse,
        round: round.take(),
        is_sam: replace(edit is_sam, false),
        is_starred: replace(edit is_starred, false),
      })
    }

    from = column + 1
    if char.to_digit(10) is some(digit) { round = Int(digit) }
    if ruler.chars[column] is '┬' | '╥' {
      digits = ruler.chars[from..].find_where(next => not next.is_digit()) else 0
      beat = ruler.text(from, from + digits).to_int() else panic("a beat has no number")
      is_sam = ruler.text(column, ruler.chars.size).starts_with("╥1 X")
      is_starred = ruler.text(from, ruler.chars.size).starts_with("1 X★")
    }
  }

  line
}

// The lines that are in view. They end at the legend, which is just above the verdict.
pub fn visible_lines(frame: Frame) -> List<List<Seen>> {
  rows = rows_of(frame)
  verdict = rows.find_where(row => row.text(0, 3) is " ✓ " | " ▶ ") else panic("no tihai lands")
  read_lines(rows[3..verdict - 1])
}

// The lines of a frame that has nothing but the grid.
pub fn bare_lines(frame: Frame) -> List<List<Seen>> { read_lines(rows_of(frame)) }

// In such a frame, each cell is this wide: a bar line or a space, and then room for its word.
pub fn has_cells_of(frame: Frame, columns: Size) -> Bool {
  rows_of(frame).filter(row => not row.is_ruler()).all(row => {
    row.chars[..frame.columns].chunks(columns).all(cell => {
      cell[0] is ' ' | '│' | '║' and cell[1..].any(char => char != ' ')
    })
  })
}

fn read_lines(grid: [Row]) -> List<List<Seen>> {
  // Beside a chakradar's longer verdict, a small terminal may have room for just one line, of a
  // ruler and a row.
  height = 1 + (grid[1..].find_where(row => row.is_ruler()) else 1)
  List.filled_by(grid.size / height, line => {
    read_line(grid[line * height], grid[line * height + 1..(line + 1) * height])
  })
}

// Reads on to the end, pressing PgDn for as long as the screen says that there's more.
pub fn whole_grid(edit student: Student) -> List<List<Seen>> {
  var lines = visible_lines(student.frame())
  while student.press("").cut_text("PgDn ▼ ").1 is some(rest) {
    below = rest.cut(' ').0.to_int() else panic("it doesn't say how many lines")
    _ = student.press(page_down)
    lines.extend(visible_lines(student.frame()).last_items(below))
  }

  lines
}

// The pulses on the grid, from the first of the piece to its last.
pub fn recited(edit student: Student) -> List<Seen> {
  seen = whole_grid(edit student).join([])
  _ = student.press(page_up.repeat(9))
  seen.filter(pulse => pulse.text != "·")
}

// The pulses whose dha is in capitals, each of which has to be on sam.
pub fn marked_pulses(edit student: Student) -> List<Int> {
  var marked = List<Int>()
  for at, pulse in recited(edit student) {
    if pulse.text != "DHA" { continue }
    expect pulse.beat == 1
    marked.push(at + 1)
  }

  marked
}
