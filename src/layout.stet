// How time is cut into the lines of the grid. Each cycle begins a new line, and line 0 begins at
// pulse 0. The lines go on without end in both directions.
import ./cycle { Count }

type Positive = Int where 1 <= it <= 1 << 32

pub data Layout {
  columns: Size,
  cycle_pulses: Positive,
  pulses_per_line: Positive,
  // The height of a line, including its ruler.
  line_rows: Positive,
  visible_lines: Positive,
}

// A bar line and the longest syllable, and the same with room to spare.
const narrow_cell = 5
const wide_cell = 8

// The layout doesn't depend on the phrase, so that the grid holds still while it's typed.
pub fn Layout.new(columns: Size, rows: Size, beats: Count, subdivision: Count) -> Layout {
  claim result.cycle_pulses == beats * subdivision and result.columns == columns

  // The lines fit, and each cell has room for a syllable, unless not even one would.
  claim result.line_rows >= 2 and result.visible_lines * result.line_rows <= max(rows, 2)
  claim result.pulses_per_line * 5 <= max(columns, 5)

  is_tall = rows >= 20
  cell = if is_tall and columns >= 16 * wide_cell { wide_cell } else { narrow_cell }
  room = max(columns / cell, 1)
  pulses_per_line = if room >= subdivision {
    even_share(beats, room / subdivision) * subdivision
  } else {
    even_share(subdivision, room)
  }

  line_rows = if is_tall { 4 } else { 2 }
  Layout {
    columns,
    cycle_pulses: beats * subdivision,
    pulses_per_line,
    line_rows,
    visible_lines: max(rows / line_rows, 1),
  }
}

// Returns how many of `total` things to put on a line that has room for `room`. Equal lines are
// best, unless they would be half empty.
fn even_share(total: Count, room: Int) -> Count {
  if total <= room { return total }
  for share in reverse room / 2 + 1..=room {
    if total % share == 0 { return share }
  }

  total.ceil_div(total.ceil_div(room))
}

fn Layout.lines_per_cycle(self) -> Int { @cycle_pulses.ceil_div(@pulses_per_line) }

pub fn Layout.line_of(self, pulse: Int) -> Int {
  pulse.floor_div(@cycle_pulses) * @lines_per_cycle()
    + pulse.floor_mod(@cycle_pulses) / @pulses_per_line
}

// The line ends where the next one begins.
pub fn Layout.first_pulse(self, line: Int) -> Int {
  line.floor_div(@lines_per_cycle()) * @cycle_pulses
    + line.floor_mod(@lines_per_cycle()) * @pulses_per_line
}

// The column at which a line's cell begins. The cells share the whole width.
pub fn Layout.column_of(self, cell: Int) -> Int { cell * @columns / @pulses_per_line }

// Returns the top line for showing the pulses from `first` to `last`. It's line 0 if that shows
// them all, and `first` is in view even if `last` can't be.
pub fn Layout.top_line(self, first: Int, last: Int) -> Int {
  claim if first <= last { result <= @line_of(first) < result + @visible_lines }

  min(@line_of(first), max(@line_of(last) - @visible_lines + 1, 0))
}

// No pulse falls between two lines or off the end of one, and every sam begins a line.
pub proof fn every_pulse_has_a_cell(layout: Layout, pulse: Int) {
  require -(1 << 60) <= pulse <= 1 << 60  // No tihai is so long.

  spec line = layout.line_of(pulse)
  claim layout.first_pulse(line) <= pulse < layout.first_pulse(line + 1)
  claim pulse - layout.first_pulse(line) < layout.pulses_per_line
  claim if pulse % layout.cycle_pulses == 0 { layout.first_pulse(line) == pulse }
}
