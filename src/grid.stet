// Draws the beat grid. Each of its lines is a ruler of beats above a row of cells, one to a pulse.
import extra/tui { Frame, Run, Style }
import ./composition { Composition }
import ./cycle { Count, Cycle }
import ./layout { Layout }
import ./styles
import ./tihai { Round, Tihai }
import ./words

// What's on the grid.
pub data Scene {
  cycle: Cycle,
  subdivision: Count,
  tihai: Tihai?,
  // The pulse of a chosen start that can't work.
  missed_start: Int?,
  playhead: Int?,
}

pub fn Scene.new(piece: Composition, playhead: Int? = none) -> Scene {
  claim result.tihai == piece.shown() and result.playhead == playhead
  claim result.cycle == piece.cycle and result.subdivision == piece.subdivision
  claim if piece.outcome() is :misses(miss) {
    result.missed_start is some(marked)
      and marked.floor_mod(piece.cycle_pulses()) == miss.start
      and (marked - miss.nearest().start).abs() == 1
  } else {
    result.missed_start is none
  }

  // The miss is drawn beside the nearest start, even if that's on the other side of a sam.
  missed_start: Int? = if piece.outcome() is :misses(miss) {
    drawn = miss.nearest()
    if drawn == miss.later { drawn.start - 1 } else { drawn.start + 1 }
  } else {
    none
  }

  Scene {
    cycle: piece.cycle,
    subdivision: piece.subdivision,
    tihai: piece.shown(),
    missed_start,
    playhead,
  }
}

// The first and the last pulse that the student needs to see.
pub fn Scene.span(self) -> (Int, Int) {
  claim if @tihai is some(drawn) {
    every pulse: Int {
      drawn.part_at(pulse) is :outside or result.0 <= pulse <= result.1
    } and if @missed_start is some(marked) { result.0 <= marked }
  }

  drawn = @tihai else return (0, 0)
  (min(drawn.start, @missed_start else drawn.start), drawn.last_pulse())
}

pub fn Scene.draw(self, edit frame: Frame, layout: Layout, top_line: Int) {
  for visible in 0..layout.visible_lines {
    first = layout.first_pulse(top_line + visible)
    end = layout.first_pulse(top_line + visible + 1)
    row = visible * layout.line_rows
    frame.put(0, row, "─".repeat(layout.column_of(end - first)), styles.muted)
    for pulse in first..end {
      column = layout.column_of(pulse - first)
      cell = Cell {
        column,
        row,
        columns: layout.column_of(pulse - first + 1) - column,
        rows: layout.line_rows,
      }

      if pulse.floor_mod(@subdivision) == 0 { @draw_beat(edit frame, cell, pulse) }

      @draw_pulse(edit frame, cell, pulse)
    }
  }
}

// A pulse's part of the screen. Its top row is the ruler, and its first column is a bar line.
data Cell { column: Int, row: Int, columns: Int, rows: Int }

fn Cell.middle_row(self) -> Int {
  // It's under the ruler, with as many of the cell's rows above it as below, or one fewer.
  claim if @rows >= 2 {
    above = result - @row - 1
    below = @row + @rows - 1 - result
    0 <= above <= below <= above + 1
  }

  @row + @rows / 2
}

fn Cell.fill(self, edit frame: Frame, text: Str, style: Style) {
  width = max(@columns - 1, 0)
  for row in @row + 1..@row + @rows { frame.put(@column + 1, row, " ".repeat(width), style) }
  indent = max(width - text.char_count(), 0) / 2
  frame.put(@column + 1 + indent, @middle_row(), text, style)
}

fn Cell.bar_line(self, edit frame: Frame, top: Str, side: Str, style: Style) {
  frame.put(@column, @row, top, style)
  for row in @row + 1..@row + @rows { frame.put(@column, row, side, style) }
}

// A beat's label may run on over all of its pulses, but the next beat mustn't cut it short, or it
// would read as another number.
fn Scene.draw_beat(self, edit frame: Frame, cell: Cell, pulse: Int) {
  beat = pulse.floor_div(@subdivision).floor_mod(@cycle.beats())
  room = max(min(cell.columns * @subdivision, frame.columns - cell.column) - 1, 0)
  number = tui.truncate("{beat + 1}", room)
  mark = @cycle.mark(beat) else {
    cell.bar_line(edit frame, "┬", "│", styles.muted)
    return frame.put(cell.column + 1, cell.row, number, styles.plain)
  }

  style = if beat == 0 { styles.good } else { styles.strong }
  cell.bar_line(edit frame, "╥", "║", style)
  frame.put(cell.column + 1, cell.row, number, style)

  label = if @tihai is some(drawn) and drawn.is_farmaishi_at(pulse) {
    " X★"
  } else if beat == 0 and cell.columns > 7 {
    " X sam"
  } else {
    " {mark}"
  }

  if number.size + label.char_count() <= room {
    frame.put(cell.column + 1 + number.size, cell.row, label, styles.mark)
  }
}

fn Scene.draw_pulse(self, edit frame: Frame, cell: Cell, pulse: Int) {
  (text, style) = @content(pulse)
  if @playhead == pulse {
    cell.fill(edit frame, text, styles.playhead)
    frame.put(cell.column, cell.middle_row(), "▶", styles.strong)
  } else {
    cell.fill(edit frame, text, style)
    if @round_to_number(cell, pulse) is some(round) {
      frame.put(cell.column, cell.middle_row(), "{round + 1}", styles.round)
    }

    // If the nearest tihai covers the missed start, the cross goes beside its syllable.
    if @missed_start == pulse and style != styles.miss {
      frame.put(cell.column, cell.middle_row(), "✗", styles.miss)
    }
  }
}

// A round is numbered where it begins, and again on each line that it runs on to, so that it's
// known wherever the grid is scrolled.
fn Scene.round_to_number(self, cell: Cell, pulse: Int) -> Round? {
  drawn = try @tihai
  if not drawn.plan.is_chakradar() or drawn.part_at(pulse) is :outside | :pause { return none }
  round = drawn.round_at(pulse)
  if cell.column == 0 or pulse == drawn.round_start(round) { round } else { none }
}

// Capitals mark each repetition, the last stroke and a farmaishi's three, so that they show without
// color too.
fn Scene.content(self, pulse: Int) -> (Text, Style) {
  drawn = @tihai else return ("·", styles.muted)
  match drawn.part_at(pulse) {
    :outside if @missed_start == pulse => ("✗", styles.miss)
    :outside => ("·", styles.muted)
    :lead_in(index) => (drawn.plan.lead_in[index].written(), styles.lead_in)
    :gap => ("~", styles.plain)
    :pause => ("=", styles.pause)
    :phrase(repetition, index) => {
      bol = drawn.plan.phrase[index].written()
      style = styles.repetitions[repetition]
      if pulse == drawn.landing() or drawn.is_farmaishi_at(pulse) {
        return (bol.upper_ascii(), Style { ..style, bold: true })
      }

      (if index == 0 { bol[..1].upper_ascii() + bol[1..] } else { bol }, style)
    }
  }
}

// The key to the colors.
pub fn legend(piece: Composition) -> List<Run> {
  var runs = List<Run>()
  if not piece.lead_in.is_empty() {
    runs.push(Run { text: " lead-in ", style: styles.lead_in })
    runs.push(Run { text: " " })
  }

  for repetition, name in words.ordinals {
    runs.push(Run { text: " {name} ", style: styles.repetitions[repetition] })
    runs.push(Run { text: " " })
  }

  runs.push(Run { text: " ~ gap", style: styles.muted })
  if piece.is_chakradar() {
    for (mark, style, meaning) in [("=", styles.pause, "pause"), ("1", styles.round, "round")] {
      runs.push(Run { text: "  " })
      runs.push(Run { text: mark, style })
      runs.push(Run { text: " {meaning}", style: styles.muted })
    }
  }

  for (mark, meaning) in [("X", "sam"), ("2", "clap"), ("0", "khali")] {
    runs.push(Run { text: "  {mark} ", style: styles.mark })
    runs.push(Run { text: meaning, style: styles.muted })
  }

  runs
}
