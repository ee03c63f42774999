fn pulses_on_a_line(columns: Size, beats: Count, subdivision: Count) -> Int {
  Layout.new(columns, 10, beats, subdivision).pulses_per_line
}

test pulses_on_a_line {
  80, 16, 1  => 16
  80, 16, 3  => 12
  80, 16, 4  => 16
  80, 10, 2  => 10
  80, 11, 2  => 12
  80, 16, 24 => 12
  0, 16, 4   => 1
}

test "every pulse has a cell on its line, and no line crosses a sam" (
  columns: u8,
  rows: u8,
  beats: Count,
  subdivision: Count,
  pulse: i32,
) {
  layout = Layout.new(Int(columns), Int(rows), beats, subdivision)
  line = layout.line_of(pulse)
  (first, end) = (layout.first_pulse(line), layout.first_pulse(line + 1))
  expect first <= pulse < end
  expect first.floor_div(beats * subdivision) == (end - 1).floor_div(beats * subdivision)

  cell = pulse - first
  expect layout.column_of(cell + 1) <= columns
  expect layout.column_of(cell + 1) - layout.column_of(cell) >= min(narrow_cell, Int(columns))
}

test "the view starts at sam if it can, and always has the first pulse" {
  layout = Layout.new(80, 10, 16, 4)
  expect layout.top_line(50, 64) == 0
  expect layout.top_line(50, 128) == 3
  expect layout.top_line(63, 90) == 1
  expect layout.top_line(-1, 64) == -1
}
