// Ti te dha in teental, with one pulse to a beat.
fn lesson() -> Composition {
  var piece = Composition.new()
  piece.phrase = [:ti, :te, :dha]
  piece.set_subdivision(1)
  piece
}

fn start_and_outer_gap(piece: Composition) -> (Int, Int)? {
  if piece.outcome() is :lands(found) { (found.start, found.outer_gap) } else { none }
}

test "the start follows a held gap" {
  var piece = lesson()
  expect start_and_outer_gap(piece) == (8, 0)
  piece.change_outer_gap(-1)
  expect start_and_outer_gap(piece) == (8, 0)
  piece.change_outer_gap(1)
  expect start_and_outer_gap(piece) == (6, 1)
  piece.phrase.push(:dha)
  expect start_and_outer_gap(piece) == (3, 1)
}

test "the gap follows a held start" {
  var piece = lesson()
  piece.move_start(-8)
  expect start_and_outer_gap(piece) == (0, 4)
  piece.phrase = [:ti, :te, :ka, :ta, :dha]
  expect start_and_outer_gap(piece) == (0, 1)
  piece.move_start(-2)
  expect start_and_outer_gap(piece) == (14, 2)
}

test "a lead-in moves the start of a held gap, and the gap of a held start" {
  var piece = lesson()
  piece.lead_in = [:dha, :ge]
  expect start_and_outer_gap(piece) == (6, 0)
  piece.move_start(-2)
  expect start_and_outer_gap(piece) == (4, 1)
  piece.lead_in = []
  expect start_and_outer_gap(piece) == (4, 2)
}

test "a start that can't work is kept until the nearest is taken" {
  var piece = lesson()
  piece.move_start(-1)
  expect piece.outcome() is :misses(miss) and (miss.earlier.start, miss.later.start) == (6, 8)
  piece.take_nearest_start()
  expect start_and_outer_gap(piece) == (8, 0)
}

test "one start has longer gaps too" {
  var piece = lesson()
  piece.change_outer_gap_in_place(1)
  expect start_and_outer_gap(piece) == (8, 8)
  piece.change_outer_gap_in_place(-1)
  piece.change_outer_gap_in_place(-1)
  expect start_and_outer_gap(piece) == (8, 0)
}

test "a held start keeps its distance from sam in another cycle" {
  var piece = lesson()
  piece.move_start(0)
  piece.set_cycle(Cycle.parse("10"))
  expect piece.held == :start(2)
  piece.set_cycle(Cycle.parse("3"))
  expect piece.held == :start(1)
}

test "a held start keeps its beat in another subdivision" {
  var piece = lesson()
  piece.set_subdivision(4)
  piece.move_start(-1)
  expect piece.held == :start(13 * 4 + 3)
  piece.set_subdivision(3)
  expect piece.held == :start(13 * 3 + 2)
}

test "the largest cycle, at the finest subdivision, still lands" {
  var piece = lesson()
  piece.set_cycle(Cycle.parse("65535"))
  piece.set_subdivision(65_535)
  piece.move_start(1)
  expect start_and_outer_gap(piece) == (65_535 * 65_535 - 7, (65_535 * 65_535 - 1) / 2)
}

test "switching on keeps the gap, and chooses a pause that's equal to it" {
  var piece = lesson()
  piece.change_outer_gap(3)
  if each(false, true) { piece.phrase = [] }
  piece.switch_chakradar()
  expect piece.inner_gap == 3 and piece.held == :pause(3)
}

test "switching on keeps a chosen start, and the gap that was drawn for it" {
  // The last of these can't work, and is drawn from the pulse after.
  (pulses, gap) = each((0, 0), (-4, 2), (-5, 2))
  var piece = lesson()
  piece.move_start(pulses)
  piece.switch_chakradar()
  expect piece.inner_gap == gap and piece.held == :start(8 + pulses)
}

test "with a chosen start and no tihai, a chakradar's gap is zero" {
  var piece = lesson()
  piece.move_start(-4)
  piece.phrase = []
  piece.switch_chakradar()
  expect piece.inner_gap == 0 and piece.held == :start(4)
}

test "switching off keeps a chosen start, or else chooses the gap" {
  var piece = lesson()
  piece.switch_chakradar()
  piece.change_inner_gap(2)
  piece.change_outer_gap(5)
  var with_start = copy piece
  piece.switch_chakradar()
  expect piece.inner_gap is none and piece.held == :gap(2)

  with_start.move_start(1)
  chosen = with_start.held
  with_start.switch_chakradar()
  expect with_start.inner_gap is none and with_start.held == chosen
}

test "a chakradar's gap stops at either end of its range, and a plain tihai has none to change" {
  var piece = lesson()
  piece.change_inner_gap(1)
  expect piece == lesson()
  piece.switch_chakradar()
  piece.change_inner_gap(-1)
  expect piece.inner_gap == 0
  piece.change_inner_gap(4_294_967_295)
  piece.change_inner_gap(1)
  expect piece.inner_gap == 4_294_967_295 and piece.outcome() is :lands(_)
}

test "asking for a farmaishi switches the chakradar on with the drawn gap, and lets the start go" {
  var piece = lesson()
  piece.move_start(-2)
  piece.choose_farmaishi()
  expect piece.inner_gap == 1 and piece.held is :farmaishi and start_and_outer_gap(piece) == (14, 1)
}

test "a farmaishi stays chosen while there's no tihai, and through keys that do nothing" {
  var piece = lesson()
  piece.phrase = []
  piece.choose_farmaishi()
  piece.change_outer_gap(1)
  piece.phrase = [:ti, :ra, :ki, :ta]
  expect start_and_outer_gap(piece) == (13, 0)

  piece.change_outer_gap(-1)
  piece.change_outer_gap_in_place(-1)
  piece.take_nearest_start()
  expect piece.held is :farmaishi
}
