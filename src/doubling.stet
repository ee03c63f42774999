// Doubling and halving the pulses in a beat, while the composition keeps its speed.
part of composition

// Doubling alone has this limit, since a few presses of its key could use up the memory.
pub const max_doubled_line = 2_000_000

pub type CantDouble = too_many_pulses | gap_too_long | pause_too_long | line_too_long

pub spec fn Composition.can_double(self) -> Bool {
  2 * @subdivision <= 65_535
    and (if @held is :gap(chosen) | :pause(chosen) { 2 * chosen <= 4_294_967_295 } else { true })
    and (if @inner_gap is some(gap) { 2 * gap <= 4_294_967_295 } else { true })
    and 2 * @lead_in.size <= 2_000_000
    and 2 * @phrase.size <= 2_000_000
}

pub spec fn Composition.is_double_of(self, before: Composition) -> Bool {
  @subdivision == 2 * before.subdivision
    and @cycle == before.cycle
    and @tempo == before.tempo
    and rhythm.is_double_of(@lead_in, before.lead_in)
    and rhythm.is_double_of(@phrase, before.phrase)
    and match before.inner_gap {
      some(was) => @inner_gap is some(gap) and gap == 2 * was
      none => @inner_gap is none
    }
    and match before.held {
      :start(was) => @held is :start(start) and start * before.subdivision == was * @subdivision
      :gap(was) => @held is :gap(gap) and gap == 2 * was
      :pause(was) => @held is :pause(pause) and pause == 2 * was
      :farmaishi => @held is :farmaishi
    }
}

// The same piece at the same speed, with twice the pulses in a beat.
pub fn Composition.doubled(self) -> Composition {
  claim succeeds == @can_double()
  claim if succeeds { result.is_double_of(self) }

  subdivision = Count.of(2 * @subdivision) else fail CantDouble.too_many_pulses
  held: Held = match @held {
    :start(start) => :start(2 * start)
    :gap(gap) => :gap(Gap.of(2 * gap) else fail CantDouble.gap_too_long)
    :pause(pause) => :pause(Gap.of(2 * pause) else fail CantDouble.pause_too_long)
    :farmaishi => :farmaishi
  }

  inner_gap: Gap? = match @inner_gap {
    some(gap) => Gap.of(2 * gap) else fail CantDouble.gap_too_long
    none => none
  }

  if 2 * max(@lead_in.size, @phrase.size) > max_doubled_line { fail CantDouble.line_too_long }
  Composition {
    ..copy self,
    lead_in: rhythm.doubled(@lead_in),
    phrase: rhythm.doubled(@phrase),
    subdivision,
    inner_gap,
    held,
  }
}

pub type CantHalve = odd_pulses(Count) | would_drop(Line, InTheWay) | odd_lead_in

pub spec fn Composition.can_halve(self) -> Bool {
  @subdivision % 2 == 0
    and rhythm.can_halve(@lead_in)
    and rhythm.can_halve(@phrase)
    and @lead_in.size % 2 == 0
}

pub spec fn Composition.is_half_of(self, before: Composition) -> Bool {
  2 * @subdivision == before.subdivision
    and @cycle == before.cycle
    and @tempo == before.tempo
    and rhythm.is_half_of(@lead_in, before.lead_in)
    and rhythm.is_half_of(@phrase, before.phrase)
    and match before.inner_gap {
      some(was) => @inner_gap is some(gap) and gap == was / 2
      none => @inner_gap is none
    }
    and match before.held {
      :start(was) => @held is :start(start)
        and start * before.subdivision <= was * @subdivision < (start + 1) * before.subdivision
      :gap(was) => @held is :gap(gap) and gap == was / 2
      :pause(was) => @held is :pause(pause) and pause == was / 2
      :farmaishi => @held is :farmaishi
    }
}

// Each stroke of the finer lead-in is in this one, as many beats before the first repetition.
spec fn Composition.keeps_lead_in_timing_of(self, fine: Composition) -> Bool {
  every at in 0..fine.lead_in.size {
    fine.lead_in[at] == :rest
      or (@lead_in.get(at / 2) == fine.lead_in[at]
        and (@lead_in.size - at / 2) * fine.subdivision == (fine.lead_in.size - at) * @subdivision)
  }
}

// The same piece at the same speed, with half the pulses in a beat. A start, a gap or a pause that
// would fall between two of them rounds down.
pub fn Composition.halved(self) -> Composition {
  claim succeeds == @can_halve()
  claim if succeeds { result.is_half_of(self) }
  claim if succeeds { result.keeps_lead_in_timing_of(self) }

  if @subdivision % 2 == 1 { fail CantHalve.odd_pulses(@subdivision) }
  held: Held = match @held {
    :start(start) => :start(start / 2)
    :gap(gap) => :gap(gap / 2)
    :pause(pause) => :pause(pause / 2)
    :farmaishi => :farmaishi
  }

  (half_lead_in, half_phrase) = (@halved_line(:lead_in), @halved_line(:phrase))

  // Rounding a lead-in up would move its strokes away from the first repetition.
  if @lead_in.size % 2 == 1 { fail CantHalve.odd_lead_in }
  Composition {
    ..copy self,
    lead_in: half_lead_in,
    phrase: half_phrase,
    subdivision: @subdivision / 2,
    inner_gap: if @inner_gap is some(gap) { gap / 2 } else { none },
    held,
  }
}

fn Composition.halved_line(self, line: Line) -> List<Bol> {
  rhythm.halved(@bols(line)) catch syllable { fail CantHalve.would_drop(line, syllable) }
}

// A piece that was doubled can always be halved, and is then just as it was.
pub proof fn halving_undoes_doubling(piece: Composition, double: Composition, half: Composition) {
  require double.is_double_of(piece)
  claim double.can_halve()
  claim if half.is_half_of(double) { half == piece }

  if half.is_half_of(double) {
    rhythm.halves_one_way(half.lead_in, piece.lead_in, double.lead_in)
    rhythm.halves_one_way(half.phrase, piece.phrase, double.phrase)
  }
}

// Unless a start was chosen, each stroke is recited at the same moment, and none is added.
pub proof fn doubling_moves_no_stroke(piece: Composition, double: Composition, pulse: Int) {
  require double.is_double_of(piece), piece.held is not :start(_)
  claim (double.shown() is none) == (piece.shown() is none)
  claim if piece.shown() is some(before) and double.shown() is some(after) {
    after.bol_at(pulse) == if pulse % 2 == 0 { before.bol_at(pulse / 2) } else { :rest }
  }

  rhythm.keeps_its_strokes(piece.phrase, double.phrase)
  if piece.shown() is some(before) and double.shown() is some(after) {
    if piece.held is :farmaishi { tihai.farmaishi_pause_doubles(before.plan, after.plan) }
    tihai.strokes_double(before, after, pulse)
  }
}
