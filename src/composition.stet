// All that a student has chosen, and the tihai that comes of it.
part doubling

import json { Json }
import ./cycle { Count, Cycle }
import ./phrase { Bol }
import ./rhythm { InTheWay }
import ./tihai { CyclePulses, Gap, Outcome, Plan, Tihai }

// A start and an outer gap depend on each other. So only the one that the student chose last is
// held, and the other is worked out afresh, which leaves nothing to go stale when a line changes.
// For a farmaishi, both are.
pub type Held = start(Size) | gap(Gap) | pause(Gap) | farmaishi

// The two lines of bols that a student types.
pub type Line = lead_in | phrase

pub fn Line.other(self) -> Line {
  if self is :lead_in { :phrase } else { :lead_in }
}

pub type Composition {
  pub lead_in: List<Bol> = [],
  pub phrase: List<Bol>,
  pub readonly cycle: Cycle,
  // The pulses in a beat.
  pub readonly subdivision: Count,
  // The beats in a minute.
  pub tempo: Count,
  // The gap inside a chakradar's rounds, or none if the chakradar is switched off.
  pub readonly inner_gap: Gap? = none,
  pub readonly held: Held,
}
  claim if @held is :start(start) { start < @cycle.beats() * @subdivision }
  claim match @held {
    :start(_) => true
    :gap(_) => @inner_gap is none
    :pause(_) | :farmaishi => @inner_gap is not none
  }

pub Composition is Json { is_saved = true }

pub fn Composition.new() -> Composition {
  Composition { phrase: [], cycle: Cycle.teental(), subdivision: 2, tempo: 60, held: :gap(0) }
}

pub fn Composition.bols(self, line: Line) -> edit List<Bol> {
  if line is :lead_in { @lead_in } else { @phrase }
}

pub fn Composition.cycle_pulses(self) -> CyclePulses {
  claim result == @cycle.sections.sum(section => section.beats) * @subdivision

  @cycle.beats() * @subdivision
}

pub fn Composition.is_chakradar(self) -> Bool { @inner_gap is not none }

fn Composition.plan(self) -> Plan {
  Plan { lead_in: @lead_in, phrase: @phrase, cycle_pulses: @cycle_pulses(), inner_gap: @inner_gap }
}

pub spec fn Composition.is_played_by(self, tihai: Tihai) -> Bool {
  tihai.plan.lead_in == @lead_in
    and tihai.plan.phrase == @phrase
    and tihai.plan.cycle_pulses == @cycle.beats() * @subdivision
    and tihai.plan.inner_gap == @inner_gap
}

pub spec fn Composition.has_lines_of(self, other: Composition) -> Bool {
  @lead_in == other.lead_in and @phrase == other.phrase
}

pub spec fn Composition.is_same_but_for_tempo(self, other: Composition) -> Bool {
  self == Composition { ..other, tempo: @tempo }
}

spec fn Composition.holds_outer_gap(self, pulses: Int) -> Bool {
  @held is :gap(held) | :pause(held) and held == pulses
}

// The tihai that's offered for this outer gap, or none if the phrase has no stroke.
pub fn Composition.offer(self, outer_gap: Gap) -> Tihai? {
  claim never panics
  claim (result is none) == @phrase.all(bol => bol == :rest)
  claim if result is some(found) { @is_played_by(found) and found.outer_gap == outer_gap }

  Tihai.with_outer_gap(@plan(), outer_gap)
}

pub fn Composition.outcome(self) -> Outcome {
  claim never panics
  claim match result {
    :no_stroke => @phrase.all(bol => bol == :rest)
    :lands(found) => @is_played_by(found)
      and (@held == :start(found.start)
        or @holds_outer_gap(found.outer_gap)
        or (@held is :farmaishi and found.is_farmaishi()))
    :misses(miss) =>
      @held == :start(miss.start) and @is_played_by(miss.later) and miss.is_right(miss.later.plan)
  }

  outer_gap = match @held {
    :start(start) => return tihai.from_start(@plan(), start)
    :gap(chosen) | :pause(chosen) => chosen
    :farmaishi => @plan().farmaishi_pause()
  }

  if @offer(outer_gap) is some(found) { :lands(found) } else { :no_stroke }
}

// The tihai on the grid, which is the nearest one if the chosen start can't work.
pub fn Composition.shown(self) -> Tihai? {
  claim never panics
  claim (result is none) == @phrase.all(bol => bol == :rest)
  claim if result is some(found) { @is_played_by(found) }
  claim if result is some(found) {
    match @held {
      :gap(outer_gap) | :pause(outer_gap) => found.outer_gap == outer_gap
      :start(start) => found.is_best_for(start)
      :farmaishi => found.is_farmaishi()
    }
  }

  // It's the one that the words under the grid are about.
  claim if @outcome() is :lands(found) { result == found }
  claim if @outcome() is :misses(miss) { result == miss.nearest() }

  match @outcome() {
    :no_stroke => none
    :lands(found) => found
    :misses(miss) => miss.nearest()
  }
}

// A student is never told that a start can't work while the list offers a tihai from it.
pub proof fn no_offer_is_refused(piece: Composition, outer_gap: Gap) {
  claim if piece.outcome() is :misses(miss) and piece.offer(outer_gap) is some(offered) {
    offered.start != miss.start
  }
}

// A student who asks for a farmaishi is never offered one with a shorter pause than is drawn.
pub proof fn no_farmaishi_is_shorter(piece: Composition, pause: Gap) {
  require piece.held is :farmaishi
  claim if piece.shown() is some(drawn)
      and piece.offer(pause) is some(offered)
      and offered.is_farmaishi() {
    drawn.outer_gap <= pause
  }
}

// The student has chosen to start on this pulse, give or take whole cycles.
spec fn Composition.holds_start(self, pulse: Int) -> Bool {
  @held is :start(start) and start == pulse.floor_mod(@cycle.beats() * @subdivision)
}

// A start that moves past either end of the cycle comes round to the other.
pub fn Composition.move_start(edit self, pulses: Int) {
  claim self == Composition { ..old self, held: @held }
  claim match (old self).outcome() {
    :no_stroke => @held is :start(_)
    :lands(found) => @holds_start(found.start + pulses)
    :misses(miss) => @holds_start(miss.start + pulses)
  }

  start = if @held is :start(chosen) { chosen } else { @shown()?.start else 0 }
  @held = :start((start + pulses).floor_mod(@cycle_pulses()))
}

// Does nothing if there's no such gap, as there isn't below 0.
pub fn Composition.change_outer_gap(edit self, pulses: Int) {
  claim self == Composition { ..old self, held: @held }
  claim if (old self).shown() is some(before) and 0 <= before.outer_gap + pulses <= 4_294_967_295 {
    @holds_outer_gap(before.outer_gap + pulses)
  } else {
    @held == old @held
  }

  current = @shown() else return
  outer_gap = Gap.of(current.outer_gap + pulses) else return
  @held = if @is_chakradar() { :pause(outer_gap) } else { :gap(outer_gap) }
}

// Goes on to a longer or a shorter outer gap that lands from the same start.
pub fn Composition.change_outer_gap_in_place(edit self, steps: Int) {
  claim self == Composition { ..old self, held: @held }
  claim @shown()?.start == (old self).shown()?.start
  claim if (old self).shown() is some(before) {
    wanted = before.outer_gap + steps * before.outer_gap_spacing()
    if 0 <= wanted <= 4_294_967_295 { @holds_outer_gap(wanted) } else { @held == old @held }
  }

  current = @shown() else return
  @change_outer_gap(steps * current.outer_gap_spacing())
  proof if @held != old @held and @shown() is some(next) {
    tihai.spacing_keeps_start(current, next, steps)
  }
}

pub fn Composition.take_nearest_start(edit self) {
  // The tihai that was drawn stays, and is now the student's own choice.
  claim @shown() == (old self).shown()
  claim @outcome() is not :misses(_)
  claim if (old self).outcome() is :misses(miss) {
    self == Composition { ..old self, held: :start(miss.nearest().start) }
  } else {
    self == old self
  }

  if @outcome() is :misses(miss) { @held = :start(miss.nearest().start) }
}

// This is a chakradar with the gap that a plain composition drew, or else chose, or else zero.
spec fn Composition.has_gap_of(self, plain: Composition) -> Bool {
  @inner_gap is some(gap) and match (plain.shown(), plain.held) {
    (some(drawn), _) => gap == drawn.outer_gap
    (none, :gap(chosen)) => gap == chosen
    (none, _) => gap == 0
  }
}

// A chosen start stays either way, and a chakradar begins with the gap that was drawn.
pub fn Composition.switch_chakradar(edit self) {
  claim self == Composition { ..old self, inner_gap: @inner_gap, held: @held }
  claim @is_chakradar() != (old self).is_chakradar()
  claim if @is_chakradar() { @has_gap_of(old self) }
  claim if old @held is :start(_) {
    @held == old @held
  } else if old @inner_gap is some(gap) {
    @held == :gap(gap)
  } else {
    @inner_gap is some(gap) and @held == :pause(gap)
  }

  if @inner_gap is some(gap) {
    if @held is not :start(_) { @held = :gap(gap) }
    @inner_gap = none
  } else if @held is :gap(gap) {
    (@inner_gap, @held) = (gap, :pause(gap))
  } else {
    @inner_gap = @shown()?.outer_gap else 0
  }
}

pub fn Composition.choose_farmaishi(edit self) {
  claim self == Composition { ..old self, inner_gap: @inner_gap, held: :farmaishi }
  claim if (old self).is_chakradar() { @inner_gap == old @inner_gap } else { @has_gap_of(old self) }

  if not @is_chakradar() { @switch_chakradar() }
  @held = :farmaishi
}

// Does nothing outside a chakradar, or if there's no such gap, as there isn't below 0.
pub fn Composition.change_inner_gap(edit self, pulses: Int) {
  claim self == Composition { ..old self, inner_gap: @inner_gap }
  claim if old @inner_gap is some(before) and 0 <= before + pulses <= 4_294_967_295 {
    @inner_gap is some(gap) and gap == before + pulses
  } else {
    @inner_gap == old @inner_gap
  }

  current = @inner_gap else return
  if Gap.of(current + pulses) is some(gap) { @inner_gap = gap }
}

// Does nothing if there's no such tempo, as there isn't at 0.
pub fn Composition.change_tempo(edit self, change: Int) {
  claim @is_same_but_for_tempo(old self)
  claim @tempo == if 1 <= old @tempo + change <= 65_535 { old @tempo + change } else { old @tempo }

  if Count.of(@tempo + change) is some(tempo) { @tempo = tempo }
}

// A held start stays as far before sam as it was, since that's how a tihai is counted.
pub fn Composition.set_cycle(edit self, take cycle: Cycle) {
  claim @has_lines_of(old self) and @inner_gap == old @inner_gap
  claim @cycle == old cycle and @subdivision == old @subdivision and @tempo == old @tempo
  claim match old @held {
    :gap(_) | :pause(_) | :farmaishi => @held == old @held
    :start(start) => @holds_start(start - (old self).cycle_pulses())
  }

  if @held is :start(start) {
    @held = :start((start - @cycle_pulses()).floor_mod(cycle.beats() * @subdivision))
  }

  @cycle = cycle
}

// A held start stays in its beat, on the last pulse that isn't later than it was.
pub fn Composition.set_subdivision(edit self, subdivision: Count) {
  claim @has_lines_of(old self) and @inner_gap == old @inner_gap
  claim @subdivision == subdivision and @cycle == old @cycle and @tempo == old @tempo
  claim match old @held {
    :gap(_) | :pause(_) | :farmaishi => @held == old @held
    :start(before) => @held is :start(start)
      and start * (old @subdivision) <= before * subdivision < (start + 1) * (old @subdivision)
  }

  if @held is :start(start) { @held = :start(start * subdivision / @subdivision) }
  @subdivision = subdivision
}
