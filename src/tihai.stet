// The arithmetic of a tihai. Time is counted in pulses, and pulse 0 is the sam of the cycle in
// which the tihai starts. So every multiple of the cycle's length is a sam.
//
// A round is the lead-in and the phrase three times, with two equal gaps. A plain tihai is one
// round, and a chakradar is three, with two equal pauses. Either lands by its start and its *outer
// gap*, which is the gap of a plain tihai and the pause of a chakradar. "Gap" alone is always the
// silence between repetitions of the phrase, which in a chakradar is also called the *inner gap*.
import ./phrase { Bol }
import ./rhythm

// These ranges aren't musical limits. They only keep the arithmetic from overflowing.
pub type CyclePulses = Int where 1 <= it < 1 << 32
pub type Gap = Int where 0 <= it <= max_gap  // The length of an inner or an outer gap.

pub const max_gap = (1 << 32) - 1

// What a tihai holds at one pulse. `repetition` is 0, 1 or 2, and `index` is a place in its line.
pub type Part = outside | lead_in(index: Size) | gap | phrase(repetition: Int, index: Size) | pause

pub type Round = Int where 0 <= it < 3

// What a start and an outer gap are fitted to.
pub data Plan {
  lead_in: List<Bol> = [],
  phrase: List<Bol>,
  cycle_pulses: CyclePulses,
  // The gap inside a chakradar's rounds, or none for a plain tihai.
  inner_gap: Gap? = none,
}

// A plain tihai or a chakradar, whose first pulse is `start`.
pub type Tihai {
  pub readonly plan: Plan,
  pub readonly start: Size,
  pub readonly outer_gap: Gap,
  last_stroke: Size,
}
  claim @start < @plan.cycle_pulses
  claim is_last_stroke(@plan.phrase, @last_stroke)
  // No code can make a tihai that misses sam.
  claim @plan.lands(@last_stroke, @start, @outer_gap)

pub spec fn is_last_stroke(bols: [Bol], at: Int) -> Bool {
  0 <= at < bols.size and bols[at] != :rest and every i in at + 1..bols.size { bols[i] == :rest }
}

pub spec fn Plan.lands(self, last_stroke: Int, start: Int, outer_gap: Int) -> Bool {
  size = @phrase.size
  gap = if @inner_gap is some(inner) { inner } else { outer_gap }
  before_third = @lead_in.size + size + gap + size + gap
  round = before_third + size
  before_last_round = if @inner_gap is none { 0 } else { round + outer_gap + round + outer_gap }
  (start + before_last_round + before_third + last_stroke) % @cycle_pulses == 0
}

pub fn Plan.is_chakradar(self) -> Bool { @inner_gap is not none }

fn Plan.round_pulses(self, gap: Gap) -> Int { @lead_in.size + 3 * @phrase.size + 2 * gap }

// The pulses from the start to the last stroke, leaving out the two outer gaps.
fn Plan.fixed_pulses(self, last_stroke: Size) -> Int {
  without_gaps = @lead_in.size + 2 * @phrase.size + last_stroke
  gap = @inner_gap else return without_gaps
  2 * @round_pulses(gap) + without_gaps + 2 * gap
}

// Returns the tihai that has this outer gap, since there's just one start in the cycle that suits
// it. Returns none if the phrase has no stroke to land.
pub fn Tihai.with_outer_gap(take plan: Plan, outer_gap: Gap) -> Tihai? {
  claim (result is none) == (old plan).phrase.all(bol => bol == :rest)
  claim if result is some(found) { found.plan == old plan and found.outer_gap == outer_gap }

  last_stroke = try plan.phrase.find_last_where(bol => bol != :rest)
  pulses_before_sam = plan.fixed_pulses(last_stroke) + 2 * outer_gap
  start = (-pulses_before_sam).floor_mod(plan.cycle_pulses)
  Tihai { plan, start, outer_gap, last_stroke }
}

// What comes of a student's choice of start or outer gap.
pub type Outcome = no_stroke | lands(Tihai) | misses(Miss)

// A start that can't work, and the tihais that begin one pulse before it and one pulse after it.
pub data Miss { start: Size, earlier: Tihai, later: Tihai }

// Both are equally near, so this prefers the one with the shorter outer gap.
pub fn Miss.nearest(self) -> Tihai {
  claim result == @earlier or result == @later
  claim result.outer_gap <= @earlier.outer_gap and result.outer_gap <= @later.outer_gap

  if @earlier.outer_gap < @later.outer_gap { @earlier } else { @later }
}

pub spec fn Tihai.is_from(self, plan: Plan, start: Int) -> Bool {
  @plan == plan and @start == start
}

// Whether the same plan would land with another start and outer gap.
spec fn Tihai.would_land(self, start: Int, outer_gap: Int) -> Bool {
  outer_gap >= 0 and @plan.lands(@last_stroke, start, outer_gap)
}

spec fn Tihai.no_shorter_outer_gap_from(self, start: Int) -> Bool {
  every outer_gap in 0..@outer_gap { not @would_land(start, outer_gap) }
}

spec fn Tihai.no_outer_gap_from(self, start: Int) -> Bool {
  every outer_gap: Int { not @would_land(start, outer_gap) }
}

// No outer gap of any length lands from the start, and the two tihais are from the pulses next to
// it, each with its shortest outer gap.
pub spec fn Miss.is_right(self, plan: Plan) -> Bool {
  @earlier.is_from(plan, (@start + plan.cycle_pulses - 1) % plan.cycle_pulses)
    and @later.is_from(plan, (@start + 1) % plan.cycle_pulses)
    and @earlier.no_shorter_outer_gap_from(@earlier.start)
    and @later.no_shorter_outer_gap_from(@later.start)
    and @later.no_outer_gap_from(@start)
}

// This is the tihai to show for a chosen start. It begins there, or else nothing can and it begins
// a pulse away. Of those that are as near, none has a shorter outer gap.
pub spec fn Tihai.is_best_for(self, chosen: Int) -> Bool {
  if @start == chosen { return @no_shorter_outer_gap_from(chosen) }
  before = (chosen + @plan.cycle_pulses - 1) % @plan.cycle_pulses
  after = (chosen + 1) % @plan.cycle_pulses
  @no_outer_gap_from(chosen)
    and (@start == before or @start == after)
    and @no_shorter_outer_gap_from(before)
    and @no_shorter_outer_gap_from(after)
}

// Returns the tihai that lands from this start with the shortest outer gap, or else the nearest
// that do.
pub fn from_start(plan: Plan, start: Size) -> Outcome {
  require start < plan.cycle_pulses
  claim (result is :no_stroke) == plan.phrase.all(bol => bol == :rest)
  claim if result is :lands(found) {
    found.is_from(plan, start) and found.no_shorter_outer_gap_from(start)
  }

  claim if result is :misses(miss) { miss.start == start and miss.is_right(plan) }

  last_stroke = plan.phrase.find_last_where(bol => bol != :rest) else return :no_stroke
  if shortest_outer_gap(plan, last_stroke, start) is some(outer_gap) {
    return :lands(Tihai { plan, start, outer_gap, last_stroke })
  }

  before = if start == 0 { plan.cycle_pulses - 1 } else { start - 1 }
  after = if start == plan.cycle_pulses - 1 { 0 } else { start + 1 }
  :misses(Miss {
    start,
    earlier: neighbor(plan, last_stroke, before),
    later: neighbor(plan, last_stroke, after),
  })
}

fn neighbor(plan: Plan, last_stroke: Size, start: Size) -> Tihai {
  proved require start < plan.cycle_pulses and is_last_stroke(plan.phrase, last_stroke)
  proved require (start + plan.lead_in.size + last_stroke) % 2 == 0

  outer_gap = shortest_outer_gap(plan, last_stroke, start) else panic("every other start works")
  Tihai { plan, start, outer_gap, last_stroke }
}

// The outer gaps add an even number of pulses. So they can't make up an odd shortfall, unless the
// cycle is odd too, and then they can reach the sam after.
fn shortest_outer_gap(plan: Plan, last_stroke: Size, start: Size) -> Gap? {
  claim (result is none)
    == (plan.cycle_pulses % 2 == 0 and (start + plan.lead_in.size + last_stroke) % 2 == 1)
  claim if result is some(outer_gap) { plan.lands(last_stroke, start, outer_gap) }
  claim every outer_gap: Int {
    if outer_gap >= 0 and plan.lands(last_stroke, start, outer_gap) {
      result is some(shortest) and shortest <= outer_gap
    }
  }

  shortfall = (-(start + plan.fixed_pulses(last_stroke))).floor_mod(plan.cycle_pulses)
  if shortfall % 2 == 0 { return shortfall / 2 }
  if plan.cycle_pulses % 2 == 1 { (shortfall + plan.cycle_pulses) / 2 } else { none }
}

// The outer gaps that land from one start are this far apart.
pub fn Tihai.outer_gap_spacing(self) -> Int {
  if @plan.cycle_pulses % 2 == 0 { @plan.cycle_pulses / 2 } else { @plan.cycle_pulses }
}

// Tihais whose outer gaps are that far apart, or a multiple of it, have the same start.
pub proof fn spacing_keeps_start(one: Tihai, other: Tihai, steps: Int) {
  require other.plan == one.plan
  require other.outer_gap == one.outer_gap + steps * one.outer_gap_spacing()
  claim other.start == one.start

  spec length = one.plan.cycle_pulses
  spec added = if length % 2 == 0 { steps } else { 2 * steps }

  // The two outer gaps together add whole cycles, so the starts are whole cycles apart.
  prove 2 * (other.outer_gap - one.outer_gap) == added * length
  spec apart = other.landing() / length - one.landing() / length - added
  prove other.start - one.start == apart * length
}

// The pulse of the last stroke.
pub fn Tihai.landing(self) -> Int { @start + @plan.fixed_pulses(@last_stroke) + 2 * @outer_gap }

// This is after the landing if the phrase ends in rests.
pub fn Tihai.last_pulse(self) -> Int { @landing() + @plan.phrase.size - 1 - @last_stroke }

// The silence between the repetitions of the phrase.
pub fn Tihai.gap(self) -> Gap { @plan.inner_gap else @outer_gap }

pub fn Tihai.round_start(self, round: Round) -> Int {
  @start + round * (@plan.round_pulses(@gap()) + @outer_gap)
}

// A pause counts with the round before it.
pub fn Tihai.round_at(self, pulse: Int) -> Round {
  if not @plan.is_chakradar() or pulse < @round_start(1) { return 0 }
  if pulse < @round_start(2) { 1 } else { 2 }
}

pub fn Tihai.part_at(self, pulse: Int) -> Part {
  claim if result is :phrase(_, index) { index < @plan.phrase.size }
  claim if result is :lead_in(index) { index < @plan.lead_in.size }

  if pulse < @start or pulse > @last_pulse() { return :outside }
  at = pulse - @round_start(@round_at(pulse))
  size = @plan.phrase.size
  for repetition in 0..3 {
    from = @plan.lead_in.size + repetition * (size + @gap())
    if at < from {
      return if repetition == 0 { :lead_in(at) } else { :gap }
    }

    if at < from + size { return :phrase(repetition, at - from) }
  }

  :pause
}

// Returns what's recited at this pulse, which is a rest in a gap or a pause and outside the tihai.
pub fn Tihai.bol_at(self, pulse: Int) -> Bol {
  match @part_at(pulse) {
    :lead_in(index) => @plan.lead_in[index]
    :phrase(_, index) => @plan.phrase[index]
    :outside | :gap | :pause => :rest
  }
}

// The last stroke of the first round's first phrase, the second's second or the third's third.
fn Tihai.farmaishi_stroke(self, round: Round) -> Int {
  @round_start(round) + @plan.lead_in.size + round * (@plan.phrase.size + @gap()) + @last_stroke
}

pub fn Tihai.is_farmaishi(self) -> Bool {
  @plan.is_chakradar()
    and @farmaishi_stroke(0) % @plan.cycle_pulses == 0
    and @farmaishi_stroke(1) % @plan.cycle_pulses == 0
    and @farmaishi_stroke(2) % @plan.cycle_pulses == 0
}

// Returns the shortest pause that makes a farmaishi of this chakradar. Each of the three strokes is
// a round, a pause, a phrase and a gap after the one before, so those must add up to whole cycles.
pub fn Plan.farmaishi_pause(self) -> Gap {
  proved require @inner_gap is not none

  gap = @inner_gap else panic("it's a chakradar")
  (-(@round_pulses(gap) + @phrase.size + gap)).floor_mod(@cycle_pulses)
}

// Whether this is a farmaishi, and the pulse has one of the three strokes that make it so.
pub fn Tihai.is_farmaishi_at(self, pulse: Int) -> Bool {
  @is_farmaishi() and pulse == @farmaishi_stroke(@round_at(pulse))
}

// Whatever is recited last is recited on sam.
pub proof fn last_stroke_is_on_sam(tihai: Tihai, later: Int) {
  claim tihai.landing() % tihai.plan.cycle_pulses == 0
  claim tihai.bol_at(tihai.landing()) != :rest
  claim if later > tihai.landing() { tihai.bol_at(later) == :rest }
}

// Where the rounds should be, in the words of the rules and apart from the code above.
spec fn Tihai.rounds(self) -> Int {
  if @plan.inner_gap is none { 1 } else { 3 }
}

spec fn Tihai.gap_size(self) -> Int {
  if @plan.inner_gap is some(gap) { gap } else { @outer_gap }
}

spec fn Tihai.round_size(self) -> Int {
  size = @plan.phrase.size
  @plan.lead_in.size + size + @gap_size() + size + @gap_size() + size
}

spec fn Tihai.round_begins(self, round: Int) -> Int {
  @start + round * (@round_size() + @outer_gap)
}

// Each round begins with the whole lead-in.
pub proof fn lead_in_is_recited_first(tihai: Tihai, round: Round, index: Size) {
  require round < tihai.rounds(), index < tihai.plan.lead_in.size
  claim tihai.bol_at(tihai.round_begins(round) + index) == tihai.plan.lead_in[index]
}

// Straight after it, each bol of the phrase is recited three times, at equal distances.
pub proof fn phrase_is_recited_thrice(tihai: Tihai, round: Round, index: Size, repetition: Size) {
  require round < tihai.rounds(), index < tihai.plan.phrase.size, repetition < 3

  spec first = tihai.round_begins(round) + tihai.plan.lead_in.size
  claim tihai.bol_at(first + repetition * (tihai.plan.phrase.size + tihai.gap_size()) + index)
    == tihai.plan.phrase[index]
}

// Nothing is recited before the start, in a gap, in a pause or after the last round.
pub proof fn the_rest_is_silent(tihai: Tihai, round: Round, pulse: Int) {
  require round < tihai.rounds()

  spec size = tihai.plan.phrase.size
  spec gap = tihai.gap_size()
  spec at = pulse - tihai.round_begins(round) - tihai.plan.lead_in.size
  spec is_last_round = round == tihai.rounds() - 1
  claim if pulse < tihai.start
      or size <= at < size + gap
      or 2 * size + gap <= at < 2 * (size + gap)
      or (at >= 3 * size + 2 * gap and (is_last_round or pulse < tihai.round_begins(round + 1))) {
    tihai.bol_at(pulse) == :rest
  }
}

// Each part's color covers just that part, and it's said to be in the round that it is in.
pub proof fn parts_are_in_order(tihai: Tihai, pulse: Int) {
  spec size = tihai.plan.phrase.size
  spec gap = tihai.gap_size()
  spec round = tihai.round_at(pulse)
  spec at = pulse - tihai.round_begins(round) - tihai.plan.lead_in.size
  spec end = tihai.round_begins(tihai.rounds() - 1) + tihai.round_size()
  claim round < tihai.rounds()
  claim match tihai.part_at(pulse) {
    :outside => pulse < tihai.start or pulse >= end
    :lead_in(index) => at < 0 and pulse == tihai.round_begins(round) + index
    :gap => size <= at < size + gap or 2 * size + gap <= at < 2 * (size + gap)
    :phrase(repetition, index) =>
      0 <= repetition < 3 and index < size and at == repetition * (size + gap) + index
    :pause => round < tihai.rounds() - 1
      and at >= 3 * size + 2 * gap
      and pulse < tihai.round_begins(round + 1)
  }
}

// A chakradar is called farmaishi exactly when the three strokes, as they're recited, are on sam.
pub proof fn farmaishi_is_three_strokes_on_sam(tihai: Tihai, last_stroke: Size) {
  require is_last_stroke(tihai.plan.phrase, last_stroke)

  spec to_next_phrase = tihai.plan.phrase.size + tihai.gap_size()
  spec in_first_phrase = tihai.plan.lead_in.size + last_stroke
  spec first = tihai.round_begins(0) + in_first_phrase
  spec second = tihai.round_begins(1) + in_first_phrase + to_next_phrase
  spec third = tihai.round_begins(2) + in_first_phrase + 2 * to_next_phrase
  spec length = tihai.plan.cycle_pulses
  claim tihai.is_farmaishi()
    == (tihai.rounds() == 3
      and first % length == 0
      and second % length == 0
      and third % length == 0)

  // The grid marks those three, and no others.
  claim every pulse: Int {
    tihai.is_farmaishi_at(pulse)
      == (tihai.is_farmaishi() and (pulse == first or pulse == second or pulse == third))
  }
}

// That pause makes a farmaishi, and no shorter one does, from any start.
pub proof fn farmaishi_pause_is_shortest(tihai: Tihai) {
  require tihai.plan.is_chakradar()
  claim if tihai.outer_gap == tihai.plan.farmaishi_pause() { tihai.is_farmaishi() }
  claim if tihai.is_farmaishi() { tihai.plan.farmaishi_pause() <= tihai.outer_gap }
}

// The rest is for `doubling_moves_no_stroke` in doubling.stet, which can't see inside a Tihai.

// The same lines, cycle and gap, counted in pulses that are half as long.
pub spec fn Plan.is_double_of(self, before: Plan) -> Bool {
  @cycle_pulses == 2 * before.cycle_pulses
    and rhythm.is_double_of(@lead_in, before.lead_in)
    and rhythm.is_double_of(@phrase, before.phrase)
    and match before.inner_gap {
      some(was) => @inner_gap is some(gap) and gap == 2 * was
      none => @inner_gap is none
    }
}

pub proof fn farmaishi_pause_doubles(before: Plan, after: Plan) {
  require after.is_double_of(before), before.is_chakradar()
  claim after.farmaishi_pause() == 2 * before.farmaishi_pause()
}

proof fn start_doubles(before: Tihai, after: Tihai) {
  require after.plan.is_double_of(before.plan), after.outer_gap == 2 * before.outer_gap
  claim after.last_stroke == 2 * before.last_stroke and after.start == 2 * before.start

  rhythm.keeps_its_strokes(before.plan.phrase, after.plan.phrase)
}

// With its outer gap doubled too, a tihai has each stroke at twice its pulse, and no others.
pub proof fn strokes_double(before: Tihai, after: Tihai, pulse: Int) {
  require after.plan.is_double_of(before.plan), after.outer_gap == 2 * before.outer_gap
  claim after.bol_at(pulse) == if pulse % 2 == 0 { before.bol_at(pulse / 2) } else { :rest }

  start_doubles(before, after)
}
