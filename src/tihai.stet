// The arithmetic of a tihai. Time is counted in pulses, and pulse 0 is the sam of the cycle in
// which the tihai starts. So every multiple of the cycle's length is a sam.
import ./phrase { Bol }

// These ranges aren't musical limits. They only keep the arithmetic from overflowing.
pub type CyclePulses = Int where 1 <= it < 1 << 32
pub type Gap = Int where 0 <= it < 1 << 32

// What a tihai holds at one pulse. `repetition` is 0, 1 or 2, and `index` is a place in its line.
pub type Part = outside | lead_in(index: Size) | gap | phrase(repetition: Int, index: Size)

// What a start and a gap are fitted to.
pub data Plan { lead_in: List<Bol> = [], phrase: List<Bol>, cycle_pulses: CyclePulses }

// A lead-in from `start`, and then a phrase three times, with `gap` silent pulses after the first
// two.
pub type Tihai {
  pub readonly plan: Plan,
  pub readonly start: Size,
  pub readonly gap: Gap,
  last_stroke: Size,
}
  claim @start < @plan.cycle_pulses
  claim is_last_stroke(@plan.phrase, @last_stroke)
  // No code can make a tihai that misses sam.
  claim @plan.lands(@last_stroke, @start, @gap)

pub spec fn is_last_stroke(bols: [Bol], at: Int) -> Bool {
  0 <= at < bols.size and bols[at] != :rest and every i in at + 1..bols.size { bols[i] == :rest }
}

pub spec fn Plan.lands(self, last_stroke: Int, start: Int, gap: Int) -> Bool {
  size = @phrase.size
  (start + @lead_in.size + size + gap + size + gap + last_stroke) % @cycle_pulses == 0
}

// The pulses from the start to the last stroke, leaving out the two gaps.
fn Plan.fixed_pulses(self, last_stroke: Size) -> Int {
  @lead_in.size + 2 * @phrase.size + last_stroke
}

// Returns the tihai that has this gap, since there's just one start in the cycle that suits it.
// Returns none if the phrase has no stroke to land.
pub fn Tihai.with_gap(take plan: Plan, gap: Gap) -> Tihai? {
  claim (result is none) == (old plan).phrase.all(bol => bol == :rest)
  claim if result is some(found) { found.plan == old plan and found.gap == gap }

  last_stroke = try plan.phrase.find_last_where(bol => bol != :rest)
  pulses_before_sam = plan.fixed_pulses(last_stroke) + 2 * gap
  start = (-pulses_before_sam).floor_mod(plan.cycle_pulses)
  Tihai { plan, start, gap, last_stroke }
}

// What comes of a student's choice of start or gap.
pub type Outcome = no_stroke | lands(Tihai) | misses(Miss)

// A start that can't work, and the tihais that begin one pulse before it and one pulse after it.
pub data Miss { start: Size, earlier: Tihai, later: Tihai }

// Both are equally near, so this prefers the one with the shorter gap.
pub fn Miss.nearest(self) -> Tihai {
  claim result == @earlier or result == @later
  claim result.gap <= @earlier.gap and result.gap <= @later.gap

  if @earlier.gap < @later.gap { @earlier } else { @later }
}

pub spec fn Tihai.is_from(self, plan: Plan, start: Int) -> Bool {
  @plan == plan and @start == start
}

// Whether the same plan would land with another start and gap.
spec fn Tihai.would_land(self, start: Int, gap: Int) -> Bool {
  gap >= 0 and @plan.lands(@last_stroke, start, gap)
}

spec fn Tihai.no_shorter_gap_from(self, start: Int) -> Bool {
  every gap in 0..@gap { not @would_land(start, gap) }
}

spec fn Tihai.no_gap_from(self, start: Int) -> Bool {
  every gap: Int { not @would_land(start, gap) }
}

// No gap of any length lands from the start, and the two tihais are from the pulses next to it,
// each with its shortest gap.
pub spec fn Miss.is_right(self, plan: Plan) -> Bool {
  @earlier.is_from(plan, (@start + plan.cycle_pulses - 1) % plan.cycle_pulses)
    and @later.is_from(plan, (@start + 1) % plan.cycle_pulses)
    and @earlier.no_shorter_gap_from(@earlier.start)
    and @later.no_shorter_gap_from(@later.start)
    and @later.no_gap_from(@start)
}

// This is the tihai to show for a chosen start. It begins there, or else nothing can and it begins
// a pulse away. Of those that are as near, none has a shorter gap.
pub spec fn Tihai.is_best_for(self, chosen: Int) -> Bool {
  if @start == chosen { return @no_shorter_gap_from(chosen) }
  before = (chosen + @plan.cycle_pulses - 1) % @plan.cycle_pulses
  after = (chosen + 1) % @plan.cycle_pulses
  @no_gap_from(chosen)
    and (@start == before or @start == after)
    and @no_shorter_gap_from(before)
    and @no_shorter_gap_from(after)
}

// Returns the tihai that lands from this start with the shortest gap, or else the nearest that do.
pub fn from_start(plan: Plan, start: Size) -> Outcome {
  require start < plan.cycle_pulses
  claim (result is :no_stroke) == plan.phrase.all(bol => bol == :rest)
  claim if result is :lands(found) {
    found.is_from(plan, start) and found.no_shorter_gap_from(start)
  }

  claim if result is :misses(miss) { miss.start == start and miss.is_right(plan) }

  last_stroke = plan.phrase.find_last_where(bol => bol != :rest) else return :no_stroke
  if shortest_gap(plan, last_stroke, start) is some(gap) {
    return :lands(Tihai { plan, start, gap, last_stroke })
  }

  before = if start == 0 { plan.cycle_pulses - 1 } else { start - 1 }
  after = if start == plan.cycle_pulses - 1 { 0 } else { start + 1 }
  :misses(Miss {
    start,
    earlier: neighbor(plan, last_stroke, before),
    later: neighbor(plan, last_stroke, after),
  })
}

fn neighbor(plan: Plan, last_stroke: Size, start: Size) -> Tihai {
  proved require start < plan.cycle_pulses and is_last_stroke(plan.phrase, last_stroke)
  proved require (start + plan.lead_in.size + last_stroke) % 2 == 0

  gap = shortest_gap(plan, last_stroke, start) else panic("every other start works")
  Tihai { plan, start, gap, last_stroke }
}

// The two gaps add an even number of pulses. So they can't make up an odd shortfall, unless the
// cycle is odd too, and then they can reach the sam after.
fn shortest_gap(plan: Plan, last_stroke: Size, start: Size) -> Gap? {
  claim (result is none)
    == (plan.cycle_pulses % 2 == 0 and (start + plan.lead_in.size + last_stroke) % 2 == 1)
  claim if result is some(gap) { plan.lands(last_stroke, start, gap) }
  claim every gap: Int {
    if gap >= 0 and plan.lands(last_stroke, start, gap) {
      result is some(shortest) and shortest <= gap
    }
  }

  shortfall = (-(start + plan.fixed_pulses(last_stroke))).floor_mod(plan.cycle_pulses)
  if shortfall % 2 == 0 { return shortfall / 2 }
  if plan.cycle_pulses % 2 == 1 { (shortfall + plan.cycle_pulses) / 2 } else { none }
}

// The gaps that land from one start are this far apart.
pub fn Tihai.gap_spacing(self) -> Int {
  if @plan.cycle_pulses % 2 == 0 { @plan.cycle_pulses / 2 } else { @plan.cycle_pulses }
}

// Tihais whose gaps are that far apart, or a multiple of it, have the same start.
pub proof fn spacing_keeps_start(one: Tihai, other: Tihai, steps: Int) {
  require other.plan == one.plan
  require other.gap == one.gap + steps * one.gap_spacing()
  claim other.start == one.start

  spec length = one.plan.cycle_pulses
  spec added = if length % 2 == 0 { steps } else { 2 * steps }

  // The two gaps together add whole cycles, so the starts are whole cycles apart.
  prove 2 * (other.gap - one.gap) == added * length
  spec apart = other.landing() / length - one.landing() / length - added
  prove other.start - one.start == apart * length
}

// The pulse of the last stroke.
pub fn Tihai.landing(self) -> Int { @start + @plan.fixed_pulses(@last_stroke) + 2 * @gap }

// This is after the landing if the phrase ends in rests.
pub fn Tihai.last_pulse(self) -> Int { @landing() + @plan.phrase.size - 1 - @last_stroke }

pub fn Tihai.part_at(self, pulse: Int) -> Part {
  claim if result is :phrase(_, index) { index < @plan.phrase.size }
  claim if result is :lead_in(index) { index < @plan.lead_in.size }

  if pulse < @start { return :outside }
  size = @plan.phrase.size
  for repetition in 0..3 {
    from = @start + @plan.lead_in.size + repetition * (size + @gap)
    if pulse < from {
      return if repetition == 0 { :lead_in(pulse - @start) } else { :gap }
    }

    if pulse < from + size { return :phrase(repetition, pulse - from) }
  }

  :outside
}

// Returns what's recited at this pulse, which is a rest in a gap and outside the tihai.
pub fn Tihai.bol_at(self, pulse: Int) -> Bol {
  match @part_at(pulse) {
    :lead_in(index) => @plan.lead_in[index]
    :phrase(_, index) => @plan.phrase[index]
    :outside | :gap => :rest
  }
}

// Whatever is recited last is recited on sam.
pub proof fn last_stroke_is_on_sam(tihai: Tihai, later: Int) {
  claim tihai.landing() % tihai.plan.cycle_pulses == 0
  claim tihai.bol_at(tihai.landing()) != :rest
  claim if later > tihai.landing() { tihai.bol_at(later) == :rest }
}

// The lead-in is recited whole, from the start.
pub proof fn lead_in_is_recited_first(tihai: Tihai, index: Size) {
  require index < tihai.plan.lead_in.size
  claim tihai.bol_at(tihai.start + index) == tihai.plan.lead_in[index]
}

// Each bol of the phrase is recited three times, at equal distances, straight after the lead-in.
pub proof fn phrase_is_recited_thrice(tihai: Tihai, index: Size, repetition: Size) {
  require index < tihai.plan.phrase.size, repetition < 3

  spec first = tihai.start + tihai.plan.lead_in.size
  claim tihai.bol_at(first + repetition * (tihai.plan.phrase.size + tihai.gap) + index)
    == tihai.plan.phrase[index]
}

// Nothing is recited before the start, in either gap or after the third repetition.
pub proof fn the_rest_is_silent(tihai: Tihai, pulse: Int) {
  spec size = tihai.plan.phrase.size
  spec at = pulse - tihai.start - tihai.plan.lead_in.size
  claim if pulse < tihai.start
      or size <= at < size + tihai.gap
      or 2 * size + tihai.gap <= at < 2 * (size + tihai.gap)
      or at >= 3 * size + 2 * tihai.gap {
    tihai.bol_at(pulse) == :rest
  }
}

// Each repetition's color covers just that repetition, and only the two gaps are drawn as gaps.
pub proof fn parts_are_in_order(tihai: Tihai, pulse: Int) {
  spec size = tihai.plan.phrase.size
  spec at = pulse - tihai.start - tihai.plan.lead_in.size
  claim match tihai.part_at(pulse) {
    :outside => pulse < tihai.start or at >= 3 * size + 2 * tihai.gap
    :lead_in(index) => at < 0 and pulse == tihai.start + index
    :gap => size <= at < size + tihai.gap or 2 * size + tihai.gap <= at < 2 * (size + tihai.gap)
    :phrase(repetition, index) =>
      0 <= repetition < 3 and index < size and at == repetition * (size + tihai.gap) + index
  }
}
