// The arithmetic of a tihai. Time is counted in pulses, and pulse 0 is the sam of the cycle in
// which the tihai starts. So every multiple of the cycle's length is a sam.
import ./phrase { Bol }

// These ranges aren't musical limits. They only keep the arithmetic from overflowing.
pub type CyclePulses = Int where 1 <= it < 1 << 32
pub type Gap = Int where 0 <= it < 1 << 32

// What a tihai holds at one pulse. `repetition` is 0, 1 or 2, and `index` is a place in the phrase.
pub type Part = outside | gap | phrase(repetition: Int, index: Size)

// A phrase that's played three times from `start`, with `gap` silent pulses after the first two.
pub type Tihai {
  pub readonly phrase: List<Bol>,
  pub readonly cycle_pulses: CyclePulses,
  pub readonly start: Size,
  pub readonly gap: Gap,
  last_stroke: Size,
}
  claim @start < @cycle_pulses
  claim is_last_stroke(@phrase, @last_stroke)
  // No code can make a tihai that misses sam.
  claim lands(@phrase.size, @last_stroke, @cycle_pulses, @start, @gap)

pub spec fn is_last_stroke(bols: [Bol], at: Int) -> Bool {
  0 <= at < bols.size and bols[at] != :rest and every i in at + 1..bols.size { bols[i] == :rest }
}

pub spec fn lands(size: Int, last_stroke: Int, cycle_pulses: Int, start: Int, gap: Int) -> Bool {
  cycle_pulses > 0 and (start + size + gap + size + gap + last_stroke) % cycle_pulses == 0
}

// Returns the tihai that has this gap, since there's just one start in the cycle that suits it.
// Returns none if the phrase has no stroke to land.
pub fn Tihai.with_gap(bols: [Bol], cycle_pulses: CyclePulses, gap: Gap) -> Tihai? {
  claim (result is none) == bols.all(bol => bol == :rest)
  claim if result is some(found) {
    found.phrase == bols and found.cycle_pulses == cycle_pulses and found.gap == gap
  }

  last_stroke = try bols.find_last_where(bol => bol != :rest)
  pulses_before_sam = 2 * (bols.size + gap) + last_stroke
  start = (-pulses_before_sam).floor_mod(cycle_pulses)
  Tihai { phrase: bols, cycle_pulses, start, gap, last_stroke }
}

// What comes of a student's choice of start or gap.
pub type Outcome = no_stroke | lands(Tihai) | misses(Miss)

// A start that can't work, and the tihais that begin one pulse before it and one pulse after it.
pub data Miss { start: Size, earlier: Tihai, later: Tihai }

// Both are equally near, so this prefers the one with the shorter gap.
pub fn Miss.nearest(self) -> Tihai {
  claim result == @earlier or result == @later
  claim result.gap <= @earlier.gap and result.gap <= @later.gap

  if @earlier.gap < @later.gap { @earlier } else { @later }
}

pub spec fn Tihai.is_from(self, bols: [Bol], cycle_pulses: Int, start: Int) -> Bool {
  @phrase == bols and @cycle_pulses == cycle_pulses and @start == start
}

// Whether the same phrase, in the same cycle, would land with another start and gap.
spec fn Tihai.would_land(self, start: Int, gap: Int) -> Bool {
  gap >= 0 and lands(@phrase.size, @last_stroke, @cycle_pulses, start, gap)
}

spec fn Tihai.no_shorter_gap_from(self, start: Int) -> Bool {
  every gap in 0..@gap { not @would_land(start, gap) }
}

spec fn Tihai.no_gap_from(self, start: Int) -> Bool {
  every gap: Int { not @would_land(start, gap) }
}

// No gap of any length lands from the start, and the two tihais are from the pulses next to it,
// each with its shortest gap.
pub spec fn Miss.is_right(self, bols: [Bol], cycle_pulses: Int) -> Bool {
  cycle_pulses > 0
    and @earlier.is_from(bols, cycle_pulses, (@start + cycle_pulses - 1) % cycle_pulses)
    and @later.is_from(bols, cycle_pulses, (@start + 1) % cycle_pulses)
    and @earlier.no_shorter_gap_from(@earlier.start)
    and @later.no_shorter_gap_from(@later.start)
    and @later.no_gap_from(@start)
}

// This is the tihai to show for a chosen start. It begins there, or else nothing can and it begins
// a pulse away. Of those that are as near, none has a shorter gap.
pub spec fn Tihai.is_best_for(self, chosen: Int) -> Bool {
  if @start == chosen { return @no_shorter_gap_from(chosen) }
  before = (chosen + @cycle_pulses - 1) % @cycle_pulses
  after = (chosen + 1) % @cycle_pulses
  @no_gap_from(chosen)
    and (@start == before or @start == after)
    and @no_shorter_gap_from(before)
    and @no_shorter_gap_from(after)
}

// Returns the tihai that lands from this start with the shortest gap, or else the nearest that do.
pub fn from_start(bols: [Bol], cycle_pulses: CyclePulses, start: Size) -> Outcome {
  require start < cycle_pulses
  claim (result is :no_stroke) == bols.all(bol => bol == :rest)
  claim if result is :lands(found) {
    found.is_from(bols, cycle_pulses, start) and found.no_shorter_gap_from(start)
  }

  claim if result is :misses(miss) { miss.start == start and miss.is_right(bols, cycle_pulses) }

  last_stroke = bols.find_last_where(bol => bol != :rest) else return :no_stroke
  if shortest_gap(bols.size, last_stroke, cycle_pulses, start) is some(gap) {
    return :lands(Tihai { phrase: bols, cycle_pulses, start, gap, last_stroke })
  }

  before = if start == 0 { cycle_pulses - 1 } else { start - 1 }
  after = if start == cycle_pulses - 1 { 0 } else { start + 1 }
  :misses(Miss {
    start,
    earlier: neighbor(bols, last_stroke, cycle_pulses, before),
    later: neighbor(bols, last_stroke, cycle_pulses, after),
  })
}

fn neighbor(bols: [Bol], last_stroke: Size, cycle_pulses: CyclePulses, start: Size) -> Tihai {
  proved require start < cycle_pulses and is_last_stroke(bols, last_stroke)
  proved require (start + last_stroke) % 2 == 0

  gap = shortest_gap(bols.size, last_stroke, cycle_pulses, start)
    else panic("every other start works")
  Tihai { phrase: bols, cycle_pulses, start, gap, last_stroke }
}

// The two gaps add an even number of pulses. So they can't make up an odd shortfall, unless the
// cycle is odd too, and then they can reach the sam after.
fn shortest_gap(size: Size, last_stroke: Size, cycle_pulses: CyclePulses, start: Size) -> Gap? {
  claim (result is none) == (cycle_pulses % 2 == 0 and (start + last_stroke) % 2 == 1)
  claim if result is some(gap) { lands(size, last_stroke, cycle_pulses, start, gap) }
  claim every gap: Int {
    if gap >= 0 and lands(size, last_stroke, cycle_pulses, start, gap) {
      result is some(shortest) and shortest <= gap
    }
  }

  shortfall = (-(start + 2 * size + last_stroke)).floor_mod(cycle_pulses)
  if shortfall % 2 == 0 { return shortfall / 2 }
  if cycle_pulses % 2 == 1 { (shortfall + cycle_pulses) / 2 } else { none }
}

// The gaps that land from one start are this far apart.
pub fn Tihai.gap_spacing(self) -> Int {
  if @cycle_pulses % 2 == 0 { @cycle_pulses / 2 } else { @cycle_pulses }
}

// Tihais whose gaps are that far apart, or a multiple of it, have the same start.
pub proof fn spacing_keeps_start(one: Tihai, other: Tihai, steps: Int) {
  require other.phrase == one.phrase, other.cycle_pulses == one.cycle_pulses
  require other.gap == one.gap + steps * one.gap_spacing()
  claim other.start == one.start

  spec length = one.cycle_pulses
  spec added = if length % 2 == 0 { steps } else { 2 * steps }

  // The two gaps together add whole cycles, so the starts are whole cycles apart.
  prove 2 * (other.gap - one.gap) == added * length
  spec apart = other.landing() / length - one.landing() / length - added
  prove other.start - one.start == apart * length
}

// The pulse of the last stroke.
pub fn Tihai.landing(self) -> Int { @start + 2 * (@phrase.size + @gap) + @last_stroke }

// This is after the landing if the phrase ends in rests.
pub fn Tihai.last_pulse(self) -> Int { @start + 3 * @phrase.size + 2 * @gap - 1 }

pub fn Tihai.part_at(self, pulse: Int) -> Part {
  claim if result is :phrase(_, index) { index < @phrase.size }

  size = @phrase.size
  for repetition in 0..3 {
    from = @start + repetition * (size + @gap)
    if pulse < from {
      return if repetition == 0 { :outside } else { :gap }
    }

    if pulse < from + size { return :phrase(repetition, pulse - from) }
  }

  :outside
}

// Returns what's recited at this pulse, which is a rest in a gap and outside the tihai.
pub fn Tihai.bol_at(self, pulse: Int) -> Bol {
  if @part_at(pulse) is :phrase(_, index) { @phrase[index] } else { :rest }
}

// Whatever is recited last is recited on sam.
pub proof fn last_stroke_is_on_sam(tihai: Tihai, later: Int) {
  claim tihai.landing() % tihai.cycle_pulses == 0
  claim tihai.bol_at(tihai.landing()) != :rest
  claim if later > tihai.landing() { tihai.bol_at(later) == :rest }
}

// Each bol of the phrase is recited three times, at equal distances.
pub proof fn phrase_is_recited_thrice(tihai: Tihai, index: Size, repetition: Size) {
  require index < tihai.phrase.size, repetition < 3
  claim tihai.bol_at(tihai.start + repetition * (tihai.phrase.size + tihai.gap) + index)
    == tihai.phrase[index]
}

// Nothing is recited before the start, in either gap or after the third repetition.
pub proof fn the_rest_is_silent(tihai: Tihai, pulse: Int) {
  spec size = tihai.phrase.size
  spec at = pulse - tihai.start
  claim if at < 0
      or size <= at < size + tihai.gap
      or 2 * size + tihai.gap <= at < 2 * (size + tihai.gap)
      or at >= 3 * size + 2 * tihai.gap {
    tihai.bol_at(pulse) == :rest
  }
}

// Each repetition's color covers just that repetition, and only the two gaps are drawn as gaps.
pub proof fn parts_are_in_order(tihai: Tihai, pulse: Int) {
  spec size = tihai.phrase.size
  spec at = pulse - tihai.start
  claim match tihai.part_at(pulse) {
    :outside => at < 0 or at >= 3 * size + 2 * tihai.gap
    :gap => size <= at < size + tihai.gap or 2 * size + tihai.gap <= at < 2 * (size + tihai.gap)
    :phrase(repetition, index) =>
      0 <= repetition < 3 and index < size and at == repetition * (size + tihai.gap) + index
  }
}
