import ./paper { ends_on_sam, farmaishi_strokes, outer_gaps_that_land, write_out }

type SmallCycle = Int where 1 <= it <= 40
type SmallGap = Int where 0 <= it <= 90

fn start_for(bols: [Bol], cycle_pulses: CyclePulses, gap: Gap) -> Int? {
  Tihai.with_outer_gap(Plan { phrase: bols, cycle_pulses }, gap)?.start
}

test start_for {
  // The first tihai in most lessons, from the ninth beat of teental.
  [:ti, :te, :dha], 16, 0           => 8
  [:ti, :te, :dha], 16, 1           => 6
  // This one goes from sam to sam.
  [:ti, :te, :ka, :ta, :dha], 16, 1 => 0
  // This one crosses a sam on its way.
  [:ti, :te, :ka, :ta, :dha], 7, 0  => 0
  // A rest at the end of the phrase falls after sam.
  [:dha, :rest], 16, 0              => 12
  [:dha], 1, 0                      => 0
  [:rest], 16, 0                    => none
  [], 16, 0                         => none
}

test "a tihai matches one that's written out, and ends on sam" (
  lead_in: List<Bol>,
  bols: List<Bol>,
  cycle_pulses: SmallCycle,
  outer_gap: SmallGap,
  inner_gap: SmallGap?,
) {
  plan = Plan { lead_in, phrase: bols, cycle_pulses, inner_gap }
  tihai = Tihai.with_outer_gap(plan, outer_gap) else return
  page = write_out(plan, tihai.start, outer_gap)
  expect ends_on_sam(page, cycle_pulses)
  for pulse in -2..page.size + 2 { expect tihai.bol_at(pulse) == (page.get(pulse) else :rest) }
}

test "each pulse belongs to a repetition, a gap or neither" {
  tihai = Tihai.with_outer_gap(Plan { phrase: [:na, :dha], cycle_pulses: 8 }, 1)
    else panic("it has strokes")
  expect List.filled_by(10, pulse => tihai.part_at(pulse)) == [
    :outside,
    :phrase(0, 0),
    :phrase(0, 1),
    :gap,
    :phrase(1, 0),
    :phrase(1, 1),
    :gap,
    :phrase(2, 0),
    :phrase(2, 1),
    :outside,
  ]
}

test "a chakradar is three rounds, each from its lead-in, with a pause after the first two" {
  plan = Plan { lead_in: [:ge], phrase: [:dha], cycle_pulses: 21, inner_gap: 1 }
  tihai = Tihai.with_outer_gap(plan, 2) else panic("it has a stroke")
  round: List<Part> = [:lead_in(0), :phrase(0, 0), :gap, :phrase(1, 0), :gap, :phrase(2, 0)]
  pause = List.filled(2, Part.pause)
  expect List.filled_by(22, pulse => tihai.part_at(pulse)) == round + pause + round + pause + round
  expect tihai.part_at(-1) is :outside and tihai.part_at(22) is :outside
  expect [0, 7, 8, 15, 16, 21].map(pulse => tihai.round_at(pulse)) == [0, 0, 1, 1, 2, 2]
}

test "a chakradar is farmaishi just when its three strokes are on sam on paper" {
  lead_in: List<Bol> = each([], [:rest, :dha, :ge])
  phrase: List<Bol> = each([:dha], [:ti, :te, :dha, :rest])
  inner_gap: Gap? = each(none, 0, 1, 2)
  for cycle_pulses in 1..=12 {
    plan = Plan { lead_in, phrase, cycle_pulses, inner_gap }
    for pause in 0..=2 * cycle_pulses {
      tihai = Tihai.with_outer_gap(plan, pause) else panic("it has a stroke")
      strokes = farmaishi_strokes(plan, tihai.start, pause)
      expect tihai.is_farmaishi() == not strokes.is_empty()
      for pulse in -1..tihai.last_pulse() + 2 * cycle_pulses {
        expect tihai.is_farmaishi_at(pulse) == strokes.has(pulse)
      }
    }
  }
}

test "a lead-in alone has no tihai" {
  plan = Plan { lead_in: [:dha, :ge], phrase: each([], [:rest]), cycle_pulses: 16 }
  expect Tihai.with_outer_gap(plan, 0) is none and from_start(plan, 0) is :no_stroke
}

fn check_against_paper(plan: Plan, start: Size) {
  cycle_pulses = plan.cycle_pulses
  outer_gaps = outer_gaps_that_land(plan, start)
  match from_start(plan, start) {
    :no_stroke => expect plan.phrase.all(bol => bol == :rest)
    :lands(tihai) => {
      expect tihai.start == start and tihai.outer_gap == outer_gaps[0]
      expect outer_gaps[1] == tihai.outer_gap + tihai.outer_gap_spacing()
    }
    :misses(miss) => {
      expect outer_gaps.is_empty()
      expect (miss.earlier.start + 1) % cycle_pulses == start
      expect miss.later.start == (start + 1) % cycle_pulses
      for near in [miss.earlier, miss.later] {
        expect near.outer_gap == outer_gaps_that_land(plan, near.start)[0]
        expect miss.nearest().outer_gap <= near.outer_gap
      }
    }
  }
}

test "every start of every small cycle agrees with trying each gap on paper" {
  phrases: List<List<Bol>> = [
    [],
    [:rest, :rest],
    [:dha],
    [:dha, :rest],
    [:rest, :dha],
    [:ti, :te, :dha],
    [:ti, :ra, :ki, :ta, :rest, :dha, :rest, :rest],
  ]
  lead_in: List<Bol> = each([], [:dha], [:rest, :ge])
  inner_gap: Gap? = each(none, 0, 1, 4)
  for bols in phrases {
    for cycle_pulses in 1..=17 {
      for start in 0..cycle_pulses {
        check_against_paper(Plan { lead_in, phrase: bols, cycle_pulses, inner_gap }, start)
      }
    }
  }
}

test "any phrase agrees with trying each gap on paper" (
  lead_in: List<Bol>,
  bols: List<Bol>,
  cycle_pulses: SmallCycle,
  start: u8,
  inner_gap: SmallGap?,
) {
  check_against_paper(
    Plan { lead_in, phrase: bols, cycle_pulses, inner_gap },
    Int(start) % cycle_pulses,
  )
}
