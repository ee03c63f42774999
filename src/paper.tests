// Tihais as a student would work them out on paper. None of the program's arithmetic is used here.
import ./phrase { Bol }
import ./tihai { Plan }

// Writes a tihai out pulse by pulse from sam. In a chakradar, `outer_gap` is the pause.
pub fn write_out(plan: Plan, start: Int, outer_gap: Int) -> List<Bol> {
  round = plan.lead_in + thrice(plan.phrase, plan.inner_gap else outer_gap)
  List.filled(start, Bol.rest)
    + if plan.inner_gap is none { round } else { thrice(round, outer_gap) }
}

fn thrice(bols: [Bol], silence: Int) -> List<Bol> {
  var page = List<Bol>()
  for repetition in 0..3 {
    if repetition > 0 { page.grow_by(silence, :rest) }
    page.extend(bols)
  }

  page
}

pub fn ends_on_sam(page: [Bol], cycle_pulses: Int) -> Bool {
  page.find_last_where(bol => bol != :rest) is some(last) and last % cycle_pulses == 0
}

// Tries each outer gap, up to two cycles long. A stroke in the lead-in isn't enough for a tihai.
pub fn outer_gaps_that_land(plan: Plan, start: Int) -> List<Int> {
  if plan.phrase.all(bol => bol == :rest) { return [] }
  outer_gaps = List.filled_by(2 * plan.cycle_pulses + 1, outer_gap => outer_gap)
  outer_gaps.filter(outer_gap => ends_on_sam(write_out(plan, start, outer_gap), plan.cycle_pulses))
}

// Writes the chakradar out with just one stroke to a phrase, its last, and no lead-in that sounds.
// The first, fifth and ninth strokes are then the three that make a farmaishi. Returns their pulses
// if they're all on sam, or else nothing.
pub fn farmaishi_strokes(plan: Plan, start: Int, pause: Int) -> List<Int> {
  last = plan.phrase.find_last_where(bol => bol != :rest) else return []
  if plan.inner_gap is none { return [] }
  phrase = List.filled_by(plan.phrase.size, at => if at == last { Bol.dha } else { :rest })
  page = write_out(Plan { ..plan, lead_in: plan.lead_in.map(_ => Bol.rest), phrase }, start, pause)
  strokes = List.filled_by(page.size, pulse => pulse).filter(pulse => page[pulse] != :rest)
  three: List<Int> = [strokes[0], strokes[4], strokes[8]]
  if three.all(pulse => pulse % plan.cycle_pulses == 0) { three } else { [] }
}
