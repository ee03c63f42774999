// Tihais as a student would work them out on paper. None of the program's arithmetic is used here.
import ./phrase { Bol }

// Writes a tihai out pulse by pulse from sam.
pub fn write_out(bols: [Bol], start: Int, gap: Int) -> List<Bol> {
  var page = List.filled(start, Bol.rest)
  for repetition in 0..3 {
    if repetition > 0 { page.grow_by(gap, :rest) }
    page.extend(bols)
  }

  page
}

pub fn ends_on_sam(page: [Bol], cycle_pulses: Int) -> Bool {
  page.find_last_where(bol => bol != :rest) is some(last) and last % cycle_pulses == 0
}

// Tries each gap, up to two cycles long.
pub fn gaps_that_land(bols: [Bol], cycle_pulses: Int, start: Int) -> List<Int> {
  gaps = List.filled_by(2 * cycle_pulses + 1, gap => gap)
  gaps.filter(gap => ends_on_sam(write_out(bols, start, gap), cycle_pulses))
}
