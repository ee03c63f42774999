// What z would bring back. A line that's cleared or replaced is put aside, in case that was a slip.
import ./composition { Composition, Line }
import ./phrase { Bol }
import ./starters

// It's empty if there's nothing to bring back, and new if it was put aside since the last save.
pub data Aside { bols: List<Bol> = [], is_new: Bool = false }

pub data Asides { lead_in: Aside = Aside {}, phrase: Aside = Aside {} }

pub fn Asides.of_line(self, line: Line) -> edit Aside {
  if line is :lead_in { @lead_in } else { @phrase }
}

// A phrase is the student's own unless it can be had again from the list of starters. Every lead-in
// is, even one that's the same as a starter.
pub fn is_own(line: Line, bols: [Bol]) -> Bool {
  claim result == (bols.size > 0 and (line is :lead_in or not starters.counts_as_one(bols)))

  not bols.is_empty() and (line is :lead_in or not starters.counts_as_one(bols))
}

// This is what z should have once `replaced` has left its line. However many starters are tried or
// cleared, that's still the latest line of the student's own.
pub spec fn Asides.follow_from(self, before: Asides, line: Line, replaced: [Bol]) -> Bool {
  is_kept =
    is_own(line, replaced) or (replaced.size > 0 and not is_own(line, before.of_line(line).bols))
  if not is_kept { return self == before }
  @of_line(line).bols == replaced
    and @of_line(line).is_new
    and @of_line(line.other()) == before.of_line(line.other())
}

pub fn Asides.put_aside(edit self, line: Line, take bols: List<Bol>) {
  claim @follow_from(old self, line, old bols)

  if bols.is_empty() { return }
  edit kept = @of_line(line)
  if is_own(line, bols) or not is_own(line, kept.bols) { kept = Aside { bols, is_new: true } }
}

// z keeps its lines, but the student has chosen to save without them.
pub fn Asides.mark_old(edit self) {
  claim every line: Line {
    @of_line(line) == Aside { ..(old self).of_line(line), is_new: false }
  }

  for line in Line.all { @of_line(line).is_new = false }
}

// Returns the composition with what z has in place of each of these lines.
pub fn Asides.put_back(self, lines: [Line], take piece: Composition) -> Composition {
  claim every line: Line {
    result.bols(line) == if lines.has(line) { @of_line(line).bols } else { (old piece).bols(line) }
  }

  for line in lines { piece.bols(line) = @of_line(line).bols }
  piece
}
