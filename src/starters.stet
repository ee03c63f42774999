// The starter phrases, and which others count as one of them.
import ./phrase { Bol }
import ./rhythm

// Phrases for a student to begin from, the easiest first.
pub const phrases: List<List<Bol>> = [
  [:ti, :te, :dha],
  [:dha, :tin, :na, :dha],
  [:ti, :ra, :ki, :ta, :dha],
  [:dha, :ge, :tin, :na, :dha],
  [:kat, :rest, :ti, :te, :dha],
  [:dha, :rest, :dha, :rest, :dha],
  [:dha, :ti, :dha, :ge, :tun, :na, :dha],
  [:ti, :te, :ka, :ta, :ga, :di, :ge, :ne, :dha],
  [:dhe, :re, :dhe, :re, :ki, :ta, :ta, :ka, :dha],
  [:dha, :rest, :ti, :ra, :ki, :ta, :ta, :ka, :ta, :rest, :ti, :ra, :ki, :ta, :dha],
]

// What halving makes of the starters, once or more.
const halved_phrases: List<List<Bol>> = phrases.flat_map(starter => halvings(starter))

fn halvings(bols: [Bol]) -> List<List<Bol>> {
  if bols.size < 2 { return [] }
  half = rhythm.halved(bols) catch _ { return [] }
  halvings(half) + [half]
}

// Doubling and halving alone can make this phrase from a starter. Halving undoes doubling, so it's
// enough to think of all the halving as coming first.
pub fn counts_as_one(bols: [Bol]) -> Bool {
  claim if phrases.has(bols) { result }

  if phrases.has(bols) or halved_phrases.has(bols) { return true }
  if bols.is_empty() or bols.size % 2 == 1 { return false }
  half = rhythm.halved(bols) catch _ { return false }
  counts_as_one(half)
}
