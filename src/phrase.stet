// The syllables of the tabla, and the phrases that are made of them.

// A bol is a spoken syllable. Each one lasts a pulse, and so does a rest.
pub table Bol | key: Char {
  dha         | 'd'
  dhin        | 'h'
  dhi         | 'j'
  dhe         | 'y'
  na          | 'n'
  ne          | 'm'
  ta          | 'a'
  tin         | 't'
  ti          | 'i'
  te          | 'e'
  tun         | 'u'
  ra          | 'r'
  re          | 'w'
  ki          | 'k'
  ka          | 'l'
  kat         | 'x'
  ge          | 'g'
  ga          | 'f'
  di          | 'v'
  rest        | '-'
}

// How the bol is written in tabla notation.
pub fn Bol.written(self) -> Str {
  if self is :rest { "-" } else { @name }
}

pub fn written(phrase: [Bol]) -> Text { phrase.map(bol => bol.written()).join(" ") }

// `fine` has each bol of `coarse` at twice its place, and rests between them. It may lack the last
// rest.
pub spec fn is_same_rhythm(coarse: [Bol], fine: [Bol]) -> Bool {
  coarse.size == (fine.size + 1) / 2 and every at in 0..fine.size {
    fine[at] == if at % 2 == 0 { coarse[at / 2] } else { :rest }
  }
}

pub spec fn is_spread_out(coarse: [Bol], fine: [Bol]) -> Bool {
  fine.size == 2 * coarse.size and is_same_rhythm(coarse, fine)
}

// Every syllable is on the 1st, 3rd, 5th… pulse.
pub spec fn can_close_up(bols: [Bol]) -> Bool {
  every at in 0..bols.size { at % 2 == 0 or bols[at] == :rest }
}

// The same rhythm at twice the pulses, with a rest after each bol.
pub fn spread_out(bols: [Bol]) -> List<Bol> {
  claim is_spread_out(bols, result)

  List.filled_by(2 * bols.size, at => if at % 2 == 0 { bols[at / 2] } else { Bol.rest })
}

// A syllable that would have no pulse of its own if there were half as many.
pub data InTheWay { bol: Bol, at: Size }

// The same rhythm at half the pulses. Fails rather than drop a syllable or move it in time.
pub fn close_up(bols: [Bol]) -> List<Bol> {
  claim succeeds == can_close_up(bols)
  claim if succeeds { is_same_rhythm(result, bols) }

  for at, bol in bols {
    if at % 2 == 1 and bol != :rest { fail InTheWay { bol, at } }
  }

  List.filled_by(bols.size.ceil_div(2), at => bols[2 * at])
}

// A line closes up in only one way.
pub proof fn closes_up_one_way(one: [Bol], other: [Bol], fine: [Bol]) {
  require is_same_rhythm(one, fine), is_same_rhythm(other, fine)
  claim one == other

  prove every at in 0..one.size { one[at] == other[at] } by {
    prove fine[2 * at] == one[at] and fine[2 * at] == other[at]
  }
}

// Every syllable of the one is in the other.
pub proof fn keeps_its_strokes(coarse: [Bol], fine: [Bol]) {
  require is_same_rhythm(coarse, fine)
  claim every at in 0..coarse.size { fine[2 * at] == coarse[at] }
  claim fine.all(bol => bol == :rest) == coarse.all(bol => bol == :rest)
}

// Phrases for a student to begin from, the easiest first.
pub const starters: List<List<Bol>> = [
  [:ti, :te, :dha],
  [:dha, :tin, :na, :dha],
  [:ti, :ra, :ki, :ta, :dha],
  [:dha, :ge, :tin, :na, :dha],
  [:kat, :rest, :ti, :te, :dha],
  [:dha, :rest, :dha, :rest, :dha],
  [:dha, :ti, :dha, :ge, :tun, :na, :dha],
  [:ti, :te, :ka, :ta, :ga, :di, :ge, :ne, :dha],
  [:dhe, :re, :dhe, :re, :ki, :ta, :ta, :ka, :dha],
  [:dha, :rest, :ti, :ra, :ki, :ta, :ta, :ka, :ta, :rest, :ti, :ra, :ki, :ta, :dha],
]

// What halving makes of the starters, once or more.
const halved_starters: List<List<Bol>> = starters.flat_map(starter => halvings(starter))

fn halvings(bols: [Bol]) -> List<List<Bol>> {
  if bols.size < 2 { return [] }
  half = close_up(bols) catch _ { return [] }
  halvings(half) + [half]
}

// Doubling and halving alone can make this phrase from a starter. Halving undoes doubling, so it's
// enough to think of all the halving as coming first.
pub fn counts_as_starter(bols: [Bol]) -> Bool {
  claim if starters.has(bols) { result }

  if starters.has(bols) or halved_starters.has(bols) { return true }
  if bols.is_empty() or bols.size % 2 == 1 { return false }
  half = close_up(bols) catch _ { return false }
  counts_as_starter(half)
}

test "each bol has a key of its own" {
  bol = each(Bol.all)
  expect Bol.all.count(other => other.key == bol.key) == 1
}

expect written([:dha, :rest, :tin, :na]) == "dha - tin na"
expect written(spread_out([:dha, :ge, :rest, :dha])) == "dha - ge - - - dha -"
expect written(close_up([:dha, :rest, :ge, :rest, :rest, :rest, :dha])) == "dha ge - dha"
expect close_up([:dha, :rest, :rest, :ge]) fails InTheWay { bol: :ge, at: 3 }
