// One line of bols, written again with twice or half the pulses. doubling.stet does that to a whole
// composition.
import ./phrase { Bol }

// `fine` has each bol of `coarse` at twice its place, and rests between them. It may lack the last
// rest.
pub spec fn is_half_of(coarse: [Bol], fine: [Bol]) -> Bool {
  coarse.size == (fine.size + 1) / 2 and every at in 0..fine.size {
    fine[at] == if at % 2 == 0 { coarse[at / 2] } else { :rest }
  }
}

pub spec fn is_double_of(fine: [Bol], coarse: [Bol]) -> Bool {
  fine.size == 2 * coarse.size and is_half_of(coarse, fine)
}

// Every syllable is on the 1st, 3rd, 5th… pulse.
pub spec fn can_halve(bols: [Bol]) -> Bool {
  every at in 0..bols.size { at % 2 == 0 or bols[at] == :rest }
}

// The same rhythm at twice the pulses, with a rest after each bol.
pub fn doubled(bols: [Bol]) -> List<Bol> {
  claim is_double_of(result, bols)

  List.filled_by(2 * bols.size, at => if at % 2 == 0 { bols[at / 2] } else { Bol.rest })
}

// A syllable that would have no pulse of its own if there were half as many.
pub data InTheWay { bol: Bol, at: Size }

// The same rhythm at half the pulses. Fails rather than drop a syllable or move it in time.
pub fn halved(bols: [Bol]) -> List<Bol> {
  claim succeeds == can_halve(bols)
  claim if succeeds { is_half_of(result, bols) }

  for at, bol in bols {
    if at % 2 == 1 and bol != :rest { fail InTheWay { bol, at } }
  }

  List.filled_by(bols.size.ceil_div(2), at => bols[2 * at])
}

// A line can be halved in only one way.
pub proof fn halves_one_way(one: [Bol], other: [Bol], fine: [Bol]) {
  require is_half_of(one, fine), is_half_of(other, fine)
  claim one == other

  prove every at in 0..one.size { one[at] == other[at] } by {
    prove fine[2 * at] == one[at] and fine[2 * at] == other[at]
  }
}

// Every syllable of the one is in the other.
pub proof fn keeps_its_strokes(coarse: [Bol], fine: [Bol]) {
  require is_half_of(coarse, fine)
  claim every at in 0..coarse.size { fine[2 * at] == coarse[at] }
  claim fine.all(bol => bol == :rest) == coarse.all(bol => bol == :rest)
}

expect phrase.written(doubled([:dha, :ge, :rest, :dha])) == "dha - ge - - - dha -"
expect phrase.written(halved([:dha, :rest, :ge, :rest, :rest, :rest, :dha])) == "dha ge - dha"
expect halved([:dha, :rest, :rest, :ge]) fails InTheWay { bol: :ge, at: 3 }
