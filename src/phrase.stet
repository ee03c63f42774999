// The syllables of the tabla, and the phrases that are made of them.

// A bol is a spoken syllable. Each one lasts a pulse, and so does a rest.
pub table Bol | key: Char {
  dha         | 'd'
  dhin        | 'h'
  dhi         | 'j'
  dhe         | 'y'
  na          | 'n'
  ne          | 'm'
  ta          | 'a'
  tin         | 't'
  ti          | 'i'
  te          | 'e'
  tun         | 'u'
  ra          | 'r'
  re          | 'w'
  ki          | 'k'
  ka          | 'l'
  kat         | 'x'
  ge          | 'g'
  ga          | 'f'
  di          | 'v'
  rest        | '-'
}

// How the bol is written in tabla notation.
pub fn Bol.written(self) -> Str {
  if self is :rest { "-" } else { @name }
}

pub fn written(phrase: [Bol]) -> Text { phrase.map(bol => bol.written()).join(" ") }

// The same rhythm at twice the pulses, with a rest after each bol.
pub fn spread_out(bols: [Bol]) -> List<Bol> {
  List.filled_by(2 * bols.size, at => if at % 2 == 0 { bols[at / 2] } else { Bol.rest })
}

// A syllable that would have no pulse of its own if there were half as many.
pub data InTheWay { bol: Bol, at: Size }

// The same rhythm at half the pulses. Fails rather than drop a syllable or move it in time.
pub fn close_up(bols: [Bol]) -> List<Bol> {
  for at, bol in bols {
    if at % 2 == 1 and bol != :rest { fail InTheWay { bol, at } }
  }

  List.filled_by(bols.size.ceil_div(2), at => bols[2 * at])
}

// Phrases for a student to begin from, the easiest first.
pub const starters: List<List<Bol>> = [
  [:ti, :te, :dha],
  [:dha, :tin, :na, :dha],
  [:ti, :ra, :ki, :ta, :dha],
  [:dha, :ge, :tin, :na, :dha],
  [:kat, :rest, :ti, :te, :dha],
  [:dha, :rest, :dha, :rest, :dha],
  [:dha, :ti, :dha, :ge, :tun, :na, :dha],
  [:ti, :te, :ka, :ta, :ga, :di, :ge, :ne, :dha],
  [:dhe, :re, :dhe, :re, :ki, :ta, :ta, :ka, :dha],
  [:dha, :rest, :ti, :ra, :ki, :ta, :ta, :ka, :ta, :rest, :ti, :ra, :ki, :ta, :dha],
]

test "each bol has a key of its own" {
  bol = each(Bol.all)
  expect Bol.all.count(other => other.key == bol.key) == 1
}

expect written([:dha, :rest, :tin, :na]) == "dha - tin na"
expect written(spread_out([:dha, :ge, :rest, :dha])) == "dha - ge - - - dha -"
expect written(close_up([:dha, :rest, :ge, :rest, :rest, :rest, :dha])) == "dha ge - dha"
expect close_up([:dha, :rest, :rest, :ge]) fails InTheWay { bol: :ge, at: 3 }
