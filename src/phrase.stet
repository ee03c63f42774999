// The syllables of the tabla, and the phrases that are made of them.

// A bol is a spoken syllable. Each one lasts a pulse, and so does a rest.
pub table Bol | key: Char {
  dha         | 'd'
  dhin        | 'h'
  dhi         | 'j'
  dhe         | 'y'
  na          | 'n'
  ne          | 'm'
  ta          | 'a'
  tin         | 't'
  ti          | 'i'
  te          | 'e'
  tun         | 'u'
  ra          | 'r'
  re          | 'w'
  ki          | 'k'
  ka          | 'l'
  kat         | 'x'
  ge          | 'g'
  ga          | 'f'
  di          | 'v'
  rest        | '-'
}

// How the bol is written in tabla notation.
pub fn Bol.written(self) -> Str {
  if self is :rest { "-" } else { @name }
}

pub fn written(phrase: [Bol]) -> Text { phrase.map(bol => bol.written()).join(" ") }

test "each bol has a key of its own" {
  bol = each(Bol.all)
  expect Bol.all.count(other => other.key == bol.key) == 1
}

expect written([:dha, :rest, :tin, :na]) == "dha - tin na"
