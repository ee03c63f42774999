// What the screen says about the keys.
import extra/term_ui as ui
import extra/tui { Run }
import ./composition { Composition }
import ./phrase { Bol }
import ./styles
import ./words

// The rows of hints at the foot of the screen.
pub fn composing(piece: Composition) {
  hints([
    ("←→", "start"),
    ("↑↓", words.outer_gap_noun(piece.is_chakradar())),
    ("1-9", "pulses"),
    ("c", "cycle"),
    ("Space", "recite"),
    ("< >", "tempo"),
  ])

  hints([("L", "lead-in or phrase"), ("C", "chakradar"), (", .", "its gap"), ("F", "farmaishi")])
}

pub const others = [
  ("?", "keys"),
  ("p", "phrases"),
  ("Bksp", "erase"),
  ("^U", "clear"),
  ("s", "save"),
  ("o", "open"),
  ("q", "quit"),
]

const all_keys = [
  ("[ ] Home End  L", "move the cursor, go to lead-in or phrase"),
  ("Backspace Delete", "erase a syllable"),
  ("Ctrl-U  p  z", "clear, take a starter phrase, bring back"),
  ("← →", "move the start a pulse (Shift: a beat)"),
  ("↑ ↓", "browse gaps or pauses, each with its start"),
  ("Tab Shift-Tab", "a longer or shorter one from this start"),
  ("Enter", "take the nearest start that works"),
  ("C  , .", "chakradar on or off, shorter or longer gap"),
  ("F", "the farmaishi with the shortest pause"),
  ("c", "choose teental or your own cycle"),
  ("1-9  /", "set the pulses in a beat, or type a number"),
  ("+  _", "double or halve them, at the same speed"),
  ("Space  < >", "recite or stop, slower, faster"),
  ("PgUp PgDn", "scroll a long tihai"),
  ("s  o  q", "save, open, quit"),
]

pub fn hints(pairs: [(Str, Str)]) {
  var runs = List<Run>()
  for (key, action) in pairs {
    runs.push(Run { text: " {key} ", style: styles.key })
    runs.push(Run { text: "{action} " })
  }

  ui.styled_text(runs)
}

pub fn syllables(per_row: Size) {
  for row in Bol.all.chunks(per_row) {
    var runs = List<Run>()
    for bol in row {
      runs.push(Run { text: "{bol.key} ", style: styles.key })
      runs.push(Run { text: bol.name.pad_end(5) })
    }

    ui.styled_text(runs)
  }
}

pub fn page() {
  syllables(per_row: 5)
  ui.label("")
  for (keys, action) in all_keys {
    ui.styled_text([Run { text: keys.pad_end(18), style: styles.key }, Run { text: action }])
  }
}
