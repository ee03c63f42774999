// How the screen speaks of places in the cycle, gaps and tihais.
import ./composition { CantDouble, CantHalve, Composition, Held }
import ./cycle { Count }
import ./library { FileFault }
import ./tihai { Gap, Miss, Tihai, max_gap }

pub const ordinals = ["1st", "2nd", "3rd"]

// Musicians count beats from 1. A pulse between beats is a fraction, as in "beat 9+1/4".
pub fn place(pulse: Size, subdivision: Count) -> Text {
  beat = pulse / subdivision + 1
  within = pulse % subdivision
  if within == 0 { "beat {beat}" } else { "beat {beat}+{within}/{subdivision}" }
}

pub fn outer_gap_noun(is_chakradar: Bool) -> Str {
  if is_chakradar { "pause" } else { "gap" }
}

// The noun is "gap" or "pause".
pub fn silences(noun: Str, pulses: Int) -> Text {
  if pulses == 0 { "no {noun}s" } else { "{noun}s of {pulses.with_noun("pulse", "pulses")}" }
}

pub fn settings(piece: Composition) -> Text {
  pulses = piece.subdivision.with_noun("pulse", "pulses")
  "{piece.cycle.title()} · {pulses} a beat · {piece.tempo} bpm"
}

pub fn landing(tihai: Tihai, subdivision: Count) -> Text {
  start = place(tihai.start, subdivision)
  gaps = silences("gap", tihai.gap())
  if tihai.plan.is_chakradar() {
    kind = if tihai.is_farmaishi() { "Farmaishi" } else { "Chakradar" }
    return "{kind} from {start}, with {gaps} and {silences("pause", tihai.outer_gap)}."
  }

  "From {start}, with {gaps}, the last {tihai.bol_at(tihai.landing()).name} lands on sam."
}

// What stays as the student edits, and where Tab leads.
pub fn choice(held: Held, tihai: Tihai) -> Text {
  chosen = match held {
    :start(_) => "start"
    :gap(_) => "gap"
    :pause(_) => "pause"
    :farmaishi => "farmaishi"
  }

  stays = "Your {chosen} stays as you edit."
  longer = Gap.of(tihai.outer_gap + tihai.outer_gap_spacing()) else return stays
  "{stays} Tab tries {silences(outer_gap_noun(tihai.plan.is_chakradar()), longer)} from here."
}

pub fn missing(miss: Miss, subdivision: Count) -> Text {
  reason = match miss.later.plan.inner_gap {
    none => "no gap lands this phrase on sam"
    some(gap) => "with gap {gap}, no pause lands on sam"
  }

  "A start on {place(miss.start, subdivision)} can't work: {reason}."
}

pub fn nearest(miss: Miss, subdivision: Count) -> Text {
  drawn = miss.nearest()
  other = if drawn == miss.later { miss.earlier } else { miss.later }

  // A chakradar needs the shorter words, to fit on a row of 80 columns.
  opening = if drawn.plan.is_chakradar() { "Nearest (Enter)" } else { "Enter takes the nearest" }
  advice = "{opening}: {start_and_outer_gap(drawn, subdivision)}."

  // In a cycle of two pulses, the one before is also the one after.
  if other == drawn {
    advice
  } else {
    "{advice} As near: {start_and_outer_gap(other, subdivision)}."
  }
}

fn start_and_outer_gap(tihai: Tihai, subdivision: Count) -> Text {
  "{place(tihai.start, subdivision)}, {outer_gap_noun(tihai.plan.is_chakradar())} {tihai.outer_gap}"
}

// Each refusal fits on a row of 80 columns, so that it takes none from the grid.
pub fn cant_double(reason: CantDouble) -> Text {
  (noun, limit) = match reason {
    :too_many_pulses => ("beat", cycle.max_count)
    :gap_too_long => ("gap", max_gap)
    :pause_too_long => ("pause", max_gap)
    :line_too_long => ("line", composition.max_doubled_line)
  }

  "Can't double: a {noun} can't have more than {limit.with_commas()} pulses."
}

pub fn cant_halve(reason: CantHalve) -> Text {
  match reason {
    :odd_pulses(pulses) =>
      "Can't halve: a beat has {pulses.with_noun("pulse", "pulses")}, which is an odd number."
    :would_drop(line, syllable) => {
      name = if line is :lead_in { "lead-in" } else { "phrase" }
      pulse = (syllable.at + 1).with_commas()
      "Can't halve: it would drop the {syllable.bol.name} on pulse {pulse} of the {name}."
    }
    :odd_lead_in => "Can't halve: the lead-in has an odd number of pulses."
  }
}

pub fn file_fault(fault: FileFault) -> Text {
  match fault {
    :missing => "Its file is missing."
    :unreadable(reason) => "Its file can't be read: {reason}."
    :replaced => "Its file now holds something else."
  }
}

// What's happening at the playhead.
pub fn progress(tihai: Tihai, subdivision: Count, pulse: Int) -> Text {
  if pulse == tihai.landing() { return "Sam!" }
  round = if tihai.plan.is_chakradar() { "Round {tihai.round_at(pulse) + 1} · " } else { "" }
  match tihai.part_at(pulse) {
    :outside => {
      beats_left = tihai.start / subdivision - pulse.floor_div(subdivision)
      count = if beats_left > 0 { "{beats_left}" } else { "and…" }
      "Come in on {place(tihai.start, subdivision)}: {count}"
    }
    :lead_in(index) => "{round}Lead-in: {tihai.plan.lead_in[index].written()}"
    :gap => "{round}Gap"
    :pause => "Pause after round {tihai.round_at(pulse) + 1}"
    :phrase(repetition, index) =>
      "{round}{ordinals[repetition]} time: {tihai.plan.phrase[index].written()}"
  }
}

pub fn offers_title(piece: Composition) -> Text {
  gap = piece.inner_gap else return "Tihais that land (gaps in pulses)"
  "Chakradars with gap {gap} (★ farmaishi)"
}

// One row of the list of tihais that land.
pub fn offer(tihai: Tihai, subdivision: Count) -> Text {
  noun = outer_gap_noun(tihai.plan.is_chakradar())
  outer_gap = "{noun} {"{tihai.outer_gap}".pad_end(3)}"
  start = "from {place(tihai.start, subdivision)}".pad_end(17)
  sams_crossed = tihai.landing() / tihai.plan.cycle_pulses - 1
  crossing = if sams_crossed > 0 { "crosses {sams_crossed.with_noun("sam", "sams")}" } else { "" }
  row = "{outer_gap} {start} {crossing}"
  if not tihai.plan.is_chakradar() { return row }
  if tihai.is_farmaishi() { "★ {row}" } else { "  {row}" }
}

test place {
  0, 4  => "beat 1"
  33, 4 => "beat 9+1/4"
  15, 1 => "beat 16"
}
