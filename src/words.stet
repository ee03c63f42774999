// How the screen speaks of places in the cycle, gaps and tihais.
import ./composition { Composition }
import ./cycle { Count }
import ./tihai { Miss, Tihai }

pub const ordinals = ["1st", "2nd", "3rd"]

// Musicians count beats from 1. A pulse between beats is a fraction, as in "beat 9+1/4".
pub fn place(pulse: Size, subdivision: Count) -> Text {
  beat = pulse / subdivision + 1
  within = pulse % subdivision
  if within == 0 { "beat {beat}" } else { "beat {beat}+{within}/{subdivision}" }
}

pub fn gaps(pulses: Int) -> Text {
  if pulses == 0 { "no gaps" } else { "gaps of {pulses.with_noun("pulse", "pulses")}" }
}

pub fn settings(piece: Composition) -> Text {
  pulses = piece.subdivision.with_noun("pulse", "pulses")
  "{piece.cycle.title()} · {pulses} a beat · {piece.tempo} bpm"
}

pub fn landing(tihai: Tihai, subdivision: Count) -> Text {
  last = tihai.bol_at(tihai.landing()).name
  "From {place(tihai.start, subdivision)}, with {gaps(tihai.outer_gap)}, the last {last} lands on sam."
}

pub fn missing(miss: Miss, subdivision: Count) -> Text {
  "A start on {place(miss.start, subdivision)} can't work: no gap lands this phrase on sam."
}

pub fn nearest(miss: Miss, subdivision: Count) -> Text {
  drawn = miss.nearest()
  other = if drawn == miss.later { miss.earlier } else { miss.later }
  advice = "Enter takes the nearest: {start_and_gap(drawn, subdivision)}."

  // In a cycle of two pulses, the one before is also the one after.
  if other == drawn { advice } else { "{advice} As near: {start_and_gap(other, subdivision)}." }
}

fn start_and_gap(tihai: Tihai, subdivision: Count) -> Text {
  "{place(tihai.start, subdivision)}, gap {tihai.outer_gap}"
}

// What's happening at the playhead.
pub fn progress(tihai: Tihai, subdivision: Count, pulse: Int) -> Text {
  if pulse == tihai.landing() { return "Sam!" }
  match tihai.part_at(pulse) {
    :outside => {
      beats_left = tihai.start / subdivision - pulse.floor_div(subdivision)
      count = if beats_left > 0 { "{beats_left}" } else { "and…" }
      "Come in on {place(tihai.start, subdivision)}: {count}"
    }
    :lead_in(index) => "Lead-in: {tihai.plan.lead_in[index].written()}"
    :gap => "Gap"
    :pause => "Pause"
    :phrase(repetition, index) =>
      "{ordinals[repetition]} time: {tihai.plan.phrase[index].written()}"
  }
}

// One row of the list of tihais that land.
pub fn offer(tihai: Tihai, subdivision: Count) -> Text {
  gap = "gap {tihai.outer_gap}".pad_end(7)
  start = "from {place(tihai.start, subdivision)}".pad_end(17)
  sams_crossed = tihai.landing() / tihai.plan.cycle_pulses - 1
  crossing = if sams_crossed > 0 { "crosses {sams_crossed.with_noun("sam", "sams")}" } else { "" }
  "{gap} {start} {crossing}"
}

test place {
  0, 4  => "beat 1"
  33, 4 => "beat 9+1/4"
  15, 1 => "beat 16"
}
