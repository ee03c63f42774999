// A rhythmic cycle, or taal, and how a student writes one.
import json { Json }

// This isn't a musical limit. It only keeps the arithmetic from overflowing.
pub const max_count = 65_535

// A number of beats, of pulses in a beat or of beats in a minute.
pub type Count = Int where 1 <= it <= max_count

// A vibhag. Its first beat is marked by a clap, or by a wave of the hand if it's khali.
pub data Section { beats: Count, is_khali: Bool = false }

pub type Cycle { pub readonly sections: List<Section> }
  claim 1 <= @sections.sum(section => section.beats) <= max_count

pub Cycle is Json

pub table Problem | message: Text {
  not_a_number    | "Write a number of beats, sections such as 2+3+(2)+3, or t for teental."
  empty_section   | "Each section needs at least one beat."
  too_many_beats  | "A cycle can't have more than {max_count.with_commas()} beats."
}

pub fn Cycle.teental() -> Cycle {
  clapped = Section { beats: 4 }
  Cycle { sections: [clapped, clapped, Section { beats: 4, is_khali: true }, clapped] }
}

// Reads a number of beats, such as 10, or sections, such as 2+3+(2)+3, with khali in parentheses.
// Teental can also be given by its name, or by t.
pub fn Cycle.parse(text: Str) -> Cycle {
  if text.trim().lower_ascii() is "t" | "teental" { return Cycle.teental() }

  var sections = List<Section>(), total = 0
  for part in text.split('+') {
    section = parse_section(part.trim())
    total += section.beats
    if total > max_count { fail Problem.too_many_beats }
    sections.push(section)
  }

  Cycle { sections }
}

fn parse_section(text: Str) -> Section {
  is_khali = text.size >= 2 and text.starts_with("(") and text.ends_with(")")
  digits = if is_khali { text[1..text.size - 1].trim() } else { text }
  if digits.is_empty() or not digits.bytes.all(byte => byte.is_digit()) {
    fail Problem.not_a_number
  }

  number = digits.to_int() else fail Problem.too_many_beats
  if number == 0 { fail Problem.empty_section }
  Section { beats: Count.of(number) else fail Problem.too_many_beats, is_khali }
}

// The text that `parse` reads.
pub fn Cycle.written(self) -> Text { @sections.map(section => section.written()).join("+") }

fn Section.written(self) -> Text {
  if @is_khali { "({@beats})" } else { "{@beats}" }
}

pub fn Cycle.beats(self) -> Count { @sections.sum(section => section.beats) }

pub fn Cycle.title(self) -> Text {
  if self == Cycle.teental() { "Teental, 16 beats" } else { @beats().with_noun("beat", "beats") }
}

// Returns the mark over a beat that begins a section, where the first beat is 0. As in Bhatkhande's
// notation, that's X for sam, 0 for khali, or else the number of the clap.
pub fn Cycle.mark(self, beat: Int) -> Text? {
  var first_beat = 0, claps = 0
  for section in @sections {
    if not section.is_khali { claps += 1 }
    if first_beat == beat {
      return if beat == 0 { "X" } else if section.is_khali { "0" } else { "{claps}" }
    }

    first_beat += section.beats
  }

  none
}
