// Where the playhead is at a given time. That's worked out from the clock and not counted up frame
// by frame, so a late frame can't make it drift.
import ./cycle { Count }

// Positions are in ticks. There are as many to a beat as there are microseconds in a minute, so
// each microsecond adds exactly `tempo` of them, and nothing is rounded.
pub const ticks_per_beat = 60_000_000

// At the time `since`, it was `ticks` past the sam of the tihai's first cycle.
pub type Playhead { ticks: Int, since: Duration, pub readonly tempo: Count }

pub fn Playhead.new(beat: Int, tempo: Count, now: Duration) -> Playhead {
  claim result.ticks_at(now) == beat * ticks_per_beat and result.tempo == tempo

  Playhead { ticks: beat * ticks_per_beat, since: now, tempo }
}

pub fn Playhead.ticks_at(self, now: Duration) -> Int {
  @ticks + (now.micros() - @since.micros()) * @tempo
}

pub fn Playhead.pulse_at(self, now: Duration, subdivision: Count) -> Int {
  claim result * ticks_per_beat <= @ticks_at(now) * subdivision < (result + 1) * ticks_per_beat

  // Whole beats are taken first, so that the product can't overflow.
  ticks = @ticks_at(now)
  ticks.floor_div(ticks_per_beat) * subdivision
    + ticks.floor_mod(ticks_per_beat) * subdivision / ticks_per_beat
}

// The playhead goes on from where it is.
pub fn Playhead.set_tempo(edit self, tempo: Count, now: Duration) {
  claim @ticks_at(now) == (old self).ticks_at(now) and @tempo == tempo

  self = Playhead { ticks: @ticks_at(now), since: now, tempo }
}

// Any minute, however late, holds exactly as many beats as the tempo says.
pub proof fn never_drifts(playhead: Playhead, now: Duration, later: Duration, subdivision: Count) {
  require later.micros() == now.micros() + 60 * 1_000_000
  claim playhead.pulse_at(later, subdivision)
    == playhead.pulse_at(now, subdivision) + playhead.tempo * subdivision
}

// It moves evenly within a minute too.
pub proof fn moves_evenly(playhead: Playhead, now: Duration, later: Duration) {
  claim (playhead.ticks_at(later) - playhead.ticks_at(now)) * 60 * 1_000_000
    == (later.micros() - now.micros()) * playhead.tempo * ticks_per_beat
}

test "a pulse begins on time, even after an hour" {
  // Each pulse is 285.71… ms long.
  playhead = Playhead.new(-4, 70, 5s)
  expect playhead.pulse_at(5s + 285ms, 3) == -12 and playhead.pulse_at(5s + 286ms, 3) == -11
  expect playhead.pulse_at(5s + 1h - 1us, 3) == 12_587 and playhead.pulse_at(5s + 1h, 3) == 12_588
}

test "a change of tempo keeps the part of a beat that has passed" {
  var playhead = Playhead.new(0, 60, 0s)
  playhead.set_tempo(120, 2500ms)
  expect playhead.pulse_at(2749ms, 1) == 2 and playhead.pulse_at(2750ms, 1) == 3
}
