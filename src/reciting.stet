// Starting and stopping the playhead, and keeping it in step with the composition.
part of app

const count_in_beats = 4

pub spec fn App.plays_in_tempo(self) -> Bool {
  if @playhead is some(running) { running.tempo == @piece.tempo } else { true }
}

// `view.show` claims that the playhead keeps the student's tempo through every event. Saving and
// leaving could change any part of the App, so its proof needs them to claim that they don't upset
// it.
pub spec fn App.recites_as(self, before: App) -> Bool {
  @piece == before.piece and @playhead == before.playhead
}

// Call this after each event. If the tihai has changed, it comes back into view and the playhead
// stops. If only the tempo has, the playhead carries on.
pub fn App.follow_change(edit self, take before: Composition, now: Duration) {
  claim self == App { ..old self, playhead: @playhead, scrolled_to: @scrolled_to }
  claim (@playhead is not none)
    == (old @playhead is not none and @piece.is_same_but_for_tempo(old before))
  claim if old @playhead is some(was) and @playhead is some(running) {
    running.ticks_at(now) == was.ticks_at(now)
      and if was.tempo == (old before).tempo { running.tempo == @piece.tempo }
  }

  if before.tempo != @piece.tempo and edit @playhead is some(running) {
    running.set_tempo(@piece.tempo, now)
  }

  before.tempo = @piece.tempo
  if before != @piece { (@scrolled_to, @playhead) = (none, none) }
}

pub fn App.play_or_stop(edit self, now: Duration) {
  claim self == App { ..old self, playhead: @playhead, scrolled_to: none }
  claim (@playhead is not none) == (old @playhead is none and @piece.shown() is not none)

  // It counts in for four beats before the tihai's first, at the student's tempo.
  claim if @playhead is some(running) and @piece.shown() is some(shown) {
    running.tempo == @piece.tempo
      and running.ticks_at(now) == (shown.start / @piece.subdivision - 4) * ticks_per_beat
  }

  @scrolled_to = none
  if @playhead is not none {
    @playhead = none
  } else if @piece.shown() is some(shown) {
    first_beat = shown.start / @piece.subdivision - count_in_beats
    @playhead = Playhead.new(first_beat, @piece.tempo, now)
  }
}

// The playhead rests on the last stroke until it's stopped.
pub fn App.playing_pulse(self, now: Duration) -> Int? {
  claim if @playhead is some(running) and @piece.shown() is some(shown) {
    reached = (running.ticks_at(now) * @piece.subdivision).floor_div(ticks_per_beat)
    result is some(pulse) and pulse == min(reached, shown.landing())
  } else {
    result is none
  }

  pulse = (try @playhead).pulse_at(now, @piece.subdivision)
  min(pulse, (try @piece.shown()).landing())
}

pub fn App.stop_a_beat_after_sam(edit self, now: Duration) {
  claim self == old self or self == App { ..old self, playhead: none }
  claim if old @playhead is some(running) and @piece.shown() is some(shown) {
    sam_beat = shown.landing() / @piece.subdivision
    (@playhead is none) == (running.ticks_at(now) >= (sam_beat + 1) * ticks_per_beat)
  }

  running = @playhead else return
  shown = @piece.shown() else return
  if running.pulse_at(now, @piece.subdivision) >= shown.landing() + @piece.subdivision {
    @playhead = none
  }
}
