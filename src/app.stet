// The state of the interface, and what the student can do to it. There are no ports here.
part editing, reciting

import ./aside { Aside, Asides }
import ./composition { CantDouble, CantHalve, Composition, Line }
import ./cycle { Count, Cycle }
import ./library { Name }
import ./phrase { Bol }
import ./playhead { Playhead, ticks_per_beat }
import ./starters
import ./unsaved { Unsaved }

pub type Dialog =
  | cycle
  | subdivision
  | starters
  | help
  // These hold all the progress of leaving a composition, so closing one calls that off.
  | unsaved(Goal, Unsaved)
  | save(next: Goal?)
  | replace(Name, next: Goal?)
  | open(Listing)

// What the student is leaving the composition on the screen to do.
pub type Goal = quit | open

// The compositions to choose from, and whether the student came to them by discarding their work.
pub data Listing { names: List<Name>, is_work_discarded: Bool }

// A composition as it was when it was last opened or saved.
pub data Saved { name: Name, piece: Composition }

// A refusal has the time of its key, so that a second one is shown for as long as the first.
pub type Notice =
  | saved(Name)
  | cant_double(CantDouble, at: Duration)
  | cant_halve(CantHalve, at: Duration)

pub data App {
  piece: Composition = Composition.new(),
  saved: Saved? = none,
  // The line that has the cursor, and how many of its bols come before the next one that's typed.
  line: Line = :phrase,
  cursor: Size = 0,
  asides: Asides = Asides {},
  // A pulse on the grid's top line, if the student has scrolled it by hand.
  scrolled_to: Int? = none,
  playhead: Playhead? = none,
  // Shown for a moment at the foot of the screen.
  notice: Notice? = none,
  dialog: Dialog? = none,
  // What's in the open dialog's input, and why it was last refused.
  typed: Text = "",
  problem: Text = "",
  // The selected row of the open dialog's list.
  selected: Size = 0,
}

// The program opens on a tihai, so that there's something to try at once.
pub fn App.new() -> App {
  claim result.has_cursor_in_line()

  var app = App {}
  app.replace_line(:phrase, starters.phrases[2])
  app.piece.change_outer_gap(3)
  app
}

pub fn App.mark_saved(edit self, name: Name) {
  claim self == App { ..old self, saved: Saved { name, piece: old @piece }, asides: @asides }
  claim every line: Line {
    @asides.of_line(line).bols == (old @asides).of_line(line).bols
  }

  @saved = Saved { name, piece: @piece }
  @asides.mark_old()
}

pub spec fn App.lists_compositions(self) -> Bool { @dialog is some(:open(_)) }

pub fn App.open_dialog(edit self, take dialog: Dialog) {
  (@dialog, @typed, @problem, @selected) = (dialog, "", "", 0)
}

pub fn App.close_dialog(edit self) { @dialog = none }

fn App.use_cycle(edit self, take chosen: Cycle) {
  claim @piece.has_lines_of(old @piece) and @piece.cycle == old chosen

  @piece.set_cycle(chosen)
  @close_dialog()
}

// Enter with nothing typed keeps what there is, which the input shows as its placeholder.
pub fn App.enter_cycle(edit self) {
  claim @piece.has_lines_of(old @piece)

  if @typed.is_blank() { return @close_dialog() }
  chosen = Cycle.parse(@typed) catch problem {
    @problem = problem.message
    return
  }

  @use_cycle(chosen)
}

pub fn App.enter_subdivision(edit self) {
  claim @piece.has_lines_of(old @piece)

  if @typed.is_blank() { return @close_dialog() }
  if @typed.trim().to_int() is some(number) and Count.of(number) is some(pulses) {
    @piece.set_subdivision(pulses)
    @close_dialog()
  } else {
    @problem = "Type a whole number from 1 to {cycle.max_count.with_commas()}."
  }
}
