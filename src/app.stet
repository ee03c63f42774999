// The state of the interface, and what the student can do to it. There are no ports here.
part editing, reciting

import ./aside { Aside, Asides }
import ./composition { Composition, Line, Refusal }
import ./cycle { Count, Cycle }
import ./library { FileFault, Name }
import ./phrase { Bol }
import ./playhead { Playhead, ticks_per_beat }

pub type Dialog =
  | cycle
  | subdivision
  | starters
  | help
  | save
  | replace(Name)
  // `is_discarding` if the student came to the list by choosing to discard their work.
  | open(List<Name>, is_discarding: Bool)
  | unsaved(Leaving, FileFault?)

// The ways to leave the composition that's on the screen.
pub type Leaving = quit | open

// A composition as it was when it was last opened or saved.
pub data Saved { name: Name, piece: Composition }

// A refusal has the time of its key, so that a second one is shown for as long as the first.
pub type Notice = saved(Name) | refused(Refusal, at: Duration)

pub data App {
  piece: Composition = Composition.new(),
  saved: Saved? = none,
  // The line that has the cursor, and how many of its bols come before the next one that's typed.
  line: Line = :phrase,
  cursor: Size = 0,
  asides: Asides = Asides {},
  // A pulse on the grid's top line, if the student has scrolled it by hand.
  scrolled_to: Int? = none,
  playhead: Playhead? = none,
  // Shown for a moment at the foot of the screen.
  notice: Notice? = none,
  dialog: Dialog? = none,
  // What the student was about to do before stopping to save.
  after_saving: Leaving? = none,
  // What's in the open dialog's input, and why it was last refused.
  typed: Text = "",
  problem: Text = "",
  // The selected row of the open dialog's list.
  selected: Size = 0,
}

// The program opens on a tihai, so that there's something to try at once.
pub fn App.new() -> App {
  claim result.has_cursor_in_line()

  var app = App {}
  app.replace_line(:phrase, phrase.starters[2])
  app.piece.change_outer_gap(3)
  app
}

// Work is saved only while its file holds it. So these take the `fault` that was just found with
// that file, if any.
pub fn App.has_unsaved_work(self, fault: FileFault?) -> Bool {
  claim result
    or (not @has_unsaved_screen(fault) and every line: Line { @unsaved_aside(line, fault) is none })

  @has_unsaved_screen(fault) or @has_unsaved_aside(fault)
}

pub fn App.has_unsaved_screen(self, fault: FileFault?) -> Bool {
  // Nothing is let go unasked but what's in its file, two empty lines or the opening example.
  claim result or match @saved {
    some(saved) => fault is none and @piece == saved.piece
    none => (@piece.phrase.size == 0 and @piece.lead_in.size == 0) or @piece == App.new().piece
  }

  if @saved is some(saved) { return fault is not none or @piece != saved.piece }
  not (@piece.phrase.is_empty() and @piece.lead_in.is_empty()) and @piece != App.new().piece
}

pub fn App.has_unsaved_aside(self, fault: FileFault?) -> Bool {
  claim result or every line: Line { @unsaved_aside(line, fault) is none }

  @unsaved_aside(:lead_in, fault) is not none or @unsaved_aside(:phrase, fault) is not none
}

// What z has for this line, if that's unsaved work.
fn App.unsaved_aside(self, line: Line, fault: FileFault?) -> [Bol]? {
  // Nothing is let go unasked but a starter, a line from before the save, or the one in the file.
  spec had = @asides.of_line(line)
  spec is_let_go = not aside.is_own(line, had.bols)
    or not had.is_new
    or (fault is none and @saved is some(saved) and saved.piece.bols(line) == had.bols)
  claim if is_let_go { result is none } else { result is some(bols) and bols == had.bols }

  kept = @asides.of_line(line)
  if not kept.is_new or not aside.is_own(line, kept.bols) { return none }
  if fault is none and @saved is some(saved) and saved.piece.bols(line) == kept.bols { return none }
  kept.bols
}

// The composition on the screen, with each unsaved line that z has in place of its own.
pub fn App.with_asides_put_back(self, fault: FileFault?) -> Composition {
  claim result.lead_in == (@unsaved_aside(:lead_in, fault) else @piece.lead_in)
  claim result.phrase == (@unsaved_aside(:phrase, fault) else @piece.phrase)

  var piece = copy @piece
  if @unsaved_aside(:lead_in, fault) is some(bols) { piece.lead_in = bols }
  if @unsaved_aside(:phrase, fault) is some(bols) { piece.phrase = bols }
  piece
}

pub fn App.mark_saved(edit self, name: Name) {
  claim self == App { ..old self, saved: Saved { name, piece: old @piece }, asides: @asides }
  claim every line: Line {
    @asides.of_line(line).bols == (old @asides).of_line(line).bols
  }

  @saved = Saved { name, piece: @piece }
  @asides.mark_old()
}

pub spec fn App.lists_compositions(self) -> Bool { @dialog is some(:open(_, _)) }

pub fn App.open_dialog(edit self, take dialog: Dialog) {
  (@dialog, @typed, @problem, @selected) = (dialog, "", "", 0)
}

pub fn App.ask_for_name(edit self) {
  @open_dialog(:save)
  if @saved is some(saved) { @typed = saved.name }
}

pub fn App.close_dialog(edit self) { (@dialog, @after_saving) = (none, none) }

fn App.use_cycle(edit self, take chosen: Cycle) {
  claim @piece.has_lines_of(old @piece) and @piece.cycle == old chosen

  @piece.set_cycle(chosen)
  @close_dialog()
}

// Enter with nothing typed keeps what there is, which the input shows as its placeholder.
pub fn App.enter_cycle(edit self) {
  claim @piece.has_lines_of(old @piece)

  if @typed.is_blank() { return @close_dialog() }
  chosen = Cycle.parse(@typed) catch problem {
    @problem = problem.message
    return
  }

  @use_cycle(chosen)
}

pub fn App.enter_subdivision(edit self) {
  claim @piece.has_lines_of(old @piece)

  if @typed.is_blank() { return @close_dialog() }
  if @typed.trim().to_int() is some(number) and Count.of(number) is some(pulses) {
    @piece.set_subdivision(pulses)
    @close_dialog()
  } else {
    @problem = "Type a whole number from 1 to {cycle.max_count.with_commas()}."
  }
}
