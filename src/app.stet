// The state of the interface, and what the student can do to it. There are no ports here.
import ./composition { Composition }
import ./phrase { Bol }

pub data App {
  piece: Composition = Composition.new(),
  // How many of the phrase's bols come before the place where the next one is typed.
  cursor: Size = 0,
  // A pulse on the grid's top line, if the student has scrolled it by hand.
  scrolled_to: Int? = none,
}

pub fn App.type_bol(edit self, bol: Bol) {
  @piece.phrase.insert(@cursor, bol)
  @cursor += 1
}

pub fn App.erase_before_cursor(edit self) {
  if @cursor == 0 { return }
  @cursor -= 1
  @erase_at_cursor()
}

pub fn App.erase_at_cursor(edit self) {
  if @cursor < @piece.phrase.size { @piece.phrase.remove(@cursor) }
}

// The cursor stops at either end of the phrase.
pub fn App.move_cursor(edit self, to: Int) { @cursor = to.clamp(0, @piece.phrase.size) }

// Call this when the tihai has changed, to bring it back into view.
pub fn App.look_afresh(edit self) { @scrolled_to = none }
