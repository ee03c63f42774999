// Editing the lead-in and the phrase, and keeping the cursor in its place.
part of app

pub spec fn App.has_cursor_in_line(self) -> Bool { @cursor <= @piece.bols(@line).size }

// The cursor goes to the end of the other line.
pub fn App.switch_line(edit self) {
  @line = @line.other()
  @cursor = @piece.bols(@line).size
}

pub fn App.type_bol(edit self, bol: Bol) {
  @piece.bols(@line).insert(@cursor, bol)
  @cursor += 1
}

pub fn App.erase_before_cursor(edit self) {
  if @cursor == 0 { return }
  @cursor -= 1
  @erase_at_cursor()
}

pub fn App.erase_at_cursor(edit self) {
  if @cursor < @piece.bols(@line).size { @piece.bols(@line).remove(@cursor) }
}

// The cursor stops at either end of its line.
pub fn App.move_cursor(edit self, to: Int) { @cursor = to.clamp(0, @piece.bols(@line).size) }

// The cursor comes to that line, so that z can undo this.
pub fn App.replace_line(edit self, line: Line, take bols: List<Bol>) {
  claim @piece.bols(line) == old bols and @line == line and @cursor == @piece.bols(line).size
  claim @piece.bols(line.other()) == (old @piece).bols(line.other())
  claim @asides.follow_from(old @asides, line, (old @piece).bols(line))

  (@line, @cursor) = (line, bols.size)
  @asides.put_aside(line, replace(edit @piece.bols(line), bols))
}

pub fn App.clear_line(edit self) { @replace_line(@line, []) }

pub fn App.bring_back_line(edit self) {
  kept = replace(edit @asides.of_line(@line), Aside {})
  if not kept.bols.is_empty() { @replace_line(@line, kept.bols) }
}

pub fn App.double_grid(edit self, now: Duration) {
  claim self == App { ..old self, piece: @piece, cursor: @cursor, notice: @notice }
  claim if (old @piece).can_double() {
    @piece.is_double_of(old @piece) and @cursor == 2 * old @cursor and @notice is none
  } else {
    @piece == old @piece and @cursor == old @cursor and @notice is some(:cant_double(_, _))
  }

  // However often it's pressed, it can't use up the memory.
  claim @piece.lead_in.size <= max(old @piece.lead_in.size, 2_000_000)
  claim @piece.phrase.size <= max(old @piece.phrase.size, 2_000_000)

  @piece = @piece.doubled() catch reason {
    @notice = :cant_double(reason, now)
    return
  }

  (@cursor, @notice) = (2 * @cursor, none)
}

pub fn App.halve_grid(edit self, now: Duration) {
  claim self == App { ..old self, piece: @piece, cursor: @cursor, notice: @notice }
  claim if (old @piece).can_halve() {
    @piece.is_half_of(old @piece) and @cursor == (old @cursor + 1) / 2 and @notice is none
  } else {
    @piece == old @piece and @cursor == old @cursor and @notice is some(:cant_halve(_, _))
  }

  @piece = @piece.halved() catch reason {
    @notice = :cant_halve(reason, now)
    return
  }

  (@cursor, @notice) = (@cursor.ceil_div(2), none)
}
