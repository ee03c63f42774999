// Editing the lead-in and the phrase, at the cursor.
part of app

// The cursor comes to the phrase, so that z can undo this.
pub fn App.replace_phrase(edit self, take bols: List<Bol>) {
  claim @piece.phrase == old bols and @line is :phrase and @cursor == @piece.phrase.size
  claim @piece.lead_in == old @piece.lead_in and @lead_in_aside == old @lead_in_aside

  // However many starters are tried or cleared, z still has the student's latest phrase.
  claim if is_own(old @piece.phrase) {
    @phrase_aside == Aside { bols: old @piece.phrase, is_new: true }
  } else if old @phrase_aside is some(kept) and is_own(kept.bols) {
    @phrase_aside == kept
  } else if (old @piece.phrase).is_empty() {
    @phrase_aside == old @phrase_aside
  } else {
    @phrase_aside == Aside { bols: old @piece.phrase, is_new: true }
  }

  (@line, @cursor) = (:phrase, bols.size)
  replaced = replace(edit @piece.phrase, bols)
  if replaced.is_empty() { return }
  has_own_aside = @phrase_aside is some(kept) and is_own(kept.bols)
  if is_own(replaced) or not has_own_aside { @phrase_aside = Aside { bols: replaced } }
}

// Every lead-in is the student's own, even one that's the same as a starter.
fn App.replace_lead_in(edit self, take bols: List<Bol>) {
  claim @piece.lead_in == old bols and @line is :lead_in and @cursor == @piece.lead_in.size
  claim @piece.phrase == old @piece.phrase and @phrase_aside == old @phrase_aside
  claim if (old @piece.lead_in).is_empty() {
    @lead_in_aside == old @lead_in_aside
  } else {
    @lead_in_aside == Aside { bols: old @piece.lead_in, is_new: true }
  }

  (@line, @cursor) = (:lead_in, bols.size)
  replaced = replace(edit @piece.lead_in, bols)
  if not replaced.is_empty() { @lead_in_aside = Aside { bols: replaced } }
}

pub fn App.clear_line(edit self) {
  match @line {
    :lead_in => @replace_lead_in([])
    :phrase => @replace_phrase([])
  }
}

pub fn App.bring_back_line(edit self) {
  match @line {
    :lead_in => if @lead_in_aside.take() is some(kept) { @replace_lead_in(kept.bols) }
    :phrase => if @phrase_aside.take() is some(kept) { @replace_phrase(kept.bols) }
  }
}

pub spec fn App.has_cursor_in_line(self) -> Bool { @cursor <= @piece.bols(@line).size }

// The cursor goes to the end of the other line.
pub fn App.switch_line(edit self) {
  @line = if @line is :phrase { :lead_in } else { :phrase }
  @cursor = @piece.bols(@line).size
}

pub fn App.type_bol(edit self, bol: Bol) {
  @piece.bols(@line).insert(@cursor, bol)
  @cursor += 1
}

pub fn App.erase_before_cursor(edit self) {
  if @cursor == 0 { return }
  @cursor -= 1
  @erase_at_cursor()
}

pub fn App.erase_at_cursor(edit self) {
  if @cursor < @piece.bols(@line).size { @piece.bols(@line).remove(@cursor) }
}

// The cursor stops at either end of its line.
pub fn App.move_cursor(edit self, to: Int) { @cursor = to.clamp(0, @piece.bols(@line).size) }

pub fn App.double_grid(edit self, now: Duration) {
  claim self == App { ..old self, piece: @piece, cursor: @cursor, notice: @notice }
  claim if (old @piece).can_double() {
    @piece.is_double_of(old @piece) and @cursor == 2 * old @cursor and @notice is none
  } else {
    @piece == old @piece and @cursor == old @cursor and @notice is some(:refused(_, _))
  }

  // However often it's pressed, it can't use up the memory.
  claim @piece.lead_in.size <= max(old @piece.lead_in.size, 2_000_000)
  claim @piece.phrase.size <= max(old @piece.phrase.size, 2_000_000)

  @piece = @piece.doubled() catch refusal {
    @notice = :refused(refusal, now)
    return
  }

  (@cursor, @notice) = (2 * @cursor, none)
}

pub fn App.halve_grid(edit self, now: Duration) {
  claim self == App { ..old self, piece: @piece, cursor: @cursor, notice: @notice }
  claim if (old @piece).can_halve() {
    @piece.is_half_of(old @piece) and @cursor == (old @cursor + 1) / 2 and @notice is none
  } else {
    @piece == old @piece and @cursor == old @cursor and @notice is some(:refused(_, _))
  }

  @piece = @piece.halved() catch refusal {
    @notice = :refused(refusal, now)
    return
  }

  (@cursor, @notice) = (@cursor.ceil_div(2), none)
}
