// What each key does on the main screen.
import extra/term_ui as ui
import ./app { App }
import ./composition { Composition }
import ./leaving
import ./phrase { Bol }
import ./saving

const tempo_step = 5

pub fn handle(edit app: App, folder: Path) {
  claim leaving.is_the_only_way_to_list(old app, app)
  claim if (old app).has_cursor_in_line() { app.has_cursor_in_line() }
  claim if (old app).plays_in_tempo() and app.playhead is some(running) {
    running.tempo == old app.piece.tempo
  }

  editing_keys(edit app)
  browsing_keys(edit app.piece)
  if is_typed(' ') { app.play_or_stop(ui.elapsed()) }
  if is_typed('<') { app.piece.change_tempo(-tempo_step) }
  if is_typed('>') { app.piece.change_tempo(tempo_step) }
  if is_typed('p') { app.open_dialog(:starters) }
  if is_typed('c') { app.open_dialog(:cycle) }
  if is_typed('/') { app.open_dialog(:subdivision) }
  if is_typed('?') { app.open_dialog(:help) }
  if is_typed('s') { saving.begin(edit app) }
  if is_typed('o') { leaving.begin(edit app, folder, :open) }
  if is_typed('q') { leaving.begin(edit app, folder, :quit) }
}

fn is_typed(char: Char) -> Bool { ui.is_pressed(:char(char)) }

fn editing_keys(edit app: App) {
  claim app.dialog == old app.dialog
  claim if (old app).has_cursor_in_line() { app.has_cursor_in_line() }

  for bol in Bol.all {
    if is_typed(bol.key) { app.type_bol(bol) }
  }

  // Some terminals send Ctrl-H for Backspace.
  if ui.is_pressed(:backspace) or ui.is_pressed(:char('h'), mods: :ctrl) {
    app.erase_before_cursor()
  }

  if ui.is_pressed(:delete) { app.erase_at_cursor() }
  if ui.is_pressed(:char('u'), mods: :ctrl) { app.clear_line() }
  if is_typed('z') { app.bring_back_line() }
  if is_typed('+') { app.double_grid(ui.elapsed()) }
  if is_typed('_') { app.halve_grid(ui.elapsed()) }
  if is_typed('L') { app.switch_line() }
  if is_typed('[') { app.move_cursor(app.cursor - 1) }
  if is_typed(']') { app.move_cursor(app.cursor + 1) }
  if ui.is_pressed(:home) { app.move_cursor(0) }
  if ui.is_pressed(:end) { app.move_cursor(app.piece.bols(app.line).size) }
}

fn browsing_keys(edit piece: Composition) {
  claim piece.has_lines_of(old piece)

  if ui.is_pressed(:left) { piece.move_start(-1) }
  if ui.is_pressed(:right) { piece.move_start(1) }
  if ui.is_pressed(:left, mods: :shift) { piece.move_start(-piece.subdivision) }
  if ui.is_pressed(:right, mods: :shift) { piece.move_start(piece.subdivision) }
  if ui.is_pressed(:up) { piece.change_outer_gap(-1) }
  if ui.is_pressed(:down) { piece.change_outer_gap(1) }
  if ui.is_pressed(:tab) { piece.change_outer_gap_in_place(1) }
  if ui.is_pressed(:tab, mods: :shift) { piece.change_outer_gap_in_place(-1) }
  if ui.is_pressed(:enter) { piece.take_nearest_start() }
  if is_typed('C') { piece.switch_chakradar() }
  if is_typed('F') { piece.choose_farmaishi() }
  if is_typed(',') { piece.change_inner_gap(-1) }
  if is_typed('.') { piece.change_inner_gap(1) }

  for digit in "123456789".chars {
    if is_typed(digit) { piece.set_subdivision(Int(digit) - Int('0')) }
  }
}
