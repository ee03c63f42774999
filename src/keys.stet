// What each key does on the main screen.
import extra/term_ui as ui
import ./app { App }
import ./phrase { Bol }

pub fn handle(edit app: App) {
  phrase_keys(edit app)
  if is_typed('q') { ui.quit() }
}

fn is_typed(char: Char) -> Bool { ui.is_pressed(:char(char)) }

fn phrase_keys(edit app: App) {
  for bol in Bol.all {
    if is_typed(bol.key) { app.type_bol(bol) }
  }

  if ui.is_pressed(:backspace) { app.erase_before_cursor() }
  if ui.is_pressed(:delete) { app.erase_at_cursor() }
  if is_typed('[') { app.move_cursor(app.cursor - 1) }
  if is_typed(']') { app.move_cursor(app.cursor + 1) }
  if ui.is_pressed(:home) { app.move_cursor(0) }
  if ui.is_pressed(:end) { app.move_cursor(app.phrase.size) }
}
