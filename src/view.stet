// The main screen.
import extra/term_ui as ui
import extra/tui { Frame, Run, Style }
import ./app { App }
import ./keys
import ./phrase { Bol }

const muted = Style { dim: true }
const key_style = Style { color: :cyan, bold: true }

const bols_per_row = 4

// This runs again after every key or timer, so the state changes only inside a handler.
pub fn show(edit app: App) {
  ui.label(" Land the Tihai", style: Style { bold: true })
  ui.canvas(height: :fixed(1), (edit frame) => draw_phrase(edit frame, app.phrase, app.cursor))
  ui.spacer()
  bol_keys()
  keys.handle(edit app)
}

// A phrase that's too long for the line scrolls sideways, to keep the cursor in view.
fn draw_phrase(edit frame: Frame, bols: [Bol], cursor: Size) {
  label = " Phrase ({bols.size})  "
  room = max(frame.columns - label.size, 0)
  var before = phrase.written(bols[..cursor].last_items(room))
  if cursor > 0 { before.add(" ") }
  after = phrase.written(bols[cursor..].first_items(room))

  // The cursor may go as far right as still leaves room for a few bols after it.
  cursor_column = min(before.size, max(room - 1 - min(after.size, room / 4), 0))
  first_column = label.size + cursor_column - before.size
  frame.put(first_column, 0, before + after, Style { bold: true })
  frame.put(0, 0, label, muted)
  if before.size > cursor_column { frame.put(label.size - 1, 0, "…", muted) }
  if cursor_column + after.size > room { frame.put(frame.columns - 1, 0, "…", muted) }

  under_cursor = if bols.get(cursor) is some(bol) { bol.written() } else { " " }
  frame.put(label.size + cursor_column, 0, under_cursor, Style { reverse: true })
}

fn bol_keys() {
  ui.panel("Syllables", width: :fixed(32), padding: (1, 0), border_style: muted, () => {
    for row in Bol.all.chunks(bols_per_row) {
      var runs = List<Run>()
      for bol in row {
        runs.push(Run { text: "{bol.key} ", style: key_style })
        runs.push(Run { text: bol.name.pad_end(5) })
      }

      ui.styled_text(runs, wraps: false)
    }
  })
}
