// The main screen.
import extra/term_ui as ui
import extra/tui { Frame }
import ./app { App, Notice }
import ./composition { Composition, Line }
import ./dialogs
import ./grid { Scene }
import ./help
import ./keys
import ./layout { Layout }
import ./leaving
import ./phrase { Bol }
import ./saving
import ./styles
import ./tihai { Gap }
import ./words

const offer_rows = 5
const frame_time = 16ms
const notice_time = 3s

// This runs again after every key or timer, so the state changes only inside a handler.
pub fn show(edit app: App, folder: Path) {
  claim if (old app).plays_in_tempo() { app.plays_in_tempo() }
  claim if (old app).has_cursor_in_line() { app.has_cursor_in_line() }
  claim leaving.is_the_only_way_to_list(old app, app)

  // The rules on replacing a file and on unsaved work trust this, so nothing else may change it.
  claim app.saved == old app.saved or saving.save called or leaving.open called

  now = ui.elapsed()
  ui.with_size((columns, rows) => {
    screen(edit app, app.playing_pulse(now), is_roomy: columns >= 72 and rows >= 20)
  })

  before = app.piece
  keys.handle(edit app, folder)
  dialogs.show(edit app, folder)
  app.follow_change(before, now)
  if app.playhead is not none and ui.every("playhead", frame_time) {
    app.stop_a_beat_after_sam(now)
  }
}

// A small terminal keeps its room for the grid, and leaves the rest to the page of keys.
fn screen(edit app: App, playing: Int?, is_roomy: Bool) {
  if is_roomy { header(app) } else { ui.label(" {words.settings(app.piece)}") }
  ui.row(() => {
    line_of_bols(app, :lead_in, "Lead-in")
    if app.piece.is_chakradar() { badge(app.piece) }
  })

  line_of_bols(app, :phrase, "Phrase")

  ui.with_size((columns, rows) => beat_grid(edit app, playing, columns, rows))
  ui.column(padding: (1, 0), () => {
    if playing is some(pulse) { progress(app.piece, pulse) } else { verdict(app.piece) }
  })

  if is_roomy {
    ui.row(() => {
      offers(app.piece)
      ui.panel("Syllables", width: :fixed(32), padding: (1, 0), border_style: styles.muted, () => {
        help.syllables(per_row: 4)
      })
    })

    help.composing(app.piece)
  }

  if app.notice is some(latest) { notice(edit app, latest) } else { help.hints(help.others) }
}

fn header(app: App) {
  title = match app.saved {
    none => "Land the Tihai"
    some(saved) if saved.piece == app.piece => saved.name
    some(saved) => "{saved.name} (edited)"
  }

  ui.row(gap: 2, padding: (1, 0), () => {
    ui.label(title, style: styles.strong, width: :fill)
    ui.label(words.settings(app.piece))
  })
}

// This stays in view while the playhead runs, and when the chosen start can't work.
fn badge(piece: Composition) {
  if piece.shown() is some(drawn) and drawn.is_farmaishi() {
    ui.label(" ★ Farmaishi ", style: styles.mark)
  } else {
    ui.label(" Chakradar ", style: styles.strong)
  }
}

fn line_of_bols(app: App, line: Line, title: Str) {
  ui.canvas(width: :fill, height: :fixed(1), (edit frame) => {
    draw_bols(
      edit frame,
      title,
      app.piece.bols(line),
      if app.line == line { app.cursor } else { none },
    )
  })
}

// A line that's too long for the screen scrolls sideways, to keep the cursor in view. Without the
// cursor, it's shown from its beginning.
fn draw_bols(edit frame: Frame, title: Str, bols: [Bol], own_cursor: Size?) {
  cursor = own_cursor else 0
  label = " {title} ({bols.size})  "
  room = max(frame.columns - label.size, 0)
  var before = phrase.written(bols[..cursor].last_items(room))
  if cursor > 0 { before.add(" ") }
  after = phrase.written(bols[cursor..].first_items(room))

  // The cursor may go as far right as still leaves room for a few bols after it.
  cursor_column = min(before.size, max(room - 1 - min(after.size, room / 4), 0))
  first_column = label.size + cursor_column - before.size
  frame.put(first_column, 0, before + after, styles.strong)
  frame.put(0, 0, label, styles.muted)
  if before.size > cursor_column { frame.put(label.size - 1, 0, "…", styles.muted) }
  if cursor_column + after.size > room { frame.put(frame.columns - 1, 0, "…", styles.muted) }

  if own_cursor is none { return }
  under_cursor = if bols.get(cursor) is some(bol) { bol.written() } else { " " }
  frame.put(label.size + cursor_column, 0, under_cursor, styles.selected)
}

// The grid, above a row with its legend. Its keys are here because they depend on its size.
fn beat_grid(edit app: App, playing: Int?, columns: Size, rows: Size) {
  scene = Scene.new(app.piece, playing)
  lines = Layout.new(columns, max(rows - 1, 0), app.piece.cycle.beats(), app.piece.subdivision)
  (first, last) = scene.span()
  top = if playing is some(pulse) {
    // Someone who's reciting reads ahead.
    lines.top_line(pulse, min(lines.first_pulse(lines.line_of(pulse) + 2), last))
  } else if app.scrolled_to is some(pulse) {
    lines.line_of(pulse)
  } else {
    lines.top_line(first, last)
  }

  ui.canvas((edit frame) => scene.draw(edit frame, lines, top))

  // The grid follows the playhead, and can't be scrolled by hand meanwhile.
  bottom = top + lines.visible_lines - 1
  above = if playing is none { max(top - lines.line_of(first), 0) } else { 0 }
  below = if playing is none { max(lines.line_of(last) - bottom, 0) } else { 0 }
  ui.row(gap: 2, padding: (1, 0), () => {
    ui.styled_text(grid.legend(app.piece), wraps: false, width: :fill)
    if above > 0 {
      ui.label("PgUp ▲ {above.with_noun("line", "lines")}", style: styles.key)
    }

    if below > 0 {
      ui.label("PgDn ▼ {below.with_noun("line", "lines")}", style: styles.key)
    }
  })

  if above > 0 and ui.is_pressed(:page_up) {
    app.scrolled_to = lines.first_pulse(top - min(above, lines.visible_lines))
  }

  if below > 0 and ui.is_pressed(:page_down) {
    app.scrolled_to = lines.first_pulse(top + min(below, lines.visible_lines))
  }
}

// Says whether the chosen start works, and what to do next.
fn verdict(piece: Composition) {
  match piece.outcome() {
    :no_stroke => {
      ui.text(
        "Type a phrase with the syllable keys, or press p for a starter.",
        style: styles.strong,
      )
      ui.text("It needs at least one stroke to land on sam.", style: styles.muted)
    }
    :lands(found) => {
      ui.text("✓ {words.landing(found, piece.subdivision)}", style: styles.good)
      ui.text("  {words.choice(piece.held, found)}", style: styles.muted)
    }
    :misses(miss) => {
      ui.text("✗ {words.missing(miss, piece.subdivision)}", style: styles.bad)
      ui.text("  {words.nearest(miss, piece.subdivision)}")
    }
  }
}

fn progress(piece: Composition, pulse: Int) {
  shown = piece.shown() else panic("only a tihai is played")
  ui.label("▶ {words.progress(shown, piece.subdivision, pulse)}", style: styles.strong)
  ui.label("  Space stops.", style: styles.muted)
}

// Every outer gap has a start that works, so this list has no end, and shows the part around the
// choice.
fn offers(piece: Composition) {
  ui.panel(
    words.offers_title(piece),
    width: :fill,
    padding: (1, 0),
    border_style: styles.muted,
    () => {
      current = piece.shown() else return
      first_outer_gap = max(current.outer_gap - offer_rows / 2, 0)
      for row in 0..offer_rows {
        outer_gap = Gap.of(first_outer_gap + row) else break
        offer = piece.offer(outer_gap) else panic("the phrase has a stroke")
        style = if outer_gap == current.outer_gap { styles.selected } else { styles.plain }
        ui.label(words.offer(offer, piece.subdivision), style: style)
      }
    },
  )
}

fn notice(edit app: App, latest: Notice) {
  ui.column(padding: (1, 0), () => match latest {
    :saved(name) => ui.label("Saved as {name}.", style: styles.good)
    :cant_double(reason, _) => ui.text(words.cant_double(reason), style: styles.bad)
    :cant_halve(reason, _) => ui.text(words.cant_halve(reason), style: styles.bad)
  })

  if ui.after("{latest}", notice_time) { app.notice = none }
}
