// The boxes that open over the main screen. Esc closes any of them.
import extra/term_ui as ui
import ./app { App, Goal, Listing }
import ./help
import ./leaving
import ./library { Name }
import ./phrase
import ./saving
import ./starters
import ./styles
import ./unsaved { Unsaved }
import ./words

const max_list_rows = 10

pub fn show(edit app: App, folder: Path) {
  claim before leaving.open(_, _, _) { (old app).lists_compositions() }
  claim before leaving.open_chosen(_, _, listing) { old app.dialog == :open(listing) }
  claim leaving.is_the_only_way_to_list(old app, app)
  claim if (old app).has_cursor_in_line() { app.has_cursor_in_line() }
  claim app.playhead is none or app.playhead == old app.playhead

  match app.dialog else return {
    :cycle => choose_cycle(edit app)
    :subdivision => choose_subdivision(edit app)
    :starters => choose_starter(edit app)
    :help => dialog(edit app, "Keys", (edit _open) => help.page())
    :save(next) => choose_name(edit app, folder, next)
    :replace(name, next) => confirm_replacing(edit app, folder, name, next)
    :unsaved(goal, work) => confirm_leaving(edit app, folder, goal, work)
    :open(listing) => choose_saved(edit app, folder, listing)
  }
}

fn dialog(edit app: App, title: Str, content: fn(edit App)) {
  ui.dialog(title, title, width: :fixed(66), () => ui.column(padding: (1, 0), () => {
    content(edit app)
    if not app.problem.is_empty() { ui.text(app.problem, style: styles.bad) }
    if ui.is_pressed(:escape, help: "back") { app.close_dialog() }
    ui.label("")
    ui.key_help()
  }))
}

fn choose_cycle(edit app: App) {
  claim app.piece.has_lines_of(old app.piece)
  claim app.dialog is none or app.dialog == old app.dialog

  dialog(edit app, "Cycle", (edit open) => {
    ui.text("Type t for teental, or a cycle of your own, and press Enter.")
    ui.text(
      "Give its beats, as in 10, or its sections, as in 2+3+(2)+3, with khali in parentheses.",
      style: styles.muted,
    )
    ui.label("")
    if ui.text_input("cycle", edit open.typed, placeholder: open.piece.cycle.written()) {
      open.enter_cycle()
    }
  })
}

fn choose_subdivision(edit app: App) {
  claim app.piece.has_lines_of(old app.piece)
  claim app.dialog is none or app.dialog == old app.dialog

  dialog(edit app, "Subdivision", (edit open) => {
    ui.text("Type how many pulses each beat divides into, and press Enter.")
    ui.label("")
    if ui.text_input("pulses", edit open.typed, placeholder: "{open.piece.subdivision}") {
      open.enter_subdivision()
    }
  })
}

fn choose_starter(edit app: App) {
  dialog(edit app, "Starter phrases", (edit open) => {
    count = starters.phrases.size
    open.selected = ui.list("starters", count, open.selected, height: :fixed(count), row => {
      ui.label(phrase.written(starters.phrases[row]))
    })

    if ui.is_pressed(:enter, help: "use it (z brings yours back)") {
      open.replace_line(:phrase, starters.phrases[open.selected])
      open.close_dialog()
    }
  })
}

fn choose_name(edit app: App, folder: Path, next: Goal?) {
  dialog(edit app, "Save", (edit open) => {
    ui.text("Name this composition, and press Enter.")
    ui.label("")
    if ui.text_input("name", edit open.typed) { saving.save_as_typed(edit open, folder, next) }
  })
}

// The key is a capital, so that a syllable that's typed ahead can't answer.
fn confirm_replacing(edit app: App, folder: Path, name: Name, next: Goal?) {
  claim before library.save(_, replaced, _, _) {
    replaced == name and last ui.is_pressed(key) returned true and key == :char('R')
  }

  dialog(edit app, "Replace?", (edit open) => {
    ui.text("Something else is already saved as {name}.")
    if ui.is_pressed(:char('R'), help: "replace it") {
      saving.save(edit open, folder, name, :anything, next)
    }
  })
}

// This key is a capital for the same reason.
fn confirm_leaving(edit app: App, folder: Path, goal: Goal, work: Unsaved) {
  claim before leaving.discard_work(_, _, _) {
    last ui.is_pressed(key) returned true and key == :char('D')
  }

  dialog(edit app, "Not saved", (edit open) => {
    ui.text("This composition has changes that aren't saved.")
    if work.fault is some(fault) { ui.text(words.file_fault(fault)) }
    if not work.asides.is_empty() { ui.text("z has a line which saving won't keep.") }
    if ui.is_pressed(:char('s'), help: "save first") { saving.begin(edit open, next: goal) }
    if ui.is_pressed(:char('D'), help: "discard them") {
      leaving.discard_work(edit open, folder, goal)
    }
  })
}

fn choose_saved(edit app: App, folder: Path, listing: Listing) {
  names = listing.names
  dialog(edit app, "Open", (edit open) => {
    if names.is_empty() {
      if open.problem.is_empty() { ui.text("Nothing has been saved yet.") }
      return
    }

    height = ui.Length.fixed(min(names.size, max_list_rows))
    open.selected =
      ui.list("saved", names.size, open.selected, height: height, row => { ui.label(names[row]) })
    if ui.is_pressed(:enter, help: "open") { leaving.open_chosen(edit open, folder, listing) }
  })
}
