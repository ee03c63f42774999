// Saving and reopening, as the student asks for them. A failure is shown in the dialog, which stays
// open, so nothing on the screen is lost.
import io
import json
import extra/term_ui as ui
import ./app { App, Leaving, Saved }
import ./library { Name, NameTaken, Replacing }
import ./unsaved

// Saves under the name that was typed. If that would replace anything but the version that this
// window last opened or saved, it asks first.
pub fn save_as_typed(edit app: App, folder: Path) {
  claim before library.save(_, name, _, replacing) {
    replacing is :nothing
      or (old app.saved is some(saved) and saved.name == name and replacing == :only(saved.piece))
  }

  name = Name.of(app.typed.trim()) else {
    app.problem = "A name can't be blank, begin with a dot or have a slash."
    return
  }

  replacing: Replacing = if app.saved is some(saved) and saved.name == name {
    :only(saved.piece)
  } else {
    :nothing
  }

  save(edit app, folder, name, replacing)
}

pub fn save(edit app: App, folder: Path, name: Name, replacing: Replacing) {
  claim app.piece == old app.piece and app.playhead == old app.playhead
  claim not app.lists_compositions() or (old app).lists_compositions() or leave called
  claim before library.save(_, saved_name, piece, allowed) {
    saved_name == name and piece == old app.piece and allowed == replacing
  }

  // Work isn't left, or counted as saved, until it has been.
  claim before leave(_, _, _, is_discarding) { library.save returned _ and not is_discarding }
  claim app.saved
    == if library.save returned _ { Saved { name, piece: app.piece } } else { old app.saved }
  claim library.save returned _ or app.asides == old app.asides

  library.save(folder, name, app.piece, replacing) catch e {
    match e {
      NameTaken(_) => app.open_dialog(:replace(name))
      io.Error(failure) => app.problem = "Not saved: {failure}"
    }

    return
  }

  app.mark_saved(name)
  app.notice = :saved(name)
  next = app.after_saving
  app.close_dialog()
  if next is some(leaving) { leave(edit app, folder, leaving) }
}

// Returns true if there's unsaved work, and so the question is now on the screen.
fn ask_if_unsaved(edit app: App, folder: Path, leaving: Leaving) -> Bool {
  claim app.piece == old app.piece and app.playhead == old app.playhead
  claim any unsaved.find(checked, _) returned work {
    checked == old app
      and result == not work.is_empty()
      and if result { app.dialog == :unsaved(leaving, work) } else { app == old app }
  }

  work = unsaved.find(app, folder)
  if work.is_empty() { return false }
  app.open_dialog(:unsaved(leaving, work))
  true
}

pub fn ask_to_leave(edit app: App, folder: Path, leaving: Leaving) {
  claim app.piece == old app.piece and app.playhead == old app.playhead
  claim not app.lists_compositions() or leave called
  claim before leave(_, _, _, is_discarding) { ask_if_unsaved returned false and not is_discarding }

  if not ask_if_unsaved(edit app, folder, leaving) { leave(edit app, folder, leaving) }
}

pub fn leave(edit app: App, folder: Path, leaving: Leaving, is_discarding: Bool = false) {
  claim if leaving is :open {
    app.dialog is some(:open(_, listed)) and listed == is_discarding
  }

  match leaving {
    :quit => ui.quit()
    :open => list(edit app, folder, is_discarding)
  }
}

fn list(edit app: App, folder: Path, is_discarding: Bool) {
  names = library.names(folder) catch e {
    app.open_dialog(:open([], is_discarding))
    app.problem = "Can't list the compositions: {e}"
    return
  }

  app.open_dialog(:open(names, is_discarding))
}

// The list may have been up for a long time, so the work's file is looked at again.
pub fn ask_to_open(edit app: App, folder: Path, name: Name, is_discarding: Bool) {
  claim before open(_, _, _) { is_discarding or ask_if_unsaved returned false }

  if is_discarding or not ask_if_unsaved(edit app, folder, :open) { open(edit app, folder, name) }
}

pub fn open(edit app: App, folder: Path, name: Name) {
  claim library.open.calls.size == 1
  claim every library.open(_, opened) returned piece {
    opened == name and app == App { piece, cursor: piece.phrase.size, saved: Saved { name, piece } }
  }

  claim if library.open failed _ { app.piece == old app.piece and app.saved == old app.saved }

  piece = library.open(folder, name) catch e {
    app.problem = match e {
      io.Error(failure) => "Can't open {name}: {failure}"
      json.Error(failure) => "{name} isn't a valid composition: {failure}"
    }

    return
  }

  app = App { piece, cursor: piece.phrase.size, saved: Saved { name, piece } }
}
