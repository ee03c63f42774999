// Leaving the composition on the screen, to quit or to open another.
//
// q and o `begin`. If no work would be lost they `go_on`, and otherwise the student is asked. They
// may `discard_work`, or save it, and a save that succeeds calls `go_on`. Either quits, or lists
// the compositions for `open_chosen`.
import io
import json
import extra/term_ui as ui
import ./app { App, Goal, Listing, Saved }
import ./library { Name }
import ./unsaved

pub fn begin(edit app: App, folder: Path, goal: Goal) {
  claim app.recites_as(old app)
  claim go_on called or app.dialog is some(:unsaved(_, _))
  claim before go_on(_, _, _) { ask_if_unsaved returned false }

  if not ask_if_unsaved(edit app, folder, goal) { go_on(edit app, folder, goal) }
}

// Returns true if there's unsaved work, and so the question is now on the screen.
fn ask_if_unsaved(edit app: App, folder: Path, goal: Goal) -> Bool {
  claim app.recites_as(old app)
  claim any unsaved.find(checked, _) returned work {
    checked == old app
      and result == not work.is_empty()
      and if result { app.dialog == :unsaved(goal, work) } else { app == old app }
  }

  work = unsaved.find(app, folder)
  if work.is_empty() { return false }
  app.open_dialog(:unsaved(goal, work))
  true
}

pub fn go_on(edit app: App, folder: Path, goal: Goal) {
  claim if goal is :open {
    app.dialog is some(:open(listing)) and not listing.is_work_discarded
  }

  match goal {
    :quit => ui.quit()
    :open => list(edit app, folder, is_work_discarded: false)
  }
}

// The work stays on the screen until another composition has been opened.
pub fn discard_work(edit app: App, folder: Path, goal: Goal) {
  claim if goal is :open {
    app.dialog is some(:open(listing)) and listing.is_work_discarded
  }

  match goal {
    :quit => ui.quit()
    :open => list(edit app, folder, is_work_discarded: true)
  }
}

fn list(edit app: App, folder: Path, is_work_discarded: Bool) {
  names = library.names(folder) catch e {
    app.open_dialog(:open(Listing { names: [], is_work_discarded }))
    app.problem = "Can't list the compositions: {e}"
    return
  }

  app.open_dialog(:open(Listing { names, is_work_discarded }))
}

// `open_chosen` trusts the list to say whether the student discarded their work, so no other code
// may put one up. `view.show` claims that of every event. Its proof is too long to make in one
// piece, so the keys, the dialogs and `saving.save` each claim it of their share.
pub spec fn is_the_only_way_to_list(before: App, after: App) -> Bool {
  not after.lists_compositions()
    or before.lists_compositions()
    or go_on called
    or discard_work called
}

// The list may have been up for a long time, so the work's file is looked at again.
pub fn open_chosen(edit app: App, folder: Path, listing: Listing) {
  claim before open(_, _, _) { listing.is_work_discarded or ask_if_unsaved returned false }

  if not listing.is_work_discarded and ask_if_unsaved(edit app, folder, :open) { return }
  open(edit app, folder, listing.names[app.selected])
}

// A failure is shown in the dialog, which stays open, so nothing on the screen is lost.
fn open(edit app: App, folder: Path, name: Name) {
  claim library.open.calls.size == 1
  claim every library.open(_, opened) returned piece {
    opened == name and app == App { piece, cursor: piece.phrase.size, saved: Saved { name, piece } }
  }

  claim if library.open failed _ { app.piece == old app.piece and app.saved == old app.saved }

  piece = library.open(folder, name) catch e {
    app.problem = match e {
      io.Error(failure) => "Can't open {name}: {failure}"
      json.Error(failure) => "{name} isn't a valid composition: {failure}"
    }

    return
  }

  app = App { piece, cursor: piece.phrase.size, saved: Saved { name, piece } }
}
