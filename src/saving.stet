// Saving, as the student asks for it. A failure is shown in the dialog, which stays open, so
// nothing on the screen is lost. If they stopped to save on their way out, `next` is what they were
// to do.
import io
import ./app { App, Goal, Saved }
import ./leaving
import ./library { Name, NameTaken, Replacing }

pub fn begin(edit app: App, next: Goal? = none) {
  app.open_dialog(:save(next))
  if app.saved is some(saved) { app.typed = saved.name }
}

// Saves under the name that was typed. If that would replace anything but the version that this
// window last opened or saved, it asks first.
pub fn save_as_typed(edit app: App, folder: Path, next: Goal?) {
  claim before library.save(_, name, _, replacing) {
    replacing is :nothing
      or (old app.saved is some(saved) and saved.name == name and replacing == :only(saved.piece))
  }

  name = Name.of(app.typed.trim()) else {
    app.problem = "A name can't be blank, begin with a dot or have a slash."
    return
  }

  replacing: Replacing = if app.saved is some(saved) and saved.name == name {
    :only(saved.piece)
  } else {
    :nothing
  }

  save(edit app, folder, name, replacing, next)
}

pub fn save(edit app: App, folder: Path, name: Name, replacing: Replacing, next: Goal?) {
  claim app.recites_as(old app)
  claim leaving.is_the_only_way_to_list(old app, app)
  claim before library.save(_, saved_name, piece, allowed) {
    saved_name == name and piece == old app.piece and allowed == replacing
  }

  // Work isn't left, or counted as saved, until it has been.
  claim before leaving.go_on(_, _, _) { library.save returned _ }
  claim app.saved
    == if library.save returned _ { Saved { name, piece: app.piece } } else { old app.saved }
  claim library.save returned _ or app.asides == old app.asides

  library.save(folder, name, app.piece, replacing) catch e {
    match e {
      NameTaken(_) => app.open_dialog(:replace(name, next))
      io.Error(failure) => app.problem = "Not saved: {failure}"
    }

    return
  }

  app.mark_saved(name)
  app.notice = :saved(name)
  app.close_dialog()
  if next is some(goal) { leaving.go_on(edit app, folder, goal) }
}
