// What would be lost if the student left the composition now.
import ./app { App }
import ./aside
import ./composition { Composition, Line }
import ./library { FileFault }

pub data Unsaved {
  // The composition on the screen would be lost.
  has_screen: Bool,
  // So would what z has for each of these lines.
  asides: List<Line>,
  // What's wrong with the file that was last opened or saved, if anything is.
  fault: FileFault?,
}

pub fn Unsaved.is_empty(self) -> Bool {
  claim result == (not @has_screen and @asides.size == 0)

  not @has_screen and @asides.is_empty()
}

// Work is saved only while its file holds it, so this reads that file again.
pub fn find(app: App, folder: Path) -> Unsaved {
  claim if app.saved is some(saved) {
    any library.check(_, name, piece) returned found {
      name == saved.name and piece == saved.piece and result.fault == found
    }
  }

  // No screen is let go unasked but the one in the file, two empty lines or the opening example.
  claim result.has_screen or match app.saved {
    some(saved) => result.fault is none and app.piece == saved.piece
    none =>
      (app.piece.phrase.size == 0 and app.piece.lead_in.size == 0) or app.piece == App.new().piece
  }

  // Nor is a line of z's, but a starter, one from before the save, or the one in the file.
  claim every line: Line {
    kept = app.asides.of_line(line)
    is_in_file =
      result.fault is none and app.saved is some(saved) and saved.piece.bols(line) == kept.bols
    result.asides.has(line) == (aside.is_own(line, kept.bols) and kept.is_new and not is_in_file)
  }

  fault = file_fault(app, folder)
  Unsaved {
    has_screen: is_screen_unsaved(app, fault),
    asides: Line.all.filter(line => is_aside_unsaved(app, line, fault)),
    fault,
  }
}

fn file_fault(app: App, folder: Path) -> FileFault? {
  saved = try app.saved
  library.check(folder, saved.name, saved.piece)
}

fn is_screen_unsaved(app: App, fault: FileFault?) -> Bool {
  if app.saved is some(saved) { return fault is not none or app.piece != saved.piece }
  not (app.piece.phrase.is_empty() and app.piece.lead_in.is_empty())
    and app.piece != App.new().piece
}

fn is_aside_unsaved(app: App, line: Line, fault: FileFault?) -> Bool {
  kept = app.asides.of_line(line)
  if not kept.is_new or not aside.is_own(line, kept.bols) { return false }
  not (fault is none and app.saved is some(saved) and saved.piece.bols(line) == kept.bols)
}
