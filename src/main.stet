// tihai [FOLDER]
//
// A composer of tihais that fills the terminal.
import cli
import io
import screen_io { ScreenIo }
import settings
import sockets
import terminal
import extra/term_ui as ui
import ./app { App }
import ./composition { Composition }
import ./dialogs
import ./library
import ./saving
import ./unsaved
import ./view
import ./leaving

// Finds the starts and gaps that land a thrice-repeated tabla phrase on sam.
data Options {
  folder: cli.File?,  // where compositions are saved (default: ~/.local/share/tihai)
}

Options is cli.Cli { folder as "FOLDER" }

// How long the program has to finish after a signal such as SIGTERM.
const time_to_stop = 5s

// The rules on replacing a file and on leaving unsaved work are claimed of these functions, so
// there mustn't be another way to do either.
claim never uses files except [files.read, library.save]

claim never uses library.save except [
  saving.save_as_typed,
  dialogs.confirm_replacing,
  library.rescue,
]

claim never uses ui.quit except [leaving.go_on, leaving.discard_work]
claim never uses leaving.go_on except [leaving.begin, saving.save]
claim never uses leaving.discard_work except [dialogs.confirm_leaving]
claim never uses leaving.open except [leaving.open_chosen]
claim never uses leaving.open_chosen except [dialogs.choose_saved]

fn library_folder(options: Options) -> Path {
  if options.folder is some(chosen) { return chosen.path() }
  settings.path("XDG_DATA_HOME/tihai")
    else settings.path("HOME/.local/share/tihai")
    else fail settings.invalid("HOME", "it isn't set, so name a folder for your compositions")
}

// Takes over the terminal, runs the view until it ends, and then puts the terminal back.
fn run_on_screen(edit app: App, folder: Path) -> ui.Ending {
  (ending, received) = terminal.full_screen(time_to_stop, screen => with ScreenIo = screen.io() {
    ui.run(edit app, (edit draft, edit provider) => with ui.View = edit provider {
      view.show(edit draft, folder)
    })
  })

  // If a signal stopped the program, it exits by that signal once main has returned.
  if received is some(signal) { Signals.exit_with_signal(signal) }
  ending
}

// For an ending that gave no chance to ask, such as Ctrl-C or a window that was closed.
fn keep_unsaved_work(app: App, folder: Path) {
  claim any unsaved.find(checked, _) returned work {
    checked == app
      and (not work.has_screen or keep(piece: app.piece) called)
      and (work.asides.size == 0 or keep(piece: app.asides.put_back(work.asides, app.piece)) called)
  }

  work = unsaved.find(app, folder)
  if work.has_screen { keep(folder, app.piece, "your composition") }
  if not work.asides.is_empty() {
    keep(folder, app.asides.put_back(work.asides, app.piece), "a copy with what z had")
  }
}

fn keep(folder: Path, piece: Composition, description: LogLine) {
  claim library.rescue(piece: piece) called

  name = library.rescue(folder, piece) catch e {
    Console.print(library.encode(piece))
    return Log.line("tihai: can't save {description}, so it's printed above: {e}")
  }

  Log.line("tihai: {description} was saved as {name}")
}

fn compose(folder: Path) -> u8 {
  claim after run_on_screen(left, _) returned :interrupted { keep_unsaved_work(left) called }
  claim after run_on_screen(left, _) failed _ { keep_unsaved_work(left) called }

  var app = App.new()
  ending = run_on_screen(edit app, folder) catch e {
    keep_unsaved_work(app, folder)
    return io.report(1, "tihai: can't use the terminal: {e}")
  }

  match ending {
    :quit => 0
    :interrupted => {
      keep_unsaved_work(app, folder)
      130  // as a shell reports Ctrl-C
    }
  }
}

fn main() -> u8 {
  claim never uses run_on_screen except [compose]

  options = cli.read<Options>("tihai") catch e { return cli.report(e) }
  folder = library_folder(options) catch e { return io.report(2, "tihai: {e}") }

  // The screen still gets these while it's up. After that they mustn't cut the last save short.
  sockets.ignore_signals([:int, :term, :hup, :quit], () => compose(folder))
}
