// Sewn Into a Corner
//
// Runs the puzzle on the terminal until the player quits.
import cli
import io
import screen_io { ScreenIo }
import settings
import tasks
import terminal
import extra/term_ui as ui
import ./app { App }
import ./autosave { Tray }
import ./book { BadBook }
import ./book_file { BookFile, InUse }
import ./view

// A puzzle about ordering the seams of lined bags and garments. The keys are shown on the screen.
data Options {
  book: cli.File?,  // keep your place in this file, and not in .sewn-book in your home folder
}

Options is cli.Cli { book as "--book PATH" }

// Why the game won't start.
data Refusal { reason: LogLine }

// How long the program has to finish after a signal such as SIGTERM.
const time_to_stop = 5s

fn book_path(options: Options) -> Path {
  if options.book is some(file) { return file.path() }
  at_home = settings.path("HOME/.sewn-book") catch e { fail Refusal { reason: "{e}" } }
  at_home else fail Refusal { reason: "the book has no folder to go in, since HOME isn't set" }
}

fn open_book(options: Options) -> (BookFile, App) {
  path = book_path(options)
  seed = u64(Random.below(1 << 62))
  {
    file = BookFile.open(path)
    app = if file.book() is some(book) { App.resume(book, seed) } else { App.new(seed) }
    (file, app)
  } catch e {
    why: LogLine = match e {
      InUse(_) => "is in use by another running game"
      BadBook(:damaged) | io.Error { reason: :too_large, .. } => "is damaged"
      BadBook(:not_allowed(project)) => "holds an order or steps that {project} doesn't allow"
      io.Error { reason: :missing | :not_folder, .. } => "has no folder to go in"
      io.Error(problem) => "can't be read: {problem.reason}"
    }

    fail Refusal { reason: "the book {path.display()} {why}" }
  }
}

// Runs the view until it ends, and leaves the book in the tray after each change.
fn play(start: App) -> ui.Ending {
  var app = copy start
  options = ui.Options { redraw_on: autosave.status_changed }
  ui.run(edit app, options, (edit draft, edit provider) => with ui.View = edit provider {
    // These need no handler, since a pass that changes nothing does nothing here either.
    draft.is_unsaved = Tray.is_unsaved()
    view.show(edit draft)
    Tray.put(draft.book())
  })
}

// Takes over the terminal, plays while the book is written, and then puts the terminal back.
fn run_on_screen(app: App, edit file: BookFile) -> ui.Ending {
  (ending, received) = terminal.full_screen(time_to_stop, screen => with ScreenIo = screen.io() {
    tasks.race(() => autosave.write_changes(edit file), () => play(app)).1
  })

  // If a signal stopped the program, it exits by that signal once main has returned.
  if received is some(signal) { Signals.exit_with_signal(signal) }
  ending
}

pub fn main() -> u8 {
  options = cli.read<Options>("sewn") catch e { return cli.report(e) }
  var (file, app) = open_book(options) catch e { return io.report(1, "sewn: {e.reason}") }
  exit_code: u8 = match run_on_screen(app, edit file) {
    :quit => 0
    :interrupted => 130  // as a shell reports Ctrl-C
  } catch e {
    io.report(1, "sewn: can't use the terminal: {e}")
  }

  autosave.write_last(edit file) catch e {
    return io.report(1, "sewn: couldn't save the book: {e}")
  }

  exit_code
}
