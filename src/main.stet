// hymnal FOLDER [--import CSV]
//
// Puts a hymnal in order, so that nobody turns a page while singing.
import cli
import io
import screen_io { ScreenIo }
import tasks
import terminal
import extra/term_ui as ui
import ./app { App }
import ./autosave { Autosave }
import ./book { Book }
import ./edition { Edition }
import ./hymn_list
import ./keyboard { WholeKeys }
import ./store
import ./view

// Puts the hymnal in FOLDER in order, and saves it as it changes. The folder is made if it's new.
data Options {
  folder: cli.File,
  list: cli.File?,  // start a new book from a spreadsheet of hymns
}

Options is cli.Cli { folder as "FOLDER", list as "--import CSV" }

// How long the program has to finish after a signal such as SIGTERM.
const time_to_stop = 5s

type Failure { message: LogLine }

// The event loop would first handle all of the keys that it has read. That can take longer than
// `time_to_stop`, and then there would be no last save.
fn stop_if_signaled() {
  ui.intercept_keys(_ => {
    is_signaled = not tasks.yield_now()
    if is_signaled { ui.quit() }
    is_signaled
  })
}

// The event loop ends with a write to turn its modes off, which a frozen terminal would hold up
// for good. After a signal that's left to `full_screen`, which turns them off too.
data NoLastWrite {}

NoLastWrite is ScreenIo {
  forward size, palette, is_full_screen, hold, release, draw, read, wait_for_resize, suspend

  fn write(self, text: Str) {
    if not tasks.is_canceled() { ScreenIo.write(text) }
  }
}

// What the event loop keeps from one key to the next.
data State { app: App, autosave: Autosave }

fn run_view(screen: terminal.Screen, folder: Path, edit app: App) -> ui.Ending {
  var state = State { app, autosave: Autosave.new() }
  ending = with ScreenIo = screen.io(), ScreenIo = NoLastWrite {} {
    with keyboard.Keys = keyboard.Decoder.new(), ScreenIo = WholeKeys {} {
      ui.run(edit state, (edit draft, edit provider) => with ui.View = edit provider {
        stop_if_signaled()
        draft.autosave.save_if_due(folder, draft.app)
        view.show(edit draft.app, draft.autosave.warnings)
      })
    }
  }

  app = state.app
  ending
}

// `rescued` is the name of the file that has our book in place of book.json.
type Unsaved { reason: LogLine, rescued: Text? }

Unsaved is Shown {
  fn text(self) -> LogLine {
    match @rescued {
      some(name) => "can't save, so our book is kept as {name}: {@reason}"
      none => "can't save, so {store.book_file} is printed above: {@reason}"
    }
  }
}

fn last_save(folder: Path, edition: Edition) {
  claim if succeeds { store.save_at_exit returned _ }

  // If it fails, there's a try at keeping the book in another file.
  claim after store.save_at_exit(_, _) failed { store.rescue(_, edition.layout.book) called }

  store.save_at_exit(folder, edition) catch e {
    rescued = store.rescue(folder, edition.layout.book) catch _ { none }
    fail Unsaved { reason: "{e}", rescued }
  }
}

// Takes over the terminal, runs the view until it ends, saves, and then puts the terminal back. In
// that order, neither a frozen terminal nor another signal gets in the way of the save.
fn run_on_screen(folder: Path, edit app: App) -> ui.Ending {
  claim if succeeds { store.save_at_exit returned _ }

  (ending, received) = terminal.full_screen(time_to_stop, screen => {
    ended = run_view(screen, folder, edit app)
    tasks.uncanceled(forever, () => last_save(folder, app.edition))
    ended
  }) catch e {
    Unsaved(unsaved) = e else fail Failure { message: "can't use the terminal: {e}" }
    if unsaved.rescued is none { Console.print(app.book().to_json()) }
    report_copy()
    fail Failure { message: "{unsaved}" }
  }

  // If a signal stopped the program, it exits by that signal once main has returned.
  if received is some(signal) { Signals.exit_with_signal(signal) }
  report_copy()
  ending
}

// The last save may have made the copy, or the one before it may have come too late to be read.
fn report_copy() {
  if store.Files.kept() is some(name) {
    Log.line("hymnal: {name} has what someone else had put in {store.book_file}")
  }
}

// Running the same command again mustn't throw away the order that the committee has worked out.
fn import_list(path: Path, saved: Book) -> Book {
  claim if succeeds { saved.pieces.is_empty() and result.setup == saved.setup }

  if not saved.pieces.is_empty() {
    fail Failure { message: "that folder has a book already. To open it, leave out --import" }
  }

  var book = hymn_list.read(io.read_text(path)) catch e {
    fail Failure { message: "can't import the list: {e}" }
  }

  book.setup = saved.setup
  book
}

fn run(options: Options) -> ui.Ending {
  // Nothing is saved over a book that's open in another window, or that couldn't be read.
  claim before store.save_changes(_, _) { store.lock returned _ and store.load returned _ }
  claim before store.save_at_exit(_, _) { store.lock returned _ and store.load returned _ }
  claim before store.rescue(_, _) { store.lock returned _ and store.load returned _ }

  // It doesn't end cleanly unless the last save worked.
  claim if succeeds { store.save_at_exit returned _ }

  claim never uses files except [
    files.read,
    store.lock,
    store.save_changes,
    store.save_at_exit,
    store.rescue,
  ]

  folder = options.folder.path()
  _lock = store.lock(folder) catch e {
    if e.reason is :busy {
      fail Failure { message: "that book is already open in another window" }
    }

    fail Failure { message: "can't open the folder: {e}" }
  }

  (saved, contents) = store.load(folder) catch e {
    fail Failure { message: "can't read {store.book_file}: {e}" }
  }

  book = if options.list is some(list) { import_list(list.path(), saved) } else { saved }
  var app = App.new(book)
  with store.Files = take contents { run_on_screen(folder, edit app) }
}

fn main() -> u8 {
  options = cli.read<Options>("hymnal") catch e { return cli.report(e) }
  ending = run(options) catch failure { return io.report(1, "hymnal: {failure.message}") }
  match ending {
    :quit => 0
    :interrupted => 130  // as a shell reports Ctrl-C
  }
}
