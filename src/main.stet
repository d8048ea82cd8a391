// hymnal FOLDER [--import CSV]
//
// Puts a hymnal in order, so that nobody turns a page while singing.
import cli
import io
import extra/term_ui as ui
import ./backups { Backups }
import ./book { Book }
import ./book_folder { book_file }
import ./hymn_list
import ./meeting { Failure }
import ./save_log { Saves }
import ./store

// Puts the hymnal in FOLDER in order, and saves it as it changes. The folder is made if it's new.
data Options {
  folder: cli.File,
  list: cli.File?,  // start a new book from a spreadsheet of hymns
}

Options is cli.Cli { folder as "FOLDER", list as "--import CSV" }

// Running the same command again mustn't throw away the order that the committee has worked out.
fn import_list(path: Path, saved: Book) -> Book {
  claim if succeeds { saved.pieces.is_empty() and result.setup == saved.setup }

  if not saved.pieces.is_empty() {
    fail Failure { message: "that folder has a book already. To open it, leave out --import" }
  }

  var book = hymn_list.read(io.read_text(path)) catch e {
    fail Failure { message: "can't import the list: {e}" }
  }

  book.setup = saved.setup
  book
}

fn run(options: Options) -> ui.Ending {
  // Nothing is saved over a book that's open in another window, or that couldn't be read.
  claim before store.save_changes(_, _) { store.lock returned _ and store.load returned _ }
  claim before store.save_at_exit(_, _) { store.lock returned _ and store.load returned _ }
  claim before store.rescue(_, _) { store.lock returned _ and store.load returned _ }

  // It doesn't end cleanly unless the last save worked.
  claim if succeeds { store.save_at_exit returned _ }

  claim never uses files except [
    files.read,
    store.lock,
    store.save_changes,
    store.save_at_exit,
    store.rescue,
  ]

  folder = options.folder.path()
  _lock = store.lock(folder) catch e {
    if e.reason is :busy {
      fail Failure { message: "that book is already open in another window" }
    }

    fail Failure { message: "can't open the folder: {e}" }
  }

  (saved, log) = store.load(folder) catch e {
    fail Failure { message: "can't read {book_file}: {e}" }
  }

  book = if options.list is some(list) { import_list(list.path(), saved) } else { saved }
  with Saves = take log, Backups = backups.History.new() { meeting.hold(folder, book) }
}

fn main() -> u8 {
  options = cli.read<Options>("hymnal") catch e { return cli.report(e) }
  ending = run(options) catch failure { return io.report(1, "hymnal: {failure.message}") }
  match ending {
    :quit => 0
    :interrupted => 130  // as a shell reports Ctrl-C
  }
}
