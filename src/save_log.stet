// What we know of book.json and the plan from our own reads and writes, without looking at them.
import ./book { Book }

pub type File = book | plan

pub type SaveLog {
  // The book that each file was last written from. A file that's in doubt has no entry.
  saved: Map<File, Frozen<Book>> = Map(),
  // The books that we may have left in book.json: the one that was last read or saved, and those of
  // any saves that have failed since then.
  ours: List<Frozen<Book>> = [],
}

// `loaded` is the book that was in book.json, if there was one. The plan starts in doubt, since the
// last run may have been cut short, or the book edited by hand.
pub fn SaveLog.new(take loaded: Book?) -> SaveLog {
  var log = SaveLog {}
  if take loaded is some(book) { log.finish_write(:book, Frozen.of(book)) }
  log
}

// After a panic, the event loop puts its state back as it was, but the files stay as they are. So
// this is in a port, and not in that state.
pub shared port Saves = SaveLog { is_up_to_date, is_our_version, doubt, start_write, finish_write }

fn SaveLog.is_up_to_date(self, file: File, book: Book) -> Bool {
  @saved.get(file) is some(known) and known.value == book
}

fn SaveLog.is_our_version(self, book: Book) -> Bool { @ours.any(known => known.value == book) }

// The next save writes this file, even if the book hasn't changed.
fn SaveLog.doubt(edit self, file: File) { _ = @saved.swap_remove(file) }

// A write that fails or panics may still have replaced the file.
fn SaveLog.start_write(edit self, file: File, take book: Frozen<Book>) {
  @doubt(file)
  if file is :book { @ours.push_unique(book) }
}

fn SaveLog.finish_write(edit self, file: File, take book: Frozen<Book>) {
  if file is :book { @ours = [book] }
  @saved[file] = book
}
