// The folder that holds a book.
import io
import ./book { Book }
import ./edition { Edition }
import ./plan

pub const book_file = "book.json"
const plan_file = "page-plan.txt"

type File = book | plan

pub data Replaced {}

Replaced is Shown {
  fn text(self) -> LogLine { "something else has put a different book in the folder" }
}

// The books that the two files are known to hold. The plan isn't trusted at the start, since the
// last run may have been cut short, or the book edited by hand.
pub type Contents { books: Map<File, Frozen<Book>> = Map() }

// After a panic, the event loop puts its state back as it was, but the files stay as they are. So
// what's known of them is kept in a port, and not in that state.
pub shared port Files = Contents { holds, forget, record }

fn Contents.holds(self, file: File, book: Book) -> Bool {
  @books.get(file) is some(known) and known.value == book
}

fn Contents.forget(edit self, file: File) { _ = @books.swap_remove(file) }

fn Contents.record(edit self, file: File, take book: Frozen<Book>) { @books[file] = book }

// Makes the folder if it's new, and keeps out other copies of the program, which would save over
// this one's work.
pub fn lock(folder: Path) -> io.Lock {
  io.make_folders(folder)
  io.lock("{folder}/", 0s)
}

// Only a missing file counts as an empty book, since the next save would erase a damaged one.
pub fn load(folder: Path) -> (Book, Contents) {
  saved = read_if_there("{folder}/{book_file}") else return (Book.new(), Contents {})
  book = Book.from_json(saved)
  (book, Contents { books: Map.of_pairs([(File.book, Frozen.of(book))]) })
}

fn read_if_there(path: Path) -> List<u8>? {
  io.read(path) catch io.Error { reason: :missing, .. } { return none }
}

// The book goes first, since the plan can be made again from it.
pub fn save_changes(folder: Path, edition: Edition) {
  save_book(folder, edition.layout.book)
  save_plan(folder, edition)
}

// Something else may have changed the files since they were saved, so this looks at them. A book
// that has taken the place of ours may be someone's work, so that's a failure, and it's left there.
pub fn save_at_exit(folder: Path, edition: Edition) {
  book = edition.layout.book
  if not io.exists("{folder}/{book_file}") { Files.forget(:book) }
  save_book(folder, book)
  if load(folder).0 != book { fail Replaced {} }

  if read_if_there("{folder}/{plan_file}") != plan.text(edition).into_bytes() {
    Files.forget(:plan)
  }

  save_plan(folder, edition)
}

fn save_book(folder: Path, book: Book) {
  refresh(:book, "{folder}/{book_file}", book, () => book.to_json())
}

fn save_plan(folder: Path, edition: Edition) {
  refresh(:plan, "{folder}/{plan_file}", edition.layout.book, () => plan.text(edition))
}

fn refresh(file: File, path: Path, book: Book, contents: fn() -> Text) {
  if Files.holds(file, book) { return }

  // A save that fails or panics may still have replaced the file.
  Files.forget(file)
  io.save(path, contents())
  Files.record(file, Frozen.of(book))
}
