// The folder that holds a book.
import io
import ./backups { Backups, back_up }
import ./book { Book }
import ./book_folder { book_file, free_name, plan_file, read_if_there }
import ./edition { Edition }
import ./plan

type File = book | plan

pub data Replaced {}

Replaced is Shown {
  fn text(self) -> LogLine { "something else has put a different book in the folder" }
}

pub type Contents {
  // The books that the two files are known to hold. The plan isn't trusted at the start, since the
  // last run may have been cut short, or the book edited by hand.
  books: Map<File, Frozen<Book>> = Map(),
  // The book that was last read or saved, and those of any saves that have failed since then.
  ours: List<Frozen<Book>> = [],
}

// After a panic, the event loop puts its state back as it was, but the files stay as they are. So
// what's known of them is kept in a port, and not in that state.
pub shared port Files = Contents { holds, forget, begin, record, has_had }

fn Contents.holds(self, file: File, book: Book) -> Bool {
  @books.get(file) is some(known) and known.value == book
}

fn Contents.forget(edit self, file: File) { _ = @books.swap_remove(file) }

// A save that fails or panics may still have replaced the file.
fn Contents.begin(edit self, file: File, take book: Frozen<Book>) {
  @forget(file)
  if file is :book { @ours.push_unique(book) }
}

fn Contents.record(edit self, file: File, take book: Frozen<Book>) {
  if file is :book { @ours = [book] }
  @books[file] = book
}

fn Contents.has_had(self, book: Book) -> Bool { @ours.any(known => known.value == book) }

// Makes the folder if it's new, and keeps out other copies of the program, which would save over
// this one's work.
pub fn lock(folder: Path) -> io.Lock {
  io.make_folders(folder)
  io.lock("{folder}/", 0s)
}

// Only a missing file counts as an empty book, since the next save would erase a damaged one.
pub fn load(folder: Path) -> (Book, Contents) {
  saved = read_book(folder) else return (Book.new(), Contents {})
  book = Book.from_json(saved)
  var contents = Contents {}
  contents.record(:book, Frozen.of(book))
  (book, contents)
}

fn read_book(folder: Path) -> List<u8>? { read_if_there("{folder}/{book_file}") }

// The book goes first, since the plan can be made again from it.
pub fn save_changes(folder: Path, edition: Edition) {
  save_book(folder, edition.layout.book)
  save_plan(folder, edition)
}

// Something else may have changed the files since they were saved, so this looks at them. If
// another book has taken the place of ours, and we've no change to save, it's left there, and
// that's a failure.
pub fn save_at_exit(folder: Path, edition: Edition) {
  book = edition.layout.book
  if not io.exists("{folder}/{book_file}") { Files.forget(:book) }
  save_book(folder, book)
  if load(folder).0 != book { fail Replaced {} }

  if read_if_there("{folder}/{plan_file}") != plan.text(edition).into_bytes() {
    Files.forget(:plan)
  }

  save_plan(folder, edition)
}

// Where our book is after the last save has failed. book.json may have it after all, as it does if
// only the plan couldn't be saved.
pub type Whereabouts = in_book_file | in_own_file(name: Text) | in_no_file

// For when the last save has failed. Tries to put our book in a new file, unless book.json has it.
pub fn rescue(folder: Path, book: Book) -> Whereabouts {
  claim if result is :in_book_file { is_in_book_file(_, book) returned true }
  claim if result is :in_own_file(_) { io.save_new returned _ }
  claim never uses files except [files.read, io.save_new]

  if is_in_book_file(folder, book) { return :in_book_file }
  name = free_name(folder, :ours) catch _ { return :in_no_file }
  io.save_new("{folder}/{name}", book.to_json()) catch _ { return :in_no_file }
  :in_own_file(name)
}

// A book.json that can't be read is no place to leave our book.
fn is_in_book_file(folder: Path, book: Book) -> Bool {
  (read_book(folder) is some(found) and Book.from_json(found) == book) catch _ { false }
}

fn save_book(folder: Path, book: Book) {
  // Whatever was found in the file is our own, or has been backed up byte for byte.
  claim before write(_, _, _, _) {
    last read_book returned found
      and if found is some(bytes) { is_ours(bytes) returned true or back_up(_, bytes) returned _ }
  }

  claim never uses files except [files.read, back_up, write]

  if Files.holds(:book, book) { return }

  // This comes first, to leave less time between looking at the file and replacing it.
  text = book.to_json()
  if read_book(folder) is some(found) and not is_ours(found) { back_up(folder, found) }
  write(:book, "{folder}/{book_file}", book, text)
  Backups.forget_attempt()
}

fn is_ours(found: [u8]) -> Bool {
  Files.has_had(Book.from_json(found) catch _ { return false })
}

fn save_plan(folder: Path, edition: Edition) {
  book = edition.layout.book
  if not Files.holds(:plan, book) {
    write(:plan, "{folder}/{plan_file}", book, plan.text(edition))
  }
}

fn write(file: File, path: Path, book: Book, text: Str) {
  frozen = Frozen.of(book)
  Files.begin(file, frozen)
  io.save(path, text)
  Files.record(file, frozen)
}
