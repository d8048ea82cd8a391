// Loads and saves the book in its folder. Someone else's book is *backed up* as book-other-N.json
// before ours is saved over it. Ours is *rescued* as book-ours-N.json if the last save fails.
import io
import ./backups { Backups, back_up }
import ./book { Book }
import ./book_folder { book_file, free_name, plan_file, read_if_there }
import ./edition { Edition }
import ./plan
import ./save_log { File, SaveLog, Saves }

pub data Replaced {}

Replaced is Shown {
  fn text(self) -> LogLine { "something else has put a different book in the folder" }
}

// Makes the folder if it's new, and keeps out other runs of the program, which would save over
// this one's work.
pub fn lock(folder: Path) -> io.Lock {
  io.make_folders(folder)
  io.lock("{folder}/", 0s)
}

// Only a missing file counts as an empty book, since the next save would erase a damaged one.
pub fn load(folder: Path) -> (Book, SaveLog) {
  loaded = read_book(folder)
  (loaded else Book.new(), SaveLog.new(loaded))
}

// Returns none if book.json is missing, and fails if it can't be read or isn't a book.
fn read_book(folder: Path) -> Book? { Book.from_json(try read_book_bytes(folder)) }

fn read_book_bytes(folder: Path) -> List<u8>? { read_if_there("{folder}/{book_file}") }

// The book goes first, since the plan can be made again from it.
pub fn save_changes(folder: Path, edition: Edition) {
  save_book(folder, edition.layout.book)
  save_plan(folder, edition)
}

// Something else may have changed the files since they were saved, so this looks at them. If
// another book has taken the place of ours, and we've no change to save, it's left there, and
// that's a failure.
pub fn save_at_exit(folder: Path, edition: Edition) {
  book = edition.layout.book
  if not io.exists("{folder}/{book_file}") { Saves.doubt(:book) }
  save_book(folder, book)
  check_not_replaced(folder, book)
  if read_if_there("{folder}/{plan_file}") != plan.text(edition).into_bytes() { Saves.doubt(:plan) }
  save_plan(folder, edition)
}

// Fails unless opening the folder would give this book. If book.json can't be read, that failure is
// passed on, since the user is told why the last save failed.
fn check_not_replaced(folder: Path, book: Book) {
  if (read_book(folder) else Book.new()) != book { fail Replaced {} }
}

// Where our book is after the last save has failed. book.json may have it after all, as it does if
// only the plan couldn't be saved.
pub type Whereabouts = in_book_file | in_own_file(name: Text) | in_no_file

// For when the last save has failed. Tries to put our book in a new file, unless book.json has it.
pub fn rescue(folder: Path, book: Book) -> Whereabouts {
  claim if result is :in_book_file { is_in_book_file(_, book) returned true }
  claim if result is :in_own_file(_) { io.save_new returned _ }
  claim if result is :in_no_file { free_name(_, _) failed or io.save_new failed }
  claim never uses files except [files.read, io.save_new]

  if is_in_book_file(folder, book) { return :in_book_file }
  name = free_name(folder, :ours) catch _ { return :in_no_file }
  io.save_new("{folder}/{name}", book.to_json()) catch _ { return :in_no_file }
  :in_own_file(name)
}

// Unlike `check_not_replaced`, this never fails, and needs the file to be there. It decides whether
// a rescue can be skipped, so any doubt has to count as no.
fn is_in_book_file(folder: Path, book: Book) -> Bool {
  (read_book(folder) == book) catch _ { false }
}

fn save_book(folder: Path, book: Book) {
  // Whatever was found in the file is our own, or has been backed up byte for byte.
  claim before write(_, _, _, _) {
    last read_book_bytes returned found
      and if found is some(bytes) { is_ours(bytes) returned true or back_up(_, bytes) returned _ }
  }

  claim never uses files except [files.read, back_up, write]

  if Saves.is_up_to_date(:book, book) { return }

  // This comes first, to leave less time between looking at the file and replacing it.
  text = book.to_json()
  if read_book_bytes(folder) is some(found) and not is_ours(found) { back_up(folder, found) }
  write(:book, "{folder}/{book_file}", book, text)
  Backups.forget_attempt()
}

fn is_ours(found: [u8]) -> Bool {
  Saves.is_our_version(Book.from_json(found) catch _ { return false })
}

fn save_plan(folder: Path, edition: Edition) {
  book = edition.layout.book
  if not Saves.is_up_to_date(:plan, book) {
    write(:plan, "{folder}/{plan_file}", book, plan.text(edition))
  }
}

fn write(file: File, path: Path, book: Book, text: Str) {
  frozen = Frozen.of(book)
  Saves.start_write(file, frozen)
  io.save(path, text)
  Saves.finish_write(file, frozen)
}
