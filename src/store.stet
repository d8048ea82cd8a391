// The folder that holds a book.
import io
import ./book { Book }
import ./edition { Edition }
import ./plan

pub const book_file = "book.json"
const plan_file = "page-plan.txt"

// The books that the two files are known to hold. The plan isn't trusted at the start, since the
// last run may have been cut short, or the book edited by hand.
pub type Store { saved: Frozen<Book>?, planned: Frozen<Book>? = none }

// Makes the folder if it's new, and keeps out other copies of the program, which would save over
// this one's work.
pub fn lock(folder: Path) -> io.Lock {
  io.make_folders(folder)
  io.lock("{folder}/", 0s)
}

// Only a missing file counts as an empty book, since the next save would erase a damaged one.
pub fn load(folder: Path) -> (Book, Store) {
  saved = io.read("{folder}/{book_file}") catch io.Error { reason: :missing, .. } {
    return (Book.new(), Store { saved: none })
  }

  book = Book.from_json(saved)
  (book, Store { saved: Frozen.of(book) })
}

// The book goes first, since the plan can be made again from it.
pub fn Store.save_changes(edit self, folder: Path, edition: Edition) {
  book = edition.layout.book
  refresh("{folder}/{book_file}", edit @saved, book, () => book.to_json())
  refresh("{folder}/{plan_file}", edit @planned, book, () => plan.text(edition))
}

fn refresh(path: Path, edit held: Frozen<Book>?, book: Book, contents: fn() -> Text) {
  if held is some(known) and known.value == book { return }

  // A save that fails may still have replaced the file.
  held = none
  io.save(path, contents())
  held = Frozen.of(book)
}
