// The folder that holds a book.
import io
import ./book { Book }
import ./edition { Edition }

pub const book_file = "book.json"

// `saved` is the book that the folder is known to hold.
pub type Store { saved: Frozen<Book>? }

// Makes the folder if it's new, and keeps out other copies of the program, which would save over
// this one's work.
pub fn lock(folder: Path) -> io.Lock {
  io.make_folders(folder)
  io.lock("{folder}/", 0s)
}

// Only a missing file counts as an empty book, since the next save would erase a damaged one.
pub fn load(folder: Path) -> (Book, Store) {
  saved = io.read("{folder}/{book_file}") catch io.Error { reason: :missing, .. } {
    return (Book.new(), Store { saved: none })
  }

  book = Book.from_json(saved)
  (book, Store { saved: Frozen.of(book) })
}

pub fn Store.save_changes(edit self, folder: Path, edition: Edition) {
  book = edition.layout.book
  if @saved is some(saved) and saved.value == book { return }

  // A save that fails may still have replaced the file.
  @saved = none
  io.save("{folder}/{book_file}", book.to_json())
  @saved = Frozen.of(book)
}
