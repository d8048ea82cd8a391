// The folder that holds a book.
import io
import ./book { Book }

pub const book_file = "book.json"

// Only a missing file counts as an empty book, since the next save would erase a damaged one.
pub fn load(folder: Path) -> Book {
  saved = io.read("{folder}/{book_file}") catch io.Error { reason: :missing, .. } {
    return Book.new()
  }

  Book.from_json(saved)
}
