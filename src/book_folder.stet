// Names and reads the files in a book's folder.
import io

pub const book_file = "book.json"
pub const plan_file = "page-plan.txt"

// A book that isn't in book.json is someone else's that we backed up, or ours that we rescued.
pub type Whose = other | ours

// Returns a name such as book-other-1.json, with the lowest number that's free.
pub fn free_name(folder: Path, whose: Whose) -> Text {
  var number = 1
  loop {
    name = "book-{whose.name}-{number}.json"
    if not io.exists("{folder}/{name}") { return name }
    number += 1
  }
}

pub fn read_if_there(path: Path) -> List<u8>? {
  io.read(path) catch io.Error { reason: :missing, .. } { return none }
}
