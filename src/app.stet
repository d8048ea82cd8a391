// The state of the interface, and what the user can do to it. It knows nothing of keys or files.
import ./book { Book }

// `selected` is a position in the running order, or 0 while that's empty.
pub data App { book: Book, selected: Size = 0 }

pub fn App.new(take book: Book) -> App { App { book } }
