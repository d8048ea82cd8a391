// The state of the interface, and what the user can do to it. It knows nothing of keys or files.
import ./book { Book }
import ./edition { Edition }

// The event loop copies this at every key, so the edition is frozen. `selected` is a position in
// the running order, or 0 while that's empty.
pub data App { edition: Frozen<Edition>, selected: Size = 0 }

pub fn App.new(take book: Book) -> App { App { edition: Frozen.of(Edition.of(book)) } }
