// The state of the interface, and what the user can do to it. It knows nothing of keys or files.
import ./book { Book }
import ./layout { Layout }

// `selected` is a position in the running order, or 0 while that's empty.
pub data App { layout: Layout, selected: Size = 0 }

pub fn App.new(take book: Book) -> App { App { layout: Layout.of(book) } }
