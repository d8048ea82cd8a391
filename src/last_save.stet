// The save at the end of a meeting, and what becomes of our book if it fails.
import ./book_folder { book_file }
import ./edition { Edition }
import ./store { Whereabouts }

pub type Unsaved { reason: LogLine, whereabouts: Whereabouts }

pub Unsaved is Shown {
  fn text(self) -> LogLine {
    match @whereabouts {
      :in_own_file(name) => "can't save, so our book is kept as {name}: {@reason}"
      :in_book_file | :in_no_file => "can't save, so {book_file} is printed above: {@reason}"
    }
  }
}

pub fn Unsaved.must_print_book(self) -> Bool { @whereabouts is :in_book_file | :in_no_file }

pub fn save(folder: Path, edition: Edition) {
  claim if succeeds { store.save_at_exit returned _ }

  // If it fails, there's a try at rescuing the book.
  claim after store.save_at_exit(_, _) failed { store.rescue(_, edition.layout.book) called }

  store.save_at_exit(folder, edition) catch e {
    fail Unsaved { reason: "{e}", whereabouts: store.rescue(folder, edition.layout.book) }
  }
}
