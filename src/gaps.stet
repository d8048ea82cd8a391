// Finds the gaps that are left at the feet of pages, and the pieces that could fill them.
import ./book { Book }
import ./layout { Layout }

// Returns the position of the piece that's just before the next gap, or of the first piece if the
// gap is a blank first page. Like the search below, it goes on from the front after the end.
pub fn next_gap(layout: Layout, after: Size) -> Size? {
  size = layout.placements.size
  for step in 1..=size {
    position = (after + step) % size
    if position == 0 and layout.gap_before(0) > 0 { return position }
    if position + 1 < size and layout.gap_before(position + 1) > 0 { return position }
  }

  none
}

// Returns the next position at which this piece would sit in a gap, in space that would be blank.
pub fn next_gap_for(book: Book, from: Size) -> Size? {
  // Taking the piece out can move the gaps, so these are the gaps without it.
  var others = copy book
  others.remove(from)
  rest = Layout.of(others)
  (first, last) = book.move_range(from)
  for step in 1..book.pieces.size {
    to = (from + step) % book.pieces.size
    if first <= to <= last
        and to < rest.placements.size
        and rest.gap_before(to) >= rest.room_at(to, book.pieces[from])
        and changes_the_order(book, from, to) {
      return to
    }
  }

  none
}

// A piece that passes only its twins leaves the book as it was.
fn changes_the_order(book: Book, from: Size, to: Size) -> Bool {
  book.pieces[min(from, to)..max(from, to) + 1].any(piece => piece != book.pieces[from])
}
