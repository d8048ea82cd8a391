// The rules for arranging that README.md and NOTES.md give, worked out slowly. This shares no code
// with arranging.stet or the search, so that it can check them. An order lists a book's positions
// as they should now come.
import ./book { Book }
import ./layout { Layout }
import ./samples { book_of }

pub fn own_order(book: Book) -> List<Size> { List.filled_by(book.pieces.size, at => at) }

// Each section's start and end.
pub fn sections(book: Book) -> List<(Size, Size)> {
  starts = own_order(book).filter(
    at => book.pieces[at].theme() is some(theme)
      and not book.pieces[..at].any(earlier => earlier.theme() == theme)
  )
  List.filled_by(starts.size, at => (starts[at], starts.get(at + 1) else book.pieces.size))
}

// Every order that changes only the positions from `start` up to `end`.
pub fn every_order(book: Book, start: Size, end: Size) -> List<List<Size>> {
  var orders: List<List<Size>> = [own_order(book)]
  for at in start..end {
    var longer = List<List<Size>>()
    for order in orders {
      for other in at..end {
        var swapped = copy order
        swapped.swap(at, other)
        longer.push(swapped)
      }
    }

    orders = longer
  }

  orders
}

// The hymns that come before the piece that was at this position.
fn hymns_before(book: Book, order: [Size], position: Size) -> Size {
  order[..order.find(position) else panic("it's lost")].count(at => book.pieces[at] is :hymn(_))
}

pub fn keeps_the_rules(book: Book, order: [Size]) -> Bool {
  (own, bounds) = (own_order(book), sections(book))
  front = bounds.first()?.0 else own.size
  pins = order.filter(at => book.pieces[at].is_pinned())
  order.size == own.size
    and order[..front] == own[..front]
    and bounds.all(((start, end)) => order[start..end].sorted() == own[start..end])
    and bounds.all(((start, _)) => book.pieces[order[start]] is :hymn(_))
    and pins.is_sorted()
    and pins.all(at => hymns_before(book, order, at) == hymns_before(book, own, at))
}

pub fn renumbered_by(book: Book, order: [Size]) -> Size {
  own = own_order(book)
  own.count(
    at => book.pieces[at] is :hymn(_)
      and hymns_before(book, order, at) != hymns_before(book, own, at)
  )
}

pub fn in_order(book: Book, order: [Size]) -> Book {
  book_of(order.map(at => book.pieces[at].value), book.setup)
}

// The page and the line where the book ends, and then those where its first `count` pieces do.
pub fn endings(book: Book, count: Size) -> List<(Int, Int)> {
  placements = Layout.of(book).placements
  [placements[placements.size - 1], placements[count - 1]].map(
    placed => (
      Int(placed.last_page),
      (placed.start.line + placed.lines - 1) % book.setup.page_lines + 1,
    )
  )
}
