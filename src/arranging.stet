// What arranging may do to a book. A search only proposes an order, and these rules decide.
import ./book { Book }
import ./layout { Layout }
import ./pieces { Piece }

// Where a piece stands in its book. Readings at the very front have no section.
data Standing { section: Text?, hymns_before: Size }

fn standings(pieces: [Frozen<Piece>]) -> List<Standing> {
  var found = List<Standing>(), section: Text? = none, hymns_before: Size = 0
  for piece in pieces {
    if piece is :hymn(hymn) { section = hymn.theme }
    found.push(Standing { section, hymns_before })
    if piece is :hymn(_) { hymns_before += 1 }
  }

  found
}

// `order` lists the book's positions as they should now come. Returns none if that would lose a
// piece, take one out of its section or disturb a pin.
pub fn arranged(book: Book, order: [Size]) -> Book? {
  changed = try book.reordered(order)
  (was, now) = (standings(book.pieces), standings(changed.pieces))
  var last_pinned = -1
  for at, from in order {
    if now[at].section != was[from].section or now[at].section != was[at].section { return none }
    if was[from].section is none and from != at { return none }
    if not book.pieces[from].is_pinned() { continue }
    if now[at].hymns_before != was[from].hymns_before or from < last_pinned { return none }
    last_pinned = from
  }

  changed
}

// The book ends earlier, or it ends at the same place and its first `count` pieces end earlier.
pub fn is_shorter(after: Layout, before: Layout, count: Size) -> Bool {
  (after.ending(after.placements.size), after.ending(count))
    < (before.ending(before.placements.size), before.ending(count))
}

pub fn renumbered(after: Layout, before: Layout, order: [Size]) -> Size {
  var count: Size = 0
  for at, from in order {
    if after.placements[at].number != before.placements[from].number { count += 1 }
  }

  count
}
