// What arranging may do to a book. A search only proposes an order, and these rules decide.
import ./book { Book, is_in_order }
import ./layout { Layout, hymn_count }
import ./pieces { Piece }

// The theme of the last hymn at or before this position.
spec fn section_of(pieces: [Frozen<Piece>], at: Int) -> Text? {
  decreases at + 1

  if not 0 <= at < pieces.size { return none }
  if pieces[at] is :hymn(hymn) { hymn.theme } else { section_of(pieces, at - 1) }
}

// Each piece is in the section that it was in, and the readings at the very front are as they were.
spec fn keeps_sections(after: Book, before: Book, order: [Size]) -> Bool {
  every at, from in order {
    section_of(after.pieces, at) == section_of(before.pieces, from)
      and if section_of(before.pieces, from) is none { at == from }
  }
}

// Each pinned piece has as many hymns before it as it had, which for a hymn fixes its number, and
// the pinned pieces are in the order that they were.
spec fn keeps_pins(after: Book, before: Book, order: [Size]) -> Bool {
  every at, from in order {
    if has_pin(before, from) {
      at <= after.pieces.size
        and hymn_count(after.pieces[..at]) == hymn_count(before.pieces[..from])
        and every earlier in 0..at {
          if has_pin(before, order[earlier]) { order[earlier] <= from }
        }
    }
  }
}

spec fn has_pin(book: Book, at: Int) -> Bool {
  0 <= at < book.pieces.size and match book.pieces[at] {
    :hymn(hymn) => hymn.pinned
    :reading(reading) => reading.pinned
  }
}

pub spec fn is_arranged_by(after: Book, before: Book, order: [Size]) -> Bool {
  is_in_order(after, before, order)
    and is_permutation(after.pieces, before.pieces)
    and keeps_sections(after, before, order)
    and keeps_pins(after, before, order)
}

// Where a piece stands in its book. Readings at the very front have no section.
data Standing { section: Text?, hymns_before: Size }

fn standings(pieces: [Frozen<Piece>]) -> List<Standing> {
  claim result.size == pieces.size
  claim every at, standing in result {
    standing.section == section_of(pieces, at) and standing.hymns_before == hymn_count(pieces[..at])
  }

  var found = List<Standing>(), section: Text? = none, hymns_before: Size = 0
  for at, piece in pieces {
    invariant section == section_of(pieces, at - 1) and hymns_before == hymn_count(pieces[..at])

    if piece is :hymn(hymn) { section = hymn.theme }
    found.push(Standing { section, hymns_before })
    if piece is :hymn(_) { hymns_before += 1 }
  }

  found
}

// `order` lists the book's positions as they should now come. Returns none if that would lose a
// piece, take one out of its section or disturb a pin.
pub fn arranged(book: Book, order: [Size]) -> Book? {
  claim if result is some(after) { is_arranged_by(after, book, order) }

  changed = try book.reordered(order)
  (was, now) = (standings(book.pieces), standings(changed.pieces))
  var last_pinned = -1
  for at, from in order {
    invariant keeps_sections(changed, book, order[..at]) and keeps_pins(changed, book, order[..at])
    invariant every earlier in order[..at] {
      if has_pin(book, earlier) { earlier <= last_pinned }
    }

    if now[at].section != was[from].section or now[at].section != was[at].section { return none }
    if was[from].section is none and from != at { return none }
    if not book.pieces[from].is_pinned() { continue }
    if now[at].hymns_before != was[from].hymns_before or from < last_pinned { return none }
    last_pinned = from
  }

  changed
}

// The book ends earlier, or it ends at the same place and its first `count` pieces end earlier.
pub fn is_shorter(after: Layout, before: Layout, count: Size) -> Bool {
  (after.ending(after.placements.size), after.ending(count))
    < (before.ending(before.placements.size), before.ending(count))
}

pub fn renumbered(after: Layout, before: Layout, order: [Size]) -> Size {
  var count: Size = 0
  for at, from in order {
    if after.placements[at].number != before.placements[from].number { count += 1 }
  }

  count
}
