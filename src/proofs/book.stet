// Why each change to a book keeps its pieces, and its themes together.
part of book

// The last section before `end` is this theme's only one so far.
spec fn is_open(pieces: [Frozen<Piece>], end: Int, theme: Str) -> Bool {
  every at in 0..min(end, pieces.size) {
    (if is_on(pieces[at], theme) { is_clear(pieces, at, end, theme) })
      and if pieces[at] is :hymn(_) {
        any later in at..min(end, pieces.size) { is_on(pieces[later], theme) }
      }
  }
}

// The run has all of the theme's hymns and no others, and can't be made longer.
spec fn is_reach(pieces: [Frozen<Piece>], start: Int, end: Int, theme: Str) -> Bool {
  is_clear(pieces, start, end, theme)
    and (start == 0 or not is_clear(pieces, start - 1, start, theme))
    and (end == pieces.size or not is_clear(pieces, end, end + 1, theme))
    and (every at in 0..pieces.size {
      if is_on(pieces[at], theme) { start <= at < end }
    })
}

// No theme has hymns on both sides of the cut.
spec fn is_between_sections(pieces: [Frozen<Piece>], cut: Int) -> Bool {
  every first in 0..pieces.size {
    every last in 0..pieces.size {
      if first < cut <= last { not share_a_theme(pieces[first], pieces[last]) }
    }
  }
}

// A hymn on this theme would split no other theme here, and no other would part it from its own.
spec fn has_room_for(pieces: [Frozen<Piece>], cut: Int, theme: Str) -> Bool {
  (every first in 0..pieces.size {
    every last in 0..pieces.size {
      if first < cut <= last and share_a_theme(pieces[first], pieces[last]) {
        is_on(pieces[first], theme)
      }
    }
  })
    and every at in 0..pieces.size {
      if is_on(pieces[at], theme) {
        is_clear(pieces, at, cut, theme) and is_clear(pieces, cut, at, theme)
      }
    }
}

// Where `swap_runs` puts the piece that was at this position.
spec fn after_swap(at: Int, start: Int, middle: Int, end: Int) -> Int {
  if start <= at < middle { return at + (end - middle) }
  if middle <= at < end { at - (middle - start) } else { at }
}

proof fn inserting(pieces: [Frozen<Piece>], cut: Int, piece: Frozen<Piece>) {
  require keeps_themes_together(pieces), 0 <= cut <= pieces.size
  require if piece is :hymn(hymn) { has_room_for(pieces, cut, hymn.theme) }
  claim keeps_themes_together(pieces[..cut] + [piece] + pieces[cut..])
}

proof fn moving(pieces: [Frozen<Piece>], from: Int, to: Int, start: Int, end: Int) {
  require keeps_themes_together(pieces), 0 <= start <= from < end <= pieces.size, start <= to < end
  require if pieces[from] is :hymn(hymn) { is_reach(pieces, start, end, hymn.theme) }

  spec others = pieces.without(from)
  claim keeps_themes_together(others[..to] + [pieces[from]] + others[to..])

  inserting(others, to, pieces[from])
}

// Picking the piece at each position once, in any order, gives the same pieces.
proof fn picking(
  pieces: [Frozen<Piece>],
  order: [Size],
  positions: [Size],
  picked: [Frozen<Piece>],
) {
  require positions.size == pieces.size, every at, position in positions { position == at }
  require is_permutation(order, positions), picked.size == order.size
  require every at, from in order { from < pieces.size and picked[at] == pieces[from] }
  claim is_permutation(picked, pieces)

  if pieces.first() is some(spare) {
    // Both lists are one lookup, mapped over the same positions in two orders.
    permutation_map(order, positions, from => pieces.get(from) else spare)
    prove identical(order.map(from => pieces.get(from) else spare)[..], picked)
    prove identical(positions.map(from => pieces.get(from) else spare)[..], pieces)
  }
}
