// The running order and the size of its pages, which are all that the committee decides. Numbers,
// pages and the index are worked out from these, and never stored.
part proofs/book

import json { Json }
import ./pieces { Piece, max_lines }

pub const min_page_lines = 10
pub const max_first_page = 9999

pub type PageLines = Int where min_page_lines <= it <= max_lines
pub type FirstPage = Int where 1 <= it <= max_first_page

// A new book has these, and so does a book.json that leaves them out. So changing one would change
// how such a file is read.
const default_page_lines = 40
const default_first_page = 1

pub data PageSetup {
  page_lines: PageLines = default_page_lines,
  first_page: FirstPage = default_first_page,
  keep_tunes_whole: Bool = false,
}

// A section is a run of hymns with one theme. The pieces are frozen so that copies of a book share
// them.
pub type Book { pub setup: PageSetup, pub readonly pieces: List<Frozen<Piece>> }
  claim keeps_themes_together(@pieces)

// Only readings, and hymns on the same theme, come between two hymns that share a theme.
pub spec fn keeps_themes_together(pieces: [Frozen<Piece>]) -> Bool {
  every first in 0..pieces.size {
    every last in first..pieces.size {
      every between in first..last {
        if share_a_theme(pieces[first], pieces[last]) and pieces[between] is :hymn(_) {
          share_a_theme(pieces[first], pieces[between])
        }
      }
    }
  }
}

spec fn share_a_theme(one: Piece, other: Piece) -> Bool {
  one is :hymn(a) and other is :hymn(b) and a.theme == b.theme
}

spec fn is_on(piece: Piece, theme: Str) -> Bool { piece is :hymn(hymn) and hymn.theme == theme }

// No hymn from `start` up to `end` is on another theme.
spec fn is_clear(pieces: [Frozen<Piece>], start: Int, end: Int, theme: Str) -> Bool {
  every at in 0..pieces.size {
    if start <= at < end and pieces[at] is :hymn(_) { is_on(pieces[at], theme) }
  }
}

// What book.json holds. It may have been edited by hand, so its themes may be split. Reading a Book
// directly would test the claim above as it's written, which is far too slow for a whole hymnal.
data SavedBook { setup: SavedSetup, pieces: List<Frozen<Piece>> }

SavedBook is Json { is_saved = true }

// The "setup" in book.json. Both numbers are always written. "keep_tunes_whole" is written only if
// it's true, and is false if it's left out.
data SavedSetup {
  page_lines: PageLines = default_page_lines,
  first_page: FirstPage = default_first_page,
  keep_tunes_whole: Bool? = none,
}

fn SavedSetup.of(setup: PageSetup) -> SavedSetup {
  SavedSetup {
    page_lines: setup.page_lines,
    first_page: setup.first_page,
    keep_tunes_whole: if setup.keep_tunes_whole { true } else { none },
  }
}

fn SavedSetup.page_setup(self) -> PageSetup {
  PageSetup {
    page_lines: @page_lines,
    first_page: @first_page,
    keep_tunes_whole: @keep_tunes_whole == true,
  }
}

pub type Direction = earlier | later

pub data SplitTheme { theme: Text }

SplitTheme is Shown {
  fn text(self) -> LogLine { "the hymns on the theme {@theme} aren't together" }
}

pub fn Book.new(setup: PageSetup = PageSetup {}) -> Book { Book { setup, pieces: [] } }

pub fn Book.from_json(saved: [u8]) -> Book {
  SavedBook { setup, pieces } = json.decode_saved<SavedBook>(saved)
  if split_theme(pieces) is some(theme) { fail SplitTheme { theme } }
  Book { setup: setup.page_setup(), pieces }
}

pub fn Book.to_json(self) -> Text {
  json.pretty(json.encode(SavedBook { setup: SavedSetup.of(@setup), pieces: @pieces })) + "\n"
}

// Whatever is saved can be opened again, as the same book.
pub proof fn reads_back(book: Book) { claim Book.from_json(book.to_json()) == book }

// Returns the first theme that comes back after another has begun.
fn split_theme(pieces: [Frozen<Piece>]) -> Text? {
  claim (result is none) == keeps_themes_together(pieces)

  var seen = Set<Text>(), current: Text? = none
  for at, piece in pieces {
    invariant keeps_themes_together(pieces[..at])
    invariant every name: Text {
      seen.has(name) == any i in 0..at { is_on(pieces[i], name) }
    }

    invariant if current is some(name) {
      seen.has(name) and is_open(pieces, at, name)
    } else {
      every i in 0..at { pieces[i] is :reading(_) }
    }

    theme = piece.theme() else continue
    if current != theme and not seen.add(theme) { return theme }
    current = theme
  }

  none
}

// Puts a piece at the position `wanted`, or as near to it as keeps each theme together, and returns
// where it went.
pub fn Book.insert(edit self, wanted: Size, take piece: Piece) -> Size {
  require wanted <= @pieces.size
  claim result <= (old @pieces).size
  claim @pieces == (old @pieces)[..result] + [Frozen.of(old piece)] + (old @pieces)[result..]

  position = if piece.theme() is some(theme) { @place_for(theme, wanted) } else { wanted }
  @pieces.insert(position, Frozen.of(piece))
  position
}

pub fn Book.remove(edit self, position: Size) {
  require position < @pieces.size
  claim @pieces == (old @pieces).without(position)

  _ = @pieces.remove(position)
}

pub fn Book.toggle_pin(edit self, position: Size) {
  require position < @pieces.size
  claim @setup == old @setup and @pieces.without(position) == (old @pieces).without(position)

  piece = @pieces[position]
  @pieces[position] = Frozen.of(piece.with_pin(not piece.is_pinned()))
}

// Returns the first and last positions that a piece can move to. A hymn stays in its section.
pub fn Book.move_range(self, position: Size) -> (Size, Size) {
  require position < @pieces.size
  claim result.0 <= position <= result.1 < @pieces.size
  claim if @pieces[position] is :hymn(hymn) {
    is_reach(@pieces, result.0, result.1 + 1, hymn.theme)
  } else {
    result.0 == 0 and result.1 == @pieces.size - 1
  }

  theme = @pieces[position].theme() else return (0, @pieces.size - 1)
  (start, end) = @reach(position, theme)
  (start, end - 1)
}

// Moves a piece as far toward `wanted` as it may go, and returns its new position.
pub fn Book.move(edit self, from: Size, wanted: Size) -> Size {
  require from < @pieces.size
  claim is_permutation(@pieces, old @pieces)
  claim result < @pieces.size and @pieces[result] == (old @pieces)[from]
  claim @pieces.without(result) == (old @pieces).without(from)

  // Only a hymn on another theme can stop it.
  claim if wanted < @pieces.size and result != wanted {
    (old @pieces)[from] is :hymn(hymn)
      and not is_clear(old @pieces, min(from, wanted), max(from, wanted) + 1, hymn.theme)
  }

  // It goes right up to that hymn.
  claim min(from, wanted) <= result <= max(from, wanted)
  claim if wanted < @pieces.size and result != wanted {
    next = @pieces[if wanted < result { result - 1 } else { result + 1 }]
    next is :hymn(_) and not share_a_theme(next, @pieces[result])
  }

  (first, last) = @move_range(from)
  to = wanted.clamp(first, last)
  proof moving(@pieces, from, to, first, last + 1)
  piece = @pieces.remove(from)
  @pieces.insert(to, piece)
  to
}

// Swaps the section that holds `position` with its neighbor, and returns where that piece went.
// Returns none if there's no neighbor on that side.
pub fn Book.move_section(edit self, position: Size, direction: Direction) -> Size? {
  require position < @pieces.size
  claim is_permutation(@pieces, old @pieces)
  claim if result is some(moved) {
    moved < @pieces.size
      and @pieces[moved] == (old @pieces)[position]
      and if direction is :earlier { moved < position } else { moved > position }
  } else {
    @pieces == old @pieces
  }

  (start, end) = try @section_at(position)
  match direction {
    :earlier => {
      (previous_start, _) = try @section_at(try Size.of(start - 1))
      swap_runs(edit @pieces, previous_start, start, end)
      position - (start - previous_start)
    }
    :later => {
      if end == @pieces.size { return none }
      (_, next_end) = try @section_at(end)
      swap_runs(edit @pieces, start, end, next_end)
      position + (next_end - end)
    }
  }
}

// `order` lists the positions as they should now come. Returns none unless it has each just once,
// and keeps the themes together.
pub fn Book.reordered(self, order: [Size]) -> Book? {
  claim if result is some(book) { is_in_order(book, self, order) }
  claim if result is some(book) { is_permutation(book.pieces, @pieces) }

  positions = List.filled_by<Size>(@pieces.size, at => at)
  if order.sorted() != positions { return none }
  pieces = order.map(from => @pieces[from])
  proof picking(@pieces, order, positions, pieces)
  if split_theme(pieces) is not none { return none }
  Book { setup: @setup, pieces }
}

// The order has each position once, and gives the position that each piece came from.
pub spec fn is_in_order(after: Book, before: Book, order: [Size]) -> Bool {
  size = before.pieces.size
  after.setup == before.setup
    and after.pieces.size == size
    and order.size == size
    and (every from in 0..size {
      any at in 0..size { order[at] == from }
    })
    and every at, from in order { from < size and after.pieces[at] == before.pieces[from] }
}

fn swap_runs(edit pieces: List<Frozen<Piece>>, start: Size, middle: Size, end: Size) {
  require start <= middle <= end <= pieces.size
  proved require keeps_themes_together(pieces)
  proved require is_between_sections(pieces, start),
    is_between_sections(pieces, middle),
    is_between_sections(pieces, end)
  claim keeps_themes_together(pieces)
  claim is_permutation(pieces, old pieces)
  claim every at in 0..pieces.size {
    pieces[after_swap(at, start, middle, end)] == (old pieces)[at]
  }

  pieces = pieces[..start] + pieces[middle..end] + pieces[start..middle] + pieces[end..]
}

// A section runs from its first hymn to the next section's, so a reading goes with the hymn before
// it. Readings at the very front of the book are in no section.
pub fn Book.section_at(self, position: Size) -> (Size, Size)? {
  require position < @pieces.size
  claim if result is some((start, end)) {
    start <= position < end <= @pieces.size
      and is_between_sections(@pieces, start)
      and is_between_sections(@pieces, end)
  }

  member = try @hymn_before(position + 1)
  theme = @pieces[member].theme() else panic("a hymn has a theme")
  var (start, end) = @reach(member, theme)
  while @pieces[start] is :reading(_) { start += 1 }
  (start, end)
}

fn Book.place_for(self, theme: Str, wanted: Size) -> Size {
  require wanted <= @pieces.size
  claim result <= @pieces.size and has_room_for(@pieces, result, theme)

  if @pieces.find_where(piece => piece.theme() == theme) is some(member) {
    (start, end) = @reach(member, theme)
    return wanted.clamp(start, end)
  }

  // A new theme can't begin in the middle of a section, so it waits for the end.
  previous = @hymn_before(wanted) else return wanted
  current = @pieces[previous].theme()
  last = @pieces.find_last_where(piece => piece.theme() == current) else panic("it has a hymn")
  max(wanted, last + 1)
}

fn Book.hymn_before(self, position: Size) -> Size? {
  require position <= @pieces.size

  @pieces[..position].find_last_where(piece => piece is :hymn(_))
}

// Returns the start and end of the run of pieces around `position` that has no hymn on any other
// theme. That's the theme's section, along with any readings on either side.
fn Book.reach(self, position: Size, theme: Str) -> (Size, Size) {
  require position < @pieces.size
  proved require is_on(@pieces[position], theme)
  claim result.0 <= position < result.1 <= @pieces.size
  claim is_reach(@pieces, result.0, result.1, theme)

  var start = position, end = position + 1
  while start > 0 and may_join(@pieces[start - 1], theme) { start -= 1 }
  while end < @pieces.size and may_join(@pieces[end], theme) { end += 1 }
  (start, end)
}

fn may_join(piece: Piece, theme: Str) -> Bool { (piece.theme() else theme) == theme }
