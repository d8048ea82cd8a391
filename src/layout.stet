// Numbers the hymns and gives every piece its place on the pages.
//
// Spread n is page 2n, on the left, and page 2n + 1, on the right. So a page is turned exactly when
// the spread changes.
import ./book { Book, PageSetup }
import ./pieces { Piece }

// A line of the book. `line` counts from 0 at the top of the left-hand page, and goes on down the
// right-hand one.
pub data Spot { spread: Size, line: Size }

pub data Placement {
  piece: Frozen<Piece>,
  number: Size?,  // Readings have none.
  start: Spot,
  lines: Size,
  first_page: Size,
  last_page: Size,
}

pub type Layout { pub readonly book: Book, pub readonly placements: List<Placement> }
  // Every piece is placed once, in the committee's order.
  claim @placements.size == @book.pieces.size
  claim every at, placed in @placements { placed.piece == @book.pieces[at] }
  // Hymns are numbered 1, 2, 3, and readings aren't numbered.
  claim every at, placed in @placements {
    if placed.piece is :hymn(_) {
      placed.number is some(number) and number == hymn_count(@book.pieces[..at]) + 1
    } else {
      placed.number is none
    }
  }
  // What fits on two facing pages ends on the spread where it starts.
  claim every placed in @placements {
    placed.start.line < 2 * @book.setup.page_lines
      and if placed.piece.lines() <= 2 * @book.setup.page_lines { is_whole(placed, @book.setup) }
  }
  // The same in page numbers: it's on one page, or on an even page and the next.
  claim every placed in @placements {
    if placed.piece.lines() <= 2 * @book.setup.page_lines {
      placed.last_page == placed.first_page
        or (placed.first_page % 2 == 0 and placed.last_page == placed.first_page + 1)
    }
  }
  claim every placed in @placements { has_true_pages(placed, @book.setup) }
  // Each piece has room for all of its lines, and begins after the one before it ends.
  claim every placed in @placements { placed.lines == placed.piece.lines() }
  claim every at in 1..@placements.size {
    follows(@placements[at - 1], @placements[at], @book.setup)
  }

spec fn hymn_count(pieces: [Frozen<Piece>]) -> Int { pieces.count(piece => piece is :hymn(_)) }

spec fn is_whole(placed: Placement, setup: PageSetup) -> Bool {
  placed.start.line + placed.lines <= 2 * setup.page_lines
}

spec fn has_true_pages(placed: Placement, setup: PageSetup) -> Bool {
  left_page = 2 * placed.start.spread
  placed.first_page == left_page + placed.start.line / setup.page_lines
    and placed.last_page == left_page + (placed.start.line + placed.lines - 1) / setup.page_lines
}

spec fn lines_before(spot: Spot, setup: PageSetup) -> Int {
  spot.spread * 2 * setup.page_lines + spot.line
}

spec fn follows(earlier: Placement, later: Placement, setup: PageSetup) -> Bool {
  lines_before(earlier.start, setup) + earlier.lines <= lines_before(later.start, setup)
}

pub fn Layout.of(take book: Book) -> Layout {
  claim result.book == old book

  var placements = List<Placement>(), hymns: Size = 0
  for piece in book.pieces {
    if piece is :hymn(_) { hymns += 1 }
    number: Size? = if piece is :hymn(_) { hymns } else { none }
    placements.push(place(piece, number, placements, book.setup))
  }

  Layout { book, placements }
}

// Puts a piece straight after the earlier ones, unless a fresh spread would save a page turn.
fn place(piece: Frozen<Piece>, number: Size?, earlier: [Placement], setup: PageSetup) -> Placement {
  free = first_free_spot(earlier, setup)
  lines = piece.lines()
  has_extra_turn = turns_during(free.line, lines, setup) > turns_during(0, lines, setup)
  start = if has_extra_turn { Spot { spread: free.spread + 1, line: 0 } } else { free }
  Placement {
    piece,
    number,
    start,
    lines,
    first_page: page_of(start.spread, start.line, setup),
    last_page: page_of(start.spread, start.line + lines - 1, setup),
  }
}

fn first_free_spot(earlier: [Placement], setup: PageSetup) -> Spot {
  last = earlier.last()
    else return Spot { spread: setup.first_page / 2, line: setup.first_page % 2 * setup.page_lines }

  end = last.start.line + last.lines
  Spot { spread: last.start.spread + end / spread_lines(setup), line: end % spread_lines(setup) }
}

fn spread_lines(setup: PageSetup) -> Size { 2 * setup.page_lines }

fn turns_during(first_line: Size, lines: Size, setup: PageSetup) -> Int {
  (first_line + lines - 1) / spread_lines(setup)
}

fn page_of(spread: Size, line: Size, setup: PageSetup) -> Size {
  2 * spread + line / setup.page_lines
}

// How many times a page is turned during this piece.
pub fn Placement.turns(self) -> Int { @last_page / 2 - @first_page / 2 }

// Returns "12" or "12–13".
pub fn Placement.page_range(self) -> Text {
  if @first_page == @last_page { "{@first_page}" } else { "{@first_page}–{@last_page}" }
}
