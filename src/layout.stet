// Numbers the hymns and gives every piece its place on the pages.
//
// Spread n is page 2n, on the left, and page 2n + 1, on the right. So a page is turned exactly when
// the spread changes.
import ./book { Book, PageSetup }
import ./pieces { Piece, Tune }

// A line of the book. `line` counts from 0 at the top of the left-hand page, and goes on down the
// right-hand one.
pub data Spot { spread: Size, line: Size }

pub data Placement {
  piece: Frozen<Piece>,
  number: Size?,  // Readings have none.
  start: Spot,
  lines: Size,
  tune_from: Size?,  // If its tune is left out, the position of the hymn that prints it.
  first_page: Size,
  last_page: Size,
}

pub type Layout { pub readonly book: Book, pub readonly placements: List<Placement> }
  // Every piece is placed once, in the committee's order.
  claim @placements.size == @book.pieces.size
  claim every at, placed in @placements { placed.piece == @book.pieces[at] }
  // Hymns are numbered 1, 2, 3, and readings aren't numbered.
  claim every at, placed in @placements {
    if placed.piece is :hymn(_) {
      placed.number is some(number) and number == hymn_count(@book.pieces[..at]) + 1
    } else {
      placed.number is none
    }
  }
  // What fits on two facing pages ends on the spread where it starts.
  claim every placed in @placements {
    placed.start.line < 2 * @book.setup.page_lines
      and if placed.piece.lines() <= 2 * @book.setup.page_lines { is_whole(placed, @book.setup) }
  }
  // The same in page numbers: it's on one page, or on an even page and the next.
  claim every placed in @placements {
    if placed.piece.lines() <= 2 * @book.setup.page_lines {
      placed.last_page == placed.first_page
        or (placed.first_page % 2 == 0 and placed.last_page == placed.first_page + 1)
    }
  }
  claim every placed in @placements { has_true_pages(placed, @book.setup) }
  // A taller piece has no more turns than it would from the top of a spread.
  claim every placed in @placements { has_fewest_turns(placed, @book.setup) }
  // Nothing is left out, except a tune that's printed on the same spread.
  claim every at, placed in @placements { has_its_tune(placed, @placements[..at], @book.setup) }
  // If tunes are kept whole, one that's printed ends on the page where it starts, if any page could
  // hold it.
  claim every placed in @placements {
    placed.start.line % @book.setup.page_lines + kept_tune_lines(placed, @book.setup)
      <= @book.setup.page_lines
  }
  // Each piece begins after the one before it ends.
  claim every at in 1..@placements.size {
    follows(@placements[at - 1], @placements[at], @book.setup)
  }
  // Every piece takes up room, and none is before the book's first page.
  claim every placed in @placements {
    placed.lines > 0 and placed.first_page >= @book.setup.first_page
  }
  // Space is left blank only at the end of a spread that the next piece is too tall for, or to keep
  // that piece's tune whole.
  claim every at, placed in @placements {
    is_packed(
      placed,
      start_of(placed, @book.setup) - end_of_all(@placements[..at], @book.setup),
      @book.setup,
    )
  }

pub spec fn hymn_count(pieces: [Frozen<Piece>]) -> Int { pieces.count(piece => piece is :hymn(_)) }

spec fn is_whole(placed: Placement, setup: PageSetup) -> Bool {
  placed.start.line + placed.lines <= 2 * setup.page_lines
}

spec fn has_fewest_turns(placed: Placement, setup: PageSetup) -> Bool {
  spread = 2 * setup.page_lines
  (placed.start.line + placed.lines - 1) / spread <= (placed.lines - 1) / spread
}

spec fn has_its_tune(placed: Placement, earlier: [Placement], setup: PageSetup) -> Bool {
  source = placed.tune_from else return placed.lines == placed.piece.lines()
  source < earlier.size and sings_from(placed, earlier[source], setup)
}

// Both hymns are wholly on one spread, and the lender is printed in full, with the same setting of
// the tune.
spec fn sings_from(borrower: Placement, lender: Placement, setup: PageSetup) -> Bool {
  borrower.piece is :hymn(sung)
    and sung.tune is some(left_out)
    and lender.piece is :hymn(printed)
    and printed.tune is some(shown)
    and shown == left_out
    and borrower.lines == sung.lines - left_out.lines
    and lender.lines == printed.lines
    and borrower.start.spread == lender.start.spread
    and is_whole(borrower, setup)
    and is_whole(lender, setup)
}

pub spec fn has_true_pages(placed: Placement, setup: PageSetup) -> Bool {
  left_page = 2 * placed.start.spread
  placed.first_page == left_page + placed.start.line / setup.page_lines
    and placed.last_page == left_page + (placed.start.line + placed.lines - 1) / setup.page_lines
}

// These count lines from the top of page 0, as if the book were one long scroll.
pub spec fn top_of(page: Int, setup: PageSetup) -> Int { page * setup.page_lines }

pub spec fn start_of(placed: Placement, setup: PageSetup) -> Int {
  top_of(2 * placed.start.spread, setup) + placed.start.line
}

pub spec fn end_of(placed: Placement, setup: PageSetup) -> Int {
  start_of(placed, setup) + placed.lines
}

pub spec fn end_of_all(placements: [Placement], setup: PageSetup) -> Int {
  if placements.last() is some(last) {
    end_of(last, setup)
  } else {
    top_of(setup.first_page, setup)
  }
}

spec fn follows(earlier: Placement, later: Placement, setup: PageSetup) -> Bool {
  end_of(earlier, setup) <= start_of(later, setup)
}

spec fn is_packed(placed: Placement, gap: Int, setup: PageSetup) -> Bool {
  gap == 0
    or (placed.start.line == 0 and 0 < gap < min(placed.lines, 2 * setup.page_lines))
    or waits_for_its_tune(placed, gap, setup)
}

// The height of a printed tune that has to be on one page, or 0 if there's no such tune.
spec fn kept_tune_lines(placed: Placement, setup: PageSetup) -> Int {
  if setup.keep_tunes_whole
      and placed.piece is :hymn(hymn)
      and placed.lines == hymn.lines
      and hymn.tune is some(tune)
      and tune.lines <= setup.page_lines {
    tune.lines
  } else {
    0
  }
}

// The gap is the foot of a page that's too short for the tune. It may also take in the right-hand
// page after that, if starting there would have meant another turn.
spec fn waits_for_its_tune(placed: Placement, gap: Int, setup: PageSetup) -> Bool {
  (page, tune) = (setup.page_lines, kept_tune_lines(placed, setup))
  ((placed.start.line == 0 or placed.start.line == page) and 0 < gap < tune)
    or (placed.start.line == 0
      and 0 < gap - page < tune
      and (page + placed.lines - 1) / (2 * page) > (placed.lines - 1) / (2 * page))
}

pub fn Layout.of(take book: Book) -> Layout {
  claim result.book == old book

  var placements = List<Placement>(), hymns: Size = 0
  for piece in book.pieces {
    // A tune is only borrowed from an earlier hymn, so placing another piece can't take it away.
    invariant every at, placed in placements { has_its_tune(placed, placements[..at], book.setup) }

    if piece is :hymn(_) { hymns += 1 }
    number: Size? = if piece is :hymn(_) { hymns } else { none }
    placements.push(place(piece, number, placements, book.setup))
  }

  Layout { book, placements }
}

fn place(piece: Frozen<Piece>, number: Size?, earlier: [Placement], setup: PageSetup) -> Placement {
  // Layout's claims are slow to prove without these.
  claim end_of_all(earlier, setup) <= start_of(result, setup)
  claim is_packed(result, start_of(result, setup) - end_of_all(earlier, setup), setup)
  claim if result.start.line + result.lines <= 2 * setup.page_lines {
    2 * result.start.spread <= result.first_page <= result.last_page <= 2 * result.start.spread + 1
  }

  (start, lines, tune_from) = choose_place(piece, earlier, setup)
  Placement {
    piece,
    number,
    start,
    lines,
    tune_from,
    first_page: page_of(start.spread, start.line, setup),
    last_page: page_of(start.spread, start.line + lines - 1, setup),
  }
}

// A piece goes straight after the earlier ones, unless a fresh page would keep its tune whole, or a
// fresh spread would save a page turn. Returns where it starts, its height there, and the hymn
// whose tune it shares.
fn choose_place(piece: Piece, earlier: [Placement], setup: PageSetup) -> (Spot, Size, Size?) {
  free = first_free_spot(earlier, setup)
  lines = piece.lines()
  if piece.tune() is some(tune)
      and turns_during(free.line, lines - tune.lines, setup) == 0
      and find_tune(tune, free.spread, earlier, setup) is some(source) {
    return (free, lines - tune.lines, source)
  }

  // The tune comes first, since moving down for it may bring on a turn.
  lines_left = setup.page_lines - free.line % setup.page_lines
  start = if unbroken_lines(piece, setup) > lines_left { next_page(free, setup) } else { free }
  has_extra_turn = turns_during(start.line, lines, setup) > turns_during(0, lines, setup)
  (if has_extra_turn { next_spread(start) } else { start }, lines, none)
}

// How many of a piece's first lines have to be on one page, if it's printed in full.
pub fn unbroken_lines(piece: Piece, setup: PageSetup) -> Size {
  tune = piece.tune() else return 0
  if setup.keep_tunes_whole and tune.lines <= setup.page_lines { tune.lines } else { 0 }
}

fn next_page(spot: Spot, setup: PageSetup) -> Spot {
  if spot.line < setup.page_lines {
    Spot { ..spot, line: setup.page_lines }
  } else {
    next_spread(spot)
  }
}

fn next_spread(spot: Spot) -> Spot { Spot { spread: spot.spread + 1, line: 0 } }

// Returns the position of the hymn that prints this setting on the spread that's being filled.
fn find_tune(tune: Tune, spread: Size, earlier: [Placement], setup: PageSetup) -> Size? {
  claim if result is some(source) {
    source < earlier.size
      and earlier[source].start.spread == spread
      and can_lend(earlier[source], tune, setup)
  }

  for at, placed in reverse earlier {
    if placed.start.spread != spread { break }
    if can_lend(placed, tune, setup) { return at }
  }

  none
}

// A hymn that crosses a turn can't lend its tune, since that may be over the page.
fn can_lend(placed: Placement, tune: Tune, setup: PageSetup) -> Bool {
  placed.piece.tune() == tune
    and placed.lines == placed.piece.lines()
    and placed.start.line + placed.lines <= spread_lines(setup)
}

fn first_free_spot(earlier: [Placement], setup: PageSetup) -> Spot {
  last = earlier.last()
    else return Spot { spread: setup.first_page / 2, line: setup.first_page % 2 * setup.page_lines }

  end = last.start.line + last.lines
  Spot { spread: last.start.spread + end / spread_lines(setup), line: end % spread_lines(setup) }
}

fn spread_lines(setup: PageSetup) -> Size { 2 * setup.page_lines }

// Counts from the top of page 0.
fn lines_before(spot: Spot, setup: PageSetup) -> Int {
  spot.spread * spread_lines(setup) + spot.line
}

fn turns_during(first_line: Size, lines: Size, setup: PageSetup) -> Int {
  (first_line + lines - 1) / spread_lines(setup)
}

fn page_of(spread: Size, line: Size, setup: PageSetup) -> Size {
  2 * spread + line / setup.page_lines
}

// How many times a page is turned during this piece.
pub fn Placement.turns(self) -> Int {
  // The warnings rely on this: there's a turn exactly if it goes on past a right-hand page.
  claim (result > 0)
    == (@last_page > if @first_page % 2 == 1 { @first_page } else { @first_page + 1 })

  @last_page / 2 - @first_page / 2
}

// Returns "12" or "12–13".
pub fn Placement.page_range(self) -> Text {
  if @first_page == @last_page { "{@first_page}" } else { "{@first_page}–{@last_page}" }
}

// If the tune of the hymn at this position is left out, returns the number of the hymn that prints
// it.
pub fn Layout.lender_number(self, position: Size) -> Size? {
  require position < @placements.size

  // A singer is sent to another hymn exactly when something is left out of this one.
  claim (result is none) == (@placements[position].lines == @placements[position].piece.lines())

  // There's a hymn with that number, and whichever has it prints the tune on the same spread.
  claim if result is some(number) {
    (any lender in @placements { lender.number == number }) and every lender in @placements {
      if lender.number == number { sings_from(@placements[position], lender, @book.setup) }
    }
  }

  @placements[try @placements[position].tune_from].number
}

// The lines that were left blank so that the piece at this position could start on a fresh page.
pub fn Layout.gap_before(self, position: Size) -> Size {
  require position < @placements.size
  claim result
    == start_of(@placements[position], @book.setup)
      - end_of_all(@placements[..position], @book.setup)

  lines_before(@placements[position].start, @book.setup) - @ending(position)
}

// Where the first `count` pieces end, in lines from the top of page 0.
pub fn Layout.ending(self, count: Size) -> Int {
  require count <= @placements.size
  claim result == end_of_all(@placements[..count], @book.setup)

  lines_before(first_free_spot(@placements[..count], @book.setup), @book.setup)
}

// The room that a piece would take if it were put at this position, where it may share a tune. That
// includes any lines that it would leave blank before it.
pub fn Layout.room_at(self, position: Size, piece: Piece) -> Size {
  require position <= @placements.size

  (start, lines, _) = choose_place(piece, @placements[..position], @book.setup)
  lines_before(start, @book.setup) + lines - @ending(position)
}
