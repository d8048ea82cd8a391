import ./book { PageSetup }
import ./edition { Edition }
import ./pieces { Tune }
import ./samples {
  PageLinesUpTo, Sketch, SketchesUpTo, SmallSetup, book_of, hymn, reading, sketched, slane_16,
  whole_tunes,
}

test "the search for a gap goes round the book" {
  layout = Layout.of(book_of([hymn("a", 18), hymn("b", 20), hymn("c", 15), hymn("d", 15)]))
  expect [0, 1, 2, 3].map(after => next_gap(layout, after)) == [2, 2, 0, 0]
  expect next_gap(Layout.of(book_of([hymn("a", 20), hymn("b", 1)])), 0) is none
  expect next_gap(Layout.of(book_of([])), 0) is none
}

test "a blank first page is found at the first piece" {
  book = book_of([hymn("a", 20), hymn("b", 4)], PageSetup { page_lines: 10, first_page: 1 })
  expect next_gap(Layout.of(book), 1) == 0
}

test "a piece passes over gaps that are too small for it" {
  book = book_of([hymn("a", 18), hymn("b", 17), hymn("c", 15), reading("r", 3)])
  expect next_gap_for(book, 3) == 2
}

test "a hymn doesn't leave its section to fill a gap" {
  book = book_of([hymn("a", 15), hymn("b", 20), hymn("c", 3, "Easter")])
  expect next_gap_for(book, 2) is none
}

test "the blank page at the front of a book is a gap too" {
  book = book_of([hymn("a", 15), reading("r", 4)], PageSetup { page_lines: 10, first_page: 1 })
  expect next_gap_for(book, 1) == 0
}

test "a hymn fits a gap if its words do, and its tune is on that spread" {
  slane = Tune { name: "Slane", lines: 6 }
  book = book_of([hymn("a", 15, tune: slane), hymn("b", 20), hymn("c", 10, tune: slane)])
  expect next_gap_for(book, 2) == 1
}

test "it doesn't fit if the tune on that spread is another setting" {
  (tall, short) = (Tune { name: "Slane", lines: 6 }, Tune { name: "Slane", lines: 5 })
  book = book_of([hymn("a", 15, tune: short), hymn("b", 20), hymn("c", 10, tune: tall)])
  expect next_gap_for(book, 2) is none
}

test "a hymn doesn't fit a gap by a tune that's printed after it" {
  book = book_of(
    [hymn("a", 30), hymn("b", 20, tune: slane_16), hymn("c", 20, tune: slane_16)],
    whole_tunes,
  )
  expect next_gap_for(book, 2) is none
}

// The gap is 50 lines, of which 10 are on the left-hand page.
test "a hymn fits a gap only if it still does once its own tune is kept whole" {
  (lines, tune_lines, fits) = each((50, 10, true), (40, 11, true), (41, 11, false))
  filler = hymn("c", lines, tune: Tune { name: "Repton", lines: tune_lines })
  expect next_gap_for(book_of([hymn("a", 30), hymn("b", 60), filler], whole_tunes), 2)
    == if fits { 1 } else { none }
}

test "the gaps add up to the waste on the pages" (sketches: List<Sketch>, setup: PageSetup) {
  edition = Edition.of(sketched(sketches, setup))
  gaps = List.filled_by(sketches.size, at => edition.layout.gap_before(at))
  expect gaps.sum() == edition.wasted_lines()
}

test "going from gap to gap stops beside every page that has waste, and nowhere else" (
  sketches: List<Sketch>,
  setup: SmallSetup,
) {
  edition = Edition.of(sketched(sketches, setup.page_setup()))
  wasteful = edition.pages.filter(page => page.wasted > 0)
  var stops = Set<Int>(), selected: Size = 0
  for _ in sketches {
    selected = next_gap(edition.layout, selected) else break
    stops.add(selected)
  }

  placements = edition.layout.placements
  nearest = wasteful.map(
    page => placements.find_last_where(placed => placed.last_page <= page.number) else 0
  )
  expect stops == Set.of(nearest)
}

test "a piece that fills a gap takes no room from the others" (first: Sketch, rest: List<Sketch>) {
  book = sketched([first] + rest)
  for from in 0..book.pieces.size {
    to = next_gap_for(book, from) else continue
    var filled = copy book, without = copy book
    expect filled.move(from, to) == to
    without.remove(from)
    var starts = Layout.of(filled).placements.map(placed => placed.start)
    _ = starts.remove(to)
    expect starts == Layout.of(without).placements.map(placed => placed.start)
  }
}

// Moves the piece, and looks at whether it's printed on lines that would be blank without it.
fn lands_in_a_gap(book: Book, from: Size, to: Size) -> Bool {
  var moved = copy book, without = copy book
  if moved.move(from, to) != to { return false }
  without.remove(from)
  rest = Layout.of(without)
  next = rest.placements.get(to) else return false
  Layout.of(moved).placements[to].last_page < next.first_page
}

// Tries each piece at every place in turn. It has to land in a gap, and leave a different book.
fn expect_first_gaps(book: Book) {
  size = book.pieces.size
  for from in 0..size {
    places = List.filled_by(size - 1, step => Size((from + 1 + step) % size))
    expect next_gap_for(book, from) == places.first_where(to => {
      var moved = copy book
      _ = moved.move(from, to)
      moved != book and lands_in_a_gap(book, from, to)
    })
  }
}

test "a piece goes to the first gap in which the book would be different" (
  sketches: SketchesUpTo<12>,
  setup: SmallSetup,
) {
  expect_first_gaps(sketched(sketches, setup.page_setup()))
}

// With so few pieces to choose from, neighbors are often identical.
type Stock = amen | pinned_amen | chorus | long_hymn

fn Stock.piece(self) -> pieces.Piece {
  match self {
    :amen => reading("Amen", 2)
    :pinned_amen => samples.pinned(reading("Amen", 2))
    :chorus => hymn("Chorus", 3)
    :long_hymn => hymn("Long", 14)
  }
}

test "so it does among identical pieces" (stock: List<Stock>, first_page: book.FirstPage) {
  order = stock.first_items(12).map(it => it.piece())
  expect_first_gaps(book_of(order, PageSetup { page_lines: 10, first_page }))
}

test "filling a gap leaves the piece after it where it was, though tunes are kept whole" (
  sketches: SketchesUpTo<12>,
  page_lines: PageLinesUpTo<16>,
) {
  book = sketched(sketches, PageSetup { page_lines, keep_tunes_whole: true })
  for from in 0..book.pieces.size {
    to = next_gap_for(book, from) else continue
    var filled = copy book, without = copy book
    expect filled.move(from, to) == to
    without.remove(from)
    expect Layout.of(filled).placements[to + 1].start == Layout.of(without).placements[to].start
  }
}

test "a hymn in a gap doesn't bring in the next by lending it a shorter setting" {
  (tall, short) = (Tune { name: "Slane", lines: 6 }, Tune { name: "Slane", lines: 4 })
  var book = book_of([hymn("a", 12), hymn("b", 9, tune: tall), hymn("c", 5, tune: short)])
  expect next_gap_for(book, 2) == 1
  _ = book.move(2, 1)
  expect Layout.of(book).placements[2].first_page == 4
}
