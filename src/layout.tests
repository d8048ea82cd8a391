import ./pieces { Tune }
import ./samples {
  Sketch, SmallSetup, book_of, hymn, reading, sketched, small_pages, to_slane, whole_tunes,
}

// Returns the pages of each hymn, on pages of ten lines.
fn pages_of(heights: [pieces.Lines], first_page: book.FirstPage = 2) -> Text {
  setup = PageSetup { ..small_pages, first_page }
  layout = Layout.of(book_of(heights.map(lines => hymn("x", lines)), setup))
  layout.placements.map(placed => placed.page_range()).join(" ")
}

test "a hymn may cross to the facing page, but waits for a fresh spread rather than turn" {
  expect pages_of([6, 6, 8]) == "2 2–3 3"
  expect pages_of([6, 6, 9]) == "2 2–3 4"
  expect pages_of([1, 20, 1]) == "2 4–5 6"
}

test "a book that starts on the right has only one page before its first turn" {
  expect pages_of([10, 1], first_page: 1) == "1 2"
  expect pages_of([11], first_page: 1) == "2–3"
  expect pages_of([4, 7], first_page: 9999) == "9999 10000"
}

test "a hymn that's taller than a spread has as few turns as it can" {
  expect pages_of([15, 25, 1]) == "2–3 3–5 6"
  expect pages_of([16, 25, 1]) == "2–3 4–6 6"
}

test "readings take space but no number" {
  layout = Layout.of(book_of([reading("r", 10), hymn("a", 1), reading("s", 1), hymn("b", 1)]))
  expect layout.placements.map(placed => placed.number) == [none, 1, none, 2]
  expect layout.placements[1].first_page == 3
}

// Returns each piece's height, and the position of the hymn whose tune it shares.
fn sharing(order: [Piece]) -> List<(Size, Size?)> {
  Layout.of(book_of(order)).placements.map(placed => (placed.lines, placed.tune_from))
}

test "a tune is printed once on a spread, whatever comes between its hymns" {
  expect sharing([to_slane("x", 7, 4), reading("r", 2), to_slane("x", 7, 4), to_slane("x", 12, 4)])
    == [(7, none), (2, none), (3, 0), (8, 0)]
}

test "a lender is named by its number, which readings don't count toward" {
  layout = Layout.of(book_of([
    reading("r", 1),
    hymn("a", 1),
    reading("s", 1),
    to_slane("x", 6, 4),
    to_slane("x", 6, 4),
  ]))
  expect [0, 1, 2, 3, 4].map(at => layout.lender_number(at)) == [none, none, none, none, 2]
}

test "a tune is printed again after a page turn" {
  expect sharing([to_slane("x", 12, 4), to_slane("x", 12, 4)]) == [(12, none), (8, 0)]
  expect sharing([to_slane("x", 12, 4), to_slane("x", 13, 4)]) == [(12, none), (13, none)]
  expect sharing([to_slane("x", 20, 4), to_slane("x", 5, 4)]) == [(20, none), (5, none)]
}

test "a different tune isn't shared" {
  other = hymn("y", 6, tune: Tune { name: "Hyfrydol", lines: 4 })
  expect sharing([to_slane("x", 6, 4), other]) == [(6, none), (6, none)]
}

test "a hymn that crosses a turn neither lends its tune nor borrows one" {
  expect sharing([to_slane("x", 22, 4), to_slane("x", 6, 4)]) == [(22, none), (6, none)]
  expect sharing([to_slane("x", 6, 4), to_slane("x", 22, 4)]) == [(6, none), (22, none)]
}

// Returns the gap before the last piece, and the page and the line where it starts.
fn last_start(order: [Piece], setup: PageSetup = whole_tunes) -> (Int, Int, Int) {
  (layout, at) = (Layout.of(book_of(order, setup)), order.size - 1)
  placed = layout.placements[at]
  (layout.gap_before(at), placed.first_page, placed.start.line % setup.page_lines + 1)
}

test "a tune that's kept whole starts the next page, unless it fits exactly" {
  expect last_start([hymn("A", 24), to_slane("B", 35, 16)]) == (0, 2, 25)
  expect last_start([hymn("A", 25), to_slane("B", 35, 16)]) == (15, 3, 1)
  expect last_start([hymn("A", 25), to_slane("B", 35, 16)], PageSetup { first_page: 2 })
    == (0, 2, 26)
}

test "a reading, a hymn with no tune and one whose tune is left out aren't moved down" {
  expect last_start([to_slane("B", 30, 16), to_slane("B", 35, 16)]) == (0, 2, 31)
  expect last_start([hymn("A", 30), each(hymn("B", 35), reading("B", 35))]) == (0, 2, 31)
}

test "a tune as tall as a page is kept whole, but a taller one isn't" {
  expect last_start([hymn("A", 1), to_slane("B", 41, 40)]) == (79, 4, 1)
  expect last_start([hymn("A", 30), to_slane("B", 50, each(41, 45))]) == (0, 2, 31)
}

test "a hymn that's moved down for its tune doesn't cross a turn for it" {
  expect last_start([hymn("A", 30), to_slane("B", 40, 16)]) == (10, 3, 1)
  expect last_start([hymn("A", 30), to_slane("B", each(41, 50, 80), 16)]) == (50, 4, 1)
}

test "a hymn that's taller than a spread keeps its tune whole, with as few turns as it can" {
  expect last_start([hymn("A", 30), to_slane("B", 120, 16)]) == (10, 3, 1)
  expect last_start([hymn("A", 30), to_slane("B", 121, 16)]) == (50, 4, 1)
  expect last_start([hymn("A", 64), to_slane("B", 85, 16)]) == (0, 3, 25)
  expect last_start([hymn("A", 65), to_slane("B", 85, 16)]) == (15, 4, 1)
}

// A slow typesetter, which writes down the page that each line of the book is on. It tries a piece
// at each blank line in turn, until it has no more page turns than its height makes necessary, and
// a tune that has to be whole is on one page. Returns each piece's first page, last page and
// height.
fn typeset(book: Book) -> List<(Int, Int, Int)> {
  var page_of_line = List<Int>()
  for page in 0..(book.pieces.size + 1) * 10 {
    page_of_line.grow_by(book.setup.page_lines, book.setup.first_page + page)
  }

  // Each setting that's printed, by its name and height, with the right-hand page of its spread.
  var printed = Set<(Text, Int, Int)>(), places = List<(Int, Int, Int)>(), next = 0
  for piece in book.pieces {
    var lines: Int = piece.lines()
    if piece is :hymn(sung)
        and sung.tune is some(tune)
        and printed.has((tune.name, tune.lines, page_of_line[next] | 1))
        and turns_in(page_of_line[next..next + lines - tune.lines]) == 0 {
      lines -= tune.lines
    }

    needed = (lines - 1) / (2 * book.setup.page_lines)
    music = if lines == piece.lines() { piece.tune()?.lines else 1 } else { 1 }
    is_kept_whole = book.setup.keep_tunes_whole and music <= book.setup.page_lines
    while turns_in(page_of_line[next..next + lines]) > needed
        or (is_kept_whole and page_of_line[next] != page_of_line[next + music - 1]) {
      next += 1
    }

    if needed == 0 and piece.tune() is some(tune) {
      printed.add((tune.name, tune.lines, page_of_line[next] | 1))
    }

    places.push((page_of_line[next], page_of_line[next + lines - 1], lines))
    next += lines
  }

  places
}

// A page is turned on going from an odd page to the next.
fn turns_in(page_of_line: [Int]) -> Int {
  var turns = 0
  for at in 1..page_of_line.size {
    if page_of_line[at] != page_of_line[at - 1] and page_of_line[at - 1] % 2 == 1 { turns += 1 }
  }

  turns
}

test "it agrees with a slow typesetter" (sketches: List<Sketch>, setup: SmallSetup) {
  layout = Layout.of(sketched(sketches, setup.page_setup()))
  places = layout.placements.map(
    placed => (Int(placed.first_page), Int(placed.last_page), Int(placed.lines))
  )
  expect places == typeset(layout.book)
}
