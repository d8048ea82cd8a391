import ./samples { Sketch, book_of, hymn, reading, sketched, small_pages }

// Returns the pages of each hymn, on pages of ten lines.
fn pages_of(heights: [pieces.Lines], first_page: book.FirstPage = 2) -> Text {
  setup = PageSetup { ..small_pages, first_page }
  layout = Layout.of(book_of(heights.map(lines => hymn("x", lines)), setup))
  layout.placements.map(placed => placed.page_range()).join(" ")
}

test "a hymn may cross to the facing page, but waits for a fresh spread rather than turn" {
  expect pages_of([6, 6, 8]) == "2 2–3 3"
  expect pages_of([6, 6, 9]) == "2 2–3 4"
  expect pages_of([1, 20, 1]) == "2 4–5 6"
}

test "a book that starts on the right has only one page before its first turn" {
  expect pages_of([10, 1], first_page: 1) == "1 2"
  expect pages_of([11], first_page: 1) == "2–3"
  expect pages_of([4, 7], first_page: 9999) == "9999 10000"
}

test "a hymn that's taller than a spread has as few turns as it can" {
  expect pages_of([15, 25, 1]) == "2–3 3–5 6"
  expect pages_of([16, 25, 1]) == "2–3 4–6 6"
}

test "readings take space but no number" {
  layout = Layout.of(book_of([reading("r", 10), hymn("a", 1), reading("s", 1), hymn("b", 1)]))
  expect layout.placements.map(placed => placed.number) == [none, 1, none, 2]
  expect layout.placements[1].first_page == 3
}

type SmallPage = Int where 10 <= it <= 16

// A slow typesetter, which writes down the page that each line of the book is on. It tries a piece
// at each blank line in turn, until it has no more page turns than its height makes necessary.
fn typeset(book: Book) -> List<(Int, Int)> {
  var page_of_line = List<Int>()
  for page in 0..(book.pieces.size + 1) * 10 {
    page_of_line.grow_by(book.setup.page_lines, book.setup.first_page + page)
  }

  var ranges = List<(Int, Int)>(), next = 0
  for piece in book.pieces {
    lines = piece.lines()
    needed = (lines - 1) / (2 * book.setup.page_lines)
    while turns_in(page_of_line[next..next + lines]) > needed { next += 1 }
    ranges.push((page_of_line[next], page_of_line[next + lines - 1]))
    next += lines
  }

  ranges
}

// A page is turned on going from an odd page to the next.
fn turns_in(page_of_line: [Int]) -> Int {
  var turns = 0
  for at in 1..page_of_line.size {
    if page_of_line[at] != page_of_line[at - 1] and page_of_line[at - 1] % 2 == 1 { turns += 1 }
  }

  turns
}

test "it agrees with a slow typesetter" (
  sketches: List<Sketch>,
  page_lines: SmallPage,
  first_page: book.FirstPage,
) {
  layout = Layout.of(sketched(sketches, PageSetup { page_lines, first_page }))
  ranges = layout.placements.map(placed => (Int(placed.first_page), Int(placed.last_page)))
  expect ranges == typeset(layout.book)
}
