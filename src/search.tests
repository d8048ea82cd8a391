import ./book { PageSetup }
import ./orders {
  endings, every_order, in_order, keeps_the_rules, own_order, renumbered_by, sections,
}
import ./samples { Pins, Sketch, SmallPage, sketched, with_pins }

// Holds the order against every other that changes the positions from `start` up to `end`.
fn expect_shortest(book: Book, start: Size, end: Size, found: [Size]) {
  allowed = every_order(book, start, end).filter(order => keeps_the_rules(book, order))
  scores = allowed.map(order => (endings(in_order(book, order), end), renumbered_by(book, order)))
  chosen = allowed.find_where(order => order == found) else panic("{found} isn't allowed")
  expect scores[chosen] == scores.min()
  expect scores[chosen].0 < endings(book, end) or found == own_order(book)
}

type FewSketches = List<Sketch> where it.size <= 7
type SomeSketches = List<Sketch> where it.size <= 12

test "a section of up to seven gets the shortest order, with the fewest renumbered" (
  sketches: SomeSketches,
  pins: Pins,
  page_lines: SmallPage,
  first_page: book.FirstPage,
) {
  book = with_pins(sketched(sketches, PageSetup { page_lines, first_page }), pins)
  for (start, end) in sections(book) {
    if end - start <= 7 {
      expect_shortest(book, start, end, for_section(book, start, end))
    }
  }
}

test "so does a book of up to seven" (
  sketches: FewSketches,
  pins: Pins,
  page_lines: SmallPage,
  first_page: book.FirstPage,
) {
  book = with_pins(sketched(sketches, PageSetup { page_lines, first_page }), pins)
  if sections(book).first() is some((start, _)) {
    expect_shortest(book, start, book.pieces.size, for_book(book))
  } else {
    expect for_book(book) == own_order(book)
  }
}

test "seven pieces in one section are still few enough" {
  book = sketched([
    :usual_hymn(:advent, 9, :slane),
    :hymn(:advent, 13, none),
    :usual_hymn(:advent, 11, :hyfrydol),
    :usual_hymn(:advent, 8, :slane),
    :hymn(:advent, 14, none),
    :reading(7),
    :usual_hymn(:advent, 6, :hyfrydol),
  ])
  expect for_book(book) != own_order(book)
  expect_shortest(book, 0, 7, for_book(book))
  expect_shortest(book, 0, 7, for_section(book, 0, 7))
}
