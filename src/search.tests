import random
import ./book { PageSetup }
import ./orders {
  endings, every_order, in_order, keeps_the_rules, own_order, renumbered_by, sections,
}
import ./pieces { Tune }
import ./samples {
  Pins, Sketch, SketchesUpTo, SmallSetup, book_of, hymn, pinned, reading, sketched, whole_tunes,
  with_pins,
}

// Holds the order against every other that changes the positions from `start` up to `end`.
fn expect_shortest(book: Book, start: Size, end: Size, found: [Size]) {
  allowed = every_order(book, start, end).filter(order => keeps_the_rules(book, order))
  scores = allowed.map(order => (endings(in_order(book, order), end), renumbered_by(book, order)))
  chosen = allowed.find_where(order => order == found) else panic("{found} isn't allowed")
  expect scores[chosen] == scores.min()
  expect scores[chosen].0 < endings(book, end) or found == own_order(book)
}

test "a section of up to seven gets the shortest order, with the fewest renumbered" (
  sketches: SketchesUpTo<12>,
  pins: Pins,
  setup: SmallSetup,
) {
  book = with_pins(sketched(sketches, setup.page_setup()), pins)
  for (start, end) in sections(book) {
    if end - start <= 7 {
      expect_shortest(book, start, end, for_section(book, start, end))
    }
  }
}

test "so does a book of up to seven" (sketches: SketchesUpTo<7>, pins: Pins, setup: SmallSetup) {
  book = with_pins(sketched(sketches, setup.page_setup()), pins)
  if sections(book).first() is some((start, _)) {
    expect_shortest(book, start, book.pieces.size, for_book(book))
  } else {
    expect for_book(book) == own_order(book)
  }
}

test "seven pieces in one section are still few enough" {
  book = sketched([
    :usual_hymn(:advent, 9, :slane),
    :hymn(:advent, 13, none),
    :usual_hymn(:advent, 11, :hyfrydol),
    :usual_hymn(:advent, 8, :slane),
    :hymn(:advent, 14, none),
    :reading(7),
    :usual_hymn(:advent, 6, :hyfrydol),
  ])
  expect for_book(book) != own_order(book)
  expect_shortest(book, 0, 7, for_book(book))
  expect_shortest(book, 0, 7, for_section(book, 0, 7))
}

fn arranged_section(book: Book, end: Size) -> Book {
  order = for_section(book, 0, end)
  expect keeps_the_rules(book, order)
  in_order(book, order)
}

test "in a long section, pieces from its far end fill the gaps" {
  tall = List.filled_by(12, at => hymn("x", 11 + at % 6))
  short = List.filled_by(12, at => hymn("y", 4 + at % 6))
  expect endings(arranged_section(book_of(tall + short), 24), 24)[0] == (25, 10)
}

test "readings pass pinned hymns to fill the gaps" {
  book = book_of(List.filled(6, pinned(hymn("x", 15))) + List.filled(6, reading("r", 5)))
  expect endings(arranged_section(book, 12), 12)[0] == (13, 10)
}

test "in a long section, hymns are put with those that share their tunes" {
  book = book_of(List.filled_by(12, at => hymn("x", 13, tune: Tune { name: "{at % 6}", lines: 6 })))
  expect endings(arranged_section(book, 12), 12)[0] == (13, 10)
}

test "in a long section, short hymns go before the tunes that would be moved down" {
  tall =
    List.filled_by(12, at => hymn("x", 30 + at % 2 * 10, tune: Tune { name: "{at}", lines: 16 }))
  book = book_of(tall + List.filled(6, hymn("y", 10)), whole_tunes)
  expect endings(book, 18)[0] == (15, 20)
  expect endings(arranged_section(book, 18), 18)[0] == (13, 40)
}

test "a long section doesn't end earlier at the cost of the next one's tune" {
  slane = Tune { name: "Slane", lines: 16 }
  front = List.filled(6, pinned(hymn("x", 80))) + [pinned(hymn("A", 50))]
  book = book_of(
    front + [hymn("B", 20), hymn("C", 30, tune: slane), hymn("D", 50, "Trust", slane)],
    PageSetup { page_lines: 40, first_page: 2 },
  )
  expect for_section(book, 0, 9) == own_order(book) and for_book(book) == own_order(book)
}

test "a longer book keeps the rules, and ends no later" (
  first: Sketch,
  rest: SketchesUpTo<24>,
  pins: Pins,
  setup: SmallSetup,
) {
  book = with_pins(sketched([first] + rest, setup.page_setup()), pins)
  (order, size) = (for_book(book), book.pieces.size)
  expect keeps_the_rules(book, order)
  expect endings(in_order(book, order), size) <= endings(book, size)
}

// The first section could end earlier, but the tall hymn after it would still start on page 6.
test "a section is left as it was if the book would end no earlier" {
  book = book_of(
    [12, 7, 8].map(lines => hymn("a", lines, "Advent"))
      + [hymn("e", 20, "Easter")]
      + [12, 15, 8].map(lines => hymn("h", lines, "Harvest"))
      + [hymn("l", 5, "Lent")]
  )
  expect for_section(book, 0, 3) != own_order(book)
  expect for_book(book) == [0, 1, 2, 3, 4, 6, 5, 7]
}

test "a section of eight pieces, which is only searched, gets the shortest order here too" {
  var rng = random.new(each(1..=3))
  book = book_of(List.filled_by(8, _ => hymn("x", rng.between(4, 15), tune: Tune {
    name: "{rng.below(5)}",
    lines: 3,
  })))

  var contest = Contest.new(Typesetter.new(book), blocks_of(book), []), order = List<Block>()
  try_every_order(edit contest, blocks_of(book), edit order)
  shortest = in_order(book, contest.best.map(block => block.position))
  expect endings(arranged_section(book, 8), 8) == endings(shortest, 8)
}
