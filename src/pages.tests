import ./book { PageSetup }
import ./samples { Sketch, book_of, hymn, sketched }

test "a blank page is waste, but the end of the last page isn't" {
  setup = PageSetup { page_lines: 10, first_page: 1 }
  pages = paginate(Layout.of(book_of([hymn("a", 13), hymn("b", 8)], setup)))
  expect pages == [
    Page { number: 1, wasted: 10 },
    Page { number: 2, parts: [Part { position: 0, top: 0, lines: 10 }] },
    Page { number: 3, parts: [Part { position: 0, top: 0, lines: 3 }], wasted: 7 },
    Page { number: 4, parts: [Part { position: 1, top: 0, lines: 8 }] },
  ]
}

test "an empty book has no pages" { expect paginate(Layout.of(book_of([]))).is_empty() }

test "every line of every page is printed on once, or counted as waste" (
  sketches: List<Sketch>,
  setup: PageSetup,
) {
  layout = Layout.of(sketched(sketches, setup))
  pages = paginate(layout)
  var printed = List.filled(sketches.size, 0)
  for at, page in pages {
    var line = 0
    for part in page.parts {
      expect part.top == line and part.lines > 0
      line += part.lines
      printed[part.position] += part.lines
    }

    if at == pages.size - 1 {
      expect 0 < line <= setup.page_lines and page.wasted == 0
    } else {
      expect line + page.wasted == setup.page_lines
    }
  }

  expect printed == layout.placements.map(placed => Int(placed.lines))
}
