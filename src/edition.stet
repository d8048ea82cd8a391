// A book with all that's worked out from it. The screen and the printed plan both read one of
// these, and a change to the book makes a new one, so no part of it can be out of date.
part proofs/edition

import ./book { Book }
import ./first_lines { Entry, index_of }
import ./layout { Layout, end_of, end_of_all, start_of, top_of }
import ./pages { Page, paginate }

pub type Edition {
  pub readonly layout: Layout,
  pub readonly pages: List<Page>,
  pub readonly index: List<Entry>,
}
  claim pages.shows(@pages, @layout)
  claim first_lines.agrees(@index, @layout.placements)

pub fn Edition.of(take book: Book) -> Edition {
  claim result.layout.book == old book

  layout = Layout.of(book)
  Edition { pages: paginate(layout), index: index_of(layout), layout }
}

pub fn Edition.page(self, number: Int) -> read Page? {
  @pages.get(number - @layout.book.setup.first_page)
}

// A line is wasted if it's inside the book and nothing is printed on it. This looks only at where
// the pieces are, and knows nothing of how the pages count their waste.
pub spec fn is_wasted(layout: Layout, line: Int) -> Bool {
  setup = layout.book.setup
  top_of(setup.first_page, setup) <= line < end_of_all(layout.placements, setup)
    and every placed in layout.placements {
      line < start_of(placed, setup) or line >= end_of(placed, setup)
    }
}

// The wasted lines on `count` pages, from the one numbered `first`.
pub spec fn waste_on_pages(layout: Layout, first: Int, count: Int) -> Int {
  setup = layout.book.setup
  range_list(top_of(first, setup), top_of(first + count, setup))
    .count(line => is_wasted(layout, line))
}

pub fn Edition.wasted_lines(self) -> Size {
  claim result == waste_on_pages(@layout, @layout.book.setup.first_page, @pages.size)

  proof waste_adds_up(self, @pages.size)
  @pages.sum(page => page.wasted)
}

// Spread n is pages 2n and 2n + 1.
pub fn Edition.wasted_on(self, spread: Int) -> Size {
  claim result == waste_on_pages(@layout, 2 * spread, 2)

  proof page_waste(self, 2 * spread)
  proof page_waste(self, 2 * spread + 1)
  (@page(2 * spread)?.wasted else 0) + (@page(2 * spread + 1)?.wasted else 0)
}

// Returns a line such as "12 hymns, 9 pages, 31 lines wasted, 1 tune shared".
pub fn Edition.summary(self) -> Text {
  placements = @layout.placements
  shared = placements.count(placed => placed.tune_from is not none)
  too_tall = placements.count(placed => placed.turns() > 0)
  var facts: List<Text> = [
    placements.count(placed => placed.number is not none).with_noun("hymn", "hymns"),
    @pages.size.with_noun("page", "pages"),
    @wasted_lines().with_noun("line wasted", "lines wasted"),
    shared.with_noun("tune shared", "tunes shared"),
  ]
  if too_tall > 0 { facts.push("{too_tall} too tall") }
  facts.join(", ")
}
