// A book with all that's worked out from it. The screen and the printed plan both read one of
// these, and a change to the book makes a new one, so no part of it can be out of date.
import ./book { Book }
import ./first_lines { Entry, index_of }
import ./layout { Layout }
import ./pages { Page, paginate }

pub type Edition {
  pub readonly layout: Layout,
  pub readonly pages: List<Page>,
  pub readonly index: List<Entry>,
}
  claim pages.shows(@pages, @layout)
  claim first_lines.agrees(@index, @layout.placements)

pub fn Edition.of(take book: Book) -> Edition {
  claim result.layout.book == old book

  layout = Layout.of(book)
  Edition { pages: paginate(layout), index: index_of(layout), layout }
}

pub fn Edition.page(self, number: Int) -> read Page? {
  @pages.get(number - @layout.book.setup.first_page)
}

pub fn Edition.wasted_lines(self) -> Size { @pages.sum(page => page.wasted) }

// Spread n is pages 2n and 2n + 1.
pub fn Edition.wasted_on(self, spread: Int) -> Size {
  (@page(2 * spread)?.wasted else 0) + (@page(2 * spread + 1)?.wasted else 0)
}

// Returns a line such as "12 hymns, 9 pages, 31 lines wasted, 1 tune shared".
pub fn Edition.summary(self) -> Text {
  placements = @layout.placements
  shared = placements.count(placed => placed.tune_from is not none)
  too_tall = placements.count(placed => placed.turns() > 0)
  var facts: List<Text> = [
    placements.count(placed => placed.number is not none).with_noun("hymn", "hymns"),
    @pages.size.with_noun("page", "pages"),
    @wasted_lines().with_noun("line wasted", "lines wasted"),
    shared.with_noun("tune shared", "tunes shared"),
  ]
  if too_tall > 0 { facts.push("{too_tall} too tall") }
  facts.join(", ")
}
