// Cuts a layout into pages, and counts the space that each one wastes.
import ./layout { Layout }

// As much of a piece as is on one page. `top` counts from 0.
pub data Part { position: Size, top: Size, lines: Size }

// `wasted` is the blank lines at the foot. The last page has none, since the book just ends there.
pub data Page { number: Size, parts: List<Part> = [], wasted: Size = 0 }

// Returns every page from the book's first to its last, including any that are blank.
pub fn paginate(layout: Layout) -> List<Page> {
  setup = layout.book.setup
  last = layout.placements.last() else return []
  count = last.last_page - setup.first_page + 1
  var pages = List.filled_by(count, at => Page { number: setup.first_page + at })
  for position, placed in layout.placements {
    var top = placed.start.line % setup.page_lines, remaining = placed.lines
    for number in placed.first_page..=placed.last_page {
      lines = min(remaining, setup.page_lines - top)
      pages[number - setup.first_page].parts.push(Part { position, top, lines })
      remaining -= lines
      top = 0
    }
  }

  for edit page in pages[..count - 1] { page.wasted = setup.page_lines - page.used_lines() }
  pages
}

pub fn Page.used_lines(self) -> Size { @parts.sum(part => part.lines) }

// The running head, which is the theme of the first hymn on the page.
pub fn Page.theme(self, layout: Layout) -> Str? {
  part = try @parts.first_where(part => layout.placements[part.position].piece is :hymn(_))
  layout.placements[part.position].piece.theme()
}
