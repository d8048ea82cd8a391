// Cuts a layout into pages, and counts the space that each one wastes.
part proofs/pages

import ./book { PageSetup }
import ./layout { Layout, Placement, end_of, end_of_all, start_of, top_of }

// As much of a piece as is on one page. `top` counts from 0.
pub data Part { position: Size, top: Size, lines: Size }

// `wasted` is the blank lines at the foot. The last page has none, since the book just ends there.
pub data Page { number: Size, parts: List<Part> = [], wasted: Size = 0 }

// The pages run from the book's first to the one where it ends, and each shows what's placed on it.
pub spec fn shows(pages: [Page], layout: Layout) -> Bool {
  setup = layout.book.setup
  last_page = layout.placements.last()?.last_page else return pages.is_empty()
  pages.size == last_page - setup.first_page + 1 and every at, page in pages {
    page.number == setup.first_page + at
      and has_its_parts(page, layout.placements, setup)
      and is_stacked(page.parts)
      and page.wasted
        == if page.number == last_page { 0 } else { setup.page_lines - foot_of(page.parts) }
  }
}

// A page has a part for each piece that has a line on it, and no others.
pub spec fn has_its_parts(page: Page, placements: [Placement], setup: PageSetup) -> Bool {
  (every part in page.parts {
    part.position < placements.size
      and is_cut_from(part, placements[part.position], page.number, setup)
  })
    and every position, placed in placements {
      if placed.first_page <= page.number <= placed.last_page {
        any part in page.parts { part.position == position }
      }
    }
}

// The part is all of the piece that falls on this page.
pub spec fn is_cut_from(part: Part, placed: Placement, page: Int, setup: PageSetup) -> Bool {
  top = top_of(page, setup)
  part.lines > 0
    and top + part.top == max(start_of(placed, setup), top)
    and top + part.top + part.lines == min(end_of(placed, setup), top + setup.page_lines)
}

// The parts go down from the top of the page, with no space between them and no overlap.
pub spec fn is_stacked(parts: [Part]) -> Bool {
  every at, part in parts { part.top == foot_of(parts[..at]) }
}

pub spec fn foot_of(parts: [Part]) -> Int {
  if parts.last() is some(last) { last.top + last.lines } else { 0 }
}

// Returns every page from the book's first to its last, including any that are blank.
pub fn paginate(layout: Layout) -> List<Page> {
  claim shows(result, layout)

  setup = layout.book.setup
  last = layout.placements.last() else return []
  count = last.last_page - setup.first_page + 1
  var pages = List.filled_by(count, at => Page { number: setup.first_page + at })
  for position in 0..layout.placements.size {
    // The pages show the pieces so far, and the next one fits under them.
    invariant are_filled(pages, layout.placements[..position], setup)

    add_parts(edit pages, layout, position)
  }

  for edit page in pages[..count - 1] { page.wasted = setup.page_lines - page.used_lines() }
  pages
}

// Adds the piece at this position to each page that it's on.
fn add_parts(edit pages: [Page], layout: Layout, position: Size) {
  require position < layout.placements.size
  proved require are_filled(pages, layout.placements[..position], layout.book.setup)
  claim are_filled(pages, layout.placements[..position + 1], layout.book.setup)

  (setup, placed) = (layout.book.setup, layout.placements[position])
  var top = placed.start.line % setup.page_lines, remaining = placed.lines
  proof spans_its_pages(placed, setup)
  for number in placed.first_page..placed.last_page + 1 {
    invariant if number <= placed.last_page {
      top_of(number, setup) + top == max(start_of(placed, setup), top_of(number, setup))
        and top_of(number, setup) + top + remaining == end_of(placed, setup)
    }

    invariant every at, page in pages {
      page.number == setup.first_page + at
        and if page.number < placed.first_page or page.number >= number {
          page == (old pages)[at]
        } else {
          is_filled(page, layout.placements[..position + 1], setup)
        }
    }

    part = Part { position, top, lines: min(remaining, setup.page_lines - top) }
    edit page = pages[number - setup.first_page]
    spec before = page
    page.parts.push(part)
    proof adding_part(layout, position, before, page, part)
    remaining -= part.lines
    top = 0
  }

  prove every page in pages {
    if page.number < placed.first_page or page.number > placed.last_page {
      is_filled(page, layout.placements[..position + 1], setup)
    }
  } by {
    passing_over(layout, position, page)
  }
}

pub fn Page.used_lines(self) -> Size {
  claim if is_stacked(@parts) { result == foot_of(@parts) }

  @parts.sum(part => part.lines)
}

// The running head, which is the theme of the first hymn on the page.
pub fn Page.theme(self, layout: Layout) -> Str? {
  part = try @parts.first_where(part => layout.placements[part.position].piece is :hymn(_))
  layout.placements[part.position].piece.theme()
}
