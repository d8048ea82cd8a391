// Why the pages show the layout.
part of pages

// The page as it is once these pieces have been cut up, and before its waste is counted.
spec fn is_filled(page: Page, placements: [Placement], setup: PageSetup) -> Bool {
  has_its_parts(page, placements, setup)
    and is_stacked(page.parts)
    and page.wasted == 0
    and if end_of_all(placements, setup) <= top_of(page.number, setup) {
      foot_of(page.parts) == 0
    } else if end_of_all(placements, setup) <= top_of(page.number + 1, setup) {
      top_of(page.number, setup) + foot_of(page.parts) == end_of_all(placements, setup)
    } else {
      true
    }
}

spec fn are_filled(pages: [Page], placements: [Placement], setup: PageSetup) -> Bool {
  every at, page in pages {
    page.number == setup.first_page + at and is_filled(page, placements, setup)
  }
}

pub proof fn spans_its_pages(placed: Placement, setup: PageSetup) {
  require layout.has_true_pages(placed, setup), placed.lines > 0
  claim start_of(placed, setup)
    == top_of(placed.first_page, setup) + placed.start.line % setup.page_lines
  claim top_of(placed.last_page, setup)
    < end_of(placed, setup)
    <= top_of(placed.last_page + 1, setup)
  claim placed.first_page <= placed.last_page
}

proof fn adding_part(layout: Layout, position: Int, before: Page, after: Page, part: Part) {
  require 0 <= position < layout.placements.size

  spec placed = layout.placements[position]

  require is_filled(before, layout.placements[..position], layout.book.setup)
  require placed.first_page <= before.number <= placed.last_page
  require after.number == before.number,
    after.wasted == before.wasted,
    after.parts == before.parts + [part]
  require part.position == position, is_cut_from(part, placed, before.number, layout.book.setup)

  claim is_filled(after, layout.placements[..position + 1], layout.book.setup)
}

proof fn passing_over(layout: Layout, position: Int, page: Page) {
  require 0 <= position < layout.placements.size

  spec placed = layout.placements[position]

  require is_filled(page, layout.placements[..position], layout.book.setup)
  require page.number < placed.first_page or page.number > placed.last_page

  claim is_filled(page, layout.placements[..position + 1], layout.book.setup)
}
