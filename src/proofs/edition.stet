// Why the waste that the pages count is the space that's really blank.
part of edition

proof fn waste_adds_up(edition: Edition, count: Int) {
  require 0 <= count <= edition.pages.size

  spec first = edition.layout.book.setup.first_page
  claim edition.pages[..count].sum(page => page.wasted)
    == waste_on_pages(edition.layout, first, count)

  if count > 0 {
    waste_adds_up(edition, count - 1)
    page_waste(edition, first + count - 1)
    one_more_page(edition.layout, first, count - 1)
  }
}

proof fn one_more_page(layout: Layout, first: Int, count: Int) {
  require count >= 0
  claim waste_on_pages(layout, first, count + 1)
    == waste_on_pages(layout, first, count) + waste_on_pages(layout, first + count, 1)
}

// A page that isn't in the book wastes nothing.
spec fn counted_waste(edition: Edition, number: Int) -> Int {
  at = number - edition.layout.book.setup.first_page
  if 0 <= at < edition.pages.size { edition.pages[at].wasted } else { 0 }
}

proof fn page_waste(edition: Edition, number: Int) {
  claim waste_on_pages(edition.layout, number, 1) == counted_waste(edition, number)

  spec setup = edition.layout.book.setup
  spec (top, bottom) = (top_of(number, setup), top_of(number + 1, setup))
  spec foot = bottom - counted_waste(edition, number)
  prove every line in top..bottom { is_wasted(edition.layout, line) == (line >= foot) } by {
    line_waste(edition, number, line)
  }

  counting(edition.layout, top, foot, bottom)
}

proof fn counting(layout: Layout, top: Int, foot: Int, bottom: Int) {
  require top <= foot <= bottom
  require every line in top..bottom { is_wasted(layout, line) == (line >= foot) }
  claim range_list(top, bottom).count(line => is_wasted(layout, line)) == bottom - foot
}

// The wasted lines of a page are the ones at its foot.
proof fn line_waste(edition: Edition, number: Int, line: Int) {
  spec setup = edition.layout.book.setup
  spec (top, bottom) = (top_of(number, setup), top_of(number + 1, setup))

  require top <= line < bottom

  claim is_wasted(edition.layout, line) == (line >= bottom - counted_waste(edition, number))

  spec placements = edition.layout.placements
  if placements.last() is some(last) {
    pages.spans_its_pages(last, setup)
    if setup.first_page <= number <= last.last_page {
      spec page = edition.pages[number - setup.first_page]
      printed_lines(edition.layout, page, line)
      if number == last.last_page {
        prove any part in page.parts { part.position == placements.size - 1 }
        prove every part in page.parts { part.top + part.lines <= pages.foot_of(page.parts) } by {
          stacked(page.parts)
        }
      }
    }
  }
}

// The printed lines of a page are the ones above the foot of its last part.
proof fn printed_lines(layout: Layout, page: Page, line: Int) {
  spec setup = layout.book.setup
  spec top = top_of(page.number, setup)

  require pages.has_its_parts(page, layout.placements, setup), pages.is_stacked(page.parts)
  require top <= line < top + setup.page_lines

  claim (line < top + pages.foot_of(page.parts))
    == any placed in layout.placements { start_of(placed, setup) <= line < end_of(placed, setup) }

  stacked(page.parts)
  if line < top + pages.foot_of(page.parts) {
    covered(page.parts, line - top)
  } else {
    prove every placed in layout.placements {
      not (start_of(placed, setup) <= line < end_of(placed, setup))
    } by {
      pages.spans_its_pages(placed, setup)
    }
  }
}

proof fn stacked(parts: [pages.Part]) {
  require pages.is_stacked(parts)
  claim every part in parts { part.top + part.lines <= pages.foot_of(parts) }

  if parts.size > 0 { stacked(parts[..parts.size - 1]) }
}

proof fn covered(parts: [pages.Part], line: Int) {
  require pages.is_stacked(parts), 0 <= line < pages.foot_of(parts)
  claim any part in parts { part.top <= line < part.top + part.lines }

  if line < parts[parts.size - 1].top { covered(parts[..parts.size - 1], line) }
}
