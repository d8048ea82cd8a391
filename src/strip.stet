// Draws the strip of spreads around the selected piece, with the wasted space in red.
import unicode
import extra/tui { Frame, Style }
import ./edition { Edition }
import ./pages { Page, Part }

const page_columns = 6

// Two pages, their three borders and a space.
const spread_columns = 2 * page_columns + 4

// The running head and two borders.
const margin_rows = 3

const muted = Style { dim: true }
const waste_style = Style { color: :red, bold: true }
const selected_style = Style { color: :yellow, bold: true, reverse: true }

// Neighbors take turns at these, so that one can be told from the next.
const hymn_shades: [u8; 2] = [24, 31]
const reading_shades: [u8; 2] = [22, 28]

type Content = part(Part) | waste | end_of_book

// A stretch of a page.
data Band { content: Content, lines: Size, rows: Size = 0 }

pub fn draw(edit frame: Frame, edition: Edition, selected: Size) {
  placed = edition.layout.placements.get(selected) else return
  if frame.rows <= margin_rows { return }

  first = edition.pages[0].number / 2
  end = edition.pages[edition.pages.size - 1].number / 2 + 1
  room = max((frame.columns + 1) / spread_columns, 1)
  start = max(min(placed.start.spread - room / 2, end - room), first)
  for spread in start..min(start + room, end) {
    var tile = Frame.new((spread_columns - 1, frame.rows))
    draw_spread(edit tile, edition, spread, selected)
    frame.put_frame((spread - start) * spread_columns, 0, tile)
  }
}

fn draw_spread(edit tile: Frame, edition: Edition, spread: Int, selected: Size) {
  (left, right) = (edition.page(2 * spread), edition.page(2 * spread + 1))
  theme = left?.theme(edition.layout) else right?.theme(edition.layout) else ""
  tile.put(1, 0, unicode.truncate(theme, tile.columns - 2), Style { italic: true })

  (rule, blank, bottom) = ("─".repeat(page_columns), " ".repeat(page_columns), tile.rows - 1)
  tile.put(0, 1, "┌{rule}┬{rule}┐", muted)
  for row in 2..bottom { tile.put(0, row, "│{blank}│{blank}│", muted) }
  tile.put(0, bottom, "└{rule}┴{rule}┘", muted)

  if left is some(page) {
    tile.put(1, 1, "{page.number}", Style {})
    tile.put_frame(1, 2, picture(edition, page, selected, tile.rows - margin_rows))
  }

  if right is some(page) {
    number = "{page.number}"
    tile.put(tile.columns - 1 - number.size, 1, number, Style {})
    tile.put_frame(page_columns + 2, 2, picture(edition, page, selected, tile.rows - margin_rows))
  }

  wasted = edition.wasted_on(spread)
  if wasted > 0 {
    caption = " {wasted} wasted "
    tile.put((tile.columns - caption.size) / 2, bottom, caption, waste_style)
  }
}

fn picture(edition: Edition, page: Page, selected: Size, rows: Size) -> Frame {
  var bands = page.parts.map(part => Band { content: :part(part), lines: part.lines })
  blank = edition.layout.book.setup.page_lines - page.used_lines()
  if blank > 0 {
    bands.push(Band { content: if page.wasted > 0 { :waste } else { :end_of_book }, lines: blank })
  }

  share_rows(edit bands, rows, selected)

  var frame = Frame.new((page_columns, rows)), top = 0
  for band in bands {
    for row in 0..band.rows {
      (text, style) = match band.content {
        :part(part) => (
          if row == 0 { caption(edition, page, part) } else { "" },
          part_style(edition, part, selected),
        )
        :waste => ("░".repeat(page_columns), waste_style)
        :end_of_book => ("", Style {})
      }

      frame.put(0, top + row, unicode.fit(text, page_columns), style)
    }

    top += band.rows
  }

  frame
}

// A page has more lines than its picture has rows. So that a short reading or a small gap doesn't
// vanish, each band gets one row before the rest are shared out by height. On a crowded page, the
// waste and the selected piece come first.
fn share_rows(edit bands: [Band], rows: Size, selected: Size) {
  for _ in 0..rows {
    neediest = bands.find_max_by(
      band => (
        band.rows == 0,
        band.rows == 0 and (band.content is :waste or band.is_part_of(selected)),
        F64(band.lines) / F64(2 * band.rows + 1),
      )
    ) else panic("a page has a part or a blank")
    bands[neediest].rows += 1
  }
}

fn Band.is_part_of(self, position: Size) -> Bool {
  @content is :part(part) and part.position == position
}

fn caption(edition: Edition, page: Page, part: Part) -> Text {
  placed = edition.layout.placements[part.position]
  name = if placed.number is some(number) { "{number}" } else { "¶" }
  mark = if placed.turns() > 0 { " !" } else if placed.tune_from is not none { " ♪" } else { "" }
  if page.number == placed.first_page { name + mark } else { "…{name}" }
}

fn part_style(edition: Edition, part: Part, selected: Size) -> Style {
  if part.position == selected { return selected_style }
  is_hymn = edition.layout.placements[part.position].piece is :hymn(_)
  shades = if is_hymn { hymn_shades } else { reading_shades }
  Style { color: :numbered(231), background: :numbered(shades[part.position % 2]) }
}
