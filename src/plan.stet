// What the committee leaves with: hymn numbers, a page plan and an index of first lines. They're
// one document, so that a list from one meeting can't be paired with an index from another.
import unicode
import ./edition { Edition }
import ./layout { Layout }
import ./pages { Page, Part }

pub fn text(edition: Edition) -> Text {
  page_lines = edition.layout.book.setup.page_lines
  [
    "{edition.summary()}\nEach page has {page_lines} lines.\n",
    "HYMN NUMBERS\n{hymn_numbers(edition.layout)}",
    "PAGE PLAN\n{edition.pages.map(page => page_plan(edition.layout, page)).join("")}",
    "INDEX OF FIRST LINES\n\n{index(edition)}",
  ].join("\n\n")
}

fn hymn_numbers(layout: Layout) -> Text {
  var list = "", theme = ""
  for placed in layout.placements {
    :hymn(hymn) = placed.piece else continue
    if hymn.theme != theme { list.add("\n{hymn.theme}\n") }
    theme = hymn.theme
    number = "{placed.number else panic("a hymn has a number")}"
    tune = if hymn.tune is some(tune) { " ({tune.name})" } else { "" }
    list.add("{number.pad_start(5)}  {hymn.first_line}{tune}\n")
  }

  list
}

// A blank line sets each spread apart from the one before.
fn page_plan(layout: Layout, page: Page) -> Text {
  is_left = page.number % 2 == 0
  var plan = if is_left or page.number == layout.book.setup.first_page { "\n" } else { "" }
  plan.add("Page {page.number} ({if is_left { "left" } else { "right" }})")
  plan.add(if page.theme(layout) is some(theme) { ": {theme}\n" } else { "\n" })
  for part in page.parts {
    plan.add(plan_row(part.top, part.lines, describe(layout, page, part)))
  }

  if page.wasted > 0 { plan.add(plan_row(page.used_lines(), page.wasted, "blank")) }
  plan
}

fn plan_row(top: Size, lines: Size, content: Str) -> Text {
  range = if lines == 1 { "line {top + 1}" } else { "lines {top + 1}–{top + lines}" }
  "  {unicode.pad_end(range, 13)}  {content}\n"
}

fn describe(layout: Layout, page: Page, part: Part) -> Text {
  placed = layout.placements[part.position]
  label = if placed.number is some(number) { "{number}" } else { "Reading:" }
  note = if page.number != placed.first_page {
    if page.number % 2 == 0 { " (continued AFTER A PAGE TURN)" } else { " (continued)" }
  } else if layout.lender_number(part.position) is some(lender) {
    " (words only, to the tune at {lender})"
  } else {
    ""
  }

  "{label} {placed.piece.title()}{note}"
}

fn index(edition: Edition) -> Text {
  var rows: List<List<Text>> = [["First line", "Hymn", "Page"]]
  for entry in edition.index {
    rows.push([entry.first_line, "{entry.number}", "{entry.page}"])
  }

  unicode.format_table(rows, [:left, :right, :right])
}
