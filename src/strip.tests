import ./book { PageSetup }
import ./layout { Layout }
import ./pieces { Piece, Tune }
import ./samples { Sketch, SmallSetup, book_of, hymn, reading, sketched }

fn drawn(pieces: [Piece], selected: Size, size: (Int, Int)) -> Text {
  var frame = Frame.new(size)
  draw(edit frame, Edition.of(book_of(pieces)), selected)
  frame.text().trim_end().lines().map(line => line.trim_end()).join("\n")
}

test "the strip shows each hymn, shared tune, reading and gap" {
  slane = Tune { name: "Slane", lines: 2 }
  order = [
    hymn("a", 6, "Advent", slane),
    hymn("b", 8, "Advent", slane),
    reading("r", 2),
    hymn("c", 8, "Easter"),
  ]
  expect drawn(order, 0, (40, 8)).lines() == [
    " Advent          Easter",
    "┌2─────┬─────3┐ ┌4─────┬──────┐",
    "│1     │…2    │ │3     │      │",
    "│      │¶     │ │      │      │",
    "│      │░░░░░░│ │      │      │",
    "│2 ♪   │░░░░░░│ │      │      │",
    "│      │░░░░░░│ │      │      │",
    "└─ 6 wasted ──┘ └──────┴──────┘",
  ]
}

test "the waste under a spread counts both of its pages, and none after the last piece" {
  expect drawn([hymn("a", 4), hymn("b", 17), hymn("c", 35)], 0, (64, 7)).lines() == [
    " Praise          Praise          Praise          Praise",
    "┌2─────┬─────3┐ ┌4─────┬─────5┐ ┌6─────┬─────7┐ ┌8─────┬─────9┐",
    "│1     │░░░░░░│ │2     │…2    │ │3 !   │…3    │ │…3    │…3    │",
    "│      │░░░░░░│ │      │      │ │      │      │ │      │      │",
    "│░░░░░░│░░░░░░│ │      │      │ │      │      │ │      │      │",
    "│░░░░░░│░░░░░░│ │      │░░░░░░│ │      │      │ │      │      │",
    "└─ 16 wasted ─┘ └─ 3 wasted ──┘ └──────┴──────┘ └──────┴──────┘",
  ]
}

// Inks each line that a piece is on, and returns how many are left blank on each page, by its
// number.
fn blank_lines(layout: Layout) -> Map<Int, Int> {
  setup = layout.book.setup
  var is_inked = List<Bool>(), blank = Map<Int, Int>()
  for placed in layout.placements {
    start = (2 * placed.start.spread - setup.first_page) * setup.page_lines + placed.start.line
    is_inked.grow_to(start, false)
    is_inked.grow_by(placed.lines, true)
  }

  for at, page in is_inked.chunks(setup.page_lines).list() {
    blank[setup.first_page + at] = page.count(has_ink => not has_ink)
  }

  blank
}

test "each spread is drawn with its page numbers, and the lines that are blank on it" (
  first: Sketch,
  rest: List<Sketch>,
  setup: SmallSetup,
) {
  edition = Edition.of(sketched([first] + rest, setup.page_setup()))
  blank = blank_lines(edition.layout)
  first_page = setup.first_page
  spreads = (first_page + blank.size - 1) / 2 - first_page / 2 + 1
  var frame = Frame.new((spreads * 16, 7))
  draw(edit frame, edition, 0)
  rows = frame.text().lines().map(row => row.pad_end(spreads * 16).char_list())
  for at in 0..spreads {
    left_page = first_page / 2 * 2 + 2 * at
    for side in 0..2 {
      (page, column) = (left_page + side, at * 16 + 1 + side * 7)
      expect number_in(rows[1][column..column + 6]) == if blank.has(page) { page } else { none }
      expect (rows[5][column] == '░') == ((blank.get(page) else 0) > 0)
    }

    wasted = (blank.get(left_page) else 0) + (blank.get(left_page + 1) else 0)
    expect (number_in(rows[6][at * 16..at * 16 + 15]) else 0) == wasted
  }
}

fn number_in(cells: [Char]) -> Int? {
  cells.filter(cell => cell.is_digit()).map(digit => "{digit}").join("").to_int()
}

test "it follows the selection through a long book" {
  strip = drawn(List.filled(50, hymn("x", 20)), 24, (48, 8))
  expect strip.lines()[1] == "┌48────┬────49┐ ┌50────┬────51┐ ┌52────┬────53┐"
}

test "the selected piece is in view and highlighted, wherever it is" {
  edition = Edition.of(book_of(List.filled(9, hymn("x", 20))))
  selected = each(0..9)
  var frame = Frame.new((each(15, 31, 48), 5))
  draw(edit frame, edition, selected)
  highlighted = frame.runs()[2].filter(run => run.style == selected_style)
  expect highlighted.map(run => run.text.trim()) == ["{selected + 1}", "…{selected + 1}"]
}

test "a crowded page still shows its gap and the selected piece" {
  order = List.filled(19, hymn("x", 1)) + [hymn("y", 5)]
  strip = drawn(order, 16, (16, 5))
  expect strip.contains("│17    │") and strip.contains("░")
}

test "any book can be drawn at any size" (
  sketches: List<Sketch>,
  setup: PageSetup,
  selected: u8,
  columns: u8,
  rows: u8,
) {
  var frame = Frame.new((Int(columns), Int(rows) % 20))
  draw(edit frame, Edition.of(sketched(sketches, setup)), Int(selected) % max(sketches.size, 1))
}
