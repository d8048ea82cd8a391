import ./book { PageSetup }
import ./pieces { Piece, Tune }
import ./samples { Sketch, book_of, hymn, reading, sketched }

fn drawn(pieces: [Piece], selected: Size, size: (Int, Int)) -> Text {
  var frame = Frame.new(size)
  draw(edit frame, Edition.of(book_of(pieces)), selected)
  frame.text().trim_end().lines().map(line => line.trim_end()).join("\n")
}

test "the strip shows each hymn, shared tune, reading and gap" {
  slane = Tune { name: "Slane", lines: 2 }
  order = [
    hymn("a", 6, "Advent", slane),
    hymn("b", 8, "Advent", slane),
    reading("r", 2),
    hymn("c", 8, "Easter"),
  ]
  expect drawn(order, 0, (40, 8)).lines() == [
    " Advent          Easter",
    "┌2─────┬─────3┐ ┌4─────┬──────┐",
    "│1     │…2    │ │3     │      │",
    "│      │¶     │ │      │      │",
    "│      │░░░░░░│ │      │      │",
    "│2 ♪   │░░░░░░│ │      │      │",
    "│      │░░░░░░│ │      │      │",
    "└─ 6 wasted ──┘ └──────┴──────┘",
  ]
}

test "it follows the selection through a long book" {
  strip = drawn(List.filled(50, hymn("x", 20)), 24, (48, 8))
  expect strip.lines()[1] == "┌48────┬────49┐ ┌50────┬────51┐ ┌52────┬────53┐"
}

test "a crowded page still shows its gap and the selected piece" {
  order = List.filled(19, hymn("x", 1)) + [hymn("y", 5)]
  strip = drawn(order, 16, (16, 5))
  expect strip.contains("│17    │") and strip.contains("░")
}

test "any book can be drawn at any size" (
  sketches: List<Sketch>,
  setup: PageSetup,
  selected: u8,
  columns: u8,
  rows: u8,
) {
  var frame = Frame.new((Int(columns), Int(rows) % 20))
  draw(edit frame, Edition.of(sketched(sketches, setup)), Int(selected) % max(sketches.size, 1))
}
