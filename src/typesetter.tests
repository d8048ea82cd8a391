import ./layout { Layout }
import ./samples { Sketch, SmallSetup, book_of, hymn, reading, sketched }

test "a block knows its section and the hymns before it" {
  blocks = blocks_of(book_of([
    reading("Preface", 1),
    hymn("a1", 5, "Advent"),
    reading("r", 1),
    hymn("a2", 5, "Advent"),
    reading("s", 1),
    hymn("e1", 5, "Easter"),
  ]))
  expect blocks.map(block => block.section) == [none, 1, 1, 1, 1, 5]
  expect blocks.map(block => block.hymns_before) == [0, 0, 1, 1, 2, 2]
}

test "it gives each piece the room that the layout does, even after going back to a mark" (
  sketches: List<Sketch>,
  setup: SmallSetup,
) {
  layout = Layout.of(sketched(sketches, setup.page_setup()))
  blocks = blocks_of(layout.book)
  for marked in 0..blocks.size {
    var typesetter = Typesetter.new(layout.book)
    _ = typesetter.set_all(blocks[..marked])
    mark = typesetter.mark(blocks[marked..])
    _ = typesetter.set_all(blocks.reversed())
    typesetter.go_back(mark)
    for at in marked..blocks.size {
      (room, placed) = (typesetter.set(blocks[at]), layout.placements[at])
      expect room.gap == layout.gap_before(at) and room.lines == placed.lines
      if at > 0 { expect room.starts_spread == (placed.start.line == 0) }
    }
  }
}
