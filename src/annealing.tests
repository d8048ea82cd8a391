import ./orders { keeps_the_rules, sections }
import ./samples { Pins, Sketch, SmallSetup, sketched, with_pins }
import ./typesetter { blocks_of }

test "any changes that are allowed keep the rules, and the layout is as if it were made afresh" (
  sketches: List<Sketch>,
  pins: Pins,
  setup: SmallSetup,
  seed: u8,
) {
  book = with_pins(sketched(sketches, setup.page_setup()), pins)
  blocks = blocks_of(book)
  for (start, end) in sections(book) {
    var typesetter = Typesetter.new(book), rng = random.new(seed)
    _ = typesetter.set_all(blocks[..start])
    var draft = Draft.new(typesetter, blocks[start..end])
    for _ in 0..30 {
      (kind, from, to) = draft.draw_change(edit rng)
      if not draft.may_change(kind, from, to) { continue }
      before = copy draft.slots
      draft.change(kind, from, to)

      section = draft.slots.map(slot => slot.block)
      order = (blocks[..start] + section + blocks[end..]).map(block => block.position)
      expect keeps_the_rules(book, order)

      var afresh = copy typesetter
      rooms = section.map(block => afresh.set(block))
      expect draft.slots.map(slot => slot.room) == rooms
      expect draft.length == rooms.sum(room => room.gap + room.lines)
      expect draft.squared_gaps == rooms.sum(room => room.gap * room.gap)

      var undone = copy draft
      undone.change(kind, to, from)
      expect undone.slots == before
    }
  }
}
