import ./orders { every_order, in_order, keeps_the_rules, own_order, renumbered_by }
import ./samples { Pins, SketchesUpTo, book_of, hymn, reading, sketched, with_pins }

test "an order is accepted exactly if it keeps the rules" (sketches: SketchesUpTo<5>, pins: Pins) {
  book = with_pins(sketched(sketches), pins)
  for order in every_order(book, 0, book.pieces.size) {
    if keeps_the_rules(book, order) {
      changed = in_order(book, order)
      expect arranged(book, order) == changed
      expect renumbered(Layout.of(changed), Layout.of(book), order) == renumbered_by(book, order)
    } else {
      expect arranged(book, order) is none
    }
  }
}

test "an order that loses, repeats or makes up a piece is refused" {
  book = book_of([hymn("a", 5), hymn("b", 5), reading("r", 1)])
  expect arranged(book, own_order(book)) == book
  expect arranged(book, [0, 1]) is none and arranged(book, [0, 1, 2, 2]) is none
  expect arranged(book, [0, 0, 2]) is none and arranged(book, [0, 1, 3]) is none
}
