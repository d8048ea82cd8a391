import ./first_lines
import ./layout { Layout }
import ./samples { Sketch, book_of, hymn }

fn parsed(first_line: Str, theme: Str, lines: Str, tune: Str = "", tune_lines: Str = "") -> Piece {
  var typed = Map<Field, Text>()
  typed[:first_line] = first_line
  typed[:theme] = theme
  typed[:lines] = lines
  typed[:tune] = tune
  typed[:tune_lines] = tune_lines
  parse_hymn(typed, Names.of(book_of([hymn("x", 9, "Advent", Tune { name: "Slane", lines: 4 })])))
}

test "spaces are tidied, and a known theme or tune keeps its spelling" {
  expect parsed(" O  come,\nO come ", "ADVENT", " 12", "slane ")
    == hymn("O come, O come", 12, "Advent", Tune { name: "Slane", lines: 4 })
  expect parsed("x", "Lent", "12", "SLANE", "6")
    == hymn("x", 12, "Lent", Tune { name: "Slane", lines: 6 })
}

test "each invisible character that the index ignores is ignored anywhere in a name, or refused" {
  noel = hymn("Noël", 9, "Noël Eve", Tune { name: "Noël Eve", lines: 4 })
  (names, layout) = (Names.of(book_of([noel])), Layout.of(book_of([noel])))
  index = first_lines.index_of(layout)

  // It may be between a letter and its accent, or have spaces on both sides.
  pattern = each("_Noël Eve", "N_oël Eve", "Noe_\u{308}l Eve", "Noël _ Eve", "Noël Eve _")
  for code in 0..0x110000 {
    char = Char.of(u32(code)) else continue
    if not unicode.is_default_ignorable(char) { continue }
    name = pattern.replace("_", "{char}")
    expect first_lines.search(index, layout, name).size == 1
    var typed = from_piece(noel)
    (typed[:theme], typed[:tune]) = (name, name)
    if char.is_unsafe_to_print() {
      expect parse_hymn(typed, names) fails Mistake { field: :theme, .. }
    } else {
      expect parse_hymn(typed, names) == noel and theme_key(typed) == theme_key(from_piece(noel))
    }
  }
}

test "a mark that changes the direction of text is refused, though it's invisible" {
  mark = each("\u{200e}", "\u{202e}", "\u{2066}")
  expect parsed("x", "Advent{mark}", "9") fails Mistake { field: :theme, .. }
  expect parsed("x", "Advent", "9", "Slane{mark}") fails Mistake { field: :tune, .. }
}

test "a mistake names its field" {
  expect parsed(each("", "\u{a0}", "a\x1b[2J"), "Lent", "9") fails Mistake {
    field: :first_line,
    ..,
  }

  expect parsed("x", " ", "9") fails Mistake { field: :theme, .. }
  expect parsed("x", "Lent", "9", "", "4") fails Mistake { field: :tune, .. }
  expect parsed("x", "Lent", "9", "Hyfrydol") fails Mistake { field: :tune_lines, .. }
  expect parsed("x", "Lent", "4", "Slane") fails Mistake { field: :lines, .. }
}

test "a height is a whole number from 1 to 999" {
  expect parsed("x", "Lent", "1").lines() == 1 and parsed("x", "Lent", "999").lines() == 999
  wrong = each("", "0", "-3", "1000", "2.5", "1 2", "99999999999999999999")
  expect parsed("x", "Lent", wrong) fails Mistake { field: :lines, .. }
}

fn keeps_tunes_whole(answer: Str) -> Bool {
  var typed = from_setup(PageSetup {})
  typed[:keep_tunes_whole] = answer
  parse_setup(typed).keep_tunes_whole
}

test "Keep tunes whole is yes or no, in any case" {
  expect ["yes", "Yes", " YES "].all(answer => keeps_tunes_whole(answer))
  expect not ["no", "No", "nO "].any(answer => keeps_tunes_whole(answer))
  wrong = each("", " ", "maybe", "y", "true", "1", "y es", "noyes")
  expect keeps_tunes_whole(wrong) fails Mistake { field: :keep_tunes_whole, .. }
}

test "a form that's left as it was gives back the same thing" (sketch: Sketch, setup: PageSetup) {
  piece = sketch.piece("Abide with me")
  typed = from_piece(piece)
  names = Names.of(Book.new())
  expect piece == if piece is :hymn(_) { parse_hymn(typed, names) } else { parse_reading(typed) }
  expect parse_setup(from_setup(setup)) == setup
}

test "nothing that's typed causes a panic" (typed: Typed) {
  _ = parse_hymn(typed, Names.of(Book.new())) catch Mistake(_) { hymn("x", 1) }
  _ = parse_setup(typed) catch Mistake(_) { PageSetup {} }
}
