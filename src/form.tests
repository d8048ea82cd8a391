import unicode
import ./pieces { Lines, Tune }
import ./samples { book_of, hymn }

// Spellings with the same number are one name to whoever types them.
table Spelling | text: Str          | group: Int {
  plain        | "St Annes"         | 1
  stop         | "St. Annes"        | 1
  straight     | "St Anne's"        | 1
  closing      | "St Anne’s"        | 1
  opening      | "St Anne‘s"        | 1
  modifier     | "St Anneʼs"        | 1
  capitals     | "ST ANNES."        | 1
  spaced       | " st\u{a0}annes"   | 1
  loose_stop   | "St . Annes"       | 1
  joined       | "St.Annes"         | 2
  hyphen       | "St-Annes"         | 3
  comma        | "St, Annes"        | 4
  grave        | "St Anne`s"        | 5
  accent       | "St Année's"       | 6
  split_accent | "st anne\u{301}es" | 6
}

// `uses` is the book's spellings in its running order, and `others` leaves out the edited hymn's.
fn chosen_spelling(typed: Spelling, uses: [Str], others: [Str]) -> Text {
  alike = Spelling.all.filter(other => other.group == typed.group).map(other => other.text)
  if not others.any(used => alike.has(used)) { return unicode.words(typed.text).join(" ") }
  if uses.has(typed.text) { return typed.text }
  uses.first_where(used => alike.has(used)) else panic("another hymn has it")
}

data Saved { theme: Spelling, tune: Spelling, tune_lines: samples.ShortLines }

type FewSaved = List<Saved> where 1 <= it.size <= 5

test "a name that's typed takes the book's spelling, though the book may have several" (
  saved: FewSaved,
  place: u8,
  is_new: Bool,
  theme: Spelling,
  tune: Spelling,
  has_height: Bool,
) {
  book = book_of(saved.map(old_hymn => hymn("x", 30, old_hymn.theme.text, Tune {
    name: old_hymn.tune.text,
    lines: old_hymn.tune_lines,
  })))

  position = place % saved.size
  var form = if is_new { Form.adding(:hymn, book, position) } else { Form.editing(book, position) }
  form.typed = fields.from_piece(hymn("y", 30, theme.text, Tune { name: tune.text, lines: 20 }))
  if not has_height { form.typed[:tune_lines] = "" }

  var others = copy book
  if not is_new { others.remove(position) }
  theme_name = chosen_spelling(theme, themes_of(book), themes_of(others))
  tune_name = chosen_spelling(tune, tunes_of(book), tunes_of(others))
  first_use = others.pieces.first_where(piece => piece.tune()?.name == tune_name)
  height: Lines? = if has_height { 20 } else { first_use?.tune()?.lines }
  if height is some(lines) {
    (changed, at) = form.apply(book)
    expect changed.pieces[at].value == hymn("y", 30, theme_name, Tune { name: tune_name, lines })
  } else {
    expect form.apply(book) fails Mistake { field: :tune_lines, .. }
  }
}

fn themes_of(book: Book) -> List<Str> { book.pieces.filter_map(piece => piece.theme()) }

fn tunes_of(book: Book) -> List<Str> { book.pieces.filter_map(piece => piece.tune()?.name[..]) }

// Returns the theme that the hymn at this position has, once its own has been typed over.
fn retyped(themes: [Str], position: Size, theme: Str) -> Text {
  book = book_of(themes.map(old_theme => hymn("x", 5, old_theme)))
  var form = Form.editing(book, position)
  form.typed[:theme] = theme
  (changed, at) = form.apply(book)
  changed.pieces[at].theme() else panic("it's a hymn")
}

test "the only use of a name can be respelled, but not one of several" {
  expect retyped(["lords supper", "Praise"], 0, "Lord’s Supper") == "Lord’s Supper"
  expect retyped(["lords supper", "lords supper"], 0, "Lord’s Supper") == "lords supper"
}

test "of two spellings, it takes the one that's typed, or else the first, even if that's its own" {
  both: [Str] = ["Lord's Supper", "Lord’s Supper"]
  position = each(0..2)
  expect retyped(both, position, "Lord's Supper") == "Lord's Supper"
  expect retyped(both, position, " Lord’s  Supper") == "Lord’s Supper"
  expect retyped(both, position, "lord’s supper") == "Lord's Supper"
}
