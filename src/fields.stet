// Turns what people type into hymns, readings and page setups.
import unicode
import ./book { Book, FirstPage, PageLines, PageSetup, max_first_page, min_page_lines }
import ./pieces { Hymn, Label, Lines, Piece, Reading, Tune, max_lines }

pub table Field | label: Str {
  first_line    | "First line"
  title         | "Title"
  theme         | "Theme"
  lines         | "Lines"
  tune          | "Tune"
  tune_lines    | "Tune lines"
  page_lines    | "Lines a page"
  first_page    | "First page"
}

// A field that's missing counts as blank.
pub type Typed = Map<Field, Text>

pub data Mistake { field: Field, problem: Text }

pub fn Mistake.message(self) -> Text { "{@field.label} {@problem}." }

// The themes and tunes that are in use, by `unicode.name_key`. A name that's typed in another case
// takes the spelling that's here, so that "advent" doesn't start a second section.
pub type Names { themes: Map<Text, Label>, tunes: Map<Text, Tune> }

pub fn Names.of(book: Book) -> Names {
  var names = Names { themes: Map(), tunes: Map() }
  for piece in book.pieces { names.learn(piece) }
  names
}

pub fn Names.learn(edit self, piece: Piece) {
  :hymn(hymn) = piece else return
  _ = @themes.get_or_insert(unicode.name_key(hymn.theme), hymn.theme)
  if hymn.tune is some(tune) { _ = @tunes.get_or_insert(unicode.name_key(tune.name), tune) }
}

pub fn parse_hymn(typed: Typed, names: Names) -> Piece {
  first_line = label(typed, :first_line)
  theme = label(typed, :theme)
  lines = height(typed, :lines)
  tune = parse_tune(typed, names)
  if tune is some(music) and music.lines >= lines {
    fail Mistake { field: :lines, problem: "must be more than the tune's {music.lines}" }
  }

  :hymn(Hymn {
    first_line,
    theme: names.themes.get(unicode.name_key(theme)) else theme,
    lines,
    tune,
  })
}

// A tune that's already in the book needn't have its height typed again.
fn parse_tune(typed: Typed, names: Names) -> Tune? {
  has_height = not tidied(typed, :tune_lines).is_empty()
  if tidied(typed, :tune).is_empty() and not has_height { return none }

  name = label(typed, :tune)
  known = names.tunes.get(unicode.name_key(name))
    else return Tune { name, lines: height(typed, :tune_lines) }
  Tune {
    name: known.name,
    lines: if has_height { height(typed, :tune_lines) } else { known.lines },
  }
}

pub fn parse_reading(typed: Typed) -> Piece {
  :reading(Reading { title: label(typed, :title), lines: height(typed, :lines) })
}

pub fn parse_setup(typed: Typed) -> PageSetup {
  PageSetup {
    page_lines: number(typed, :page_lines, min_page_lines, max_lines),
    first_page: number(typed, :first_page, 1, max_first_page),
  }
}

// Each run of spaces, tabs and line breaks becomes one space.
fn tidied(typed: Typed, field: Field) -> Text {
  unicode.words(typed.get(field) else return "").join(" ")
}

fn label(typed: Typed, field: Field) -> Label {
  text = tidied(typed, field)
  if text.is_empty() { fail Mistake { field, problem: "is needed" } }
  Label.of(text) else fail Mistake { field, problem: "has a control character in it" }
}

fn height(typed: Typed, field: Field) -> Lines { number(typed, field, 1, max_lines) }

fn number(typed: Typed, field: Field, low: Int, high: Int) -> Int {
  claim if succeeds { low <= result <= high }

  if tidied(typed, field).to_int() is some(value) and low <= value <= high { return value }
  fail Mistake { field, problem: "must be a number from {low} to {high}" }
}

// Returns what would be typed to make this piece.
pub fn from_piece(piece: Piece) -> Typed {
  var typed = Map<Field, Text>()
  typed[:lines] = "{piece.lines()}"
  match piece {
    :hymn(hymn) => (typed[:first_line], typed[:theme]) = (hymn.first_line, hymn.theme)
    :reading(reading) => typed[:title] = reading.title
  }

  if piece.tune() is some(tune) {
    typed[:tune] = tune.name
    typed[:tune_lines] = "{tune.lines}"
  }

  typed
}

pub fn from_setup(setup: PageSetup) -> Typed {
  Map.of_pairs([(Field.page_lines, "{setup.page_lines}"), (Field.first_page, "{setup.first_page}")])
}
