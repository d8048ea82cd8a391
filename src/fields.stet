// Turns what people type into hymns, readings and page setups.
import unicode
import ./book { Book, FirstPage, PageLines, PageSetup, max_first_page, min_page_lines }
import ./pieces { Hymn, Label, Lines, Piece, Reading, Tune, max_lines }

pub table Field    | label: Str {
  first_line       | "First line"
  title            | "Title"
  theme            | "Theme"
  lines            | "Lines"
  tune             | "Tune"
  tune_lines       | "Tune lines"
  page_lines       | "Lines a page"
  first_page       | "First page"
  keep_tunes_whole | "Keep tunes whole"
}

// A field that's missing counts as blank.
pub type Typed = Map<Field, Text>

pub data Mistake { field: Field, problem: Text }

pub fn Mistake.message(self) -> Text { "{@field.label} {@problem}." }

// Two themes, or two tunes, match if they have the same key.
fn name_key(name: Str) -> Text {
  // Invisible characters go first, since one may stand between a letter and its accent.
  var visible = "", kept = ""
  for char in name.chars {
    if not unicode.is_default_ignorable(char) { visible.push_char(char) }
  }

  for char in unicode.name_key(visible).chars {
    if char is not '.' | '\'' | '‘' | '’' | 'ʼ' { kept.push_char(char) }
  }

  unicode.words(kept).join(" ")
}

// Returns none if the theme is blank.
pub fn theme_key(typed: Typed) -> Text? {
  theme = tidied(typed, :theme)
  if theme.is_empty() { none } else { name_key(theme) }
}

data Use { spelling: Label, is_edited: Bool }

// The uses of each key, in the running order. A saved book may spell one key in several ways.
type Spellings = Map<Text, List<Use>>

// The themes and tunes that are in use. A name that's typed takes a spelling that's here, so that
// "advent" doesn't start a second section.
pub type Names {
  themes: Spellings = Map(),
  tunes: Spellings = Map(),
  tune_lines: Map<Text, Lines> = Map(),  // at each spelling's first use, apart from an edited hymn
}

// `edited` is the position of a piece that's being typed again.
pub fn Names.of(book: Book, edited: Size? = none) -> Names {
  var names = Names {}
  for at, piece in book.pieces { names.learn(piece, is_edited: edited == at) }
  names
}

pub fn Names.learn(edit self, piece: Piece, is_edited: Bool = false) {
  :hymn(hymn) = piece else return
  add_use(edit @themes, Use { spelling: hymn.theme, is_edited })
  tune = hymn.tune else return
  add_use(edit @tunes, Use { spelling: tune.name, is_edited })
  if not is_edited { _ = @tune_lines.get_or_insert(tune.name, tune.lines) }
}

fn add_use(edit spellings: Spellings, take use: Use) {
  _ = spellings.get_or_insert(name_key(use.spelling), []).push_unique(use)
}

// Returns the name that's in this field, as the book spells it.
fn spelled(typed: Typed, field: Field, spellings: Spellings) -> Label {
  name = label(typed, field)
  uses = spellings.get(name_key(name)) else return name

  // The only use of a name can be spelled differently.
  if uses.all(use => use.is_edited) { return name }

  // A book that was edited by hand may have a spelling whose spaces aren't tidy.
  exact = uses.first_where(use => typed.get(field) == use.spelling)
    else uses.first_where(use => use.spelling == name)
  exact?.spelling else uses[0].spelling
}

pub fn parse_hymn(typed: Typed, names: Names) -> Piece {
  first_line = label(typed, :first_line)
  theme = spelled(typed, :theme, names.themes)
  lines = height(typed, :lines)
  tune = parse_tune(typed, names)
  if tune is some(music) and music.lines >= lines {
    fail Mistake { field: :lines, problem: "must be more than the tune's {music.lines}" }
  }

  :hymn(Hymn { first_line, theme, lines, tune })
}

// A tune that's already in the book needn't have its height typed again.
fn parse_tune(typed: Typed, names: Names) -> Tune? {
  has_height = not tidied(typed, :tune_lines).is_empty()
  if tidied(typed, :tune).is_empty() and not has_height { return none }

  name = spelled(typed, :tune, names.tunes)
  if not has_height and names.tune_lines.get(name) is some(lines) { return Tune { name, lines } }
  Tune { name, lines: height(typed, :tune_lines) }
}

pub fn parse_reading(typed: Typed) -> Piece {
  :reading(Reading { title: label(typed, :title), lines: height(typed, :lines) })
}

pub fn parse_setup(typed: Typed) -> PageSetup {
  PageSetup {
    page_lines: number(typed, :page_lines, min_page_lines, max_lines),
    first_page: number(typed, :first_page, 1, max_first_page),
    keep_tunes_whole: yes_or_no(typed, :keep_tunes_whole),
  }
}

// Each run of spaces, tabs and line breaks becomes one space.
fn tidied(typed: Typed, field: Field) -> Text {
  unicode.words(typed.get(field) else return "").join(" ")
}

fn label(typed: Typed, field: Field) -> Label {
  text = tidied(typed, field)
  if text.is_empty() { fail Mistake { field, problem: "is needed" } }
  Label.of(text) else fail Mistake { field, problem: "has a control character in it" }
}

fn height(typed: Typed, field: Field) -> Lines { number(typed, field, 1, max_lines) }

fn number(typed: Typed, field: Field, low: Int, high: Int) -> Int {
  claim if succeeds { low <= result <= high }

  if tidied(typed, field).to_int() is some(value) and low <= value <= high { return value }
  fail Mistake { field, problem: "must be a number from {low} to {high}" }
}

fn yes_or_no(typed: Typed, field: Field) -> Bool {
  match tidied(typed, field).lower_ascii() {
    "yes" => true
    "no" => false
    else => fail Mistake { field, problem: "must be yes or no" }
  }
}

// Returns what would be typed to make this piece.
pub fn from_piece(piece: Piece) -> Typed {
  var typed = Map<Field, Text>()
  typed[:lines] = "{piece.lines()}"
  match piece {
    :hymn(hymn) => (typed[:first_line], typed[:theme]) = (hymn.first_line, hymn.theme)
    :reading(reading) => typed[:title] = reading.title
  }

  if piece.tune() is some(tune) {
    typed[:tune] = tune.name
    typed[:tune_lines] = "{tune.lines}"
  }

  typed
}

pub fn from_setup(setup: PageSetup) -> Typed {
  var typed = Map<Field, Text>()
  typed[:page_lines] = "{setup.page_lines}"
  typed[:first_page] = "{setup.first_page}"
  typed[:keep_tunes_whole] = if setup.keep_tunes_whole { "yes" } else { "no" }
  typed
}
