// Books for the other tests to use.
import ./book { Book, FirstPage, PageSetup }
import ./pieces { Hymn, Lines, Piece, Reading, Tune }

pub fn hymn(first_line: Str, lines: Lines, theme: Str = "Praise", tune: Tune? = none) -> Piece {
  :hymn(Hymn { first_line, theme, lines, tune })
}

pub fn reading(title: Str, lines: Lines) -> Piece { :reading(Reading { title, lines }) }

pub fn pinned(piece: Piece) -> Piece { piece.with_pin(true) }

// Pages of ten lines, starting on the left.
pub const small_pages = PageSetup { page_lines: 10, first_page: 2 }

// The usual pages, starting on the left.
pub const whole_tunes = PageSetup { page_lines: 40, first_page: 2, keep_tunes_whole: true }

pub const slane_16 = Tune { name: "Slane", lines: 16 }

pub fn to_slane(first_line: Str, lines: Lines, tune_lines: Lines) -> Piece {
  hymn(first_line, lines, tune: Tune { name: "Slane", lines: tune_lines })
}

pub fn book_of(pieces: [Piece], setup: PageSetup = small_pages) -> Book {
  var book = Book.new(setup)
  for piece in pieces { _ = book.insert(book.pieces.size, piece) }
  book
}

pub fn small_book() -> Book {
  book_of(["A", "B", "C"].map(line => hymn(line, 20)), PageSetup {})
}

pub const example_list: [u8] = embed "../examples/hymns.csv"

pub fn titles(book: Book) -> Text { book.pieces.map(piece => piece.title()).join(" ") }

// These are for generated books. They have few themes and tunes, so that hymns often share them.
pub type Theme = advent | easter | harvest
pub type TuneName = hyfrydol | slane
pub type ShortLines = Int where 1 <= it <= 14

pub type PageLinesUpTo<most> = Int where 10 <= it <= most

// A PageSetup whose pages are short enough for generated pieces to fill.
pub data SetupUpTo<most> {
  page_lines: PageLinesUpTo<most>,
  first_page: FirstPage,
  keep_tunes_whole: Bool,
}

pub type SmallSetup = SetupUpTo<16>

pub fn SetupUpTo.page_setup(self) -> PageSetup {
  PageSetup {
    page_lines: @page_lines,
    first_page: @first_page,
    keep_tunes_whole: @keep_tunes_whole,
  }
}

pub type Sketch =
  | hymn(theme: Theme, words: ShortLines, tune: (TuneName, ShortLines)?)
  | usual_hymn(theme: Theme, words: ShortLines, tune: TuneName)  // in the tune's 3-line setting
  | long_hymn(theme: Theme, words: ShortLines, tune: TuneName)
  | reading(ShortLines)

pub type SketchesUpTo<most> = List<Sketch> where it.size <= most

pub fn Sketch.piece(self, title: Str) -> Piece {
  match self {
    :hymn(theme, words, none) => hymn(title, words, theme.name)
    :hymn(theme, words, some((tune, lines))) =>
      hymn(title, words + lines, theme.name, Tune { name: tune.name, lines })
    :usual_hymn(theme, words, tune) =>
      hymn(title, words + 3, theme.name, Tune { name: tune.name, lines: 3 })
    :long_hymn(theme, words, tune) =>
      hymn(title, words * 4 + 3, theme.name, Tune { name: tune.name, lines: 3 })
    :reading(lines) => reading(title, lines)
  }
}

// Each piece gets a different title, and their alphabetical order isn't the book's.
pub fn sketched(sketches: [Sketch], setup: PageSetup = small_pages) -> Book {
  var pieces = List<Piece>()
  for at, sketch in sketches { pieces.push(sketch.piece("{(at + 3) * 7 % 10}-{at}.")) }
  book_of(pieces, setup)
}

// With more pins than this, few orders would be left to choose from.
pub type Pins = List<u8> where it.size <= 3

pub fn with_pins(take book: Book, pins: [u8]) -> Book {
  if book.pieces.is_empty() { return book }
  for pin in pins { book.toggle_pin(pin % book.pieces.size) }
  book
}

pub fn has_themes_together(book: Book) -> Bool {
  var runs = book.pieces.filter_map(piece => piece.theme())
  runs.dedup()
  runs.all(theme => runs.count(other => other == theme) == 1)
}
