import ./pieces { Tune }
import ./samples { Sketch, book_of, has_themes_together, hymn, reading, sketched, titles }

fn two_sections() -> Book {
  book_of([
    hymn("a1", 5, "Advent"),
    hymn("a2", 5, "Advent"),
    reading("r", 2),
    hymn("e1", 5, "Easter"),
    hymn("e2", 5, "Easter"),
  ])
}

fn after_insert(wanted: Size, piece: Piece) -> Text {
  var book = two_sections()
  _ = book.insert(wanted, piece)
  titles(book)
}

test "a hymn goes as near as its section lets it" {
  expect after_insert(1, hymn("NEW", 5, "Advent")) == "a1 NEW a2 r e1 e2"
  expect after_insert(5, hymn("NEW", 5, "Advent")) == "a1 a2 r NEW e1 e2"
  expect after_insert(0, hymn("NEW", 5, "Easter")) == "a1 a2 NEW r e1 e2"
}

test "a new theme goes between sections" {
  expect after_insert(0, hymn("NEW", 5, "Lent")) == "NEW a1 a2 r e1 e2"
  expect after_insert(1, hymn("NEW", 5, "Lent")) == "a1 a2 NEW r e1 e2"
  expect after_insert(3, hymn("NEW", 5, "Lent")) == "a1 a2 r NEW e1 e2"
}

test "a reading goes anywhere" {
  expect after_insert(4, reading("NEW", 1)) == "a1 a2 r e1 NEW e2"
}

test "themes stay together wherever pieces are put" (additions: List<(u8, Sketch)>) {
  var book = Book.new()
  for (place, sketch) in additions {
    _ = book.insert(Int(place) % (book.pieces.size + 1), sketch.piece("x"))
    expect has_themes_together(book)
  }
}

test "removing a piece leaves the others as they were" {
  left = ["a2 r e1 e2", "a1 r e1 e2", "a1 a2 e1 e2", "a1 a2 r e2", "a1 a2 r e1"]
  position = each(0..left.size)
  var book = two_sections()
  book.remove(position)
  expect titles(book) == left[position]
}

fn after_move(from: Size, wanted: Size) -> Text {
  var book = two_sections()
  _ = book.move(from, wanted)
  titles(book)
}

test "a hymn moves within its section, and a reading moves anywhere" {
  expect after_move(0, 1) == "a2 a1 r e1 e2"
  expect after_move(0, 4) == "a2 r a1 e1 e2"
  expect after_move(4, 0) == "a1 a2 e2 r e1"
  expect after_move(2, 0) == "r a1 a2 e1 e2"
  expect after_move(2, 99) == "a1 a2 e1 e2 r"
}

test "a section moves with the readings that follow its hymns" {
  var book = two_sections()
  _ = book.insert(0, reading("preface", 3))
  expect book.move_section(0, each(Direction.all)) is none
  expect book.move_section(1, :earlier) is none and book.move_section(5, :later) is none
  expect book.move_section(3, :later) == 5 and titles(book) == "preface e1 e2 a1 a2 r"
  expect book.move_section(4, :earlier) == 2 and titles(book) == "preface a1 a2 r e1 e2"
}

type Shuffle = piece(from: u8, to: u8) | section(at: u8, direction: Direction)

test "themes stay together however things are moved" (
  first: Sketch,
  rest: List<Sketch>,
  shuffles: List<Shuffle>,
) {
  var book = sketched([first] + rest)
  size = book.pieces.size
  for shuffle in shuffles {
    before = copy book.pieces
    (from, to) = match shuffle {
      :piece(from, to) => (from % size, book.move(from % size, to % size))
      :section(at, direction) => (at % size, book.move_section(at % size, direction) else at % size)
    }

    expect has_themes_together(book) and book.pieces[to] == before[from]
  }
}

// Returns the readings at the very front, and then each section with the readings in it or after
// it.
fn sections_of(book: Book) -> List<List<Text>> {
  var sections: List<List<Text>> = [[]], theme = ""
  for piece in book.pieces {
    if piece is :hymn(sung) and sung.theme != theme {
      sections.push([])
      theme = sung.theme
    }

    sections[sections.size - 1].push(piece.title())
  }

  sections
}

test "a section swaps with its neighbor, as in a list of sections" (sketches: List<Sketch>) {
  book = sketched(sketches)
  for position, piece in book.pieces {
    for direction in Direction.all {
      var expected = sections_of(book), moved = copy book
      from = expected.find_where(section => section.has(piece.title())) else panic("it's missing")
      to = if direction is :earlier { from - 1 } else { from + 1 }
      can_swap = from > 0 and 0 < to < expected.size
      if can_swap { expected.swap(from, to) }
      expect (moved.move_section(position, direction) is not none) == can_swap
      expect titles(moved) == expected.flat_map(section => copy section).join(" ")
    }
  }
}

test "a book reads back as it was saved" (sketches: List<Sketch>, setup: PageSetup) {
  book = sketched(sketches, setup)
  expect Book.from_json(book.to_json()) == book
}

test "any names read back as they were saved" (pieces: List<Piece>, setup: PageSetup) {
  book = book_of(pieces, setup)
  expect Book.from_json(book.to_json()) == book
}

test "book.json has just these members, if nothing is pinned and tunes aren't kept whole" {
  saved = """
    \{
      "setup": \{
        "page_lines": 10,
        "first_page": 2
      },
      "pieces": [
        \{
          "kind": "hymn",
          "first_line": "Be thou my vision",
          "theme": "Prayer",
          "lines": 9,
          "tune": \{
            "name": "Slane",
            "lines": 4
          }
        },
        \{
          "kind": "reading",
          "title": "Psalm 117",
          "lines": 2
        }
      ]
    }

    """
  slane = Tune { name: "Slane", lines: 4 }
  book = book_of([hymn("Be thou my vision", 9, "Prayer", slane), reading("Psalm 117", 2)])
  expect book.to_json() == saved and Book.from_json(saved) == book
}

test "a pin is saved with its piece" {
  var book = two_sections()
  book.toggle_pin(1)
  book.toggle_pin(2)
  saved = book.to_json()
  expect saved.count(`"pinned": true`) == 2 and saved.count("pinned") == 2
  expect Book.from_json(saved).pieces.map(piece => piece.is_pinned())
    == [false, true, true, false, false]
}

test "keeping tunes whole is saved with the page setup, and is off unless the file says so" {
  book = Book.new(PageSetup { keep_tunes_whole: true })
  saved = book.to_json()
  expect saved.contains(`"keep_tunes_whole": true`) and Book.from_json(saved) == book
  expect Book.from_json(saved.replace("true", "false")) == Book.new()
  expect Book.from_json(`{"setup": {}, "pieces": []}`) == Book.new()
  expect not Book.new().setup.keep_tunes_whole
}

test "a file that was edited badly is refused" {
  saved = two_sections().to_json()
  with_tune = `"lines": 5, "tune": {"name": "Slane", "lines": 5}`
  expect Book.from_json(saved.replace(`"lines": 5`, `"lines": 0`)) fails json.Error { .. }
  expect Book.from_json(saved.replace(`"lines": 5`, with_tune)) fails json.Error { .. }
  expect Book.from_json(saved.replace("a1", `\u001b[2J`)) fails json.Error { .. }
  expect Book.from_json(saved.replace("page_lines", "page_line")) fails json.Error { .. }

  split = SavedBook {
    setup: SavedSetup {},
    pieces: ["Lent", "Easter", "Lent"].map(theme => Frozen.of(hymn("x", 5, theme))),
  }

  expect Book.from_json(json.encode(split)) fails SplitTheme { theme: "Lent" }
}
