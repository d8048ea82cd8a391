import ./book { PageSetup }
import ./edition { Edition }
import ./pieces { Tune }
import ./plan
import ./samples { book_of, hymn, pinned, reading, titles }

test "hymns are gathered by theme, and other columns and empty rows are ignored" {
  book = read("""
    First line,Author,Theme,Lines,Tune,Tune lines,Kind
    "Lo, he comes",Wesley,Advent,30,Helmsley,8,
    Jesus lives,Gellert,Easter,20,,,hymn
    ,,,,,,
    Hark,,advent,25,helmsley,,
    Psalm 117,,,4,,,Reading
    """)
  helmsley = Tune { name: "Helmsley", lines: 8 }
  expect book.pieces.map(piece => piece.value) == [
    hymn("Lo, he comes", 30, "Advent", helmsley),
    hymn("Hark", 25, "Advent", helmsley),
    hymn("Jesus lives", 20, "Easter"),
    reading("Psalm 117", 4),
  ]
}

test "an apostrophe doesn't split a section, nor a full stop a tune" {
  book = read("""
    First line,Theme,Lines,Tune,Tune lines
    Bread of heaven,Lord's Supper,20,St Anne,8
    Praise him,Praise,20,,
    Let us break bread,Lord’s Supper,20,St. Anne,
    """)
  st_anne = Tune { name: "St Anne", lines: 8 }
  expect book.pieces.map(piece => piece.value) == [
    hymn("Bread of heaven", 20, "Lord's Supper", st_anne),
    hymn("Let us break bread", 20, "Lord's Supper", st_anne),
    hymn("Praise him", 20, "Praise"),
  ]

  document = plan.text(Edition.of(book))
  expect document.starts_with("3 hymns, 2 pages, 8 lines wasted, 1 tune shared")
  expect document.contains("lines 21–32    2 Let us break bread (words only, to the tune at 1)")
  expect document.contains("Page 2 (left): Praise\n  lines 1–20     3 Praise him")
}

test "an invisible character doesn't split a section or a tune" {
  (theme, tune) = each(("Advent\u{200b}", "Slane\u{200b}"), ("Ad\u{ad}vent", "Sl\u{ad}ane"))
  book = read("""
    First line,Theme,Lines,Tune,Tune lines
    A,Advent,20,Slane,8
    B,Easter,20,,
    C,{theme},20,{tune},8
    """)
  expect titles(book) == "A C B"
  expect book.pieces[1].value == hymn("C", 20, "Advent", Tune { name: "Slane", lines: 8 })

  document = plan.text(Edition.of(book))
  expect document.starts_with("3 hymns, 2 pages, 8 lines wasted, 1 tune shared")
  expect document.contains("lines 21–32    2 C (words only, to the tune at 1)\n  lines 33–40 ")
}

test "an accent still tells two tunes apart" {
  book = read("""
    First line,Theme,Lines,Tune,Tune lines
    First,Christmas,20,Noel,8
    Second,Christmas,20,Noël,8
    """)
  expect plan.text(Edition.of(book))
    .contains("Page 1 (right): Christmas\n  lines 1–20     1 First\n  lines 21–40    2 Second\n")
}

test "a reading goes with the hymns that have its theme, and doesn't choose the spelling" {
  book = read("""
    First line,Theme,Lines,Kind
    Come thou,Advent,9,
    Luke 2,christmas,4,reading
    Lo he comes,Advent,9,
    Joy to the world,Christmas,9,
    Isaiah 40,Advent,4,reading
    Collect,Harvest,4,reading
    """)
  expect book.pieces.map(piece => piece.value) == [
    hymn("Come thou", 9, "Advent"),
    hymn("Lo he comes", 9, "Advent"),
    reading("Isaiah 40", 4),
    reading("Luke 2", 4),
    hymn("Joy to the world", 9, "Christmas"),
    reading("Collect", 4),
  ]
}

// Cells with the same number name one theme.
table ThemeCell | text: Str         | group: Int {
  advent        | "Advent"          | 1
  small_advent  | "advent"          | 1
  supper        | "Lord's Supper"   | 2
  curly_supper  | "LORD’S  SUPPER." | 2
  harvest       | "Harvest"         | 3
  stops         | "..."             | 4
}

// A reading's Theme may be blank, or something that no hymn could have.
type Listed = hymn(ThemeCell) | reading(ThemeCell) | blank_reading | odd_reading

fn Listed.csv(self, title: Str) -> Text {
  match self {
    :hymn(theme) => "{title},{theme.text},5,\n"
    :reading(theme) => "{title},{theme.text},5,reading\n"
    :blank_reading => "{title}, ,5,reading\n"
    :odd_reading => "{title},\x07,5,reading\n"
  }
}

// The theme of the first hymn that matches this row, which is how its section is spelled.
fn section_of(row: Listed, rows: [Listed]) -> Str? {
  (:hymn(theme) | :reading(theme)) = row else return none
  for other in rows {
    if other is :hymn(sung) and sung.group == theme.group { return sung.text }
  }

  none
}

test "each row is in its theme's section, or else the last so far, in the list's order" (
  rows: List<Listed>,
) {
  var list = "First line,Theme,Lines,Kind\n"

  // Each piece with its section's number, which is 0 before the first.
  var sections = List<Str>(), expected = List<(Int, Piece)>()
  for at, row in rows {
    list.add(row.csv("{at}"))
    theme = section_of(row, rows)
    if theme is some(name) { _ = sections.push_unique(name) }
    number = if theme is some(name) { sections.find(name).map(found => found + 1) } else { none }
    piece = if row is :hymn(_) and theme is some(name) {
      hymn("{at}", 5, name.replace("  ", " "))
    } else {
      reading("{at}", 5)
    }

    expected.push((number else sections.size, piece))
  }

  expected.sort_by(entry => entry.0)
  expect read(list).pieces.map(piece => piece.value) == expected.map(entry => entry.1)
}

test "Pinned is yes, no or blank, in any case" {
  book = read("""
    First line,Theme,Lines,Kind,PINNED
    A,Praise,9,,Yes
    B,Praise,9,,NO
    C,Praise,9,,
    Psalm,,4,reading, yes
    """)
  expect book.pieces.map(piece => piece.value)
    == [pinned(hymn("A", 9)), hymn("B", 9), hymn("C", 9), pinned(reading("Psalm", 4))]

  wrong = each("maybe", "y", "true", "yes no", "*")
  expect read("First line,Theme,Lines,Pinned\nA,Lent,9,yes\nB,Lent,9,{wrong}\n") fails Problem {
    line: 3,
    message: "Pinned must be yes, no or blank.",
  }
}

test "it reads what Excel writes" {
  expect titles(read("\u{feff}first_line;theme;lines\r\nLo, he comes;Advent;30\r\n"))
    == "Lo, he comes"
}

test "other columns are ignored even if they share a heading" {
  expect titles(read("First line,Notes,Theme,Lines,Notes\nHark,,Advent,30,\n")) == "Hark"
}

test "cells may be parted by tabs, and a column that's named for a form's other field is ignored" {
  expect read("Lines\tFirst line\tTitle\tTheme\tFirst page\n20\tLo, he comes\tX\tAdvent\t9\n")
    == book_of([hymn("Lo, he comes", 20, "Advent")], PageSetup { page_lines: 40, first_page: 1 })
}

test "a column that's read can't be there twice" {
  repeated = each("first line", "theme", "lines", "tune", "tune lines", "kind", "pinned")
  expect read(
    "First line,Theme,Lines,Tune,Tune lines,Kind,Pinned,{repeated}\n"
  ) fails csv.ParseError { line: 1, kind: :duplicate_column }
}

test "a heading with a no-break space after it still counts" {
  book = read("First line,Theme,Lines,Kind\u{a0}\nIsaiah 40,Advent,4,reading\n")
  expect book.pieces[0].value == reading("Isaiah 40", 4)
}

table Spacing    | typed: Str {
  space          | " "
  two_spaces     | "  "
  no_break_space | "\u{a0}"
  line_break     | "\n"
}

type OtherHeading = notes | title | first_page

test "the spaces in its cells, and its other columns, make no difference to a list" (
  spacing: Spacing,
  others: List<(u8, OtherHeading)>,
) {
  var columns: List<[Str; 3]> = [
    ["First line", "Hark a voice", "Isaiah 40"],
    ["Theme", "Advent", "Advent"],
    ["Lines", "9", "4"],
    ["Tune", "St Anne", ""],
    ["TUNE LINES", "3", ""],
    ["Kind", "", "reading"],
  ]
  for (place, heading) in others {
    columns.insert(Int(place) % (columns.size + 1), [heading.name, "7", "x"])
  }

  rows = [0, 1, 2].map(row => columns.map(column => "\" {column[row]} \"").join(","))
  empty_row = columns.map(_ => "\" \"").join(",")
  book = read("{rows.join("\n")}\n{empty_row}".replace(" ", spacing.typed))
  expect book.pieces.map(piece => piece.value) == [
    hymn("Hark a voice", 9, "Advent", Tune { name: "St Anne", lines: 3 }),
    reading("Isaiah 40", 4),
  ]
}

test "a mistake is reported with its line" {
  header = "first line,theme,lines,kind\n"
  expect read("first line,lines\n") fails Problem {
    line: 1,
    message: "There's no column called Theme.",
  }

  expect read("{header}a,Lent,5,\nb,Lent,tall,\n") fails Problem {
    line: 3,
    message: "Lines must be a number from 1 to 999.",
  }

  expect read("{header}a,,5,\n") fails Problem { line: 2, message: "Theme is needed." }
  expect read("{header}a,Lent,5,anthem\n") fails Problem { line: 2, .. }
  expect read("{header}Lo, he comes,Lent,5,\n") fails csv.ParseError { line: 2, .. }
}
