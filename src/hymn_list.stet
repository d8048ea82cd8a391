// Reads the committee's list of hymns and readings from a spreadsheet that was saved as CSV.
import csv
import system
import unicode
import ./book { Book }
import ./fields { Field, Names, Typed }
import ./pieces { Piece }

const required_columns = [Field.first_line, Field.theme, Field.lines]

const known_headings: [Str] = [
  "first_line", "theme", "lines", "tune", "tune_lines", "kind", "pinned",
]

pub data Problem { line: Size, message: Text }

Problem is Shown {
  fn text(self) -> LogLine { "line {@line}: {system.unquoted_line(@message)}" }
}

// A reading has no theme, but its row may, to say where it goes.
data Row { piece: Piece, theme_key: Text? }

pub fn read(text: Str) -> Book {
  // A named reader would refuse a repeated heading, even on a column that's ignored.
  var rows = csv.reader(text, csv.guess_separator(text))
  headings: List<Text> = if rows.next() { rows.row.map(cell => keyword(cell)) } else { [] }
  check_headings(headings)

  var listed = List<Row>(), names = Names.of(Book.new())
  while rows.next() {
    if rows.row.all(cell => unicode.trim(cell).is_empty()) { continue }
    row = parse_row(rows, headings, names) catch fields.Mistake(mistake) {
      fail Problem { line: rows.line, message: mistake.message() }
    }

    names.learn(row.piece)
    listed.push(row)
  }

  arrange(listed)
}

// Sections come in the order that their themes first appear, and keep the list's order inside. A
// reading whose theme no hymn has goes in the last section so far.
fn arrange(rows: [Row]) -> Book {
  sung = Set.of(rows.filter(row => row.piece is :hymn(_)).filter_map(row => row.theme_key))

  // The first of these is for the readings that come before any section.
  var sections: List<List<Piece>> = [[]], positions = Map<Text, Size>()
  for row in rows {
    position = if row.theme_key is some(key) and sung.has(key) {
      positions.get_or_insert(key, sections.size)
    } else {
      sections.size - 1
    }

    if position == sections.size { sections.push([]) }
    sections[position].push(row.piece)
  }

  var book = Book.new()
  for section in sections {
    for piece in section { _ = book.insert(book.pieces.size, piece) }
  }

  book
}

// Turns " First  line" into "first_line".
fn keyword(cell: Str) -> Text { unicode.words(cell).join("_").lower_ascii() }

fn check_headings(headings: [Text]) {
  if required_columns.first_where(field => not headings.has(field.name)) is some(missing) {
    fail Problem { line: 1, message: "There's no column called {missing.label}." }
  }

  if known_headings.any(known => headings.count(heading => heading == known) > 1) {
    fail csv.ParseError { line: 1, kind: :duplicate_column }
  }
}

fn parse_row(rows: csv.Reader, headings: [Text], names: Names) -> Row {
  if rows.row.size != headings.size {
    fail csv.ParseError { line: rows.line, kind: :wrong_cell_count }
  }

  var typed = Map<Field, Text>(), kind = "", pin = ""
  for at, heading in headings {
    if heading == "kind" { kind = keyword(rows.row[at]) }
    if heading == "pinned" { pin = keyword(rows.row[at]) }
    if Field.from_name(heading) is some(field) { typed[field] = rows.row[at] }
  }

  piece = match kind {
    "" | "hymn" => fields.parse_hymn(typed, names)
    "reading" => {
      typed[:title] = typed.get(:first_line) else panic("that column is required")
      fields.parse_reading(typed)
    }
    else => fail Problem { line: rows.line, message: "Kind must be hymn, reading or blank." }
  }

  pinned = match pin {
    "yes" => true
    "" | "no" => false
    else => fail Problem { line: rows.line, message: "Pinned must be yes, no or blank." }
  }

  Row { piece: piece.with_pin(pinned), theme_key: fields.theme_key(typed) }
}
