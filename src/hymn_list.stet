// Reads the committee's list of hymns and readings from a spreadsheet that was saved as CSV.
import csv
import system
import unicode
import ./book { Book }
import ./fields { Field, Names, Typed }
import ./pieces { Piece }

// The columns that are read. Any others are ignored. A cell is typed into the column's field of a
// hymn's form, if it has one.
table Column | label: Str   | is_required: Bool | field: Field? {
  first_line | "First line" | true              | Field.first_line
  theme      | "Theme"      | true              | Field.theme
  lines      | "Lines"      | true              | Field.lines
  tune       | "Tune"       | false             | Field.tune
  tune_lines | "Tune lines" | false             | Field.tune_lines
  kind       | "Kind"       | false             | none
  pinned     | "Pinned"     | false             | none
}

pub data Problem { line: Size, message: Text }

Problem is Shown {
  fn text(self) -> LogLine { "line {@line}: {system.unquoted_line(@message)}" }
}

// A reading has no theme, but its row may, to say where it goes.
data Row { piece: Piece, theme_key: Text? }

pub fn read(text: Str) -> Book {
  // A named reader would refuse a repeated heading, even on a column that's ignored.
  var rows = csv.reader(text, csv.guess_separator(text))
  columns = parse_headings(if rows.next() { rows.row.map(cell => keyword(cell)) } else { [] })

  var listed = List<Row>(), names = Names.of(Book.new())
  while rows.next() {
    if rows.row.all(cell => unicode.trim(cell).is_empty()) { continue }
    row = parse_row(rows, columns, names) catch fields.Mistake(mistake) {
      fail Problem { line: rows.line, message: mistake.message() }
    }

    names.learn(row.piece)
    listed.push(row)
  }

  group_by_theme(listed)
}

// Sections come in the order that their themes first appear, and keep the list's order inside. A
// reading whose theme no hymn has goes in the last section so far.
fn group_by_theme(rows: [Row]) -> Book {
  sung = Set.of(rows.filter(row => row.piece is :hymn(_)).filter_map(row => row.theme_key))

  // The first of these is for the readings that come before any section.
  var sections: List<List<Piece>> = [[]], positions = Map<Text, Size>()
  for row in rows {
    position = if row.theme_key is some(key) and sung.has(key) {
      positions.get_or_insert(key, sections.size)
    } else {
      sections.size - 1
    }

    if position == sections.size { sections.push([]) }
    sections[position].push(row.piece)
  }

  var book = Book.new()
  for section in sections {
    for piece in section { _ = book.insert(book.pieces.size, piece) }
  }

  book
}

// Turns " First  line" into "first_line".
fn keyword(cell: Str) -> Text { unicode.words(cell).join("_").lower_ascii() }

// Returns each heading's column, or none if it's ignored.
fn parse_headings(headings: [Text]) -> List<Column?> {
  columns = headings.map(heading => Column.from_name(heading))
  if Column.all.first_where(column => column.is_required and not columns.has(column))
      is some(missing) {
    fail Problem { line: 1, message: "There's no column called {missing.label}." }
  }

  if Column.all.any(column => columns.count(found => found == column) > 1) {
    fail csv.ParseError { line: 1, kind: :duplicate_column }
  }

  columns
}

fn parse_row(rows: csv.Reader, columns: [Column?], names: Names) -> Row {
  if rows.row.size != columns.size {
    fail csv.ParseError { line: rows.line, kind: :wrong_cell_count }
  }

  var typed = Map<Field, Text>(), kind = "", pin = ""
  for at, found in columns {
    column = found else continue
    if column.field is some(field) { typed[field] = rows.row[at] }
    if column is :kind { kind = keyword(rows.row[at]) }
    if column is :pinned { pin = keyword(rows.row[at]) }
  }

  piece = match kind {
    "" | "hymn" => fields.parse_hymn(typed, names)
    "reading" => {
      typed[:title] = typed.get(:first_line) else panic("that column is required")
      fields.parse_reading(typed)
    }
    else => fail Problem { line: rows.line, message: "Kind must be hymn, reading or blank." }
  }

  pinned = match pin {
    "yes" => true
    "" | "no" => false
    else => fail Problem { line: rows.line, message: "Pinned must be yes, no or blank." }
  }

  Row { piece: piece.with_pin(pinned), theme_key: fields.theme_key(typed) }
}
