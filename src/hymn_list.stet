// Reads the committee's list of hymns and readings from a spreadsheet that was saved as CSV.
import csv
import system
import unicode
import ./book { Book }
import ./fields { Field, Names, Typed }
import ./pieces { Piece }

const required_columns = [Field.first_line, Field.theme, Field.lines]
const known_headings: [Str] = ["first_line", "theme", "lines", "tune", "tune_lines", "kind"]

pub data Problem { line: Size, message: Text }

Problem is Shown {
  fn text(self) -> LogLine { "line {@line}: {system.unquoted_line(@message)}" }
}

// Sections come in the order that their themes first appear, and keep the list's order inside.
pub fn read(text: Str) -> Book {
  // A named reader would refuse a repeated heading, even on a column that's ignored.
  var rows = csv.reader(text, csv.guess_separator(text))
  headings: List<Text> = if rows.next() { rows.row.map(cell => keyword(cell)) } else { [] }
  check_headings(headings)

  var book = Book.new(), names = Names.of(book)
  while rows.next() {
    if rows.row.all(cell => unicode.trim(cell).is_empty()) { continue }
    piece = parse_row(rows, headings, names) catch fields.Mistake(mistake) {
      fail Problem { line: rows.line, message: mistake.message() }
    }

    names.learn(piece)
    _ = book.insert(book.pieces.size, piece)
  }

  book
}

// Turns " First  line" into "first_line".
fn keyword(cell: Str) -> Text { unicode.words(cell).join("_").lower_ascii() }

fn check_headings(headings: [Text]) {
  if required_columns.first_where(field => not headings.has(field.name)) is some(missing) {
    fail Problem { line: 1, message: "There's no column called {missing.label}." }
  }

  if known_headings.any(known => headings.count(heading => heading == known) > 1) {
    fail csv.ParseError { line: 1, kind: :duplicate_column }
  }
}

fn parse_row(rows: csv.Reader, headings: [Text], names: Names) -> Piece {
  if rows.row.size != headings.size {
    fail csv.ParseError { line: rows.line, kind: :wrong_cell_count }
  }

  var typed = Map<Field, Text>(), kind = ""
  for at, heading in headings {
    if heading == "kind" { kind = keyword(rows.row[at]) }
    if Field.from_name(heading) is some(field) { typed[field] = rows.row[at] }
  }

  match kind {
    "" | "hymn" => fields.parse_hymn(typed, names)
    "reading" => {
      typed[:title] = typed.get(:first_line) else panic("that column is required")
      fields.parse_reading(typed)
    }
    else => fail Problem { line: rows.line, message: "Kind must be hymn, reading or blank." }
  }
}
