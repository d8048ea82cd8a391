// Reads the committee's list of hymns and readings from a spreadsheet that was saved as CSV.
import csv
import system
import ./book { Book }
import ./fields { Field, Names, Typed }
import ./pieces { Piece }

const required_columns = [Field.first_line, Field.theme, Field.lines]

pub data Problem { line: Size, message: Text }

Problem is Shown {
  fn text(self) -> LogLine { "line {@line}: {system.unquoted_line(@message)}" }
}

// Sections come in the order that their themes first appear, and keep the list's order inside.
pub fn read(text: Str) -> Book {
  var rows = csv.named_reader(text, csv.guess_separator(text))
  rows.rename_columns(name => name.trim().lower_ascii().replace(" ", "_"))
  if required_columns.first_where(field => not rows.names.has(field.name)) is some(missing) {
    fail Problem { line: 1, message: "There's no column called {missing.label}." }
  }

  var book = Book.new(), names = Names.of(book)
  while rows.next() {
    if rows.row.all(cell => cell.is_blank()) { continue }
    piece = parse_row(rows, names) catch fields.Mistake(mistake) {
      fail Problem { line: rows.line, message: mistake.message() }
    }

    names.learn(piece)
    _ = book.insert(book.pieces.size, piece)
  }

  book
}

fn parse_row(rows: csv.Reader, names: Names) -> Piece {
  var typed = Map<Field, Text>()
  for field in Field.all {
    if rows.get(field.name) is some(cell) { typed[field] = cell }
  }

  match (rows.get("kind") else "").trim().lower_ascii() {
    "" | "hymn" => fields.parse_hymn(typed, names)
    "reading" => {
      typed[:title] = typed.get(:first_line) else panic("that column is required")
      fields.parse_reading(typed)
    }
    else => fail Problem { line: rows.line, message: "Kind must be hymn, reading or blank." }
  }
}
