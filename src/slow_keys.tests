// Keys that reach the real main in parts, as they may over a slow connection.
import server/scenarios {
  HostProcess, becomes_true, read_file, remove_file, set_disk_fault, wait, write_file,
}
import ./book { Book }
import ./keystrokes { Code, down, escape }
import ./samples { book_of, example_list, hymn }
import ./simulated { book_path, saved_book, screen, start_hymnal, with_book }

with scenarios

// Imports the example, and selects hymn 6, which is the first for Christmas.
fn start_on_example() -> (HostProcess, Book) {
  write_file("list.csv", example_list)
  remove_file(book_path)
  program = start_hymnal("ours --import list.csv")
  program.type_text("i6\r")
  wait(1s)
  (program, saved_book())
}

test "an arrow key that arrives in two parts doesn't change the book" {
  (front, rest) = each(("\x1b", "[D"), ("\x1b[", "D"), ("\x1b", "OD"), ("\x1b", "[B"))
  (delay, opening) = (each(100ms, 500ms), each("", "e"))
  with_book(() => {
    (program, imported) = start_on_example()
    program.type_text(opening + front)
    wait(delay)
    program.type_text(rest)
    wait(2s)

    // This submits the form if it's still open, and otherwise opens it first.
    program.type_text(if screen(program).contains("Edit the hymn") { "\r" } else { "e\r" })
    program.type_text("u")
    wait(1s)
    expect saved_book() == imported and screen(program).contains("There's nothing to undo.")
  })
}

test "[ works two seconds after Esc, and u works straight after it" {
  with_book(() => {
    (program, imported) = start_on_example()
    program.type_text(escape)
    wait(2s)
    program.type_text("[")
    expect becomes_true(1s, () => saved_book().pieces[0].theme() == "Christmas")
    program.type_text(escape)
    wait(100ms)
    program.type_text("u")
    expect becomes_true(1s, () => saved_book() == imported)
  })
}

test "Esc by itself is answered in about 50 ms" {
  with_book(() => {
    program = start_hymnal()
    program.type_text("?")
    wait(each(80ms, 200ms))  // After the first of these, the save's timer falls in the 50 ms.
    expect screen(program).contains("Esc closes this.")
    program.type_text(escape)
    wait(55ms)
    expect not screen(program).contains("Esc closes this.")
  })
}

table Opening | keys: Str {
  order       | ""
  carrying    | " {down}"
  form        | "e"
  index       | "i"
  help        | "?"
}

// A part of a code: how many bytes it has, and how long the rest is held up.
data Part { size: PartSize, delay_ms: Delay }
type PartSize = Int where 1 <= it <= 4
type Delay = Int where 0 <= it <= 999
type Parts = List<Part> where 1 <= it.size <= 4

// Returns the screen and the book, some time after `send` has been called in a new folder. A change
// is waiting to be saved by then.
fn outcome(folder: Str, opening: Opening, send: fn(HostProcess)) -> (Text, Text?) {
  book = book_of([hymn("a", 20, "Lent"), hymn("b", 20), hymn("c", 20), hymn("d", 20)])
  write_file("{folder}/book.json", book.to_json())
  program = start_hymnal(folder)
  wait(400ms)
  program.type_text("{down}*{opening.keys}")
  send(program)
  wait(3s)
  shown = screen(program)
  program.signal(:kill)
  (shown, read_file("{folder}/book.json"))
}

fn expect_no_other_job(code: Code, opening: Opening, send: fn(HostProcess)) {
  with_book(() => {
    found = outcome("parts", opening, send)
    allowed = ["", escape, code.bytes]
    expect allowed.any(
      keys => found == outcome("{keys.size}", opening, other => other.type_text(keys))
    )
  })
}

test "a key that arrives in any parts within a second does its own job, or Esc's, or nothing" (
  code: Code,
  parts: Parts,
  opening: Opening,
) {
  set_time_limit(120s)
  expect_no_other_job(code, opening, program => {
    var rest = code.bytes.bytes, time_left = 999
    for part in parts {
      if part.size >= rest.size { break }
      program.type_bytes(rest[..part.size])
      rest = rest[part.size..]
      delay = min(part.delay_ms, time_left)
      wait(Duration.from_ms(delay))
      time_left -= delay
    }

    program.type_bytes(rest)
  })
}

test "that's so if a slow save keeps the rest of the key from being read for several seconds" {
  (code, size) = each((Code.left, 1), (Code.delete, 3), (Code.shift_left, 1), (Code.shift_left, 3))
  expect_no_other_job(code, :form, program => {
    set_disk_fault(:slow(2s))
    program.type_text(code.bytes[..size])
    wait(300ms)
    program.type_text(code.bytes[size..])
    wait(10s)
    set_disk_fault(:ok)
  })
}
