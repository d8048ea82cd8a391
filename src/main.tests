// How the real main opens a book, or refuses to, and how it leaves the terminal.
import server/scenarios { becomes_true, read_file, run_command, start_command, wait, write_file }
import ./book { Book }
import ./keystrokes { clear_field, down }
import ./samples { book_of, hymn, reading }
import ./simulated {
  Leaving, book_path, leave, plan_has, quit, saved_order, screen, start_hymnal, swap_keys, swapped,
  with_book,
}

with scenarios

test "it shows the book in the folder, until q is pressed" {
  with_book(() => {
    program = start_hymnal()
    expect screen(program).contains("Abide with me")
    quit(program)
  })
}

test "a new folder starts an empty book" {
  with_book(() => {
    quit(start_hymnal("new"))
    expect read_file("new/book.json") == Book.new().to_json()
  })
}

test "a book that was saved earlier has no pins, and keeps those that it's given" {
  with_book(() => {
    write_file(
      book_path,
      `{"setup": {"page_lines": 40, "first_page": 2}, "pieces": [`
        + `{"kind": "hymn", "first_line": "A", "theme": "Praise", "lines": 50},`
        + `{"kind": "reading", "title": "Psalm", "lines": 10}]}`,
    )
    program = start_hymnal()
    expect not screen(program).contains("*")
    program.type_text("*{down}*")
    quit(program)

    again = start_hymnal()
    expect screen(again).contains("*1 A") and screen(again).contains("*¶ Psalm")
  })
}

test "a book that was saved earlier cuts a tune, until it's told to keep them whole" {
  with_book(() => {
    write_file(
      book_path,
      `{"setup": {"page_lines": 40, "first_page": 2}, "pieces": [`
        + `{"kind": "hymn", "first_line": "A", "theme": "Praise", "lines": 30},`
        + `{"kind": "hymn", "first_line": "B", "theme": "Praise", "lines": 35,`
        + `"tune": {"name": "Slane", "lines": 16}}]}`,
    )
    cut = "lines 31–40    2 B\nPage 3 (right): Praise\n  lines 1–25     2 B (continued)\n"
    whole = "lines 31–40    blank\nPage 3 (right): Praise\n  lines 1–35     2 B\n"
    program = start_hymnal()
    program.type_text("p")
    wait(1s)
    expect screen(program).contains("Keep tunes whole  no")
    expect plan_has(cut) and plan_has(" 0 lines wasted")

    for (keys, expected) in [("\t\t{clear_field}Yes\r", whole), ("u", cut), ("U", whole)] {
      program.type_text(keys)
      expect becomes_true(1s, () => plan_has(expected))
    }

    quit(program)
    again = start_hymnal()
    expect screen(again).contains("10 lines wasted")
    quit(again)
    expect plan_has(whole)
  })
}

test "a file that isn't a book is left alone" {
  with_book(() => {
    write_file(book_path, "shopping list")
    program = start_command("ours", has_terminal: true)
    expect program.wait_for_exit(5s) == 1 and screen(program).contains("can't read book.json")
    expect read_file(book_path) == "shopping list"
  })
}

test "a book whose theme was split by hand is left alone, and the theme is named" {
  with_book(() => {
    book = book_of([hymn("a", 5, "Lent"), hymn("b", 5, "Easter"), hymn("c", 5, "Advent")])
    split = book.to_json().replace("Advent", "Lent")
    write_file(book_path, split)
    ended = run_command("ours")
    expect ended.exit_code == 1 and read_file(book_path) == split
    expect ended.stderr
      == "hymnal: can't read book.json: the hymns on the theme Lent aren't together\n"
  })
}

test "a second run can't open the same book until the first has quit" {
  with_book(() => {
    first = start_hymnal()
    second = start_command("ours", has_terminal: true)
    first.type_text(swap_keys)
    expect second.wait_for_exit(5s) == 1 and screen(second).contains("already open")
    quit(first)
    quit(start_hymnal())
    expect saved_order() == swapped
  })
}

test "it says so if there's no terminal" {
  with_book(() => {
    ended = run_command("ours")
    expect ended.exit_code == 1 and ended.stderr.contains("can't use the terminal")
  })
}

test "however it ends, the mouse and the marking of pastes are turned off again" {
  with_book(() => {
    program = start_hymnal()
    _ = leave(program, each(Leaving.all))
    for mode in ["1000", "1002", "1006", "2004", "1049"] {
      expect program.terminal_output().split_text("\x1b[?{mode}").last()?.starts_with("l") == true
    }
  })
}
