// These tests run the real main on a simulated machine.
import extra/tui
import server/scenarios {
  HostProcess, becomes_true, read_file, run_command, start_command, write_file,
}
import ./samples { book_of, hymn }

with scenarios

const book_path = "ours/book.json"

fn with_book(scene: fn()) {
  saved = book_of([hymn("Abide with me", 12), hymn("Be thou my vision", 14)]).to_json()
  scenarios.run(main, autostart: false, files: [(book_path, saved)], scene)
}

fn screen(program: HostProcess) -> Text {
  var pane = tui.Pane.new(80, 24, 0)
  _ = pane.push(program.terminal_output().bytes)
  pane.frame(0).text()
}

fn start_hymnal(arguments: Str = "ours") -> HostProcess {
  program = start_command(arguments, has_terminal: true)
  expect becomes_true(5s, () => screen(program).contains("quit"))
  program
}

fn quit(program: HostProcess) {
  program.type_text("q")
  expect program.wait_for_exit(5s) == 0
}

test "it shows the book in the folder, until q is pressed" {
  with_book(() => {
    program = start_hymnal()
    expect screen(program).contains("Abide with me")
    quit(program)
  })
}

test "Ctrl-C isn't a success" {
  with_book(() => {
    program = start_hymnal()
    program.type_text("\x03")
    expect program.wait_for_exit(5s) == 130
  })
}

test "a file that isn't a book is left alone" {
  with_book(() => {
    write_file(book_path, "shopping list")
    program = start_command("ours", has_terminal: true)
    expect program.wait_for_exit(5s) == 1 and screen(program).contains("can't read book.json")
    expect read_file(book_path) == "shopping list"
  })
}

test "it says so if there's no terminal" {
  with_book(() => {
    ended = run_command("ours")
    expect ended.exit_code == 1 and ended.stderr.contains("can't use the terminal")
  })
}
