// Runs the real main on a simulated machine, for the tests of the whole program.
import extra/tui
import server/scenarios { HostProcess, becomes_true, read_file, start_command, write_file }
import ./book { Book }
import ./keystrokes { ctrl_c, down }
import ./main
import ./samples { book_of, hymn, small_book, titles }

pub const book_path = "ours/book.json"
pub const plan_path = "ours/page-plan.txt"

pub fn backup_path(number: Int) -> Text { "ours/book-other-{number}.json" }

pub fn rescue_path(number: Int) -> Text { "ours/book-ours-{number}.json" }

// The N of a backup or a rescue. With so few, generated ones often clash.
pub type FileNumber = Int where 1 <= it <= 3

// Runs the scene on a machine whose folder "ours" has a book of two hymns.
pub fn with_book(scene: fn()) {
  saved = book_of([hymn("Abide with me", 12), hymn("Be thou my vision", 14)]).to_json()
  scenarios.run(main.main, autostart: false, files: [(book_path, saved)], scene)
}

// The order of those hymns, before and after `swap_keys` are pressed on the first.
pub const original = "Abide with me Be thou my vision"
pub const swapped = "Be thou my vision Abide with me"
pub const swap_keys = " {down} "

pub fn their_book() -> Text { book_of([hymn("Abide with us", 12)]).to_json() }

pub fn saved_book() -> Book { Book.from_json(read_file(book_path) else panic("no book")) }

pub fn saved_order() -> Text { titles(saved_book()) }

pub fn plan_has(text: Str) -> Bool { (read_file(plan_path) else "").contains(text) }

pub fn screen(program: HostProcess) -> Text {
  var pane = tui.Pane.new(80, 24, 0)
  _ = pane.push(program.terminal_output().bytes)
  pane.frame(0).text()
}

pub fn start_hymnal(arguments: Str = "ours") -> HostProcess {
  program = start_command(arguments, has_terminal: true)
  expect becomes_true(5s, () => screen(program).contains("quit"))
  program
}

pub fn start_on_small_book() -> HostProcess {
  write_file(book_path, small_book().to_json())
  start_hymnal()
}

pub fn quit(program: HostProcess) {
  program.type_text("q")
  expect program.wait_for_exit(5s) == 0
}

// Each way to end a meeting, with its exit code if the last save works, and if it fails.
pub table Leaving | saved: Int | unsaved: Int {
  quit            | 0          | 1
  ctrl_c          | 130        | 1
  terminate       | 143        | 143
  hang_up         | 129        | 129
}

pub fn leave(program: HostProcess, leaving: Leaving) -> Int? {
  match leaving {
    :quit => program.type_text("q")
    :ctrl_c => program.type_text(ctrl_c)
    :terminate => program.signal(:term)
    :hang_up => program.signal(:hup)
  }

  program.wait_for_exit(5s)
}
