// A Session runs the view with no terminal.
import ./samples { book_of, hymn, reading }

test "the screen lists the running order, with numbers and pages" {
  var app = App.new(book_of([hymn("Abide with me", 12), reading("Psalm 117", 3)]))
  var session = ui.Session.new((80, 24))
  frame = session.render((edit provider) => with ui.View = edit provider { show(edit app) })
  rows = frame.text().lines().map(row => row.words().list().join(" "))
  expect rows.has("1 Abide with me Praise 12 2–3") and rows.has("¶ Psalm 117 (reading) 3 3")
}
