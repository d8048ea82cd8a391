// A Session runs the view with no terminal.
import ./samples { book_of, hymn, reading }

test "the screen lists the running order" {
  var app = App.new(book_of([hymn("Abide with me", 12), reading("Psalm 117", 3)]))
  var session = ui.Session.new((80, 24))
  frame = session.render((edit provider) => with ui.View = edit provider { show(edit app) })
  expect frame.text().contains("Abide with me") and frame.text().contains("Psalm 117")
}
