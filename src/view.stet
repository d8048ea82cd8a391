// What the screen shows, and what each key does.
import extra/term_ui as ui
import ./app { App }

pub fn show(edit app: App) {
  pieces = app.book.pieces
  app.selected = ui.list("order", pieces.size, app.selected, at => ui.label(pieces[at].title()))
  if ui.is_pressed(:char('q'), help: "quit") { ui.quit() }
  ui.key_help()
}
