// The dialog that lists every key.
import extra/term_ui as ui
import extra/tui { Style }
import ./app { App }

const keys: [(Str, Str)] = [
  ("↑ ↓", "select, as do Page Up, Page Down, Home and End"),
  ("← →", "go to the previous or next spread"),
  ("Space", "pick up or put down. Esc puts it back"),
  ("g", "go to the next gap"),
  ("f", "move this into the next gap that it fits"),
  ("[ ]", "move this whole section earlier or later"),
  ("o, O", "arrange this section, or all, to end earlier"),
  ("*", "pin or unpin. o and O keep a pinned hymn's number"),
  ("i or /", "see the index of first lines, and find a hymn"),
  ("a, r", "add a hymn, or a reading"),
  ("e or Enter", "edit"),
  ("D or Delete", "remove"),
  ("p", "set up the pages, and whether to keep tunes whole"),
  ("u, U", "undo, redo"),
  ("q", "quit. Changes are saved as you go"),
]

// At 24 rows, a taller dialog would cover the warning that's under the summary.
pub fn show(edit app: App) {
  if app.screen is not :help { return }
  ui.dialog("help", "Keys", width: :fixed(66), () => {
    for (key, effect) in keys {
      ui.row(() => {
        ui.label(key, style: Style { bold: true }, width: :fixed(13))
        ui.label(effect)
      })
    }

    ui.label("░ wasted   ¶ reading   ♪ shares a tune   ! crosses a turn")
    ui.label("The numbers, plan and index are in the folder's page-plan.txt.")
    ui.label("Esc closes this.", style: ui.theme().muted)
    if ui.is_pressed(:escape) or ui.is_pressed(:char('?')) or ui.is_pressed(:char('q')) {
      app.screen = :order
    }
  })
}
