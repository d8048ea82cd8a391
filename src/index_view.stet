// The screen that shows the index of first lines, and finds a hymn in it.
import extra/term_ui as ui
import ./app { App }
import ./first_lines

const columns = [
  ui.TableColumn { title: "First line" },
  ui.TableColumn { title: "Tune", width: :percent(25) },
  ui.TableColumn { title: "No.", width: :fixed(5), align: :right },
  ui.TableColumn { title: "Page", width: :fixed(6), align: :right },
]

pub fn show(edit app: App) {
  edition = app.edition
  var chosen: Size? = none, is_closed = false
  if edit app.screen is :index(query) {
    ui.panel("Index of first lines", height: :fill, () => {
      hint = "Type a number, or words of a first line or a tune"
      is_entered = ui.text_input("search", edit query.text, placeholder: hint)
      if ui.has_changed("query", query.text) { query.selected = 0 }
      found = first_lines.search(edition.index, edition.layout, query.text)
      query.selected = ui.table_list(
        "index",
        columns,
        found.size,
        query.selected,
        takes_focus: false,
        (row, column) => {
          entry = found[row]
          text = match column {
            0 => entry.first_line
            1 => edition.layout.placements[entry.position].piece.tune()?.name else ""
            2 => "{entry.number}"
            else => "{entry.page}"
          }

          ui.label(text, align: columns[column].align)
        },
      )
      if is_entered { chosen = found.get(query.selected)?.position }
      is_closed = ui.is_pressed(:escape)
    })
  }

  ui.label("Enter goes to the hymn, and Esc goes back.", style: ui.theme().muted)
  if chosen is some(position) { app.go_to(position) }
  if is_closed or chosen is not none { app.screen = :order }
}
