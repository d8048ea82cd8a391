// What the screen shows, and what each key does.
import extra/term_ui as ui
import extra/tui { Style }
import ./app { App }
import ./layout { Layout }
import ./strip

const order_columns = [
  ui.TableColumn { title: "No.", width: :fixed(5), align: :right },
  ui.TableColumn { title: "First line" },
  ui.TableColumn { title: "Theme", width: :percent(16) },
  ui.TableColumn { title: "Tune", width: :percent(20) },
  ui.TableColumn { title: "Lines", width: :fixed(5), align: :right },
  ui.TableColumn { title: "Pages", width: :fixed(9), align: :right },
]

pub fn show(edit app: App) {
  ui.label(app.edition.summary(), style: Style { bold: true })
  ui.canvas(height: :percent(42), (edit frame) => strip.draw(edit frame, app.edition, app.selected))
  layout = app.edition.layout
  app.selected = ui.table_list(
    "order",
    order_columns,
    layout.placements.size,
    app.selected,
    (at, column) => order_cell(layout, at, column),
  )
  if ui.is_pressed(:char('q'), help: "quit") { ui.quit() }
  ui.key_help()
}

fn order_cell(layout: Layout, at: Size, column: Size) {
  placed = layout.placements[at]
  text = match column {
    0 => if placed.number is some(number) { "{number}" } else { "¶" }
    1 => placed.piece.title()
    2 => placed.piece.theme() else "(reading)"
    3 => tune_text(layout, at)
    4 => "{placed.lines}"
    else => placed.page_range()
  }

  ui.label(text, style: Style { italic: placed.number is none }, align: order_columns[column].align)
}

fn tune_text(layout: Layout, at: Size) -> Text {
  placed = layout.placements[at]
  tune = placed.piece.tune() else return ""
  if layout.lender_number(placed) is some(number) { "♪{number} {tune.name}" } else { tune.name }
}
