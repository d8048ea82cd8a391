// What the screen shows, and what each key does.
import extra/term_ui as ui
import extra/tui { Style }
import ./app { App, IndexQuery }
import ./backups { Backup }
import ./form { Form }
import ./form_view
import ./help_view
import ./index_view
import ./layout { Layout, Placement }
import ./pieces { Tune }
import ./strip

const order_columns = [
  ui.TableColumn { title: "No.", width: :fixed(5), align: :right },
  ui.TableColumn { title: "First line" },
  ui.TableColumn { title: "Theme", width: :percent(16) },
  ui.TableColumn { title: "Tune", width: :percent(20) },
  ui.TableColumn { title: "Lines", width: :fixed(5), align: :right },
  ui.TableColumn { title: "Pages", width: :fixed(9), align: :right },
  ui.TableColumn { title: "Gap", width: :fixed(4), align: :right },
]

// A tune may have hundreds of hymns, and naming them mustn't crowd out the running order.
const status_rows = 3

// What's shown under the summary, on every screen.
pub data Warnings { backup: Backup? = none, save_failure: Text? = none }

// This runs several times for each key, so it changes the state only inside a handler.
pub fn show(edit app: App, warnings: Warnings) {
  ui.intercept_keys(_ => {
    app.clear_notice()
    false
  })

  ui.label(app.edition.summary(), style: Style { bold: true })
  if warnings.backup is some(backup) {
    ui.label("{backup}.", style: Style { color: :yellow, bold: true })
  }

  if warnings.save_failure is some(reason) {
    ui.label("Not saved: {reason}", style: Style { color: :red, bold: true, reverse: true })
  }

  match app.screen {
    :order | :form(_) | :help => order_screen(edit app)
    :index(_) => index_view.show(edit app)
  }

  form_view.show(edit app)
  help_view.show(edit app)
}

fn order_screen(edit app: App) {
  if app.current() is none {
    ui.text(
      "\nThe book is empty. Press a to add a hymn, or quit and start again with --import CSV."
    )
    ui.spacer()
  } else {
    ui.canvas(
      height: :percent(42),
      (edit frame) => strip.draw(edit frame, app.edition, app.selected),
    )
    running_order(edit app)
  }

  if app.is_carrying() { carrying_keys(edit app) } else { browsing_keys(edit app) }
  if ui.is_pressed(:left) { app.turn_page(:earlier) }
  if ui.is_pressed(:right) { app.turn_page(:later) }
  if ui.is_pressed(:char('i'), help: "index") or ui.is_pressed(:char('/')) {
    app.screen = :index(IndexQuery {})
  }

  if ui.is_pressed(:char('?'), help: "keys") { app.screen = :help }
  if ui.is_pressed(:char('q'), help: "quit") { ui.quit() }
  status_line(app)
  ui.key_help()
}

// The commands that may take several seconds. No timer fires meanwhile, so changes are saved before
// any of these keys is handled.
table SlowCommand | key: Char {
  arrange_section | 'o'
  arrange_book    | 'O'
}

// On the other screens, these keys are typed into a field or do nothing.
pub fn may_be_slow(event: tui.Event, app: App) -> Bool {
  :key(:char(pressed), _) = event else return false
  app.screen is :order and SlowCommand.all.any(command => command.key == pressed)
}

fn slow_keys(edit app: App) {
  for command in SlowCommand.all {
    if not ui.is_pressed(:char(command.key)) { continue }
    match command {
      :arrange_section => app.arrange_section()
      :arrange_book => app.arrange_book()
    }
  }
}

// A command that may take long belongs in SlowCommand, and not here.
fn browsing_keys(edit app: App) {
  if ui.is_pressed(:char(' '), help: "pick up") { app.pick_up() }
  if ui.is_pressed(:char('g'), help: "gap") { app.go_to_gap() }
  if ui.is_pressed(:char('f'), help: "fill") { app.fill_gap() }
  if ui.is_pressed(:char('[')) { app.move_section(:earlier) }
  if ui.is_pressed(:char(']')) { app.move_section(:later) }
  if ui.is_pressed(:char('*')) { app.toggle_pin() }
  slow_keys(edit app)
  if ui.is_pressed(:char('a'), help: "add") {
    app.screen = :form(Form.adding(:hymn, app.book(), app.selected))
  }

  if ui.is_pressed(:char('r')) {
    app.screen = :form(Form.adding(:reading, app.book(), app.selected))
  }

  if ui.is_pressed(:char('p')) {
    app.screen = :form(Form.page_setup(app.book(), app.selected))
  }

  if ui.is_pressed(:char('e')) or ui.is_pressed(:enter) { app.edit_selected() }
  if ui.is_pressed(:char('D')) or ui.is_pressed(:delete) { app.remove_selected() }
  if ui.is_pressed(:char('u'), help: "undo") { app.undo() }
  if ui.is_pressed(:char('U')) { app.redo() }
}

fn carrying_keys(edit app: App) {
  if ui.is_pressed(:char(' '), help: "put down") or ui.is_pressed(:enter) { app.put_down() }
  if ui.is_pressed(:escape, help: "put back") { app.put_back() }
}

fn status_line(app: App) {
  if not app.notice.is_empty() { return wrapped_status(app.notice, :yellow) }
  extra = app.extra_waste() else return advice(app)
  lines = extra.abs().with_noun("line", "lines")
  (effect, color) = match extra.sign() {
    0 => ("makes no difference to the waste", tui.Color.cyan)
    1 => ("wastes {lines} more", tui.Color.red)
    else => ("saves {lines}", tui.Color.green)
  }

  ui.label("Move it with the arrows. Here it {effect}.", style: Style { color, bold: true })
}

// Says what's worth knowing about the selected piece.
fn advice(app: App) {
  placed = app.current() else return ui.label("")
  layout = app.edition.layout
  if placed.turns() > 0 {
    return ui.label("It's taller than two pages, so it has to cross a turn.", style: Style {
      color: :red,
    })
  }

  tune = placed.piece.tune() else return ui.label("")
  var text = if layout.lender_number(app.selected) is some(lender) {
    "Sharing the tune at {lender} saves {tune.lines.with_noun("line", "lines")}. "
  } else {
    ""
  }

  partners = layout.placements
    .filter(other => other.number != placed.number and other.piece.tune()?.name == tune.name)
    .filter_map(other => partner_text(other, tune))
  if not partners.is_empty() {
    text.add("{tune.name} is also the tune of {partners.join(", ")}.")
  }

  wrapped_status(text, :green)
}

// One row may be too short for a tune's hymns and their heights, or for a large book's figures.
fn wrapped_status(text: Str, color: tui.Color) {
  ui.column(height: :at_most(status_rows), () => ui.text(text, style: Style { color }))
}

// Returns a hymn's number, with the height of its tune if that's another setting.
fn partner_text(partner: Placement, tune: Tune) -> Text? {
  (number, lines) = (try partner.number, try partner.piece.tune()?.lines)
  if lines == tune.lines { "{number}" } else { "{number} ({lines.with_noun("line", "lines")})" }
}

fn running_order(edit app: App) {
  layout = app.edition.layout
  position = ui.table_list(
    "order",
    order_columns,
    layout.placements.size,
    app.selected,
    (at, column) => order_cell(layout, at, column),
  )
  app.go_to(position)
}

fn order_cell(layout: Layout, at: Size, column: Size) {
  placed = layout.placements[at]
  (text, color) = match column {
    0 => (number_text(placed), tui.Color.usual)
    1 => ("{placed.piece.title()}", :usual)
    2 => ("{placed.piece.theme() else "(reading)"}", :usual)
    3 => (tune_text(layout, at), if placed.tune_from is none { tui.Color.usual } else { :green })
    4 => ("{placed.lines}", :usual)
    5 => (placed.page_range(), if placed.turns() == 0 { tui.Color.usual } else { :red })
    else => (gap_text(layout, at), tui.Color.red)
  }

  style = Style { color, italic: placed.number is none }
  ui.label(text, style: style, align: order_columns[column].align)
}

// The pin goes by the number, since a narrow screen cuts the wider columns short.
fn number_text(placed: Placement) -> Text {
  pin = if placed.piece.is_pinned() { "*" } else { "" }
  if placed.number is some(number) { "{pin}{number}" } else { "{pin}¶" }
}

fn gap_text(layout: Layout, at: Size) -> Text {
  gap = if at + 1 < layout.placements.size { layout.gap_before(at + 1) } else { 0 }
  if gap > 0 { "{gap}" } else { "" }
}

fn tune_text(layout: Layout, at: Size) -> Text {
  tune = layout.placements[at].piece.tune() else return ""
  if layout.lender_number(at) is some(number) { "♪{number} {tune.name}" } else { tune.name }
}
