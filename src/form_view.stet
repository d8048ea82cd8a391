// The dialog that shows a form.
import extra/term_ui as ui
import ./app { App }
import ./fields { Field }
import ./form { Kind }

table hint(field: Field) -> Str {
  :lines            => "its whole height, with any tune"
  :tune             => "optional"
  :tune_lines       => "how many of those are the tune"
  :first_page       => "odd pages are on the right"
  :keep_tunes_whole => "yes or no"
  else              => ""
}

// The page setup needs room for "Keep tunes whole" and two spaces. The other forms have shorter
// labels, and leave more of the row for a long first line or title.
table label_columns(kind: Kind) -> Size {
  :page_setup       => 18
  :hymn or :reading => 14
}

pub fn show(edit app: App) {
  :form(opened) = app.screen else return
  title = opened.title()
  ui.dialog("form", title, width: :fixed(64), () => {
    var is_entered = false
    if edit app.screen is :form(form) {
      for field in form.fields() {
        ui.row(() => {
          ui.label(field.label, width: :fixed(label_columns(form.kind)))
          edit value = form.typed.get_or_insert(field, "")
          if ui.text_input(field.name, edit value, placeholder: hint(field)) { is_entered = true }
        })
      }

      ui.label(form.mistake?.message() else "", style: ui.theme().error)
    }

    ui.label("Tab goes to the next field, Enter saves, and Esc cancels.", style: ui.theme().muted)
    if is_entered and app.submit_form() is some(wrong) { ui.focus(wrong.name) }
    if ui.is_pressed(:escape) { app.screen = :order }
  })
}
