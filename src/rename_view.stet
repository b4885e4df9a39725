// The small form, over the table, in which a person is renamed.
import extra/term_ui as ui
import ./app { App }
import ./form { RenameForm, finishing, unmarked_people }
import ./form_view
import ./page_view
import ./renaming { Field }

pub fn show(edit app: App, shown: RenameForm) {
  var form = shown, is_entered = false
  ui.dialog("rename", "Rename a person", width: :fixed(64), () => {
    if show_field(:old_name, edit form.name) { ui.focus(Field.new_name.name) }
    if show_field(:new_name, edit form.new_name) { is_entered = true }
    if ui.has_focus(Field.new_name.name) {
      finish_name(
        edit form.new_name,
        unmarked_people(app.title()),
        "One name. If the table has it, the two become one person.",
      )
    } else {
      finish_name(edit form.name, app.title().people(), "A giver or a receiver.")
    }

    count = renaming.row_count(form.name, app.title())
    ui.label("{count.with_noun("row has", "rows have")} that Name.")
    if form != shown { form.error = "" }
    if not form.error.is_empty() { ui.text(form.error, style: page_view.style_of(:warning)) }

    app.screen = :rename(form)
    if ui.is_pressed(:char('s'), mods: :ctrl, help: "save") or is_entered {
      if app.rename(form) is some(wrong) { ui.focus(wrong.name) }
    }

    if ui.is_pressed(:escape, help: "cancel") { app.screen = :table }
    ui.key_help()
  })
}

fn finish_name(edit typed: Text, known: [Text], hint: Str) {
  if form_view.offer(finishing(typed, known), hint) is some(name) { typed = name }
}

// Returns true if Enter was pressed in it.
fn show_field(field: Field, edit typed: Text) -> Bool {
  var is_entered = false
  ui.row(() => {
    form_view.show_label(field.name, field.title)
    is_entered = ui.text_input(field.name, edit typed)
  })

  is_entered
}
