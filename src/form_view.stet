// The screen on which a row is typed.
import extra/term_ui as ui
import extra/tui { Style }
import ./app { App }
import ./document { Basis, Kind, Rights }
import ./entry { Entry, Field }
import ./form { Form }
import ./page_view
import ./wording

table hint(field: Field, kind: Kind) -> Str {
  :date      | :death or :inheritance => "The day of the death, as 1903, 1903-05 or 1903-05-14."
  :date      | _                      => "The day that it was signed, as 1903, 1903-05 or 1903-05-14."
  :kind      | :deed                  => "A sale or a gift by someone who's alive. Choose with ← and →."
  :kind      | :inheritance           => "A will, an heirship or an executor's deed. It shows that the giver has died."
  :kind      | :death                 => "A death with no known heirs. Their shares stay unresolved."
  :kind      | :root                  => "The patent or earliest deed, which is taken as good."
  :reference | _                      => "Where it's recorded, such as Book 12 p. 40."
  :giver     | :death or :inheritance => "The person who died."
  :giver     | :deed                  => "Signers, with commas between. In Ann, Tom (spouse), Tom may own nothing."
  :giver     | :root                  => "The person who signed. Give each signer a row."
  :receivers | _                      => "Ann, Bob share equally. In Mary 1/3, Ann, Bob the last two share the rest."
  :parcels   | _                      => "Their names, with commas between, or the word all."
  :rights    | _                      => "Choose with ← and →."
  :share     | _                      => "The word all, or a fraction such as 1/2 or 1/2 of 1/3."
  :basis     | _                      => "If the giver holds 1/3, half of their share is 1/6 of the whole."
  :note      | _                      => "Anything else. It may be blank."
}

pub fn show(edit app: App, take shown: Form) {
  var form = shown
  title = if form.replacing is some(row) {
    "Edit {wording.row_number(row)}"
  } else {
    "New document"
  }

  var focused = Field.date, is_entered = false
  ui.panel(title, () => {
    for field in form.fields() {
      if ui.has_focus(field.name) { focused = field }
      if show_field(edit form.entry, field) { is_entered = true }
    }

    suggestions = form.suggestions(focused, app.title())
    if offer(suggestions, hint(focused, form.entry.kind)) is some(name) {
      form.complete(focused, name)
    }
  })

  form.update_preview(app.casebook.value)
  ui.panel("What it does", height: :fill, () => {
    if not form.error.is_empty() { ui.text(form.error, style: page_view.style_of(:warning)) }

    // A list with a new name starts at its top, so a new warning about the order is in view.
    ui.scroll_list(
      "preview {form.passed}",
      form.preview.size,
      takes_focus: false,
      at => page_view.show_line(form.preview[at]),
    )
  })

  // A text input takes Enter itself, and a choice leaves it for this.
  if ui.is_pressed(:enter) { is_entered = true }
  if is_entered or ui.is_pressed(:down) { move_focus(form, focused, 1) }
  if ui.is_pressed(:up) { move_focus(form, focused, -1) }

  app.screen = :form(form)
  if ui.is_pressed(:char('s'), mods: :ctrl, help: "save") or (is_entered and focused is :note) {
    if app.submit(form) is some(wrong) { ui.focus(wrong.name) }
  }

  if ui.is_pressed(:escape, help: "cancel") { app.screen = :table }
}

// Shows the names that are known, or else `advice`. Returns the first name if Ctrl-N takes it.
pub fn offer(known: [Text], advice: Str) -> Text? {
  name = known.first() else {
    ui.label(advice, style: Style { dim: true })
    return none
  }

  ui.label("Known: {known.join(", ")}", style: Style { color: :green })
  if ui.is_pressed(:char('n'), mods: :ctrl, help: "take {name}") { name } else { none }
}

fn move_focus(form: Form, from: Field, step: Int) {
  fields = form.fields()
  if fields.find(from) is some(at) and fields.get(at + step) is some(next) { ui.focus(next.name) }
}

// Returns true if Enter was pressed in a text input.
fn show_field(edit entry: Entry, field: Field) -> Bool {
  var is_entered = false
  ui.row(() => {
    show_label(field.name, field.title)
    match field {
      :date => is_entered = ui.text_input(field.name, edit entry.date)
      :reference => is_entered = ui.text_input(field.name, edit entry.reference)
      :giver => is_entered = ui.text_input(field.name, edit entry.giver)
      :receivers => is_entered = ui.text_input(field.name, edit entry.receivers)
      :parcels => is_entered = ui.text_input(field.name, edit entry.parcels)
      :share => is_entered = ui.text_input(field.name, edit entry.share)
      :note => is_entered = ui.text_input(field.name, edit entry.note)
      :kind =>
        entry.kind = Kind.all[choice(field, Kind.all.map(kind => kind.title), Int(entry.kind))]
      :rights => entry.rights =
        Rights.all[choice(field, Rights.all.map(rights => rights.title), Int(entry.rights))]
      :basis => entry.basis =
        Basis.all[choice(field, Basis.all.map(basis => basis.title), Int(entry.basis))]
    }
  })

  is_entered
}

pub fn show_label(control: Str, title: Str) {
  has_focus = ui.has_focus(control)
  style = Style { bold: true, color: if has_focus { :cyan } else { :usual } }
  ui.label("{if has_focus { "›" } else { " " }} {title}", style: style, width: :fixed(13))
}

fn choice(field: Field, titles: [Str], chosen: Size) -> Size {
  var selected = chosen
  ui.tabs(field.name, titles, edit selected)
  selected
}
