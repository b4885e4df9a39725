// A row that's being typed, and what it would do.
import ./casebook { Casebook }
import ./document { Kind }
import ./entry { Entry, Field }
import ./report { Line }

// `replacing` is the row that's being edited, or none for a new one. `preview` is for `previewed`.
pub data Form {
  entry: Entry,
  replacing: Size?,
  previewed: Entry? = none,
  preview: List<Line> = [],
  error: Text = "",
}

// The share starts out blank, so that nobody gives everything away by passing over it.
pub fn Form.blank(kind: Kind) -> Form { Form { entry: Entry { kind, share: "" }, replacing: none } }

table applies(field: Field, kind: Kind) -> Bool {
  :receivers or :parcels or :rights or :share or :basis | :death => false
  :basis | :root => false
  _      | _     => true
}

pub fn Form.fields(self) -> List<Field> { Field.all.filter(field => applies(field, @entry.kind)) }

// Examines the title again only if something was typed.
pub fn Form.update_preview(edit self, casebook: Casebook) {
  if @previewed == some(@entry) { return }
  (@previewed, @error) = (@entry, "")
  (changed, row) = casebook.with_entry(@entry, @replacing) catch problem {
    @preview = [Line { text: "{problem.field.title}: {problem.message}", tone: :aside }]
    return
  }

  @preview = report.of_change(casebook, changed, row)
}
