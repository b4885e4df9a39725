// A row or a rename that's being typed, and what the row would do.
import unicode
import ./casebook { Casebook }
import ./document { Kind }
import ./entry { Entry, Field }
import ./line { Line }
import ./names
import ./report
import ./title { Title }

// `replacing` is the row that's being edited, or none for a new one. `preview` is for `previewed`,
// and starts with a warning about any rows that it would have `passed`.
pub data Form {
  entry: Entry,
  replacing: Size?,
  previewed: Entry? = none,
  preview: List<Line> = [],
  passed: List<Size> = [],
  error: Text = "",
}

pub data RenameForm { name: Text, new_name: Text = "", error: Text = "" }

// The share starts out blank, so that nobody gives everything away by passing over it.
pub fn Form.blank(kind: Kind) -> Form { Form { entry: Entry { kind, share: "" }, replacing: none } }

table applies(field: Field, kind: Kind) -> Bool {
  :receivers or :parcels or :rights or :share or :basis | :death => false
  :basis | :root => false
  _      | _     => true
}

pub fn Form.fields(self) -> List<Field> { Field.all.filter(field => applies(field, @entry.kind)) }

// Examines the title again only if something was typed.
pub fn Form.update_preview(edit self, casebook: Casebook) {
  if @previewed == some(@entry) { return }
  (@previewed, @passed, @error) = (@entry, [], "")
  entered = casebook.with_entry(@entry, @replacing) catch problem {
    @preview = [Line { text: "{problem.field.title}: {problem.message}", tone: :aside }]
    return
  }

  @passed = entered.passed
  @preview = report.of_passing(entered) + report.of_change(casebook, entered.casebook, entered.row)
}

// Splits a list into the names that are finished, and the start of the one that's being typed.
fn cut_last_name(typed: Str) -> (Str, Str) {
  start = if typed.replace(";", ",").find_last(',') is some(comma) { comma + 1 } else { 0 }
  name = typed[start..].trim_start()
  (typed[..typed.size - name.size], name)
}

// The known names that could finish what's in a field, the most recent first.
pub fn Form.suggestions(self, field: Field, title: Title) -> List<Text> {
  (typed, known) = match field {
    :giver => (@entry.giver, title.people())
    :receivers => (@entry.receivers, unmarked_people(title))
    :parcels => (@entry.parcels, copy title.parcels)
    else => return []
  }

  finishing(cut_last_name(typed).1, known)
}

// An older file may have names with the mark of a spouse, which can't be a receiver or a new name.
pub fn unmarked_people(title: Title) -> List<Text> {
  title.people().filter(name => not names.has_mark(name))
}

// Those of the `known` names that start as `typed` does, the last first.
pub fn finishing(typed: Str, known: [Text]) -> List<Text> {
  start = unicode.name_key(typed)
  if start.is_empty() { return [] }
  known.reversed()
    .filter(name => unicode.name_key(name).starts_with(start) and unicode.name_key(name) != start)
}

pub fn Form.complete(edit self, field: Field, name: Str) {
  match field {
    :giver => @entry.giver = cut_last_name(@entry.giver).0 + name
    :receivers => @entry.receivers = cut_last_name(@entry.receivers).0 + name
    :parcels => @entry.parcels = cut_last_name(@entry.parcels).0 + name
    else => panic("only a field of names has suggestions")
  }
}
