// What the form and a rename refuse, in the order that they check it. A file only has to pass
// `Entry.read`. The rest are likely slips, and a file that has them still opens.
import ./document { Document }
import ./entry { Entry, Problem, in_field }
import ./names
import ./repeats
import ./title { Title }
import ./wording { row_number }

// Reads the form's row, unless it shouldn't join the rows that are `saved`. `replacing` is any row
// that's being edited.
pub fn read_row(typed: Entry, replacing: Size?, saved: Title) -> Document {
  claim if succeeds { typed.read() returns read_as and result == read_as }
  claim if succeeds { typed.is_dated(result.date) }

  // This comes first, since reading would find some other fault in "Tom 1/3 (spouse)".
  if typed.kind is not :death {
    in_field(:receivers, () => names.check_unmarked(typed.receivers))
  }

  document = typed.read()
  if repeats.find(document, replacing, saved.documents) is some(row) {
    fail Problem {
      field: :reference,
      message: "This is a repeat of {row_number(row)}, in every field but the note.",
    }
  }

  // Commas can only part the givers of a deed, so any other row gets the advice about receivers.
  people = if document.kind is :deed { "signers" } else { "receivers" }
  for name in document.givers.names() {
    in_field(:giver, () => names.check_no_slip(name, saved, "Put commas between {people}"))
  }

  for name in document.grant?.receivers.names() else [] {
    in_field(:receivers, () => names.check_no_slip(name, saved, "Put commas between receivers"))
  }

  document
}

// Reads a rename's New name. It may become a receiver's, so it can't have the mark of a spouse.
pub fn read_new_name(typed: Str, saved: Title) -> Text {
  names.check_unmarked(typed)
  name = names.read_one(typed)
  names.check_no_slip(name, saved, "Name one")
  name
}
