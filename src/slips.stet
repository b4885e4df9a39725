// Likely slips, which only the form refuses. They can't be checked as a row is read, since a file
// that has them still has to open.
import unicode
import ./document { Document, Kind }
import ./entry { Field, Problem, initial_suffixes, name_suffixes }
import ./givers { spouse_mark }
import ./repeats
import ./title { Title }
import ./wording { row_number }

// Fails if `typed` shouldn't join the rows that are `saved`. `replacing` is any row being edited.
pub fn check(typed: Document, replacing: Size?, saved: Title) {
  check_not_repeated(typed, replacing, saved)
  for name in typed.givers.names() { check_name(name, :giver, typed.kind, saved) }
  grant = typed.grant else return
  for name in grant.receivers.names() { check_name(name, :receivers, typed.kind, saved) }
}

fn check_name(name: Str, field: Field, kind: Kind, saved: Title) {
  check_not_ending(name, field)
  check_no_new_and(name, field, kind, saved)
}

// Reading a row refuses "N.A.", and this refuses "N. A.". Only initials are closed up, since words
// that spell an ending may be somebody's name.
pub fn check_not_ending(name: Str, field: Field) {
  spaced = name.lower_ascii().replace(".", " ")
  letters = spaced.replace(" ", "")
  are_initials = initial_suffixes.has(letters) or spaced.words().all(word => word.size == 1)
  if are_initials and name_suffixes.has(letters) {
    fail Problem { field, message: "Leave out the comma before {name}" }
  }
}

// Among signers it's no part of a name, so someone who received with it couldn't join in a deed.
pub fn has_mark(text: Str) -> Bool { unicode.name_key(text).contains(spouse_mark) }

pub fn check_unmarked(text: Str, field: Field) {
  if has_mark(text) {
    fail Problem { field, message: "The mark {spouse_mark} is only for signers." }
  }
}

// "Bob and Cy" could be two people or one firm, so the examiner has to say which.
pub fn may_be_two_people(name: Str, saved: Title) -> Bool {
  key = unicode.name_key(name)
  words = unicode.split_where(key, char => not unicode.is_letter(char))
  words.has("and") and not saved.people().any(known => unicode.name_key(known) == key)
}

fn check_no_new_and(name: Str, field: Field, kind: Kind, saved: Title) {
  if may_be_two_people(name, saved) {
    people = if field is :giver and kind is :deed { "signers" } else { "receivers" }
    fail Problem {
      field,
      message: "\"{name}\" may be two people. "
        + "Put commas between {people}, and write & in a firm's name.",
    }
  }
}

fn check_not_repeated(typed: Document, replacing: Size?, saved: Title) {
  row = repeats.find(typed, replacing, saved.documents) else return
  fail Problem {
    field: :reference,
    message: "This is a repeat of {row_number(row)}, in every field but the note.",
  }
}
