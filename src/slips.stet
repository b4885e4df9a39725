// Likely slips, which only the form refuses. They can't be checked as a row is read, since a file
// that has them still has to open.
import unicode
import ./document { Document }
import ./entry { Field, Problem }
import ./title { Title }

// Fails if `typed` shouldn't join the rows that are `saved`.
pub fn check(typed: Document, saved: Title) {
  check_no_new_and(typed.giver, :giver, saved)
  grant = typed.grant else return
  for name in grant.receivers.names() { check_no_new_and(name, :receivers, saved) }
}

// "Bob and Cy" could be two people or one firm, so the examiner has to say which.
fn check_no_new_and(name: Str, field: Field, saved: Title) {
  key = unicode.name_key(name)
  words = unicode.split_where(key, char => not unicode.is_letter(char))
  if words.has("and") and not saved.people().any(known => unicode.name_key(known) == key) {
    fail Problem {
      field,
      message: "\"{name}\" may be two people. "
        + "Put commas between receivers, and write & in a firm's name.",
    }
  }
}
