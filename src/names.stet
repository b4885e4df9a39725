// Everything that's refused in a person's name. There are two kinds:
// - What reading a row refuses also stops a file from opening. That's in `check_readable`,
//   `read_one` and `read_signer`.
// - A *slip* is refused only by the form and a rename, since a saved file may already have it.
//   That's in `check_unmarked` and `check_no_slip`.
//
// slips.stet has the order in which the form and a rename make these checks.
import unicode
import ./givers { Giver, spouse_mark }
import ./title { Title }
import ./typing { Mistake, items }

const initial_suffixes: List<Text> = ["md", "llc", "llp", "pllc", "lp", "pc", "na"]

// After a comma, one of these would be read as another person, and be given a share.
const name_suffixes: List<Text> = initial_suffixes + [
  "jr", "sr", "ii", "iii", "iv", "esq", "inc", "incorporated", "co", "company", "corp",
  "corporation", "ltd", "limited", "trustee", "trustees", "executor", "executrix", "administrator",
  "administratrix", "guardian", "deceased", "et al", "et ux", "et vir", "his wife", "her husband",
  "husband and wife", "a widow", "a widower",
]

fn stray_comma_before(text: Str) -> Mistake {
  Mistake { message: "Leave out the comma before {text}" }
}

// Refuses what would otherwise quietly become somebody's name, such as "Ann 50%" or "Ann ½".
pub fn check_readable(name: Str) {
  if name_suffixes.has(name.lower_ascii().replace(".", "")) { fail stray_comma_before(name) }

  if name.bytes.all(byte => byte.is_digit()) {
    fail Mistake { message: "{name} isn't a name. Write a portion with no comma in it." }
  }

  if has_portion(name) {
    fail Mistake { message: "In \"{name}\", a portion goes after a receiver, as in Ann 1/3." }
  }
}

const other_slashes: List<Text> = ["\\", "\u{2044}", "\u{2215}"]

// Whether any of it looks like a fraction, a percentage or a decimal.
fn has_portion(name: Str) -> Bool {
  var plain = unicode.nfkc(name)
  for slash in other_slashes { plain = plain.replace(slash, "/") }

  closed_up = plain.replace(" /", "/").replace("/ ", "/").replace(" %", "%")
  closed_up.words().any(word => {
    word.bytes.any(byte => byte.is_digit()) and word.chars.any(char => char is '/' | '%' | '.')
  })
}

// Reads a field that takes just one person.
pub fn read_one(text: Str) -> Text {
  [name] = items(text) else fail Mistake { message: "Name one person, with no comma." }
  check_readable(name)
  name
}

// Takes any mark off one of several signers.
pub fn read_signer(item: Str) -> Giver {
  if not item.lower_ascii().ends_with(spouse_mark) { return Giver { name: item } }

  name = item[..item.size - spouse_mark.size].trim()
  if name.is_empty() { fail stray_comma_before(item) }
  Giver { name, is_spouse: true }
}

pub fn has_mark(text: Str) -> Bool { unicode.name_key(text).contains(spouse_mark) }

// Among signers the mark is no part of a name, so someone who received with it couldn't join in a
// deed.
pub fn check_unmarked(text: Str) {
  if has_mark(text) {
    fail Mistake { message: "The mark {spouse_mark} is only for signers." }
  }
}

// `advice` says what to write if two people were meant, which depends on the field.
pub fn check_no_slip(name: Str, saved: Title, advice: Str) {
  if is_spaced_ending(name) { fail stray_comma_before(name) }

  if may_be_two_people(name, saved) {
    fail Mistake {
      message: "\"{name}\" may be two people. {advice}, and write & in a firm's name.",
    }
  }
}

// Reading a row refuses "N.A.", and this finds "N. A.". Only initials are closed up, since words
// that spell an ending may be somebody's name.
fn is_spaced_ending(name: Str) -> Bool {
  spaced = name.lower_ascii().replace(".", " ")
  letters = spaced.replace(" ", "")
  are_initials = initial_suffixes.has(letters) or spaced.words().all(word => word.size == 1)
  are_initials and name_suffixes.has(letters)
}

// "Bob and Cy" could be two people or one firm, so the examiner has to say which.
fn may_be_two_people(name: Str, saved: Title) -> Bool {
  key = unicode.name_key(name)
  words = unicode.split_where(key, char => not unicode.is_letter(char))
  words.has("and") and not saved.people().any(known => unicode.name_key(known) == key)
}
