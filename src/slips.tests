// What the form and a rename refuse, on generated names and rows.
import unicode
import ./casebook { Casebook }
import ./document { Basis, Kind, Rights }
import ./entry { Field }
import ./helpers { death, deed, root, will }
import ./model { Events }
import ./renaming { Refusal, Rename }

fn refused_field(casebook: Casebook, typed: Entry, replacing: Size?) -> Field? {
  _ = casebook.with_entry(typed, replacing) catch problem { return problem.field }
  none
}

// Words that a name may be made of. The first three are the word "and".
table Word  | text: Str {
  lower     | "and"
  upper     | "AND"
  and_or    | "And/or"
  ann       | "Ann"
  ampersand | "&"
  at_start  | "Anderson"
  inside    | "Sandy"
  at_end    | "Roland"
  accented  | "Andé"
}

type Name = List<Word> where 1 <= it.size <= 4

// Each place where a row can name a person.
fn naming(name: Str) -> List<(Entry, Field)> {
  [
    (deed(name, "Bob"), :giver),
    (deed("Cy, {name}, Di", "Bob"), :giver),
    (deed("{name} (spouse), Cy", "Bob"), :giver),
    (death(name), :giver),
    (Entry { ..root("Bob"), giver: name }, :giver),
    (root(name), :receivers),
    (will("Bob", "Cy; {name} 1/3, Di"), :receivers),
  ]
}

test "a name is refused just if it has the word and, and no saved row has it" (words: Name) {
  name = words.map(word => word.text).join(" ")
  has_and = words.any(word => word is :lower | :upper | :and_or)
  replacing: Size? = each(none, some(0))
  for (typed, field) in naming(name) {
    expect refused_field(Casebook.of([root("Zed")]), typed, replacing)
      == if has_and { some(field) } else { none }

    // A file may have the name in any place, in any case and with extra spaces.
    for (saved, _) in naming(unicode.upper(name).replace(" ", "  ")) {
      casebook = Casebook.of([Entry { ..saved, reference: "Book 2" }])
      expect refused_field(casebook, typed, replacing) is none
    }
  }
}

test "and is allowed wherever it isn't in a person's name" {
  (words, casebook) = ("North and South", Casebook.of([]))
  typed = each(
    Entry { ..root("Ann"), reference: words, parcels: words, note: words },
    Entry { ..death("Ann"), receivers: words },
  )
  expect refused_field(casebook, typed, none) is none
}

// The usual endings that may be written as initials, as they're refused with no spaces.
table Ending | letters: Str {
  bank       | "NA"
  doctor     | "MD"
  company    | "LLC"
  firm       | "LLP"
  practice   | "pllc"
  partners   | "LP"
  office     | "Pc"
  junior     | "JR"
  third      | "III"
}

// What may follow an initial.
table Gap   | text: Str {
  dot       | "."
  space     | " "
  both      | ". "
  loose     | " .  "
  no_break  | ".\u{a0}"
  closed_up | ""
}

fn spelled(ending: Ending, gaps: [Gap]) -> Text {
  var text = ""
  for at, letter in ending.letters.char_list() {
    // Jr. and III aren't initials unless every letter stands alone.
    gap = if gaps[at] is :closed_up and ending is :junior | :third { Gap.dot } else { gaps[at] }
    text.add("{letter}{gap.text}")
  }

  text
}

test "a usual ending is refused however its initials are spaced, and a name with it isn't" (
  gaps: [Gap; 4],
) {
  casebook = Casebook.of([root("Zed")])
  for ending in Ending.all {
    initials = spelled(ending, gaps)
    for (typed, field) in naming(initials) {
      expect casebook.with_entry(typed, none) fails Problem { field: wrong, message }
        and wrong == field
        and message.starts_with("Leave out the comma")
    }

    expect Rename.of("Zed", initials, casebook.title) fails Refusal { field: :new_name, .. }
    for name in ["Hale {initials}", "{initials} Hale"] {
      for (typed, _) in naming(name) { expect refused_field(casebook, typed, none) is none }
      expect Rename.of("Zed", name, casebook.title).from == "Zed"
    }
  }
}

test "a file may have a spaced ending, which the form still refuses and a rename can replace" {
  for (typed, field) in naming("N. A.") {
    casebook = Casebook.of([typed])
    expect refused_field(casebook, typed, 0) == field
    mended = casebook.renamed(Rename.of("N. A.", "Nan", casebook.title))
    expect refused_field(mended, mended.entries[0], 0) is none
  }
}

test "a name isn't refused because its letters would spell an ending" {
  for (typed, _) in naming(each("E. Tal", "C. Orp", "Guard Ian", "A. N.", "N. A. B.")) {
    expect refused_field(Casebook.of([]), typed, none) is none
  }
}

// What might be typed in and around a receiver's name. The first three are the mark of a spouse.
table Piece | text: Str {
  mark      | "(spouse)"
  capital   | "(Spouse)"
  shouted   | "(SPOUSE)"
  tom       | "Tom"
  word      | "Spouse"
  wife      | "(wife)"
  space     | " "
  comma     | ", "
  portion   | " 1/3"
}

type Pieces = List<Piece> where 1 <= it.size <= 5

fn joined(pieces: [Piece]) -> Text { pieces.map(piece => piece.text).join("") }

test "whoever the form or a rename makes a receiver can sign a joint deed by that name" (
  pieces: Pieces,
) {
  (start, text) = (Casebook.of([root("Bob"), deed("Bob", "Ann, Cy")]), joined(pieces))
  is_renamed = each(false, true)
  changed = (if is_renamed {
    start.renamed(Rename.of("Cy", text, start.title))
  } else {
    start.with_entry(deed("Bob", "Ann, {text}"), 1).casebook
  }) catch _ {
    return
  }

  owners = changed.title.documents[1].people()[1..]
  sold = changed.with_entry(deed(owners.join(", "), "Eve"), none).casebook
  expect sold.title.chains[0].ledger.share_of(:person("Eve")) == helpers.of("1")
}

test "receivers are refused for the mark just if they have it, even if a saved row does" (
  pieces: Pieces,
) {
  has_mark = pieces.any(piece => piece is :mark | :capital | :shouted)
  typed = Entry { ..deed("Bob", joined(pieces)), kind: each(Kind.all) }
  saved = Casebook.of([Entry { ..typed, reference: "Book 2" }]) catch _ {
    Casebook.of([root("Bob")])
  }

  var refusal: Problem? = none
  _ = saved.with_entry(typed, each(none, some(0))) catch problem { refusal = problem }

  // A death's receivers are hidden, and name nobody.
  expect (refusal is some(Problem { field: :receivers, message }) and message.contains("signers"))
    == (has_mark and typed.kind is not :death)
}

// The same row as it might be typed again. What's in the fields that the form hides doesn't count.
fn retyped(row: Entry) -> Entry {
  again = Entry {
    ..row,
    date: loosely(row.date),
    reference: loosely(row.reference),
    giver: loosely(row.giver.split_text(", ").list().reversed().join(", ")),
    receivers: loosely(row.receivers),
    parcels: loosely(row.parcels),
    share: loosely(row.share),
    note: "Again",
  }

  match row.kind {
    :death => Entry { ..again, receivers: "Zed", parcels: "", rights: :both, share: "" }
    :root => Entry { ..again, basis: :own_share }
    :deed | :inheritance => again
  }
}

fn loosely(text: Str) -> Text { " {unicode.upper(text).replace(" ", "  ")} " }

// Rows that differ from it in just one field that the form shows.
fn near_misses(row: Entry) -> List<Entry> {
  var rows: List<Entry> = [
    Entry { ..row, date: "{row.date}-03" },
    Entry { ..row, reference: "Book 2" },
    Entry { ..row, giver: "Zed" },
  ]

  // Several signers can only be on a deed.
  if not row.giver.has(',') {
    rows.push(Entry { ..row, kind: if row.kind is :deed { :inheritance } else { :deed } })
  }

  if row.kind is :deed { rows.push(Entry { ..row, giver: "{row.giver}, Zed" }) }
  if row.kind is :death { return rows }

  rows += [
    Entry { ..row, receivers: "Zed" },
    Entry { ..row, receivers: row.receivers.replace("1/3", "2/3") },
    Entry { ..row, parcels: "East" },
    Entry { ..row, share: "1/7" },
  ]
  rows += Rights.all.map(rights => Entry { ..row, rights })
  if row.kind is not :root { rows += Basis.all.map(basis => Entry { ..row, basis }) }
  rows.filter(other => other != row)
}

test "a row is refused just if it repeats another, whose number is given" (events: Events) {
  var entries = List<Entry>()
  for at, event in model.with_roots(events.first_items(4)) {
    entries.push(Entry { ..model.typed(event), date: "{1900 + at}" })
  }

  casebook = Casebook.of(entries)
  for row, saved in entries {
    other: Size = (row + 1) % entries.size
    for replacing in [none, some(other)] {
      expect casebook.with_entry(retyped(saved), replacing) fails Problem { message, .. }
        and message.contains("#{row + 1},")
    }

    expect refused_field(casebook, retyped(saved), row) is none
    for typed in near_misses(saved) { expect refused_field(casebook, typed, none) is none }
  }
}
