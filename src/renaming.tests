import unicode
import ./casebook { Casebook }
import ./helpers { death, deed, examined, root }
import ./model { Event, Events, Person }

const ann_to_nan = Rename { from: "Ann Hale", to: "Nan" }

fn as_giver(giver: Str) -> Text { ann_to_nan.in_row(0, deed(giver, "Eve")).giver }

fn as_receivers(receivers: Str) -> Text { ann_to_nan.in_row(0, deed("Eve", receivers)).receivers }

test as_giver {
  "Ann Hale"                      => "Nan"
  " ANN \u{a0}hale ,"             => " Nan ,"
  "Bob;Ann Hale  (SPOUSE) ,, Cy"  => "Bob;Nan  (SPOUSE) ,, Cy"
  "Zoë (spouse), Ann Hale"        => "Zoë (spouse), Nan"
  "Ann Hale(spouse), Bob"         => "Nan(spouse), Bob"
  "Ann Hale (spouse)"             => "Ann Hale (spouse)"
  "Ann,  Joann  Hale, Ann Hale 2" => "Ann,  Joann  Hale, Ann Hale 2"
}

test as_receivers {
  "ann hale"                       => "Nan"
  ";Bob  1/4 ; Ann  Hale\t2/4, Cy" => ";Bob  1/4 ; Nan\t2/4, Cy"
  "Ann Hale Jr. 1/3, Ann Hale"     => "Ann Hale Jr. 1/3, Nan"
  "Ann Hale (spouse), Bob"         => "Ann Hale (spouse), Bob"
}

test "a row may have the name on both sides, and its other fields stay" {
  name = "Ann Hale"
  row = Entry { ..deed(name, "Bob, {name}"), reference: name, parcels: name, note: name }
  expect ann_to_nan.in_row(0, row) == Entry { ..row, giver: "Nan", receivers: "Bob, Nan" }
}

test "what's left in a death's hidden receivers stays" {
  row = Entry { ..death("Ann Hale"), receivers: "Ann Hale" }
  expect ann_to_nan.in_row(0, row) == Entry { ..row, giver: "Nan" }
}

test "a row counts once if it has the whole name as a giver or a receiver" {
  title = examined([
    root("Ann Hale 1/2, Joann, Farmers Bank and Trust"),
    deed("ann  hale", "Bob, ANN HALE"),
    deed("Bob, Ann Hale (spouse)", "Cy"),
    Entry { ..death("Cy"), receivers: "Ann Hale, Zed" },
  ])
  (name, count) = each(
    (" ann \u{a0}HALE ", 3),
    ("Cy", 2),
    ("The State", 1),
    ("Ann", 0),
    ("Zed", 0),
    ("North", 0),
    ("", 0),
  )
  expect row_count(name, title) == count
  if count == 0 {
    expect Rename.of(name, "Nan", title) fails Refusal { field: :old_name, .. }
  } else {
    expect Rename.of(name, "Nan", title).to == "Nan"
  }
}

test "both names are read as a row's are" {
  rename = Rename.of("ann  hale", " Nan  Boyd, ", examined([root("Ann Hale")]))
  expect rename == Rename { from: "Ann Hale", to: "Nan Boyd" }
}

test "a new name is refused wherever a lone giver would be" {
  new_name = each("", " ", "Bob, Cy", "Bob; Cy", "Bob and Cy", "Bob 1/2", "Jr.", "7", "Bob\x1b[2J")
  expect Rename.of("Ann", new_name, examined([root("Ann")])) fails Refusal { field: :new_name, .. }
}

test "a new name may have the word and if a saved row has that name" {
  title = examined([root("Ann, farmers bank and trust")])
  name = each("Ann", "farmers bank and trust")
  expect Rename.of(name, "Farmers Bank and Trust", title).to == "Farmers Bank and Trust"
}

fn renamed(entries: [Entry], name: Str, new_name: Str) -> Casebook {
  casebook = Casebook.of(entries) catch e { panic("{e.problem.message}") }
  casebook.renamed(Rename.of(name, new_name, casebook.title))
}

test "a rename is refused if one row would name the person twice" {
  both = each(deed("Cy", "Ann 1/3, bob"), deed("Ann, bob", "Cy"), deed("Ann (spouse), bob", "Cy"))
  expect renamed([root("Ann"), both], "Ann", "Bob") fails Refusal { field: :new_name, message }
    and message == "#2 Deed, 1900, Book 1 can't take it: bob is named twice."
}

test "a deed between two people who become one passes nothing away" {
  after = renamed([root("Ann"), deed("Ann", "Bob")], "Ann", "Bob")
  expect after.entries == [root("Bob"), deed("Bob", "Bob")] and after.findings.is_empty()
  expect after.title.chains[0].ledger.share_of(:person("Bob")) == helpers.of("1")
}

test "a new name with the mark of a spouse is refused, even if a saved row has it" {
  name = each("Tom (spouse)", "Tom(SPOUSE)", "Tom (Spouse) Hale", "(spouse)")
  rows = [root("Ann, Bob, {name}"), deed(each("Ann", "Ann, Bob", "Ann (spouse), Bob"), "Cy")]
  expect renamed(rows, "Ann", name) fails Refusal { field: :new_name, message }
    and message == "The mark (spouse) is only for signers."
  expect renamed(rows, name, "Tom").entries[0] == root("Ann, Bob, Tom")
}

test "a row never takes a new name that would be read as someone else's" {
  rename = Rename { from: "Ann", to: "Tom (spouse)" }
  expect rename.in_row(1, deed("Ann, Bob", "Cy")) fails Refusal { message, .. }
    and message
      == "#2 Deed, 1900, Book 1 can't take it: \"{rename.to}\" wouldn't be read as one name."
}

test "a rename is refused if it would make one row a repeat of another" {
  (first, second) = each(
    (deed("Ann", "Cy"), Entry { ..deed("bob", "Cy"), note: "Again" }),
    (deed("Cy", "Bob"), deed("Cy", "Ann")),
    (deed("Ann (spouse), Cy", "Di"), deed("Cy, Bob", "Di")),
  )
  rows = [root("Ann"), first, death("Di"), second]
  expect renamed(rows, "Ann", "Bob") fails Refusal { field: :new_name, message }
    and message.starts_with("#4 would be a repeat of #2,")

  other = Entry { ..second, reference: "Book 2" }
  expect renamed([root("Ann"), first, other], "Ann", "Bob").entries[0] == root("Bob")
}

test "rows that were repeats already don't stop a rename" {
  rows = [root("Ann, Bob 1/3"), deed("Ann", "Cy"), deed("ann", "Cy"), death("Di"), death("Di")]
  expect renamed(rows, "Ann", "Cy Hale").entries[1..3] == List.filled(2, deed("Cy Hale", "Cy"))
}

// The model's people, in the order of Person. Each name is part of another.
type Names = [Text; 4]
const names: Names = ["Ann", "Ann Hale", "Joann", "Hale"]

// Its other fields have names in them too, and dates that leave the order of the rows open.
fn written(row: Size, event: Event, people: Names) -> Entry {
  var typed = model.typed(event)
  for person in Person.all {
    typed.giver = typed.giver.replace(person.name, "<{Int(person)}>")
    typed.receivers = typed.receivers.replace(person.name, "<{Int(person)}>")
  }

  for at, name in people {
    typed.giver = typed.giver.replace("<{at}>", name)
    typed.receivers =
      typed.receivers.replace("<{at}>", if event.kind is :death { names[at] } else { name })
  }

  date = if row % 2 == 0 { "1900" } else { "1900-03-{(row + 1).zero_pad(2)}" }
  Entry { ..typed, date, reference: "Ann {row}", note: names.join(", ") }
}

test "a rename gives the rows that would have been typed with the new name, or is refused" (
  events: Events,
  person: Person,
  namesake: Person?,
) {
  history = model.with_roots(events)
  new_name = if namesake is some(other) { unicode.upper(names[Int(other)]) } else { "Nan Boyd" }
  var people = names, rows = List<Entry>(), expected = List<Entry>()
  people[Int(person)] = new_name
  for row, event in history {
    rows.push(written(row, event, names))
    expected.push(written(row, event, people))
  }

  sides = history.flat_map(event => model.sides(event))
  name = unicode.lower(names[Int(person)])
  if not sides.any(side => side.has(person)) {
    expect renamed(rows, name, new_name) fails Refusal { field: :old_name, .. }
  } else if namesake is some(other)
      and other != person
      and sides.any(side => side.has(person) and side.has(other)) {
    expect renamed(rows, name, new_name) fails Refusal { field: :new_name, .. }
  } else {
    after = renamed(rows, name, new_name)
    expect after.entries == expected and after.findings == Casebook.of(expected).findings
  }
}
