import ./document { Date }
import ./helpers { death, deed, root }

test "a death that's dated only by its year can go on either side of a deed in that year" {
  sale = Entry { ..deed("Ann", "Bob"), date: "1938-03-02" }
  casebook = Casebook.of([root("Ann"), sale, Entry { ..death("Ann"), date: "1938" }])
  expect casebook.findings.is_empty()

  died_first = casebook.swapped(2, 1) else panic("their order is open")
  expect died_first.entries[2] == sale and died_first.findings.size == 2
  expect died_first.swapped(1, 0) is none and died_first.swapped(2, 3) is none
}

test "filling in the day of the first of two sales leaves it first" {
  (first, second) = (deed("Ann", "Bob"), deed("Ann", "Cy"))
  exact = Entry { ..first, date: "1900-03-02" }
  Entered { casebook: changed, row, .. } =
    Casebook.of([root("Ann"), first, second]).with_entry(exact, 1)
  expect changed.entries == [root("Ann"), exact, second] and row == 1
  expect changed.title.chains[0].ledger.holds(:person("Bob"))
}

type Small = Int where 0 <= it <= 2

fn dated(numbers: (Small, Small, Small), reference: Str) -> Entry {
  (year, month, day) = numbers
  date = Date { year: 1900 + year, month, day: if month == 0 { 0 } else { day } }
  Entry { ..root("Ann"), date: "{date}", reference }
}

test "rows stay in order of date, and end up where they're said to" (
  changes: List<((Small, Small, Small), u8?)>,
) {
  var casebook = Casebook.of([])
  for at, (numbers, choice) in changes.first_items(20) {
    count = casebook.entries.size
    replacing: Size? = if choice is some(n) and count > 0 { Int(n) % count } else { none }
    typed = dated(numbers, "Book {at}")
    Entered { casebook: changed, row, .. } = casebook.with_entry(typed, replacing)
    expect changed.entries[row] == typed

    var others = copy changed.entries, before = copy casebook.entries
    _ = others.remove(row)
    if replacing is some(old_row) { _ = before.remove(old_row) }
    expect others == before

    documents = changed.title.documents
    for i, document in documents {
      expect document == changed.entries[i].read()
      expect not documents[i..].any(later => later.date.is_before(document.date))
    }

    casebook = changed
  }
}

// Order decides who wins a share that's sold twice, so only a date may change it.
test "an edited row ends up in the nearest place that its new date allows" (
  dates: List<(Small, Small, Small)>,
  numbers: (Small, Small, Small),
) {
  var entries = List<Entry>()
  for at, one in dates.first_items(8) { entries.push(dated(one, "Book {at}")) }

  casebook = Casebook.of(entries)
  typed = dated(numbers, "Edited")
  for row in 0..entries.size {
    Entered { casebook: changed, row: place, .. } = casebook.with_entry(typed, row)
    for other_place in 0..entries.size {
      var rows = copy casebook.entries
      _ = rows.remove(row)
      rows.insert(other_place, typed)
      if other_place == place {
        expect changed.entries == rows and are_in_order(rows)
      } else if are_in_order(rows) {
        expect (other_place - row).abs() > (place - row).abs()
      }
    }
  }
}

fn are_in_order(rows: [Entry]) -> Bool {
  dates = rows.map(row => Date.parse(row.date) else panic("{row.date} isn't a date"))
  for at, date in dates {
    if dates[at..].any(later => later.is_before(date)) { return false }
  }

  true
}
