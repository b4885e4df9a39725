// The examiner's rows in order of date, with their examination. A change makes a new Casebook.
import ./document { Document }
import ./entry { Entry, Problem }
import ./findings { Finding }
import ./title { Title }

// `entries[row]` is how `title.documents[row]` was typed.
pub type Casebook {
  pub readonly entries: List<Entry>,
  pub readonly title: Title,
  pub readonly findings: List<Finding>,
}

pub data BadRow { row: Size, problem: Problem }

// Rows of the same date keep their order.
pub fn Casebook.of(entries: [Entry]) -> Casebook {
  var rows = List<(Entry, Document)>()
  for row, typed in entries {
    rows.push((typed, typed.read() catch problem { fail BadRow { row, problem } }))
  }

  rows.sort_by(pair => pair.1.date)
  title = title.examine(rows.map(pair => pair.1))
  Casebook { entries: rows.map(pair => pair.0), findings: findings.of(title), title }
}

// For entries that came from a Casebook, and so can't fail.
pub fn rearranged(entries: [Entry]) -> Casebook {
  Casebook.of(entries) catch _ { panic("each of these rows has been read before") }
}

// Adds a row or replaces one, and says where it ends up. That's after the others of its date,
// unless it had that date already.
pub fn Casebook.with_entry(self, typed: Entry, replacing: Size?) -> (Casebook, Size) {
  date = typed.read().date
  var entries = @entries, dates = @title.documents.map(document => document.date)
  var old_place: Size? = none
  if replacing is some(row) {
    _ = entries.remove(row)
    if dates.remove(row) == date { old_place = row }
  }

  place = old_place else dates.count(other => other <= date)
  entries.insert(place, typed)
  (rearranged(entries), place)
}

pub fn Casebook.without(self, row: Size) -> Casebook {
  var entries = @entries
  _ = entries.remove(row)
  rearranged(entries)
}

// Returns none unless both rows are there and have the same date.
pub fn Casebook.swapped(self, row: Size, other: Int) -> Casebook? {
  if @title.documents.get(other)?.date != some(@title.documents[row].date) { return none }
  var entries = @entries
  entries.swap(row, other)
  rearranged(entries)
}
