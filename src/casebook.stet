// The examiner's rows in order of date, with their examination. A change makes a new Casebook.
import ./document { Date, Document }
import ./entry { Entry, Problem }
import ./findings { Finding }
import ./renaming { Refusal, Rename }
import ./repeats
import ./slips
import ./title { Title }
import ./wording { row_number }

// `entries[row]` is how `title.documents[row]` was typed.
pub type Casebook {
  pub readonly entries: List<Entry>,
  pub readonly title: Title,
  pub readonly findings: List<Finding>,
}
  claim @entries.size == @title.documents.size

  // No document takes effect before one that's certainly older.
  claim is_in_order(@title.documents)
  claim are_dates_of(@entries, @title.documents)

spec fn are_dates_of(entries: [Entry], documents: [Document]) -> Bool {
  entries.size == documents.size
    and every row, typed in entries { typed.is_dated(documents[row].date) }
}

spec fn have_ordered_dates(entries: [Entry]) -> Bool {
  every later in 0..entries.size {
    every row in 0..later { not entries[later].is_older(entries[row]) }
  }
}

spec fn is_in_order(documents: [Document]) -> Bool {
  every later in 0..documents.size {
    every row in 0..later { not documents[later].date.is_before(documents[row].date) }
  }
}

// A row of this date can go at `place` among the `others`, with no later row ahead of it and no
// earlier one behind.
spec fn is_allowed(place: Int, date: Date, others: [Document]) -> Bool {
  0 <= place <= others.size and every at, other in others {
    if at < place { not date.is_before(other.date) } else { not other.date.is_before(date) }
  }
}

// It stays at `start` if its date allows that, and otherwise moves no further than it has to.
spec fn is_nearest(place: Int, start: Int, date: Date, others: [Document]) -> Bool {
  is_allowed(place, date, others) and every other_place in 0..=others.size {
    if is_allowed(other_place, date, others) {
      (place - start).abs() <= (other_place - start).abs()
    }
  }
}

pub data BadRow { row: Size, problem: Problem }

// Rows keep their order wherever their dates allow it.
pub fn Casebook.of(unsorted: [Entry]) -> Casebook {
  // No row is lost or repeated.
  claim if succeeds { is_permutation(result.entries, unsorted) }
  claim if succeeds and have_ordered_dates(unsorted) { result.entries == unsorted }

  var entries = List<Entry>(), documents = List<Document>()
  for row, typed in unsorted {
    invariant are_dates_of(entries, documents)
    invariant if have_ordered_dates(unsorted) { entries == unsorted[..row] }

    document = typed.read() catch problem { fail BadRow { row, problem } }
    place = place_for(document.date, documents)
    entries.insert(place, typed)
    documents.insert(place, document)
  }

  title = title.examine(documents)
  Casebook { entries, findings: findings.of(title), title }
}

// A row goes as late as its date allows.
fn place_for(date: Date, documents: [Document]) -> Size {
  documents.find_where(other => date.is_before(other.date)) else documents.size
}

// Where a row of this date goes among the `others`, if it starts at `start`.
fn nearest_place(start: Size, date: Date, others: [Document]) -> Size {
  proved require start <= others.size, is_in_order(others)
  claim is_nearest(result, start, date, others)

  last_older = others.find_last_where(other => other.date.is_before(date)) else -1
  start.clamp(last_older + 1, place_for(date, others))
}

// For entries that came from a Casebook, and so can't fail.
pub fn rearranged(entries: [Entry]) -> Casebook {
  claim if have_ordered_dates(entries) { result.entries == entries }

  Casebook.of(entries) catch _ { panic("each of these rows has been read before") }
}

// Adds the form's row or replaces one with it, and says where it ends up. A new row starts last.
pub fn Casebook.with_entry(self, typed: Entry, replacing: Size?) -> (Casebook, Size) {
  // The other rows keep their order.
  spec rest = if replacing is some(row) { @entries[..row] + @entries[row + 1..] } else { @entries }
  claim if succeeds {
    result.0.entries == rest[..result.1] + [typed] + rest[result.1..]
  }

  // It takes the nearest place among them that its date allows.
  claim if succeeds {
    typed.read() returns read_as
      and if replacing is some(row) {
        is_nearest(
          result.1,
          row,
          read_as.date,
          @title.documents[..row] + @title.documents[row + 1..],
        )
      } else {
        is_nearest(result.1, @entries.size, read_as.date, @title.documents)
      }
  }

  document = slips.read_row(typed, replacing, @title)
  var entries = @entries, others = copy @title.documents
  if replacing is some(row) {
    _ = entries.remove(row)
    _ = others.remove(row)
  }

  place = nearest_place(replacing else others.size, document.date, others)
  entries.insert(place, typed)
  (rearranged(entries), place)
}

// The rows that the one at `place` passed on its way from `start`, though their dates leave the
// order open.
pub fn Casebook.passed_in_open_order(self, start: Size, place: Size) -> List<Size> {
  date = @title.documents[place].date
  var rows = List<Size>()
  for row in min(start, place)..=max(start, place) {
    if row != place and date.leaves_order_open(@title.documents[row].date) { rows.push(row) }
  }

  rows
}

pub fn Casebook.without(self, row: Size) -> Casebook {
  var entries = @entries
  _ = entries.remove(row)
  rearranged(entries)
}

// Fails if any row can't take the new name, or would then pass the same shares as another.
pub fn Casebook.renamed(self, rename: Rename) -> Casebook {
  // It reaches every row, each row keeps its place, and nobody else's name changes.
  claim if succeeds {
    result.entries.size == @entries.size
      and every row, typed in @entries { rename.is_made(typed, result.entries[row]) }
  }

  var entries = List<Entry>()
  for row, typed in @entries {
    invariant entries.size == row
    invariant every at in 0..row { rename.is_made(@entries[at], entries[at]) }

    entries.push(rename.in_row(row, typed))
  }

  prove are_dates_of(entries, @title.documents)
  prove have_ordered_dates(entries)
  changed = rearranged(entries)
  if repeats.find_new(@title.documents, changed.title.documents) is some((row, other)) {
    fail Refusal {
      field: :new_name,
      message: "{row_number(row)} would be a repeat of {row_number(other)}, "
        + "in every field but the note.",
    }
  }

  changed
}

// Swaps a row with its neighbor, unless there's none or their dates settle their order.
pub fn Casebook.swapped(self, row: Size, other: Int) -> Casebook? {
  require (row - other).abs() == 1

  (date, other_date) = (@title.documents[row].date, try @title.documents.get(other)?.date)
  if not date.leaves_order_open(other_date) { return none }
  var entries = @entries
  entries.swap(row, other)
  rearranged(entries)
}
