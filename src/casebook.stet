// The examiner's rows in order of date, with their examination. A change makes a new Casebook.
import ./document { Document }
import ./entry { Entry, Problem }
import ./findings { Finding }
import ./order { are_dates_of, have_ordered_dates, is_in_order, is_nearest }
import ./renaming { Refusal, Rename }
import ./repeats
import ./slips
import ./title { Title }
import ./wording { row_number }

// `entries[row]` is how `title.documents[row]` was typed.
pub type Casebook {
  pub readonly entries: List<Entry>,
  pub readonly title: Title,
  pub readonly findings: List<Finding>,
}
  claim @entries.size == @title.documents.size

  // No document takes effect before one that's certainly older.
  claim is_in_order(@title.documents)
  claim are_dates_of(@entries, @title.documents)

pub data BadRow { row: Size, problem: Problem }

// Reads and sorts a file's rows. They keep their order wherever their dates allow it.
pub fn Casebook.of(unsorted: [Entry]) -> Casebook {
  // No row is lost or repeated.
  claim if succeeds { is_permutation(result.entries, unsorted) }
  claim if succeeds and have_ordered_dates(unsorted) { result.entries == unsorted }

  var entries = List<Entry>(), documents = List<Document>()
  for row, typed in unsorted {
    invariant are_dates_of(entries, documents)
    invariant is_permutation(entries, unsorted[..row])
    invariant if have_ordered_dates(unsorted) { entries == unsorted[..row] }

    document = typed.read() catch problem { fail BadRow { row, problem } }
    place = order.latest_place(document.date, documents)
    entries.insert(place, typed)
    documents.insert(place, document)
  }

  examined(entries, documents)
}

// For rows that have been read before and are already in order, as a Casebook's are.
pub fn Casebook.of_ordered(take entries: List<Entry>) -> Casebook {
  proved require have_ordered_dates(entries)
  claim result.entries == old entries

  documents = entries.map(typed => typed.read() catch _ { panic("this row has been read before") })
  examined(entries, documents)
}

fn examined(take entries: List<Entry>, take documents: List<Document>) -> Casebook {
  proved require are_dates_of(entries, documents), is_in_order(documents)
  claim result.entries == old entries

  title = title.examine(documents)
  Casebook { entries, findings: findings.of(title), title }
}

// The form's row is at `row` in `casebook`. To get there it `passed` those rows, though their dates
// leave the order open.
pub data Entered { casebook: Casebook, row: Size, passed: List<Size> }

// Adds the form's row, or replaces one with it.
pub fn Casebook.with_entry(self, typed: Entry, replacing: Size?) -> Entered {
  // The other rows keep their order.
  spec rest = if replacing is some(row) { @entries[..row] + @entries[row + 1..] } else { @entries }
  claim if succeeds {
    result.casebook.entries == rest[..result.row] + [typed] + rest[result.row..]
  }

  // It takes the nearest place among them that its date allows.
  claim if succeeds {
    typed.read() returns read_as
      and if replacing is some(row) {
        is_nearest(
          result.row,
          row,
          read_as.date,
          @title.documents[..row] + @title.documents[row + 1..],
        )
      } else {
        is_nearest(result.row, @entries.size, read_as.date, @title.documents)
      }
  }

  document = slips.read_row(typed, replacing, @title)
  var entries = @entries, others = copy @title.documents
  if replacing is some(row) {
    _ = entries.remove(row)
    _ = others.remove(row)
  }

  // An edited row starts where it stood, and a new one starts last.
  start = replacing else others.size
  place = order.nearest_place(start, document.date, others)
  entries.insert(place, typed)
  casebook = Casebook.of_ordered(entries)
  passed = order.passed_in_open_order(start, place, casebook.title.documents)
  Entered { casebook, row: place, passed }
}

pub fn Casebook.without(self, row: Size) -> Casebook {
  var entries = @entries
  _ = entries.remove(row)
  Casebook.of_ordered(entries)
}

// Fails if any row can't take the new name, or would then pass the same shares as another.
pub fn Casebook.renamed(self, rename: Rename) -> Casebook {
  // It reaches every row, each row keeps its place, and nobody else's name changes.
  claim if succeeds {
    result.entries.size == @entries.size
      and every row, typed in @entries { rename.is_made(typed, result.entries[row]) }
  }

  var entries = List<Entry>()
  for row, typed in @entries {
    invariant entries.size == row
    invariant every at in 0..row { rename.is_made(@entries[at], entries[at]) }

    entries.push(rename.in_row(row, typed))
  }

  prove are_dates_of(entries, @title.documents)
  prove have_ordered_dates(entries)
  changed = Casebook.of_ordered(entries)
  if repeats.find_new(@title.documents, changed.title.documents) is some((row, other)) {
    fail Refusal {
      field: :new_name,
      message: "{row_number(row)} would be a repeat of {row_number(other)}, "
        + "in every field but the note.",
    }
  }

  changed
}

// Swaps a row with its neighbor, unless there's none or their dates settle their order.
pub fn Casebook.swapped(self, row: Size, other: Int) -> Casebook? {
  require (row - other).abs() == 1

  (date, other_date) = (@title.documents[row].date, try @title.documents.get(other)?.date)
  if not date.leaves_order_open(other_date) { return none }
  var entries = @entries
  entries.swap(row, other)
  Casebook.of_ordered(entries)
}
