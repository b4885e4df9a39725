// The order of the rows. They go by date, but dates such as 1938 and 1938-03 leave their order
// open. It can decide who owns the land, so a row moves no further than its date requires.
import ./document { Date, Document }
import ./entry { Entry }

pub spec fn are_dates_of(entries: [Entry], documents: [Document]) -> Bool {
  entries.size == documents.size
    and every row, typed in entries { typed.is_dated(documents[row].date) }
}

pub spec fn have_ordered_dates(entries: [Entry]) -> Bool {
  every later in 0..entries.size {
    every row in 0..later { not entries[later].is_older(entries[row]) }
  }
}

pub spec fn is_in_order(documents: [Document]) -> Bool {
  every later in 0..documents.size {
    every row in 0..later { not documents[later].date.is_before(documents[row].date) }
  }
}

// A row of this date can go at `place` among the `others`, with no later row ahead of it and no
// earlier one behind.
spec fn is_allowed(place: Int, date: Date, others: [Document]) -> Bool {
  0 <= place <= others.size and every at, other in others {
    if at < place { not date.is_before(other.date) } else { not other.date.is_before(date) }
  }
}

// It stays at `start` if its date allows that, and otherwise moves no further than it has to.
pub spec fn is_nearest(place: Int, start: Int, date: Date, others: [Document]) -> Bool {
  is_allowed(place, date, others) and every other_place in 0..=others.size {
    if is_allowed(other_place, date, others) {
      (place - start).abs() <= (other_place - start).abs()
    }
  }
}

// The last place among the `documents` that a row of this date can take.
pub fn latest_place(date: Date, documents: [Document]) -> Size {
  documents.find_where(other => date.is_before(other.date)) else documents.size
}

// Where a row of this date goes among the `others`, if it starts at `start`.
pub fn nearest_place(start: Size, date: Date, others: [Document]) -> Size {
  proved require start <= others.size, is_in_order(others)
  claim is_nearest(result, start, date, others)

  last_older = others.find_last_where(other => other.date.is_before(date)) else -1
  start.clamp(last_older + 1, latest_place(date, others))
}

// The rows that the one at `place` passed on its way from `start`, though their dates leave the
// order open.
pub fn passed_in_open_order(start: Size, place: Size, documents: [Document]) -> List<Size> {
  date = documents[place].date
  var rows = List<Size>()
  for row in min(start, place)..=max(start, place) {
    if row != place and date.leaves_order_open(documents[row].date) { rows.push(row) }
  }

  rows
}
