import ./casebook { Entered }
import ./helpers { deed }
import ./line { for_paper }

// Some of these are in order, and others leave it open.
table When  | text: Str {
  last_year | "1937"
  year      | "1938"
  march     | "1938-03"
  march_2   | "1938-03-02"
  march_9   | "1938-03-09"
  may       | "1938-05"
}

type Dates = List<When> where it.size <= 8

// Either date could be the earlier just if one is the start of the other.
fn leave_order_open(a: Str, b: Str) -> Bool { a.starts_with(b) or b.starts_with(a) }

fn dated(date: When, reference: Str) -> Entry {
  Entry { ..deed("Ann", "Bob"), date: date.text, reference }
}

fn check_warning(before: Casebook, typed: Entry, replacing: Size?) {
  var form = Form { entry: typed, replacing }
  form.update_preview(before)
  preview = for_paper(form.preview)

  start = replacing else before.entries.size
  Entered { casebook: after, row: place, .. } = before.with_entry(typed, replacing)
  var is_warned = false
  for was_at, other in before.entries {
    now_at = after.entries.find(other) else continue
    is_due = (was_at < start) != (now_at < place) and leave_order_open(other.date, typed.date)
    expect preview.contains("{other.reference} (#{now_at + 1})") == is_due
    is_warned = is_warned or is_due
  }

  expect preview.contains("[ and ] move a row") == is_warned
  expect preview.contains("it goes ahead of") == (is_warned and place < start)
  expect preview.contains("it goes after") == (is_warned and place > start)
}

test "the form names just the rows that a row will pass though their dates leave the order open" (
  dates: Dates,
) {
  casebook = Casebook.of(List.filled_by(dates.size, at => dated(dates[at], "Book {at}")))
  for date in When.all {
    check_warning(casebook, dated(date, "New"), none)
    for row in 0..dates.size { check_warning(casebook, dated(date, "Edited"), row) }
  }
}
