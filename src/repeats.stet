// Finds a document that has been entered twice, and so would pass its share twice.
import unicode
import ./document { Date, Document, Grant, Kind }

// Two rows are repeats if their keys are equal. A key has no note, its names have no case, and its
// givers have no order and no marks. Reading the row has already taken out any extra spaces, and
// whatever was left in the fields that the form hides.
data Key { date: Date, kind: Kind, reference: Text, givers: Set<Text>, grant: Grant? }

fn key_of(document: Document) -> Key {
  Key {
    date: document.date,
    kind: document.kind,
    reference: unicode.name_key(document.reference),
    givers: Set.of(document.givers.names().map(name => unicode.name_key(name))),
    grant: document.grant.map(grant => without_case(grant)),
  }
}

fn without_case(take grant: Grant) -> Grant {
  for at, name in grant.receivers.names() { grant.receivers.rename(at, unicode.name_key(name)) }
  if edit grant.parcels is :named(names) {
    for edit name in names { name = unicode.name_key(name) }
  }

  grant
}

// The first of the `saved` rows that `typed` repeats, apart from any that it's `replacing`.
pub fn find(typed: Document, replacing: Size?, saved: [Document]) -> Size? {
  key = key_of(typed)
  for row, other in saved {
    // Comparing the dates first saves making a key for most rows.
    if replacing != row and other.date == typed.date and key_of(other) == key { return row }
  }

  none
}

// A row and an earlier one that it repeats `after` a change to them all, but didn't `before`.
pub fn find_new(before: [Document], after: [Document]) -> (Size, Size)? {
  (old_keys, keys) = (before.map(one => key_of(one)), after.map(one => key_of(one)))
  for row, document in after {
    for other in 0..row {
      if after[other].date != document.date { continue }
      if keys[other] == keys[row] and old_keys[other] != old_keys[row] { return (row, other) }
    }
  }

  none
}
