// Changes one person's name in the rows, and leaves the rest of them as they were typed.
import unicode
import ./document { Document }
import ./entry { Entry }
import ./slips
import ./spelling
import ./title { Title }
import ./wording

pub table Field | title: Str {
  old_name      | "Name"
  new_name      | "New name"
}

pub data Refusal { field: Field, message: Text }

// `from` is spelled as the table shows it.
pub type Rename { pub readonly from: Text, pub readonly to: Text }

// Checks the two fields as they were typed.
pub fn Rename.of(name: Str, new_name: Str, title: Title) -> Rename {
  from = find_person(name, title)
    else fail Refusal { field: :old_name, message: "No row has it as a giver or a receiver." }

  to = slips.read_new_name(new_name, title) catch mistake {
    fail Refusal { field: :new_name, message: mistake.message }
  }

  Rename { from, to }
}

// Returns their name as the table shows it.
pub fn find_person(typed: Str, title: Title) -> Text? { spelling.find(typed, title.people()) }

// How many rows have it as a giver or a receiver.
pub fn row_count(typed: Str, title: Title) -> Size {
  name = find_person(typed, title) else return 0
  title.documents.count(document => document.people().has(name))
}

fn Rename.is_of(self, name: Str) -> Bool { unicode.name_key(name) == unicode.name_key(@from) }

// Only Giver and Receivers differ. As they're read, the person has the new name wherever they're
// named, and everyone else has the name that they had.
pub spec fn Rename.is_made(self, before: Entry, after: Entry) -> Bool {
  after == Entry { ..before, giver: after.giver, receivers: after.receivers }
    and before.read() returns was
    and after.read() returns now
    and now.people().size == was.people().size
    and every at, name in was.people() {
      now.people()[at] == if unicode.name_key(name) == unicode.name_key(@from) { @to } else { name }
    }
}

// For a row that has been read before. It's refused if it would then name someone twice, or if the
// new name would be read as something else.
pub fn Rename.in_row(self, row: Size, typed: Entry) -> Entry {
  claim if succeeds { @is_made(typed, result) }

  before = typed.read() catch _ { panic("this row has been read before") }
  changed = @retyped(typed, before)
  after = changed.read() catch problem { fail refusal_in(row, before, problem.message) }
  if after.people() != before.people().map(name => if @is_of(name) { @to } else { name }) {
    fail refusal_in(row, before, "\"{@to}\" wouldn't be read as one name.")
  }

  changed
}

fn refusal_in(row: Size, document: Document, reason: Str) -> Refusal {
  Refusal { field: :new_name, message: "{wording.citation(row, document)} can't take it: {reason}" }
}

// `document` was read from `typed`. A death's receivers are hidden, so they name nobody.
fn Rename.retyped(self, typed: Entry, document: Document) -> Entry {
  giver = @in_list(typed.giver, document.givers.names())
  grant = document.grant else return Entry { ..typed, giver }
  Entry { ..typed, giver, receivers: @in_list(typed.receivers, grant.receivers.names()) }
}

// `names` were read from `list`, so it has their words in the same order.
fn Rename.in_list(self, list: Str, names: [Text]) -> Text {
  var done = "", rest = list
  for name in names {
    (before, item) = unicode.split_prefix_where(rest, char => char is ',' | ';' or char.is_space())
    size = typed_size(name, item)
    end = item.find_in(separators) else item.size
    done.add("{before}{if @is_of(name) { @to[..] } else { item[..size] }}{item[size..end]}")
    rest = item[end..]
  }

  done + rest
}

const separators = ascii_set(",;")

// How much of `item` is the name that it starts with, which may have extra spaces there.
fn typed_size(name: Str, item: Str) -> Size {
  var rest = item
  for word in name.words() {
    rest = unicode.split_prefix_where(rest, char => char.is_space()).1.strip_prefix(word)
      else panic("an item starts with its name")
  }

  item.size - rest.size
}
