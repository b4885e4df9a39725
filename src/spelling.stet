// Names that differ only in case are the same name. Once each is spelled one way, `==` is enough to
// compare them.
import unicode
import ./document { Document, Grant, Parcels }
import ./givers { Givers }
import ./receivers { Receivers }

// The first spelling of each name, by its key.
type Spellings { first: Map<Text, Text> = Map() }
  claim every key, name in @first { unicode.name_key(name) == key }

spec fn is_same_name(a: Text, b: Text) -> Bool { unicode.name_key(a) == unicode.name_key(b) }

// They say the same, except in how their names are spelled.
pub spec fn are_respelled(before: [Document], after: [Document]) -> Bool {
  before.size == after.size and every row, document in before { is_respelled(document, after[row]) }
}

spec fn is_respelled(before: Document, after: Document) -> Bool {
  after == Document { ..before, givers: after.givers, grant: after.grant }
    and are_same_givers(before.givers, after.givers)
    and if before.grant is some(a) {
      after.grant is some(b) and is_same_grant(a, b)
    } else {
      after.grant is none
    }
}

spec fn are_same_givers(a: Givers, b: Givers) -> Bool {
  a.list.size == b.list.size and every at, giver in a.list {
    is_same_name(giver.name, b.list[at].name) and giver.is_spouse == b.list[at].is_spouse
  }
}

spec fn is_same_grant(a: Grant, b: Grant) -> Bool {
  a.share == b.share
    and a.rights == b.rights
    and are_same_parcels(a.parcels, b.parcels)
    and are_same_receivers(a.receivers, b.receivers)
}

spec fn are_same_parcels(a: Parcels, b: Parcels) -> Bool {
  (:named(before), :named(after)) = (a, b) else return a == b
  before.size == after.size and every at, name in before { is_same_name(name, after[at]) }
}

spec fn are_same_receivers(a: Receivers, b: Receivers) -> Bool {
  a.list.size == b.list.size and every at, receiver in a.list {
    is_same_name(receiver.name, b.list[at].name) and receiver.portion == b.list[at].portion
  }
}

// Finds a typed name among the `known` people or parcels, whatever its case and extra spaces.
pub fn find(typed: Str, known: [Text]) -> Text? {
  key = unicode.name_key(unicode.words(typed).join(" "))
  known.first_where(name => unicode.name_key(name) == key)
}

pub fn use_first_spellings(edit documents: List<Document>) {
  claim are_respelled(old documents, documents)

  var people = Spellings {}, parcels = Spellings {}
  for edit document in documents { respell(edit document, edit people, edit parcels) }
}

fn respell(edit document: Document, edit people: Spellings, edit parcels: Spellings) {
  claim is_respelled(old document, document)

  respell_givers(edit document.givers, edit people)
  edit grant = document.grant else return
  respell_receivers(edit grant.receivers, edit people)
  if edit grant.parcels is :named(names) {
    for edit name in names { name = parcels.of(name) }
  }
}

fn respell_givers(edit givers: Givers, edit people: Spellings) {
  claim are_same_givers(old givers, givers)

  for at in 0..givers.list.size { givers.respell(at, people.of(givers.list[at].name)) }
}

fn respell_receivers(edit receivers: Receivers, edit people: Spellings) {
  claim are_same_receivers(old receivers, receivers)

  for at in 0..receivers.list.size { receivers.rename(at, people.of(receivers.list[at].name)) }
}

fn Spellings.of(edit self, name: Text) -> Text {
  claim is_same_name(name, result)

  @first.get_or_insert(unicode.name_key(name), name)
}
