// What one row of the table says.
import time
import ./fraction { Fraction }
import ./givers { Givers }
import ./ledger { Holder, are_distinct }
import ./receivers { Receivers }

pub table Kind | title: Str      | short_title: Str {
  deed         | "Deed"          | "Deed"
  inheritance  | "Inheritance"   | "Heirs"
  death        | "Death"         | "Death"
  root         | "Root of title" | "Root"
}

pub type Right = surface | minerals

// One right in one parcel.
pub data Tract { parcel: Text, right: Right }

pub table Rights | title: Str {
  both           | "surface and minerals"
  surface        | "surface"
  minerals       | "minerals"
}

pub table Rights.has(self, right: Right) -> Bool {
  :both     | _         => true
  :surface  | :surface  => true
  :minerals | :minerals => true
  _         | _         => false
}

// What a document's fraction is a fraction of.
pub table Basis | title: Str {
  own_share     | "the giver's share"
  whole         | "the whole"
}

pub data Share { fraction: Fraction, basis: Basis }

pub type Parcels = all_parcels | named(List<Text>)

pub fn Parcels.has(self, parcel: Text) -> Bool {
  match self {
    :all_parcels => true
    :named(names) => names.has(parcel)
  }
}

pub data Grant { receivers: Receivers, parcels: Parcels, rights: Rights, share: Share }

pub spec fn Grant.names(self, tract: Tract) -> Bool {
  keeps_right = (@rights is :surface and tract.right is :minerals)
    or (@rights is :minerals and tract.right is :surface)
  keeps_parcel = @parcels is :named(names) and not names.has(tract.parcel)
  not keeps_right and not keeps_parcel
}

pub fn Grant.covers(self, tract: Tract) -> Bool {
  claim result == @names(tract)

  @rights.has(tract.right) and @parcels.has(tract.parcel)
}

// Only a death has no grant.
pub data Document {
  date: Date,
  kind: Kind,
  reference: Text,
  givers: Givers,
  grant: Grant?,
  note: Text,
} where kind is :deed or givers.list.size == 1

// For a document that has only one.
pub fn Document.giver(self) -> read Text { @givers.list[0].name }

// Whose shares it draws on. Whoever is named on a root of title, that's the share with no root yet.
pub fn Document.sources(self) -> List<Holder> {
  claim result.size == @givers.list.size and are_distinct(result)
  claim every at, source in result {
    source == if @kind is :root { Holder.unrooted } else { Holder.person(@givers.list[at].name) }
  }

  if @kind is :root { [:unrooted] } else { @givers.list.map(giver => Holder.person(giver.name)) }
}

pub spec fn parcels_in(document: Document) -> [Text] {
  if document.grant is some(Grant { parcels: :named(names), .. }) { names } else { [] }
}

pub fn Document.people(self) -> List<Text> {
  grant = @grant else return @givers.names()
  @givers.names() + grant.receivers.names()
}

// Old records often give only a year or a month. What's unknown is 0.
pub data Date { year: Int, month: Int = 0, day: Int = 0 }

// True only if that's certain. So 1903 is neither before nor after 1903-05-14.
pub fn Date.is_before(self, other: Date) -> Bool {
  if @year != other.year { return @year < other.year }
  if @month != other.month { return 0 < @month < other.month }
  0 < @day < other.day
}

pub fn Date.leaves_order_open(self, other: Date) -> Bool {
  not @is_before(other) and not other.is_before(self)
}

pub Date is Shown {
  fn text(self) -> Text {
    [@year, @month, @day].filter(number => number > 0).map(number => number.zero_pad(2)).join("-")
  }
}

// Reads 1903, 1903-05 or 1903-05-14.
pub fn Date.parse(text: Str) -> Date? {
  var numbers = List<Int>()
  for digits in text.split('-') { numbers.push(try Int.of(try digits.to_u64())) }
  (year, month, day) = (try numbers.first(), numbers.get(1), numbers.get(2))
  if numbers.size > 3 or not 1000 <= year <= 9999 { return none }

  _ = try time.Date.of(year, month else 1, day else 1)
  Date { year, month: month else 0, day: day else 0 }
}
