// A row as the examiner types it, and how that's read as a document.
import json { Json }
import unicode
import ./document { Basis, Date, Document, Grant, Kind, Parcels, Rights, Share }
import ./fraction { Fraction }
import ./givers { Giver, Givers, spouse_mark }
import ./names
import ./receivers { Named, Receivers }
import ./typing { Mistake, items, tidy }

pub data Entry {
  date: Text = "",
  kind: Kind = :deed,
  reference: Text = "",
  giver: Text = "",
  receivers: Text = "",
  parcels: Text = "",
  rights: Rights = :both,
  share: Text = "all",
  basis: Basis = :own_share,
  note: Text = "",
}

pub Entry is Json

pub table Field | title: Str {
  date          | "Date"
  kind          | "Kind"
  reference     | "Reference"
  giver         | "Giver"
  receivers     | "Receivers"
  parcels       | "Parcels"
  rights        | "Rights"
  share         | "Share"
  basis         | "Of"
  note          | "Note"
}

pub data Problem { field: Field, message: Text }

// Blames `field` for any mistake that `reading` finds.
pub fn in_field<T>(field: Field, reading: fn() -> T fails Mistake) -> T {
  reading() catch mistake { fail Problem { field, message: mistake.message } }
}

pub spec fn Entry.is_dated(self, date: Date) -> Bool { Date.parse(@date.trim()) == date }

pub spec fn Entry.is_older(self, other: Entry) -> Bool {
  Date.parse(@date.trim()) is some(date)
    and Date.parse(other.date.trim()) is some(other_date)
    and date.is_before(other_date)
}

// Fails with the first field that's wrong. A file with such a row doesn't open.
pub fn Entry.read(self) -> Document {
  claim if succeeds { @is_dated(result.date) }

  date = Date.parse(@date.trim())
    else fail Problem { field: :date, message: "Write the date as 1903, 1903-05 or 1903-05-14." }

  reference = in_field(:reference, () => tidy(@reference))
  if reference.is_empty() {
    fail Problem { field: :reference, message: "Name the document, as in Book 12 p. 40." }
  }

  givers = in_field(:giver, () => read_givers(@giver, @kind))
  grant = if @kind is :death { none } else { some(@read_grant()) }
  note = in_field(:note, () => tidy(@note))
  Document { date, kind: @kind, reference, givers, grant, note }
}

fn Entry.read_grant(self) -> Grant {
  receivers = in_field(:receivers, () => read_receivers(@receivers))
  parcels = in_field(:parcels, () => read_parcels(@parcels))
  if @kind is :root and parcels is :all_parcels {
    fail Problem { field: :parcels, message: "A root of title has to name its parcels." }
  }

  // The giver of a root of title has no share on record to take a fraction of.
  basis = if @kind is :root { Basis.whole } else { @basis }
  fraction = in_field(:share, () => read_share(@share))
  Grant { receivers, parcels, rights: @rights, share: Share { fraction, basis } }
}

fn check_distinct(listed: [Text]) {
  var seen = Set<Text>()
  for name in listed {
    if not seen.add(unicode.name_key(name)) { fail Mistake { message: "{name} is named twice." } }
  }
}

fn read_givers(text: Str, kind: Kind) -> Givers {
  if kind is not :deed { return Givers.one(names.read_one(text)) }

  // A lone giver has no mark, since a saved file may have someone whose name ends that way.
  typed = items(text)
  list = typed.map(name => if typed.size == 1 { Giver { name } } else { names.read_signer(name) })
  for giver in list { names.check_readable(giver.name) }
  Givers.of(list) catch e {
    message = match e {
      :named_twice(name) => "{name} is named twice."
      :no_owner if list.is_empty() => "Name who signed it."
      :no_owner => "At least one signer has to be without {spouse_mark}."
    }

    fail Mistake { message }
  }
}

// Reads a list such as "Mary 1/3, Ann, Bob". Those with no portion divide the rest equally.
fn read_receivers(text: Str) -> Receivers {
  var named = List<Named>()
  for item in items(text) {
    (name, portion) = cut_portion(item)
    names.check_readable(name)
    named.push(Named { name, portion })
  }

  if named.is_empty() { fail Mistake { message: "Name who receives it." } }

  check_distinct(named.map(one => one.name))
  Receivers.of(named) catch e {
    message = match e {
      :wrong_total(stated) => "The portions total {stated}, and have to total 1."
      :nothing_for(name) => "That leaves nothing for {name}."
    }

    fail Mistake { message }
  }
}

fn cut_portion(item: Str) -> (Str, Fraction?) {
  if item.cut_last(' ') is (name, some(last))
      and last.has('/')
      and Fraction.parse(last) is some(portion) {
    return (name, portion)
  }

  (item, none)
}

fn read_parcels(text: Str) -> Parcels {
  parcels = items(text)
  check_distinct(parcels)
  has_all = parcels.any(name => name.equals_no_case_ascii("all"))
  if parcels.is_empty() or (has_all and parcels.size > 1) {
    fail Mistake { message: "Name the parcels, or write just: all" }
  }

  if has_all { :all_parcels } else { :named(parcels) }
}

// Reads "all", "1/2" or "1/2 of 1/3". More than all is for the examination to flag.
fn read_share(text: Str) -> Fraction {
  var share = Fraction.one()
  for factor in tidy(text).lower_ascii().split_text(" of ") {
    if factor == "all" { continue }
    fraction = Fraction.parse(factor)
      else fail Mistake { message: "Write the share as all, 1/2 or 1/2 of 1/3." }

    share = share.times(fraction)
  }

  if share.is_zero() { fail Mistake { message: "The share can't be nothing." } }
  share
}
