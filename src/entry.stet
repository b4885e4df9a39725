// A row as the examiner types it, and how that's read as a document.
import json { Json }
import unicode
import ./document { Basis, Date, Document, Grant, Kind, Parcels, Rights, Share }
import ./fraction { Fraction }
import ./givers { Giver, Givers, spouse_mark }
import ./receivers { Named, Receivers }

pub data Entry {
  date: Text = "",
  kind: Kind = :deed,
  reference: Text = "",
  giver: Text = "",
  receivers: Text = "",
  parcels: Text = "",
  rights: Rights = :both,
  share: Text = "all",
  basis: Basis = :own_share,
  note: Text = "",
}

pub Entry is Json

pub table Field | title: Str {
  date          | "Date"
  kind          | "Kind"
  reference     | "Reference"
  giver         | "Giver"
  receivers     | "Receivers"
  parcels       | "Parcels"
  rights        | "Rights"
  share         | "Share"
  basis         | "Of"
  note          | "Note"
}

pub data Problem { field: Field, message: Text }

pub const initial_suffixes: List<Text> = ["md", "llc", "llp", "pllc", "lp", "pc", "na"]

// After a comma, one of these would be read as another person, and be given a share.
pub const name_suffixes: List<Text> = initial_suffixes + [
  "jr", "sr", "ii", "iii", "iv", "esq", "inc", "incorporated", "co", "company", "corp",
  "corporation", "ltd", "limited", "trustee", "trustees", "executor", "executrix", "administrator",
  "administratrix", "guardian", "deceased", "et al", "et ux", "et vir", "his wife", "her husband",
  "husband and wife", "a widow", "a widower",
]

pub spec fn Entry.is_dated(self, date: Date) -> Bool { Date.parse(@date.trim()) == date }

pub spec fn Entry.is_older(self, other: Entry) -> Bool {
  Date.parse(@date.trim()) is some(date)
    and Date.parse(other.date.trim()) is some(other_date)
    and date.is_before(other_date)
}

// Fails with the first field that's wrong.
pub fn Entry.read(self) -> Document {
  claim if succeeds { @is_dated(result.date) }

  date = Date.parse(@date.trim())
    else fail Problem { field: :date, message: "Write the date as 1903, 1903-05 or 1903-05-14." }

  reference = tidy(@reference, :reference)
  if reference.is_empty() {
    fail Problem { field: :reference, message: "Name the document, as in Book 12 p. 40." }
  }

  givers = read_givers(@giver, @kind)
  grant = if @kind is :death { none } else { some(@read_grant()) }
  Document { date, kind: @kind, reference, givers, grant, note: tidy(@note, :note) }
}

fn Entry.read_grant(self) -> Grant {
  receivers = read_receivers(@receivers)
  parcels = read_parcels(@parcels)
  if @kind is :root and parcels is :all_parcels {
    fail Problem { field: :parcels, message: "A root of title has to name its parcels." }
  }

  // The giver of a root of title has no share on record to take a fraction of.
  basis = if @kind is :root { Basis.whole } else { @basis }
  Grant {
    receivers,
    parcels,
    rights: @rights,
    share: Share { fraction: read_share(@share), basis },
  }
}

// Leaves one space between words, and none at the ends.
fn tidy(text: Str, field: Field) -> Text {
  tidied = unicode.words(text).join(" ")
  if tidied.chars.any(char => char.is_unsafe_to_print()) {
    fail Problem { field, message: "This has a character that can't be printed." }
  }

  tidied
}

fn items(text: Str, field: Field) -> List<Text> {
  tidy(text, field)
    .replace(";", ",")
    .split(',')
    .map(item => Text(item.trim()))
    .filter(item => { not item.is_empty() })
}

fn check_distinct(names: [Text], field: Field) {
  var seen = Set<Text>()
  for name in names {
    if not seen.add(unicode.name_key(name)) {
      fail Problem { field, message: "{name} is named twice." }
    }
  }
}

// Refuses what would otherwise quietly become somebody's name, such as "Ann 50%" or "Ann ½".
fn check_name(name: Str, field: Field) {
  if name_suffixes.has(name.lower_ascii().replace(".", "")) {
    fail Problem { field, message: "Leave out the comma before {name}" }
  }

  if name.bytes.all(byte => byte.is_digit()) {
    fail Problem { field, message: "{name} isn't a name. Write a portion with no comma in it." }
  }

  if has_portion(name) {
    fail Problem {
      field,
      message: "In \"{name}\", a portion goes after a receiver, as in Ann 1/3.",
    }
  }
}

const other_slashes: List<Text> = ["\\", "\u{2044}", "\u{2215}"]

// Whether any of it looks like a fraction, a percentage or a decimal.
fn has_portion(name: Str) -> Bool {
  var plain = unicode.nfkc(name)
  for slash in other_slashes { plain = plain.replace(slash, "/") }

  closed_up = plain.replace(" /", "/").replace("/ ", "/").replace(" %", "%")
  closed_up.words().any(word => {
    word.bytes.any(byte => byte.is_digit()) and word.chars.any(char => char is '/' | '%' | '.')
  })
}

fn read_givers(text: Str, kind: Kind) -> Givers {
  names = items(text, :giver)
  if kind is not :deed and names.size != 1 {
    fail Problem { field: :giver, message: "Name one person, with no comma." }
  }

  // A lone giver has no mark, since a saved file may have someone whose name ends that way.
  list = names.map(name => if names.size == 1 { Giver { name } } else { read_signer(name) })
  for giver in list { check_name(giver.name, :giver) }
  Givers.of(list) catch e {
    message = match e {
      :named_twice(name) => "{name} is named twice."
      :no_owner if list.is_empty() => "Name who signed it."
      :no_owner => "At least one signer has to be without {spouse_mark}."
    }

    fail Problem { field: :giver, message }
  }
}

// One person, who is checked as a lone giver is.
pub fn read_person(text: Str) -> Text { read_givers(text, :death).list[0].name }

fn read_signer(item: Str) -> Giver {
  if not item.lower_ascii().ends_with(spouse_mark) { return Giver { name: item } }

  name = item[..item.size - spouse_mark.size].trim()
  if name.is_empty() {
    fail Problem { field: :giver, message: "Leave out the comma before {item}" }
  }

  Giver { name, is_spouse: true }
}

// Reads a list such as "Mary 1/3, Ann, Bob". Those with no portion divide the rest equally.
fn read_receivers(text: Str) -> Receivers {
  var named = List<Named>()
  for item in items(text, :receivers) {
    (name, portion) = cut_portion(item)
    check_name(name, :receivers)
    named.push(Named { name, portion })
  }

  if named.is_empty() {
    fail Problem { field: :receivers, message: "Name who receives it." }
  }

  check_distinct(named.map(one => one.name), :receivers)
  Receivers.of(named) catch e {
    message = match e {
      :wrong_total(stated) => "The portions total {stated}, and have to total 1."
      :nothing_for(name) => "That leaves nothing for {name}."
    }

    fail Problem { field: :receivers, message }
  }
}

fn cut_portion(item: Str) -> (Str, Fraction?) {
  if item.cut_last(' ') is (name, some(last))
      and last.has('/')
      and Fraction.parse(last) is some(portion) {
    return (name, portion)
  }

  (item, none)
}

fn read_parcels(text: Str) -> Parcels {
  names = items(text, :parcels)
  check_distinct(names, :parcels)
  has_all = names.any(name => name.equals_no_case_ascii("all"))
  if names.is_empty() or (has_all and names.size > 1) {
    fail Problem { field: :parcels, message: "Name the parcels, or write just: all" }
  }

  if has_all { :all_parcels } else { :named(names) }
}

// Reads "all", "1/2" or "1/2 of 1/3". More than all is for the examination to flag.
fn read_share(text: Str) -> Fraction {
  var share = Fraction.one()
  for factor in tidy(text, :share).lower_ascii().split_text(" of ") {
    if factor == "all" { continue }
    fraction = Fraction.parse(factor)
      else fail Problem { field: :share, message: "Write the share as all, 1/2 or 1/2 of 1/3." }

    share = share.times(fraction)
  }

  if share.is_zero() {
    fail Problem { field: :share, message: "The share can't be nothing." }
  }

  share
}
