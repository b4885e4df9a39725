// What's wrong with a title, in words: the flagged documents, and the shares that are unresolved.
import ./chain { Chain, Fault, Flag }
import ./document { Document, Grant, Kind }
import ./ledger { Holder }
import ./title { Holding, Title }
import ./wording { of_the_whole, row_number }

// `chains` has the position in the title of each chain that the finding applies to. It's empty for
// a death that matches no receiver, which could belong in any of them.
pub data Finding { row: Size, text: Text, holder: Holder, chains: List<Size> }

// Returns them in the order of their rows. One that's the same in several chains comes once.
pub fn of(title: Title) -> List<Finding> {
  var found = Map<(Size, Text), Finding>()
  for index, chain in title.chains {
    // Flags on signers go by name, so that it doesn't matter in what order those were typed.
    flagged = chain.flags
      .sorted_by(flag => if flag.signer is some(:person(name)) { name[..] } else { "" })
      .map(flag => of_flag(title, flag))
    unresolved = title.holdings(chain).filter_map(holding => of_holding(title, chain, holding))
    for finding in flagged + unresolved {
      found.get_or_insert((finding.row, finding.text), finding).chains.push(index)
    }
  }

  // An inheritance from such a person is already flagged in the chains that it names.
  deaths = title.unmatched_deaths().filter(row => title.documents[row].kind is :death)
  (found.values() + deaths.map(row => of_death(title.documents[row], row))).sorted_by(
    finding => finding.row
  )
}

fn of_death(document: Document, row: Size) -> Finding {
  text = "Break in the chain: no document gives {document.giver()} anything. Check the spelling."
  Finding { row, text, holder: :person(document.giver()), chains: [] }
}

table label(fault: Fault, kind: Kind) -> Str {
  :given_twice(_)              | :root => "Granted twice"
  :given_twice(_)              | :deed => "Sold twice"
  :given_twice(_)              | _     => "Given twice"
  :more_than_held              | :root => "More than the whole"
  :more_than_held              | _     => "More than held"
  :no_title or :after_death(_) | _     => "Break in the chain"
}

// Each flag is worded as its label, the reason for it, and what passes in spite of it.
pub fn of_flag(title: Title, flag: Flag) -> Finding {
  document = title.documents[flag.row]
  (reason, outcome) = if document.kind is :root {
    about_root(flag)
  } else if not document.givers.are_several() {
    (about_person(document.giver(), flag, what_it_gives(flag)), what_passes(flag))
  } else if flag.signer is some(signer) {
    // The others' shares may still pass, so it doesn't say that nothing does.
    name = wording.holder_name(signer)
    (about_person(name, flag, gives: ""), "{name} gives nothing")
  } else {
    (about_pool(title, flag), what_passes(flag))
  }

  text = "{label(flag.fault, document.kind)}: {reason}. {outcome}."
  Finding { row: flag.row, text, holder: flag.signer else document.sources()[0], chains: [] }
}

// Returns the outcome too, since a root that gives too much may still pass the whole.
fn about_root(flag: Flag) -> (Text, Text) {
  match flag.fault {
    :given_twice(rows) => (
      "this root {what_it_gives(flag)}{what_was_held(flag)} was left after {row_list(rows)}",
      what_passes(flag),
    )
    :more_than_held => ("this root gives {flag.stated}", "Only the whole passes")
    :no_title | :after_death(_) => panic("a root is only flagged for giving too much")
  }
}

// For a lone giver, or one of several signers. `gives` goes ahead of what they held.
fn about_person(name: Str, flag: Flag, gives: Str) -> Text {
  match flag.fault {
    :given_twice(rows) => "{name} {gives}had {what_was_held(flag)} left after {row_list(rows)}"
    :more_than_held => "{name} {gives}held {what_was_held(flag)}"
    :no_title => "no earlier document gives {name} a share"
    :after_death(row) => "{name} had died, according to {row_number(row)}"
  }
}

fn about_pool(title: Title, flag: Flag) -> Text {
  document = title.documents[flag.row]
  grant = document.grant else panic("a deed has a grant")
  gives = if flag.stated.is_zero() {
    wording.share_phrase(grant.share)
  } else {
    of_the_whole(flag.stated)
  }

  are_all_alive = title.able_givers(flag.row).size == document.givers.list.size
  signers = if are_all_alive { "signers" } else { "living signers" }
  after = if flag.fault is :given_twice(rows) { " after {row_list(rows)}" } else { "" }
  "this deed gives {gives}, but its {signers} held {what_was_held(flag)}{after}"
}

// A fraction of an empty share comes to nothing, which isn't worth saying.
fn what_it_gives(flag: Flag) -> Text {
  if flag.stated.is_zero() { "" } else { "gives {of_the_whole(flag.stated)}, but " }
}

fn what_was_held(flag: Flag) -> Text {
  if flag.held.is_zero() { "nothing" } else { "only {flag.held}" }
}

fn what_passes(flag: Flag) -> Text {
  if flag.held.is_zero() or flag.fault is :after_death(_) {
    "Nothing passes"
  } else {
    "Only that passes"
  }
}

fn row_list(rows: [Size]) -> Text { rows.map(row => row_number(row)).join(", ") }

fn of_holding(title: Title, chain: Chain, holding: Holding) -> Finding? {
  name = wording.holder_name(holding.holder)
  (row, text) = match holding.standing {
    :living => return none
    :estate(death_row) => (
      death_row,
      "Never passed on: {name} has died, and no document passes on {of_the_whole(holding.share)}.",
    )
    :unrooted => (
      first_mention(title, chain.tract.parcel),
      "No root of title: no root accounts for {of_the_whole(holding.share)}.",
    )
  }

  Finding { row, text, holder: holding.holder, chains: [] }
}

fn first_mention(title: Title, parcel: Text) -> Size {
  title.documents.find_where(document => {
    document.grant is some(Grant { parcels: :named(names), .. }) and names.has(parcel)
  }) else panic("each parcel is named by some document")
}

pub fn Finding.with_place(self, title: Title) -> Text {
  if @chains.is_empty() { @text } else { "{@place(title)}. {@text}" }
}

// Such as "North minerals, South surface and minerals".
pub fn Finding.place(self, title: Title) -> Text {
  tracts = @chains.map(index => title.chains[index].tract)
  tracts
    .chunks_by(tract => tract.parcel)
    .map(same => {
      "{same[0].parcel} {same.map(tract => tract.right.name).join(" and ")}"
    })
    .join(", ")
}
