// What's wrong with a title, in words: the flagged documents, and the shares that are unresolved.
import ./chain { Chain, Fault, Flag }
import ./document { Document, Grant }
import ./ledger { Holder }
import ./title { Holding, Title }
import ./wording { of_the_whole, row_number }

// `chains` has the position in the title of each chain that the finding applies to. It's empty for
// a death that matches no receiver, which could belong in any of them.
pub data Finding { row: Size, text: Text, holder: Holder, chains: List<Size> }

// Returns them in the order of their rows. One that's the same in several chains comes once.
pub fn of(title: Title) -> List<Finding> {
  var found = Map<(Size, Text), Finding>()
  for index, chain in title.chains {
    // Flags on signers go by name, so that it doesn't matter in what order those were typed.
    flagged = chain.flags
      .sorted_by(flag => if flag.signer is some(:person(name)) { name[..] } else { "" })
      .map(flag => of_flag(title, flag))
    unresolved = title.holdings(chain).filter_map(holding => of_holding(title, chain, holding))
    for finding in flagged + unresolved {
      found.get_or_insert((finding.row, finding.text), finding).chains.push(index)
    }
  }

  // An inheritance from such a person is already flagged in the chains that it names.
  deaths = title.unmatched_deaths().filter(row => title.documents[row].kind is :death)
  (found.values() + deaths.map(row => of_death(title.documents[row], row))).sorted_by(
    finding => finding.row
  )
}

fn of_death(document: Document, row: Size) -> Finding {
  text = "Break in the chain: no document gives {document.giver()} anything. Check the spelling."
  Finding { row, text, holder: :person(document.giver()), chains: [] }
}

pub fn of_flag(title: Title, flag: Flag) -> Finding {
  document = title.documents[flag.row]
  text = if not document.givers.are_several() {
    about_lone_giver(document, flag)
  } else if flag.signer is some(signer) {
    about_signer(wording.holder_name(signer), flag.fault)
  } else {
    about_pool(title, flag)
  }

  Finding { row: flag.row, text, holder: flag.signer else document.sources()[0], chains: [] }
}

fn about_lone_giver(document: Document, flag: Flag) -> Text {
  giver = document.giver()
  gives = if flag.stated.is_zero() { "" } else { "gives {of_the_whole(flag.stated)}, but " }
  holds = if flag.held.is_zero() { "nothing" } else { "only {flag.held}" }
  outcome = if flag.held.is_zero() { "Nothing passes." } else { "Only that passes." }
  match flag.fault {
    :given_twice(rows) if document.kind is :root =>
      "Granted twice: this root {gives}{holds} was left after {row_list(rows)}. {outcome}"
    :more_than_held if document.kind is :root =>
      "More than the whole: this root gives {flag.stated}. Only the whole passes."
    :given_twice(rows) => {
      label = if document.kind is :deed { "Sold twice" } else { "Given twice" }
      "{label}: {giver} {gives}had {holds} left after {row_list(rows)}. {outcome}"
    }
    :more_than_held => "More than held: {giver} {gives}held {holds}. {outcome}"
    :no_title => "Break in the chain: no earlier document gives {giver} a share. Nothing passes."
    :after_death(row) =>
      "Break in the chain: {giver} had died, according to {row_number(row)}. Nothing passes."
  }
}

// The others' shares may still pass, so it doesn't say that nothing does.
fn about_signer(name: Str, fault: Fault) -> Text {
  reason = match fault {
    :given_twice(rows) => "Sold twice: {name} had nothing left after {row_list(rows)}"
    :no_title => "Break in the chain: no earlier document gives {name} a share"
    :after_death(row) => "Break in the chain: {name} had died, according to {row_number(row)}"
    :more_than_held => panic("a living signer who holds a share isn't flagged by name")
  }

  "{reason}. {name} gives nothing."
}

fn about_pool(title: Title, flag: Flag) -> Text {
  document = title.documents[flag.row]
  grant = document.grant else panic("a deed has a grant")
  gives = if flag.stated.is_zero() {
    wording.share_phrase(grant.share)
  } else {
    of_the_whole(flag.stated)
  }

  holds = if flag.held.is_zero() { "nothing" } else { "only {flag.held}" }
  outcome = if flag.held.is_zero() { "Nothing passes." } else { "Only that passes." }
  are_all_alive = title.able_givers(flag.row).size == document.givers.list.size
  signers = if are_all_alive { "signers" } else { "living signers" }
  shortfall = "this deed gives {gives}, but its {signers} held {holds}"
  match flag.fault {
    :given_twice(rows) => "Sold twice: {shortfall} after {row_list(rows)}. {outcome}"
    :more_than_held => "More than held: {shortfall}. {outcome}"
    :no_title => "Break in the chain: {shortfall}. {outcome}"
    :after_death(_) => panic("a signer who had died is flagged by name")
  }
}

fn row_list(rows: [Size]) -> Text { rows.map(row => row_number(row)).join(", ") }

fn of_holding(title: Title, chain: Chain, holding: Holding) -> Finding? {
  name = wording.holder_name(holding.holder)
  (row, text) = match holding.standing {
    :living => return none
    :estate(death_row) => (
      death_row,
      "Never passed on: {name} has died, and no document passes on {of_the_whole(holding.share)}.",
    )
    :unrooted => (
      first_mention(title, chain.tract.parcel),
      "No root of title: no root accounts for {of_the_whole(holding.share)}.",
    )
  }

  Finding { row, text, holder: holding.holder, chains: [] }
}

fn first_mention(title: Title, parcel: Text) -> Size {
  title.documents.find_where(document => {
    document.grant is some(Grant { parcels: :named(names), .. }) and names.has(parcel)
  }) else panic("each parcel is named by some document")
}

pub fn Finding.with_place(self, title: Title) -> Text {
  if @chains.is_empty() { @text } else { "{@place(title)}. {@text}" }
}

// Such as "North minerals, South surface and minerals".
pub fn Finding.place(self, title: Title) -> Text {
  tracts = @chains.map(index => title.chains[index].tract)
  tracts
    .chunks_by(tract => tract.parcel)
    .map(same => {
      "{same[0].parcel} {same.map(tract => tract.right.name).join(" and ")}"
    })
    .join(", ")
}
