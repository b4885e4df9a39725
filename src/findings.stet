// What's wrong with a title, in words: the flagged documents, and the shares that are unresolved.
import ./chain { Chain, Flag }
import ./document { Document, Grant }
import ./ledger { Holder }
import ./title { Holding, Title }
import ./wording { of_the_whole, row_number }

// `chains` has the position in the title of each chain that the finding applies to. It's empty for
// a death that matches no receiver, which could belong in any of them.
pub data Finding { row: Size, text: Text, holder: Holder, chains: List<Size> }

// Returns them in the order of their rows. One that's the same in several chains comes once.
pub fn of(title: Title) -> List<Finding> {
  var found = Map<(Size, Text), Finding>()
  for index, chain in title.chains {
    flagged = chain.flags.map(flag => of_flag(title.documents[flag.row], flag))
    unresolved = title.holdings(chain).filter_map(holding => of_holding(title, chain, holding))
    for finding in flagged + unresolved {
      found.get_or_insert((finding.row, finding.text), finding).chains.push(index)
    }
  }

  // An inheritance from such a person is already flagged in the chains that it names.
  deaths = title.unmatched_deaths().filter(row => title.documents[row].kind is :death)
  (found.values() + deaths.map(row => of_death(title.documents[row], row))).sorted_by(
    finding => finding.row
  )
}

fn of_death(document: Document, row: Size) -> Finding {
  text = "Break in the chain: no document gives {document.giver()} anything. Check the spelling."
  Finding { row, text, holder: document.source(), chains: [] }
}

fn of_flag(document: Document, flag: Flag) -> Finding {
  giver = document.giver()
  gives = if flag.stated.is_zero() { "" } else { "gives {of_the_whole(flag.stated)}, but " }
  holds = if flag.held.is_zero() { "nothing" } else { "only {flag.held}" }
  outcome = if flag.held.is_zero() { "Nothing passes." } else { "Only that passes." }
  text = match flag.fault {
    :given_twice(rows) if document.kind is :root =>
      "Granted twice: this root {gives}{holds} was left after {row_list(rows)}. {outcome}"
    :more_than_held if document.kind is :root =>
      "More than the whole: this root gives {flag.stated}. Only the whole passes."
    :given_twice(rows) => {
      label = if document.kind is :deed { "Sold twice" } else { "Given twice" }
      "{label}: {giver} {gives}had {holds} left after {row_list(rows)}. {outcome}"
    }
    :more_than_held => "More than held: {giver} {gives}held {holds}. {outcome}"
    :no_title => "Break in the chain: no earlier document gives {giver} a share. Nothing passes."
    :after_death(row) =>
      "Break in the chain: {giver} had died, according to {row_number(row)}. Nothing passes."
  }

  Finding { row: flag.row, text, holder: document.source(), chains: [] }
}

fn row_list(rows: [Size]) -> Text { rows.map(row => row_number(row)).join(", ") }

fn of_holding(title: Title, chain: Chain, holding: Holding) -> Finding? {
  name = wording.holder_name(holding.holder)
  (row, text) = match holding.standing {
    :living => return none
    :estate(death_row) => (
      death_row,
      "Never passed on: {name} has died, and no document passes on {of_the_whole(holding.share)}.",
    )
    :unrooted => (
      first_mention(title, chain.tract.parcel),
      "No root of title: no root accounts for {of_the_whole(holding.share)}.",
    )
  }

  Finding { row, text, holder: holding.holder, chains: [] }
}

fn first_mention(title: Title, parcel: Text) -> Size {
  title.documents.find_where(document => {
    document.grant is some(Grant { parcels: :named(names), .. }) and names.has(parcel)
  }) else panic("each parcel is named by some document")
}

pub fn Finding.with_place(self, title: Title) -> Text {
  if @chains.is_empty() { @text } else { "{@place(title)}. {@text}" }
}

// Such as "North minerals, South surface and minerals".
pub fn Finding.place(self, title: Title) -> Text {
  tracts = @chains.map(index => title.chains[index].tract)
  tracts
    .chunks_by(tract => tract.parcel)
    .map(same => {
      "{same[0].parcel} {same.map(tract => tract.right.name).join(" and ")}"
    })
    .join(", ")
}
