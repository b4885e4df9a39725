// How holders, tracts and documents are put into words, on the screen and on paper.
import ./document { Document, Grant, Parcels, Share, Tract }
import ./fraction { Fraction }
import ./givers { spouse_mark }
import ./ledger { Holder }
import ./title { Holding }

pub fn holder_name(holder: Holder) -> Text {
  match holder {
    :unrooted => "No root"
    :person(name) => name
  }
}

pub fn holding_name(holding: Holding) -> Text {
  name = holder_name(holding.holder)
  if holding.standing is :estate(_) { "Estate of {name}" } else { name }
}

pub fn tract_name(tract: Tract) -> Text { "{tract.parcel} {tract.right.name}" }

pub fn parcel_list(parcels: Parcels) -> Text {
  if parcels is :named(names) { names.join(", ") } else { "all parcels" }
}

// Rows are numbered from 1 wherever they're shown.
pub fn row_number(row: Size) -> Text { "#{row + 1}" }

pub fn citation(row: Size, document: Document) -> Text {
  "{row_number(row)} {document.kind.title}, {document.date}, {document.reference}"
}

pub fn of_the_whole(share: Fraction) -> Text {
  if share == Fraction.one() { "the whole" } else { "{share} of the whole" }
}

pub fn share_phrase(share: Share) -> Text {
  match share.basis {
    :whole => of_the_whole(share.fraction)
    :own_share if share.fraction == Fraction.one() => "all their share"
    :own_share => "{share.fraction} of their share"
  }
}

pub fn parties(document: Document) -> Text {
  grant = document.grant else return document.giver()
  "{document.givers.names().join(", ")} → {grant.receivers.names().join(", ")}"
}

// Says in full what a document does.
pub fn sentence(document: Document) -> Text {
  grant = document.grant else return "{document.giver()} died."
  givers = document.givers.list
    .map(giver => if giver.is_spouse { "{giver.name} {spouse_mark}" } else { giver.name })
    .join(", ")
  verb = if document.kind is :inheritance {
    "leaves"
  } else if document.givers.are_several() {
    "give"
  } else {
    "gives"
  }

  parcels = parcel_list(grant.parcels)
  "{givers} {verb} {share_phrase(grant.share)} of the {grant.rights.title} in {parcels} "
    + "to {receiver_list(grant)}."
}

fn receiver_list(grant: Grant) -> Text {
  if grant.receivers.list is [only] { return only.name }
  grant.receivers.list.map(receiver => "{receiver.name} ({receiver.portion})").join(", ")
}

// Lists the holdings and adds them up, so that the reader can see that nothing is missing.
pub fn balance(holdings: [Holding]) -> Text {
  shares = holdings.map(holding => "{holding_name(holding)} {holding.share}").join(", ")
  total = fraction.total(holdings.map(holding => holding.share))
  unresolved = fraction.total(
    holdings.filter(holding => holding.standing is not :living).map(holding => holding.share)
  )

  "Total {total}{if unresolved.is_zero() { "" } else { ", with {unresolved} unresolved" }}: {shares}"
}
