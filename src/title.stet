// The examination: every document applied in order, to a chain for each right in each parcel.
import ./chain { Chain, adds_flag, adds_moves, after_passing, is_sound, passed }
import ./document { Document, Grant, Tract, parcels_in }
import ./fraction { Fraction }
import ./ledger { Holder, Move, balance_after }
import ./ratio { Ratio }
import ./spelling { are_respelled, use_first_spellings }

part rules/title, proofs/title

// A *row* is a position in `documents`. `deaths` has the row that first shows each person dead.
pub type Title {
  pub readonly documents: List<Document>,
  pub readonly parcels: List<Text>,
  pub readonly chains: List<Chain>,
  pub readonly deaths: Map<Text, Size>,
}
  // Each transfer belongs to a document that names its giver, its receiver, its parcel and its
  // right.
  claim every chain in @chains { is_documented(chain, @documents) }

  // Each row changes each chain just as its document says, and is flagged if it gives too much.
  claim every chain in @chains {
    every row in 0..@documents.size {
      took_effect(chain, row, @documents[row], is_void(@documents, row))
    }
  }

  // Someone is dead from the first row that says so.
  claim lists_deaths(@deaths, @documents)

  // Each right in each parcel that a document names has one chain, and no more.
  claim has_distinct_tracts(@chains)
  claim every document in @documents {
    every parcel in parcels_in(document) { @parcels.has(parcel) }
  }
  claim has_both_rights(@chains, @parcels)

// The documents have to be in the order in which they took effect.
pub fn examine(take documents: List<Document>) -> Title {
  claim are_respelled(old documents, result.documents)

  use_first_spellings(edit documents)
  parcels = named_parcels(documents)
  var chains = new_chains(parcels)
  var deaths = Map<Text, Size>()
  for row, document in documents {
    invariant every chain in chains { is_documented(chain, documents[..row]) }
    invariant every chain in chains { is_examined(chain, documents, row) }
    invariant lists_deaths(deaths, documents[..row])

    spec before = chains
    prove is_void(documents, row) == (document.kind is :deed and deaths.has(document.giver()))
    if document.grant is some(grant) {
      apply(edit chains, row, document, grant, deaths.get(document.giver()))
    }

    prove every at, chain in chains { is_examined(chain, documents, row + 1) } by {
      one_more_row(before[at], chain, documents, row)
    }

    if document.kind is :death | :inheritance and not deaths.has(document.giver()) {
      deaths[document.giver()] = row
    }
  }

  Title { documents, parcels, chains, deaths }
}

fn new_chains(parcels: [Text]) -> List<Chain> {
  claim has_both_rights(result, parcels)
  claim every chain in result { chain.ledger.moves == [] and chain.flags == [] }

  var chains = List<Chain>()
  for at, parcel in parcels {
    invariant has_both_rights(chains, parcels[..at])

    chains.push(Chain.new(Tract { parcel, right: :surface }))
    chains.push(Chain.new(Tract { parcel, right: :minerals }))
  }

  chains
}

fn named_parcels(documents: [Document]) -> List<Text> {
  claim every document in documents {
    every parcel in parcels_in(document) { result.has(parcel) }
  }

  claim every i in 0..result.size {
    every j in 0..i { result[i] != result[j] }
  }

  var parcels = Set<Text>()
  for at, document in documents {
    invariant every earlier in documents[..at] {
      every parcel in parcels_in(earlier) { parcels.has(parcel) }
    }

    if document.grant is some(Grant { parcels: :named(names), .. }) { parcels.extend(names) }
  }

  parcels.keys()
}

fn apply(edit chains: List<Chain>, row: Size, document: Document, grant: Grant, death_row: Size?) {
  proved require every chain in chains {
    every move in chain.ledger.moves { move.row <= row }
  }

  proved require document.grant == some(grant)
  claim chains.size == (old chains).size

  // It leaves alone the parcels and rights that it doesn't name.
  claim every at, before in old chains {
    grant.names(before.tract) or identical(chains[at], before)
  }

  // In the others, it only adds transfers from its giver to its receivers.
  claim every at, before in old chains {
    chains[at].tract == before.tract
      and adds_moves(
        before.ledger.moves,
        chains[at].ledger.moves,
        row,
        [document.source()],
        grant.receivers,
      )
  }

  // It passes what's due, and is flagged if it gives too much.
  claim every at, before in old chains {
    is_applied(before, chains[at], row, document, document.kind is :deed and death_row is not none)
  }

  // "My share of all parcels" is flagged where its giver has none only if they have none anywhere.
  claim every at, before in old chains {
    if is_sweeping(grant)
        and grant.names(before.tract)
        and before.ledger.held_by(document.source()) == Ratio.zero() {
      (chains[at].flags == before.flags) == any other in old chains {
        grant.names(other.tract) and other.ledger.held_by(document.source()) != Ratio.zero()
      }
    }
  }

  giver = document.source()

  // "My share of all parcels" doesn't say that there's a share in each, only that there's one.
  is_catch_all = grant.parcels is :all_parcels
    and grant.share.basis is :own_share
    and chains.any(chain => grant.covers(chain.tract) and chain.ledger.holds(giver))

  for edit chain in chains {
    proof nothing_passes(chain.ledger, giver, grant)
    if not grant.covers(chain.tract) or (is_catch_all and not chain.ledger.holds(giver)) {
      continue
    }

    if document.kind is :deed and death_row is some(died) {
      chain.reject(row, giver, grant.share, died)
    } else {
      chain.convey(row, [giver], [giver], grant.share, grant.receivers)
    }
  }
}

// Whether a holder can sign for a share. The last two are the *unresolved* shares.
pub type Standing = living | estate(death_row: Size) | unrooted

// The holder's standing once the document in `row` has taken effect.
pub fn Title.standing_after(self, row: Int, holder: Holder) -> Standing {
  claim (result is :unrooted) == (holder is :unrooted)
  claim (result is :estate(_)) == is_dead_after(row, @documents, holder)

  :person(name) = holder else return :unrooted
  if @deaths.get(name) is some(death_row) and death_row <= row {
    :estate(death_row)
  } else {
    :living
  }
}

pub fn Title.standing(self, holder: Holder) -> Standing { @standing_after(@documents.size, holder) }

pub data Holding { holder: Holder, share: Fraction, standing: Standing }

// The shares that aren't zero once the document in `row` has taken effect.
pub fn Title.holdings_after(self, row: Int, chain: Chain) -> List<Holding> {
  claim every holding in result {
    holding.share.value() == held_after(row, chain, holding.holder) and holding.share.top() > 0
  }

  claim every holder: Holder {
    held_after(row, chain, holder) == Ratio.zero()
      or result.any(holding => holding.holder == holder)
  }

  chain.ledger.shares_after(row).filter_map((holder, share) => {
    if share.is_zero() { return none }
    Holding { holder, share, standing: @standing_after(row, holder) }
  })
}

// The present shares that aren't zero. They come straight from the ledger, whose total is proved.
pub fn Title.holdings(self, chain: Chain) -> List<Holding> {
  claim every holder, share in chain.ledger.shares {
    share.top() == 0 or result.has(Holding { holder, share, standing: @standing(holder) })
  }

  claim every holding in result { chain.ledger.shares.get(holding.holder) == holding.share }

  chain.ledger.shares.filter_map((holder, share) => {
    if share.is_zero() { return none }
    Holding { holder, share, standing: @standing(holder) }
  })
}

// Everyone whom a document names, in the order that they first appear.
pub fn Title.people(self) -> List<Text> {
  var people = Set<Text>()
  for document in @documents { people.extend(document.people()) }
  people.keys()
}

// The rows that show the death of someone whom no document names as a receiver. The name may be
// misspelled, and the real holder still taken to be alive.
pub fn Title.unmatched_deaths(self) -> List<Size> {
  claim every row: Size { result.has(row) == is_unmatched_death(@documents, row) }

  receivers = named_receivers(@documents)
  var rows = List<Size>()
  for row, document in @documents {
    invariant every at: Size {
      rows.has(at) == (at < row and is_unmatched_death(@documents, at))
    }

    if document.kind is :death | :inheritance and not receivers.has(document.giver()) {
      rows.push(row)
    }
  }

  rows
}

fn named_receivers(documents: [Document]) -> Set<Text> {
  claim every name: Text { result.has(name) == is_receiver(name, documents) }

  var names = Set<Text>()
  for at, document in documents {
    invariant every name: Text { names.has(name) == is_receiver(name, documents[..at]) }

    if document.grant is some(grant) { names.extend(grant.receivers.names()) }
  }

  names
}
