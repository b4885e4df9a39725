// The examination: every document applied in order, to a chain for each right in each parcel.
import ./chain { Chain, adds_flags, adds_moves, after_passing, is_sound, passed }
import ./document { Document, Grant, Kind, Share, Tract, parcels_in }
import ./fraction { Fraction }
import ./givers { Giver }
import ./ledger { Holder, Ledger, Move, are_distinct, balance, balance_after, moves_before, pooled }
import ./ratio { Ratio }
import ./spelling { are_respelled, use_first_spellings }

part flagged_signers, rules/title, proofs/title

// A *row* is a position in `documents`. `deaths` has the row that first shows each person dead.
pub type Title {
  pub readonly documents: List<Document>,
  pub readonly parcels: List<Text>,
  pub readonly chains: List<Chain>,
  pub readonly deaths: Map<Text, Size>,
}
  // Each transfer belongs to a document that names its giver, its receiver, its parcel and its
  // right.
  claim every chain in @chains { is_documented(chain, @documents) }

  // Each row changes each chain just as its document says, and is flagged if it gives too much.
  claim every chain in @chains {
    every row in 0..@documents.size {
      took_effect(chain, row, @documents[row], able_at(@documents, row))
    }
  }

  // Someone is dead from the first row that says so.
  claim lists_deaths(@deaths, @documents)

  // Each right in each parcel that a document names has one chain, and no more.
  claim has_distinct_tracts(@chains)
  claim every document in @documents {
    every parcel in parcels_in(document) { @parcels.has(parcel) }
  }
  claim has_both_rights(@chains, @parcels)

// The documents have to be in the order in which they took effect.
pub fn examine(take documents: List<Document>) -> Title {
  claim are_respelled(old documents, result.documents)

  use_first_spellings(edit documents)
  parcels = named_parcels(documents)
  var chains = new_chains(parcels)
  var deaths = Map<Text, Size>()
  for row, document in documents {
    invariant every chain in chains { is_documented(chain, documents[..row]) }
    invariant every chain in chains { is_examined(chain, documents, row) }
    invariant lists_deaths(deaths, documents[..row])

    spec before = chains
    if document.grant is some(grant) { apply(edit chains, documents, row, grant, deaths) }

    prove every at, chain in chains { is_examined(chain, documents, row + 1) } by {
      one_more_row(before[at], chain, documents, row)
    }

    if document.kind is :death | :inheritance and not deaths.has(document.giver()) {
      deaths[document.giver()] = row
    }
  }

  Title { documents, parcels, chains, deaths }
}

fn new_chains(parcels: [Text]) -> List<Chain> {
  claim has_both_rights(result, parcels)
  claim every chain in result { chain.ledger.moves == [] and chain.flags == [] }

  var chains = List<Chain>()
  for at, parcel in parcels {
    invariant has_both_rights(chains, parcels[..at])

    chains.push(Chain.new(Tract { parcel, right: :surface }))
    chains.push(Chain.new(Tract { parcel, right: :minerals }))
  }

  chains
}

fn named_parcels(documents: [Document]) -> List<Text> {
  claim every document in documents {
    every parcel in parcels_in(document) { result.has(parcel) }
  }

  claim every i in 0..result.size {
    every j in 0..i { result[i] != result[j] }
  }

  var parcels = Set<Text>()
  for at, document in documents {
    invariant every earlier in documents[..at] {
      every parcel in parcels_in(earlier) { parcels.has(parcel) }
    }

    if document.grant is some(Grant { parcels: :named(names), .. }) { parcels.extend(names) }
  }

  parcels.keys()
}

// The row that shows that a signer of the deed in `row` had already died.
fn died_before(row: Size, kind: Kind, giver: Holder, deaths: Map<Text, Size>) -> Size? {
  (:deed, :person(name)) = (kind, giver) else return none
  death_row = try deaths.get(name)
  if death_row < row { death_row } else { none }
}

fn able_givers(documents: [Document], row: Size, deaths: Map<Text, Size>) -> List<Holder> {
  proved require row < documents.size, knows_deaths(deaths, documents, row)
  claim result == able_at(documents, row) and are_distinct(result)

  document = documents[row]
  document.sources().filter(giver => died_before(row, document.kind, giver, deaths) is none)
}

// The givers in `row`, apart from any who had died before they're said to have signed a deed.
pub fn Title.able_givers(self, row: Size) -> List<Holder> {
  require row < @documents.size
  claim result == able_at(@documents, row)

  able_givers(@documents, row, @deaths)
}

fn apply(
  edit chains: List<Chain>,
  documents: [Document],
  row: Size,
  grant: Grant,
  deaths: Map<Text, Size>,
) {
  proved require every chain in chains {
    every move in chain.ledger.moves { move.row <= row }
  }

  proved require row < documents.size, documents[row].grant == some(grant)
  proved require knows_deaths(deaths, documents, row)
  claim chains.size == (old chains).size

  // It leaves alone the parcels and rights that it doesn't name.
  claim every at, before in old chains {
    grant.names(before.tract) or identical(chains[at], before)
  }

  // In the others, it only adds transfers from its givers to its receivers.
  claim every at, before in old chains {
    chains[at].tract == before.tract
      and adds_moves(
        before.ledger.moves,
        chains[at].ledger.moves,
        row,
        documents[row].sources(),
        grant.receivers,
      )
  }

  // It passes what's due, and is flagged if it gives too much.
  claim every at, before in old chains {
    is_applied(before, chains[at], row, documents[row], able_at(documents, row))
  }

  // It's flagged just where it should be, even where that depends on the other chains.
  claim every at, before in old chains {
    (chains[at].flags.size > before.flags.size)
      == is_flag_due(old chains, before, documents[row], able_at(documents, row))
  }

  document = documents[row]
  able = able_givers(documents, row, deaths)
  is_excused = is_catch_all(chains, grant, able)
  flagged = flagged_signers(documents, row, grant, chains, deaths)
  spec start = chains
  for at in 0..chains.size {
    // Each chain is judged by how they all stood before the row.
    invariant every later in at..start.size { identical(chains[later], start[later]) }
    invariant every done in 0..at {
      is_settled(start, start[done], chains[done], row, document, grant, able)
    }

    if grant.covers(chains[at].tract) {
      apply_to(edit chains[at], row, document, grant, able, is_excused, flagged)
    }

    proof due_flags_are_right(start, at, document, able)
    prove is_settled(start, start[at], chains[at], row, document, grant, able)
  }
}

// If the document `is_excused`, it isn't flagged for an empty pool.
fn apply_to(
  edit chain: Chain,
  row: Size,
  document: Document,
  grant: Grant,
  able: [Holder],
  is_excused: Bool,
  flagged: [FlaggedSigner],
) {
  proved require every move in chain.ledger.moves { move.row <= row }
  proved require document.grant == some(grant), grant.names(chain.tract), are_distinct(able)
  proved require document.givers.list.size > 1 or flagged.size + able.size <= 1
  spec before = old chain
  spec pool = pooled(before.ledger.moves, able)
  claim chain.tract == before.tract and adds_flags(before.flags, chain.flags, row)
  claim document.givers.list.size > 1 or chain.flags.size <= before.flags.size + 1
  claim adds_moves(before.ledger.moves, chain.ledger.moves, row, able, grant.receivers)
  claim every holder: Holder {
    chain.ledger.held_by(holder) == due(holder, before.tract, before.ledger.moves, document, able)
  }

  claim (chain.flags.size > before.flags.size)
    == (has_short_pool(document, grant, able, pool, is_excused)
      or any one in flagged { is_raised(one, before.ledger, able) })

  proof ledger.pool_has_each_share(chain.ledger, able)
  proof nothing_passes(chain.ledger, able, grant)
  flag_signers(edit chain, row, grant.share, able, flagged)

  // A lone giver who had died is flagged for that, and for nothing else.
  if able.is_empty() and not document.givers.are_several() { return }
  if is_excused and not able.any(giver => chain.ledger.holds(giver)) { return }
  chain.convey(row, able, document.sources(), grant.share, grant.receivers)
}

// "My share of all parcels" doesn't say that there's a share in each, only that there's one.
fn is_catch_all(chains: [Chain], grant: Grant, givers: [Holder]) -> Bool {
  claim result == any giver in givers { is_swept(chains, grant, giver) }

  grant.parcels is :all_parcels
    and grant.share.basis is :own_share
    and givers.any(giver => holds_any(chains, grant, giver))
}

fn holds_any(chains: [Chain], grant: Grant, giver: Holder) -> Bool {
  claim result == has_stake(chains, grant, giver)

  chains.any(chain => grant.covers(chain.tract) and chain.ledger.holds(giver))
}

// Whether a holder can sign for a share. The last two are the *unresolved* shares.
pub type Standing = living | estate(death_row: Size) | unrooted

// The holder's standing once the document in `row` has taken effect.
pub fn Title.standing_after(self, row: Int, holder: Holder) -> Standing {
  claim (result is :unrooted) == (holder is :unrooted)
  claim (result is :estate(_)) == is_dead_after(row, @documents, holder)

  :person(name) = holder else return :unrooted
  if @deaths.get(name) is some(death_row) and death_row <= row {
    :estate(death_row)
  } else {
    :living
  }
}

pub fn Title.standing(self, holder: Holder) -> Standing { @standing_after(@documents.size, holder) }

pub data Holding { holder: Holder, share: Fraction, standing: Standing }

// The shares that aren't zero once the document in `row` has taken effect.
pub fn Title.holdings_after(self, row: Int, chain: Chain) -> List<Holding> {
  claim every holding in result {
    holding.share.value() == held_after(row, chain, holding.holder) and holding.share.top() > 0
  }

  claim every holder: Holder {
    held_after(row, chain, holder) == Ratio.zero()
      or result.any(holding => holding.holder == holder)
  }

  chain.ledger.shares_after(row).filter_map((holder, share) => {
    if share.is_zero() { return none }
    Holding { holder, share, standing: @standing_after(row, holder) }
  })
}

// The present shares that aren't zero. They come straight from the ledger, whose total is proved.
pub fn Title.holdings(self, chain: Chain) -> List<Holding> {
  claim every holder, share in chain.ledger.shares {
    share.top() == 0 or result.has(Holding { holder, share, standing: @standing(holder) })
  }

  claim every holding in result { chain.ledger.shares.get(holding.holder) == holding.share }

  chain.ledger.shares.filter_map((holder, share) => {
    if share.is_zero() { return none }
    Holding { holder, share, standing: @standing(holder) }
  })
}

// Everyone whom a document names, in the order that they first appear.
pub fn Title.people(self) -> List<Text> {
  var people = Set<Text>()
  for document in @documents { people.extend(document.people()) }
  people.keys()
}

// The rows that show the death of someone whom no document names as a receiver. The name may be
// misspelled, and the real holder still taken to be alive.
pub fn Title.unmatched_deaths(self) -> List<Size> {
  claim every row: Size { result.has(row) == is_unmatched_death(@documents, row) }

  receivers = named_receivers(@documents)
  var rows = List<Size>()
  for row, document in @documents {
    invariant every at: Size {
      rows.has(at) == (at < row and is_unmatched_death(@documents, at))
    }

    if document.kind is :death | :inheritance and not receivers.has(document.giver()) {
      rows.push(row)
    }
  }

  rows
}

fn named_receivers(documents: [Document]) -> Set<Text> {
  claim every name: Text { result.has(name) == is_receiver(name, documents) }

  var names = Set<Text>()
  for at, document in documents {
    invariant every name: Text { names.has(name) == is_receiver(name, documents[..at]) }

    if document.grant is some(grant) { names.extend(grant.receivers.names()) }
  }

  names
}
