// The examination: every document applied in order, to a chain for each right in each parcel.
import unicode
import ./chain { Chain, adds_flag, adds_moves, after_passing, is_sound, passed }
import ./document { Document, Grant, Right, Tract }
import ./fraction { Fraction }
import ./ledger { Holder, Move, balance_after }
import ./ratio { Ratio }

part proofs/title

// A *row* is a position in `documents`. `deaths` has the row that first shows each person dead.
pub type Title {
  pub readonly documents: List<Document>,
  pub readonly parcels: List<Text>,
  pub readonly chains: List<Chain>,
  pub readonly deaths: Map<Text, Size>,
}
  // Each transfer belongs to a document that names its giver, its receiver, its parcel and its
  // right.
  claim every chain in @chains { is_documented(chain, @documents) }

  // Each row changes each chain just as its document says, and is flagged if it gives too much.
  claim every chain in @chains {
    every row in 0..@documents.size {
      took_effect(chain, row, @documents[row], is_void(@documents, row))
    }
  }

  // Someone is dead from the first row that says so.
  claim lists_deaths(@deaths, @documents)

  // Each right in each parcel that a document names has one chain, and no more.
  claim has_distinct_tracts(@chains)
  claim every document in @documents {
    every parcel in parcels_in(document) { @parcels.has(parcel) }
  }
  claim has_both_rights(@chains, @parcels)

pub spec fn has_distinct_tracts(chains: [Chain]) -> Bool {
  every i in 0..chains.size {
    every j in 0..i { chains[i].tract != chains[j].tract }
  }
}

spec fn parcels_in(document: Document) -> [Text] {
  if document.grant is some(Grant { parcels: :named(names), .. }) { names } else { [] }
}

// Each parcel has two chains in a row: its surface, and then its minerals.
spec fn has_both_rights(chains: [Chain], parcels: [Text]) -> Bool {
  chains.size == 2 * parcels.size and every at, chain in chains {
    chain.tract.parcel == parcels[at / 2] and (chain.tract.right is :surface) == (at % 2 == 0)
  }
}

spec fn is_documented(chain: Chain, documents: [Document]) -> Bool {
  every move in chain.ledger.moves {
    move.row < documents.size and is_named_by(documents[move.row], move, chain.tract)
  }
}

spec fn is_named_by(document: Document, move: Move, tract: Tract) -> Bool {
  document.grant is some(grant)
    and grant.names(tract)
    and move.giver == document.source()
    and grant.receivers.has(move.receiver)
}

spec fn shows_dead(document: Document, name: Text) -> Bool {
  document.kind is :death | :inheritance and document.giver == name
}

spec fn lists_deaths(deaths: Map<Text, Size>, documents: [Document]) -> Bool {
  (every name, row in deaths { row < documents.size and shows_dead(documents[row], name) })
    and every row, document in documents {
      if shows_dead(document, document.giver) {
        deaths.get(document.giver) is some(first) and first <= row
      }
    }
}

// A deed whose signer had already died.
pub spec fn is_void(documents: [Document], row: Int) -> Bool {
  0 <= row < documents.size
    and documents[row].kind is :deed
    and any earlier in 0..row { shows_dead(documents[earlier], documents[row].giver) }
}

pub spec fn held_after(row: Int, chain: Chain, holder: Holder) -> Ratio {
  balance_after(row, chain.ledger.moves, holder)
}

spec fn took_effect(chain: Chain, row: Int, document: Document, is_void: Bool) -> Bool {
  opaque
  giver_had = held_after(row - 1, chain, document.source())
  is_rightly_flagged(chain.has_flag(row), chain.tract, document, is_void, giver_had)
    and every holder: Holder {
      held_after(row, chain, holder) == due(
        holder,
        held_after(row - 1, chain, holder),
        chain.tract,
        document,
        is_void,
        giver_had,
      )
    }
}

// What someone who `had` a share of `tract` should hold after a document.
spec fn due(
  holder: Holder,
  had: Ratio,
  tract: Tract,
  document: Document,
  is_void: Bool,
  giver_had: Ratio,
) -> Ratio {
  grant = document.grant else return had
  if is_void or not grant.names(tract) { return had }
  after_passing(holder, had, document.source(), passed(grant.share, giver_had), grant.receivers)
}

// Where the giver of "my share of all parcels" has none, the flag depends on the other chains. The
// claims of `apply` cover that.
spec fn is_rightly_flagged(
  is_flagged: Bool,
  tract: Tract,
  document: Document,
  is_void: Bool,
  giver_had: Ratio,
) -> Bool {
  grant = document.grant else return not is_flagged
  if not grant.names(tract) { return not is_flagged }
  (is_sweeping(grant) and giver_had == Ratio.zero())
    or is_flagged == (is_void or not is_sound(grant.share, giver_had))
}

spec fn is_sweeping(grant: Grant) -> Bool {
  grant.parcels is :all_parcels and grant.share.basis is :own_share
}

// A share changes only in a row whose document names its holder, its parcel and its right.
pub proof fn only_named_shares_change(title: Title, index: Int, row: Int, holder: Holder) {
  require 0 <= index < title.chains.size, 0 <= row < title.documents.size

  spec (chain, document) = (title.chains[index], title.documents[row])
  spec (had, has) = (held_after(row - 1, chain, holder), held_after(row, chain, holder))
  claim has == had
    or (document.grant is some(grant)
      and grant.names(chain.tract)
      and (holder == document.source() or grant.receivers.has(holder)))

  if document.grant is some(grant) {
    receivers.no_portion_unless_named(holder, grant.receivers.list)
    ratio.zero_and_one(had)
    ratio.zero_and_one(passed(grant.share, held_after(row - 1, chain, document.source())))
  }
}

// The documents have to be in the order in which they took effect.
pub fn examine(take documents: List<Document>) -> Title {
  claim are_respelled(old documents, result.documents)

  use_first_spellings(edit documents)
  parcels = named_parcels(documents)
  var chains = new_chains(parcels)
  var deaths = Map<Text, Size>()
  for row, document in documents {
    invariant every chain in chains { is_documented(chain, documents[..row]) }
    invariant every chain in chains { is_examined(chain, documents, row) }
    invariant has_both_rights(chains, parcels)
    invariant lists_deaths(deaths, documents[..row])

    spec before = chains
    prove is_void(documents, row) == (document.kind is :deed and deaths.has(document.giver))
    if document.grant is some(grant) {
      apply(edit chains, row, document, grant, deaths.get(document.giver))
    }

    prove every at, chain in chains { is_examined(chain, documents, row + 1) } by {
      one_more_row(before[at], chain, documents, row)
    }

    if document.kind is :death | :inheritance and not deaths.has(document.giver) {
      deaths[document.giver] = row
    }
  }

  Title { documents, parcels, chains, deaths }
}

fn new_chains(parcels: [Text]) -> List<Chain> {
  claim has_both_rights(result, parcels)
  claim every chain in result { chain.ledger.moves == [] and chain.flags == [] }

  var chains = List<Chain>()
  for at, parcel in parcels {
    invariant has_both_rights(chains, parcels[..at])

    chains.push(Chain.new(Tract { parcel, right: :surface }))
    chains.push(Chain.new(Tract { parcel, right: :minerals }))
  }

  chains
}

// They say the same, except perhaps in their names.
spec fn are_respelled(before: [Document], after: [Document]) -> Bool {
  before.size == after.size and every row, document in before { is_respelled(document, after[row]) }
}

spec fn is_respelled(before: Document, after: Document) -> Bool {
  if before.kind != after.kind or before.date != after.date or before.reference != after.reference {
    return false
  }

  (some(a), some(b)) =
    (before.grant, after.grant) else return before.grant is none and after.grant is none
  a.share == b.share
    and a.rights == b.rights
    and (a.parcels is :all_parcels) == (b.parcels is :all_parcels)
    and parcels_in(before).size == parcels_in(after).size
    and a.receivers.list.size == b.receivers.list.size
    and every at, receiver in a.receivers.list { receiver.portion == b.receivers.list[at].portion }
}

// Names that differ only in case are the same name. After this, `==` is enough to compare them.
fn use_first_spellings(edit documents: List<Document>) {
  claim are_respelled(old documents, documents)

  var people = Map<Text, Text>(), parcels = Map<Text, Text>()
  for edit document in documents {
    document.giver = first_spelling(document.giver, edit people)
    edit grant = document.grant else continue
    for at in 0..grant.receivers.list.size {
      grant.receivers.rename(at, first_spelling(grant.receivers.list[at].name, edit people))
    }

    if edit grant.parcels is :named(names) {
      for edit name in names { name = first_spelling(name, edit parcels) }
    }
  }
}

fn first_spelling(name: Text, edit spellings: Map<Text, Text>) -> Text {
  spellings.get_or_insert(unicode.name_key(name), name)
}

fn named_parcels(documents: [Document]) -> List<Text> {
  claim every document in documents {
    every parcel in parcels_in(document) { result.has(parcel) }
  }

  claim every i in 0..result.size {
    every j in 0..i { result[i] != result[j] }
  }

  var parcels = Set<Text>()
  for at, document in documents {
    invariant every earlier in documents[..at] {
      every parcel in parcels_in(earlier) { parcels.has(parcel) }
    }

    if document.grant is some(Grant { parcels: :named(names), .. }) { parcels.extend(names) }
  }

  parcels.keys()
}

fn apply(edit chains: List<Chain>, row: Size, document: Document, grant: Grant, death_row: Size?) {
  proved require every chain in chains {
    every move in chain.ledger.moves { move.row <= row }
  }

  proved require document.grant == some(grant)
  claim chains.size == (old chains).size

  // It leaves alone the parcels and rights that it doesn't name.
  claim every at, before in old chains {
    grant.names(before.tract) or identical(chains[at], before)
  }

  // In the others, it only adds transfers from its giver to its receivers.
  claim every at, before in old chains {
    chains[at].tract == before.tract
      and adds_moves(
        before.ledger.moves,
        chains[at].ledger.moves,
        row,
        document.source(),
        grant.receivers,
      )
  }

  // It passes what's due, and is flagged if it gives too much.
  claim every at, before in old chains {
    is_applied(before, chains[at], row, document, document.kind is :deed and death_row is not none)
  }

  // "My share of all parcels" is flagged where its giver has none only if they have none anywhere.
  claim every at, before in old chains {
    if is_sweeping(grant)
        and grant.names(before.tract)
        and before.ledger.held_by(document.source()) == Ratio.zero() {
      (chains[at].flags == before.flags) == any other in old chains {
        grant.names(other.tract) and other.ledger.held_by(document.source()) != Ratio.zero()
      }
    }
  }

  giver = document.source()

  // "My share of all parcels" doesn't say that there's a share in each, only that there's one.
  is_catch_all = grant.parcels is :all_parcels
    and grant.share.basis is :own_share
    and chains.any(chain => grant.covers(chain.tract) and chain.ledger.holds(giver))

  for edit chain in chains {
    proof nothing_passes(chain.ledger, giver, grant)
    if not grant.covers(chain.tract) or (is_catch_all and not chain.ledger.holds(giver)) {
      continue
    }

    if document.kind is :deed and death_row is some(died) {
      chain.reject(row, giver, grant.share, died)
    } else {
      chain.convey(row, giver, grant.share, grant.receivers)
    }
  }
}

// Whether a holder can sign for a share. The last two are the *unresolved* shares.
pub type Standing = living | estate(death_row: Size) | unrooted

pub spec fn is_dead_after(row: Int, documents: [Document], holder: Holder) -> Bool {
  holder is :person(name)
    and any at, document in documents { at <= row and shows_dead(document, name) }
}

// The holder's standing once the document in `row` has taken effect.
pub fn Title.standing_after(self, row: Int, holder: Holder) -> Standing {
  claim (result is :unrooted) == (holder is :unrooted)
  claim (result is :estate(_)) == is_dead_after(row, @documents, holder)

  :person(name) = holder else return :unrooted
  if @deaths.get(name) is some(death_row) and death_row <= row {
    :estate(death_row)
  } else {
    :living
  }
}

pub fn Title.standing(self, holder: Holder) -> Standing { @standing_after(@documents.size, holder) }

pub data Holding { holder: Holder, share: Fraction, standing: Standing }

// The shares that aren't zero once the document in `row` has taken effect.
pub fn Title.holdings_after(self, row: Int, chain: Chain) -> List<Holding> {
  claim every holding in result {
    holding.share.value() == held_after(row, chain, holding.holder) and holding.share.top() > 0
  }

  claim every holder: Holder {
    held_after(row, chain, holder) == Ratio.zero()
      or result.any(holding => holding.holder == holder)
  }

  chain.ledger.shares_after(row).filter_map((holder, share) => {
    if share.is_zero() { return none }
    Holding { holder, share, standing: @standing_after(row, holder) }
  })
}

// The present shares that aren't zero. They come straight from the ledger, whose total is proved.
pub fn Title.holdings(self, chain: Chain) -> List<Holding> {
  chain.ledger.shares.filter_map((holder, share) => {
    if share.is_zero() { return none }
    Holding { holder, share, standing: @standing(holder) }
  })
}

// Everyone whom a document names, in the order that they first appear.
pub fn Title.people(self) -> List<Text> {
  var people = Set<Text>()
  for document in @documents { people.extend(document.people()) }
  people.keys()
}
