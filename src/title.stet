// The examination: every document applied in order, to a chain for each right in each parcel.
import unicode
import ./chain { Chain, adds_flag, adds_moves, after_passing, is_sound, passed }
import ./document { Document, Grant, Right, Tract }
import ./fraction { Fraction }
import ./ledger { Holder, Move }

// A *row* is a position in `documents`. `deaths` has the row that first shows each person dead.
pub type Title {
  pub readonly documents: List<Document>,
  pub readonly parcels: List<Text>,
  pub readonly chains: List<Chain>,
  pub readonly deaths: Map<Text, Size>,
}
  // Each transfer belongs to a document that names its giver, its receiver, its parcel and its
  // right.
  claim every chain in @chains { is_documented(chain, @documents) }

spec fn is_documented(chain: Chain, documents: [Document]) -> Bool {
  every move in chain.ledger.moves {
    move.row < documents.size and is_named_by(documents[move.row], move, chain.tract)
  }
}

spec fn is_named_by(document: Document, move: Move, tract: Tract) -> Bool {
  document.grant is some(grant)
    and grant.names(tract)
    and move.giver == document.source()
    and grant.receivers.has(move.receiver)
}

// The documents have to be in the order in which they took effect.
pub fn examine(take documents: List<Document>) -> Title {
  use_first_spellings(edit documents)
  parcels = named_parcels(documents)
  var chains =
    parcels.flat_map(parcel => Right.all.map(right => Chain.new(Tract { parcel, right })))
  var deaths = Map<Text, Size>()
  for row, document in documents {
    invariant every chain in chains { is_documented(chain, documents[..row]) }

    if document.grant is some(grant) {
      apply(edit chains, row, document, grant, deaths.get(document.giver))
    }

    if document.kind is :death | :inheritance and not deaths.has(document.giver) {
      deaths[document.giver] = row
    }
  }

  Title { documents, parcels, chains, deaths }
}

// Names that differ only in case are the same name. After this, `==` is enough to compare them.
fn use_first_spellings(edit documents: List<Document>) {
  var people = Map<Text, Text>(), parcels = Map<Text, Text>()
  for edit document in documents {
    document.giver = first_spelling(document.giver, edit people)
    edit grant = document.grant else continue
    for at in 0..grant.receivers.list.size {
      grant.receivers.rename(at, first_spelling(grant.receivers.list[at].name, edit people))
    }

    if edit grant.parcels is :named(names) {
      for edit name in names { name = first_spelling(name, edit parcels) }
    }
  }
}

fn first_spelling(name: Text, edit spellings: Map<Text, Text>) -> Text {
  spellings.get_or_insert(unicode.name_key(name), name)
}

fn named_parcels(documents: [Document]) -> List<Text> {
  var parcels = Set<Text>()
  for document in documents {
    if document.grant is some(Grant { parcels: :named(names), .. }) { parcels.extend(names) }
  }

  parcels.keys()
}

fn apply(edit chains: List<Chain>, row: Size, document: Document, grant: Grant, death_row: Size?) {
  proved require every chain in chains {
    every move in chain.ledger.moves { move.row <= row }
  }

  claim chains.size == (old chains).size

  // It leaves alone the parcels and rights that it doesn't name.
  claim every at, before in old chains {
    grant.names(before.tract) or identical(chains[at], before)
  }

  // In the others, it only adds transfers from its giver to its receivers.
  claim every at, before in old chains {
    chains[at].tract == before.tract
      and adds_moves(
        before.ledger.moves,
        chains[at].ledger.moves,
        row,
        document.source(),
        grant.receivers,
      )
  }

  giver = document.source()

  // "My share of all parcels" doesn't say that there's a share in each, only that there's one.
  is_catch_all = grant.parcels is :all_parcels
    and grant.share.basis is :own_share
    and chains.any(chain => grant.covers(chain.tract) and chain.ledger.holds(giver))

  for edit chain in chains {
    if not grant.covers(chain.tract) or (is_catch_all and not chain.ledger.holds(giver)) {
      continue
    }

    if document.kind is :deed and death_row is some(died) {
      chain.reject(row, giver, grant.share, died)
    } else {
      chain.convey(row, giver, grant.share, grant.receivers)
    }
  }
}

// Whether a holder can sign for a share. The last two are the *unresolved* shares.
pub type Standing = living | estate(death_row: Size) | unrooted

// The holder's standing once the document in `row` has taken effect.
pub fn Title.standing_after(self, row: Int, holder: Holder) -> Standing {
  :person(name) = holder else return :unrooted
  if @deaths.get(name) is some(death_row) and death_row <= row {
    :estate(death_row)
  } else {
    :living
  }
}

pub fn Title.standing(self, holder: Holder) -> Standing { @standing_after(@documents.size, holder) }

pub data Holding { holder: Holder, share: Fraction, standing: Standing }

// The shares that aren't zero once the document in `row` has taken effect.
pub fn Title.holdings_after(self, row: Int, chain: Chain) -> List<Holding> {
  chain.ledger.shares_after(row).filter_map((holder, share) => {
    if share.is_zero() { return none }
    Holding { holder, share, standing: @standing_after(row, holder) }
  })
}

// The present shares that aren't zero. They come straight from the ledger, whose total is proved.
pub fn Title.holdings(self, chain: Chain) -> List<Holding> {
  chain.ledger.shares.filter_map((holder, share) => {
    if share.is_zero() { return none }
    Holding { holder, share, standing: @standing(holder) }
  })
}

// Everyone whom a document names, in the order that they first appear.
pub fn Title.people(self) -> List<Text> {
  var people = Set<Text>()
  for document in @documents { people.extend(document.people()) }
  people.keys()
}
