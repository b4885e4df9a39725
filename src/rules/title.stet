// The terms in which a Title's claims are stated. They're written from NOTES.md, and never built.
part of title

pub spec fn has_distinct_tracts(chains: [Chain]) -> Bool {
  every i in 0..chains.size {
    every j in 0..i { chains[i].tract != chains[j].tract }
  }
}

// Each parcel has two chains in a row: its surface, and then its minerals.
spec fn has_both_rights(chains: [Chain], parcels: [Text]) -> Bool {
  chains.size == 2 * parcels.size and every at, chain in chains {
    chain.tract.parcel == parcels[at / 2] and (chain.tract.right is :surface) == (at % 2 == 0)
  }
}

spec fn is_documented(chain: Chain, documents: [Document]) -> Bool {
  every move in chain.ledger.moves {
    move.row < documents.size and is_named_by(documents[move.row], move, chain.tract)
  }
}

spec fn is_named_by(document: Document, move: Move, tract: Tract) -> Bool {
  document.grant is some(grant)
    and grant.names(tract)
    and move.giver == document.source()
    and grant.receivers.has(move.receiver)
}

spec fn shows_dead(document: Document, name: Text) -> Bool {
  document.kind is :death | :inheritance and document.giver() == name
}

spec fn lists_deaths(deaths: Map<Text, Size>, documents: [Document]) -> Bool {
  (every name, row in deaths { row < documents.size and shows_dead(documents[row], name) })
    and every row, document in documents {
      if shows_dead(document, document.giver()) {
        deaths.get(document.giver()) is some(first) and first <= row
      }
    }
}

pub spec fn is_dead_after(row: Int, documents: [Document], holder: Holder) -> Bool {
  holder is :person(name)
    and any at, document in documents { at <= row and shows_dead(document, name) }
}

// The row shows the death of someone whom no document, earlier or later, names as a receiver.
pub spec fn is_unmatched_death(documents: [Document], row: Int) -> Bool {
  0 <= row < documents.size
    and documents[row].kind is :death | :inheritance
    and not is_receiver(documents[row].giver(), documents)
}

spec fn is_receiver(name: Text, documents: [Document]) -> Bool {
  any document in documents {
    document.grant is some(grant) and grant.receivers.has(:person(name))
  }
}

// A deed whose signer had already died.
pub spec fn is_void(documents: [Document], row: Int) -> Bool {
  0 <= row < documents.size
    and documents[row].kind is :deed
    and any earlier in 0..row { shows_dead(documents[earlier], documents[row].giver()) }
}

pub spec fn held_after(row: Int, chain: Chain, holder: Holder) -> Ratio {
  balance_after(row, chain.ledger.moves, holder)
}

spec fn took_effect(chain: Chain, row: Int, document: Document, is_void: Bool) -> Bool {
  opaque
  giver_had = held_after(row - 1, chain, document.source())
  is_rightly_flagged(chain.has_flag(row), chain.tract, document, is_void, giver_had)
    and every holder: Holder {
      held_after(row, chain, holder) == due(
        holder,
        held_after(row - 1, chain, holder),
        chain.tract,
        document,
        is_void,
        giver_had,
      )
    }
}

// What someone who `had` a share of `tract` should hold after a document.
spec fn due(
  holder: Holder,
  had: Ratio,
  tract: Tract,
  document: Document,
  is_void: Bool,
  giver_had: Ratio,
) -> Ratio {
  grant = document.grant else return had
  if is_void or not grant.names(tract) { return had }
  amount = passed(grant.share, giver_had)
  after_passing(holder, had, [document.source()], amount, giver_had, grant.receivers)
}

// Where the giver of "my share of all parcels" has none, the flag depends on the other chains. The
// claims of `apply` cover that.
spec fn is_rightly_flagged(
  is_flagged: Bool,
  tract: Tract,
  document: Document,
  is_void: Bool,
  giver_had: Ratio,
) -> Bool {
  grant = document.grant else return not is_flagged
  if not grant.names(tract) { return not is_flagged }
  (is_sweeping(grant) and giver_had == Ratio.zero())
    or is_flagged == (is_void or not is_sound(grant.share, giver_had))
}

spec fn is_sweeping(grant: Grant) -> Bool {
  grant.parcels is :all_parcels and grant.share.basis is :own_share
}

// A share changes only in a row whose document names its holder, its parcel and its right.
pub proof fn only_named_shares_change(title: Title, index: Int, row: Int, holder: Holder) {
  require 0 <= index < title.chains.size, 0 <= row < title.documents.size

  spec (chain, document) = (title.chains[index], title.documents[row])
  spec (had, has) = (held_after(row - 1, chain, holder), held_after(row, chain, holder))
  claim has == had
    or (document.grant is some(grant)
      and grant.names(chain.tract)
      and (holder == document.source() or grant.receivers.has(holder)))

  if document.grant is some(grant) {
    receivers.no_portion_unless_named(holder, grant.receivers.list)
    ratio.zero_and_one(had)
    ratio.zero_and_one(passed(grant.share, held_after(row - 1, chain, document.source())))
  }
}
