// The terms in which a Title's claims are stated. They're written from NOTES.md, and never built.
part of title

pub spec fn has_distinct_tracts(chains: [Chain]) -> Bool {
  every i in 0..chains.size {
    every j in 0..i { chains[i].tract != chains[j].tract }
  }
}

// Each parcel has two chains in a row: its surface, and then its minerals.
spec fn has_both_rights(chains: [Chain], parcels: [Text]) -> Bool {
  chains.size == 2 * parcels.size and every at, chain in chains {
    chain.tract.parcel == parcels[at / 2] and (chain.tract.right is :surface) == (at % 2 == 0)
  }
}

spec fn is_documented(chain: Chain, documents: [Document]) -> Bool {
  every move in chain.ledger.moves {
    move.row < documents.size and is_named_by(documents[move.row], move, chain.tract)
  }
}

spec fn is_named_by(document: Document, move: Move, tract: Tract) -> Bool {
  document.grant is some(grant)
    and grant.names(tract)
    and document.sources().has(move.giver)
    and grant.receivers.has(move.receiver)
}

spec fn shows_dead(document: Document, name: Text) -> Bool {
  document.kind is :death | :inheritance and document.giver() == name
}

spec fn lists_deaths(deaths: Map<Text, Size>, documents: [Document]) -> Bool {
  (every name, row in deaths { row < documents.size and shows_dead(documents[row], name) })
    and every row, document in documents {
      if shows_dead(document, document.giver()) {
        deaths.get(document.giver()) is some(first) and first <= row
      }
    }
}

pub spec fn is_dead_after(row: Int, documents: [Document], holder: Holder) -> Bool {
  holder is :person(name)
    and any at, document in documents { at <= row and shows_dead(document, name) }
}

// The row shows the death of someone whom no document, earlier or later, names as a receiver.
pub spec fn is_unmatched_death(documents: [Document], row: Int) -> Bool {
  0 <= row < documents.size
    and documents[row].kind is :death | :inheritance
    and not is_receiver(documents[row].giver(), documents)
}

spec fn is_receiver(name: Text, documents: [Document]) -> Bool {
  any document in documents {
    document.grant is some(grant) and grant.receivers.has(:person(name))
  }
}

spec fn is_dead_before(row: Int, documents: [Document], name: Text) -> Bool {
  any at, document in documents { at < row and shows_dead(document, name) }
}

spec fn knows_deaths(deaths: Map<Text, Size>, documents: [Document], row: Int) -> Bool {
  every name: Text {
    (deaths.get(name) is some(first) and first < row) == is_dead_before(row, documents, name)
  }
}

// The givers in `row` who are able to give. Someone who has died can't sign a deed.
pub spec fn able_at(documents: [Document], row: Int) -> [Holder] {
  document = documents.get(row) else return []
  document.sources().filter(giver => {
    not (document.kind is :deed and giver is :person(name) and is_dead_before(row, documents, name))
  })
}

pub spec fn held_after(row: Int, chain: Chain, holder: Holder) -> Ratio {
  balance_after(row, chain.ledger.moves, holder)
}

spec fn took_effect(chain: Chain, row: Int, document: Document, able: [Holder]) -> Bool {
  opaque
  earlier = moves_before(row, chain.ledger.moves)
  is_rightly_flagged(chain.has_flag(row), chain.tract, earlier, document, able)
    and every holder: Holder {
      held_after(row, chain, holder) == due(holder, chain.tract, earlier, document, able)
    }
}

// What someone should hold of `tract` after the `earlier` moves, and then a document.
spec fn due(
  holder: Holder,
  tract: Tract,
  earlier: [Move],
  document: Document,
  able: [Holder],
) -> Ratio {
  (had, pool) = (balance(earlier, holder), pooled(earlier, able))
  grant = document.grant else return had
  if able.is_empty() or not grant.names(tract) { return had }
  after_passing(holder, had, able, passed(grant.share, pool), pool, grant.receivers)
}

// Where someone holds nothing, a flag can depend on the other chains. `is_flag_due` covers that.
spec fn is_rightly_flagged(
  is_flagged: Bool,
  tract: Tract,
  earlier: [Move],
  document: Document,
  able: [Holder],
) -> Bool {
  grant = document.grant else return not is_flagged
  if not grant.names(tract) { return not is_flagged }

  pool = pooled(earlier, able)
  is_short = not is_sound(grant.share, pool)
  if is_flagged {
    return is_short
      or (any signer in document.sources() { not able.has(signer) })
      or any giver in document.givers.list {
        needs_a_share(giver, document, pool)
          and balance(earlier, :person(giver.name)) == Ratio.zero()
      }
  }

  (not is_short or (is_sweeping(grant) and pool == Ratio.zero()))
    and every signer in document.sources() {
      able.has(signer) or (is_sweeping(grant) and balance(earlier, signer) == Ratio.zero())
    }
}

// Whether a document should be flagged in `chain`, given all the chains as they were before it.
spec fn is_flag_due(chains: [Chain], chain: Chain, document: Document, able: [Holder]) -> Bool {
  grant = document.grant else return false
  pool = pooled(chain.ledger.moves, able)
  is_excused = any giver in able { is_swept(chains, grant, giver) }
  grant.names(chain.tract)
    and (has_short_pool(document, grant, able, pool, is_excused)
      or any giver in document.givers.list {
        is_named_in_flag(giver, chains, chain, document, grant, able)
      })
}

// A lone giver who had died has no pool.
spec fn has_short_pool(
  document: Document,
  grant: Grant,
  able: [Holder],
  pool: Ratio,
  is_excused: Bool,
) -> Bool {
  (document.givers.list.size > 1 or able.size > 0)
    and not is_sound(grant.share, pool)
    and not (is_excused and pool == Ratio.zero())
}

// A signer is flagged by name if they had died, or hold nothing in anything that the deed covers.
spec fn is_named_in_flag(
  giver: Giver,
  chains: [Chain],
  chain: Chain,
  document: Document,
  grant: Grant,
  able: [Holder],
) -> Bool {
  signer = Holder.person(giver.name)
  if document.kind is not :deed { return false }
  if not able.has(signer) {
    return chain.ledger.held_by(signer) != Ratio.zero() or not is_swept(chains, grant, signer)
  }

  needs_a_share(giver, document, pooled(chain.ledger.moves, able))
    and not has_stake(chains, grant, signer)
}

// One of several signers should hold something, unless they're a spouse or the pool is the whole.
spec fn needs_a_share(giver: Giver, document: Document, pool: Ratio) -> Bool {
  document.givers.list.size > 1 and not giver.is_spouse and not Ratio.one().is_at_most(pool)
}

// They hold some of a right that the grant names.
spec fn has_stake(chains: [Chain], grant: Grant, holder: Holder) -> Bool {
  any chain in chains {
    grant.names(chain.tract) and chain.ledger.held_by(holder) != Ratio.zero()
  }
}

spec fn is_swept(chains: [Chain], grant: Grant, holder: Holder) -> Bool {
  is_sweeping(grant) and has_stake(chains, grant, holder)
}

spec fn is_sweeping(grant: Grant) -> Bool {
  grant.parcels is :all_parcels and grant.share.basis is :own_share
}

// A share changes only in a row whose document names its holder, its parcel and its right.
pub proof fn only_named_shares_change(title: Title, index: Int, row: Int, holder: Holder) {
  require 0 <= index < title.chains.size, 0 <= row < title.documents.size

  spec (chain, document) = (title.chains[index], title.documents[row])
  spec (had, has) = (held_after(row - 1, chain, holder), held_after(row, chain, holder))
  claim has == had
    or (document.grant is some(grant)
      and grant.names(chain.tract)
      and (document.sources().has(holder) or grant.receivers.has(holder)))

  (earlier, able) = (moves_before(row, chain.ledger.moves), able_at(title.documents, row))
  prove took_effect(chain, row, document, able)
  prove has == due(holder, chain.tract, earlier, document, able)
  if document.grant is some(grant) {
    receivers.no_portion_unless_named(holder, grant.receivers.list)
    ratio.zero_and_one(had)
    ratio.zero_and_one(passed(grant.share, pooled(earlier, able)))
  }
}

// The order of a deed's signers doesn't change what anyone holds after it.
pub proof fn order_changes_no_share(
  holder: Holder,
  tract: Tract,
  earlier: [Move],
  document: Document,
  able: [Holder],
  reordered: [Holder],
) {
  require is_permutation(able, reordered)
  claim due(holder, tract, earlier, document, able)
    == due(holder, tract, earlier, document, reordered)

  ledger.pool_ignores_order(earlier, able, reordered)
}
