// Why applying the documents in turn leaves every row as its document says.
part of title

import ../receivers

// The first `count` documents have taken effect, and no others.
spec fn is_examined(chain: Chain, documents: [Document], count: Int) -> Bool {
  0 <= count <= documents.size
    and (every move in chain.ledger.moves { move.row < count })
    and (every flag in chain.flags { flag.row < count })
    and every row in 0..count {
      took_effect(chain, row, documents[row], able_at(documents, row))
    }
}

// What one document does to one chain.
spec fn is_applied(
  before: Chain,
  after: Chain,
  row: Int,
  document: Document,
  able: [Holder],
) -> Bool {
  earlier = before.ledger.moves
  after.tract == before.tract
    and earlier.is_prefix_of(after.ledger.moves)
    and (every at in earlier.size..after.ledger.moves.size { after.ledger.moves[at].row == row })
    and adds_flags(before.flags, after.flags, row)
    and (document.givers.list.size > 1 or after.flags.size <= before.flags.size + 1)
    and is_rightly_flagged(
      after.flags.size > before.flags.size,
      before.tract,
      earlier,
      document,
      able,
    )
    and every holder: Holder {
      after.ledger.held_by(holder) == due(holder, before.tract, earlier, document, able)
    }
}

// All that `apply` claims of one of the `chains`.
spec fn is_settled(
  chains: [Chain],
  before: Chain,
  after: Chain,
  row: Int,
  document: Document,
  grant: Grant,
  able: [Holder],
) -> Bool {
  opaque
  (grant.names(before.tract) or identical(after, before))
    and adds_moves(before.ledger.moves, after.ledger.moves, row, able, grant.receivers)
    and is_applied(before, after, row, document, able)
    and (after.flags.size > before.flags.size) == is_flag_due(chains, before, document, able)
}

spec fn is_raised(flagged: FlaggedSigner, books: Ledger, able: [Holder]) -> Bool {
  match flagged.scope {
    :everywhere => true
    :where_they_hold => books.held_by(flagged.signer) != Ratio.zero()
    :where_the_pool_is_not_whole => not Ratio.one().is_at_most(pooled(books.moves, able))
  }
}

proof fn due_flags_are_right(chains: [Chain], at: Int, document: Document, able: [Holder]) {
  require 0 <= at < chains.size

  spec chain = chains[at]

  require every giver in able { document.sources().has(giver) }
  require document.kind is :deed or able == document.sources()

  claim is_rightly_flagged(
    is_flag_due(chains, chain, document, able),
    chain.tract,
    chain.ledger.moves,
    document,
    able,
  )
}

proof fn nothing_passes(books: Ledger, able: [Holder], grant: Grant) {
  spec zero = Ratio.zero()
  claim if pooled(books.moves, able) == zero {
    every holder: Holder {
      after_passing(
        holder,
        books.held_by(holder),
        able,
        passed(grant.share, zero),
        zero,
        grant.receivers,
      ) == books.held_by(holder)
    }
  }

  ratio.zero_and_one(grant.share.fraction.value())
  ratio.compare(grant.share.fraction.value(), zero, zero)
  prove every holder: Holder {
    after_passing(holder, books.held_by(holder), able, zero, zero, grant.receivers)
      == books.held_by(holder)
  } by {
    ratio.zero_and_one(books.held_by(holder))
    ratio.zero_and_one(receivers.portion_of(holder, grant.receivers.list))
  }
}

proof fn earlier_row_is_kept(
  before: Chain,
  after: Chain,
  row: Int,
  document: Document,
  able: [Holder],
) {
  require took_effect(before, row, document, able)
  require after.tract == before.tract, after.has_flag(row) == before.has_flag(row)
  require before.ledger.moves.is_prefix_of(after.ledger.moves)
  require every at in before.ledger.moves.size..after.ledger.moves.size {
    after.ledger.moves[at].row > row
  }

  claim took_effect(after, row, document, able)

  ledger.later_moves_come_after(row, before.ledger.moves, after.ledger.moves)
  prove every holder: Holder {
    held_after(row, after, holder) == held_after(row, before, holder)
  } by {
    ledger.later_moves_change_nothing(row, before.ledger.moves, after.ledger.moves, holder)
  }
}

proof fn last_row_took_effect(
  before: Chain,
  after: Chain,
  row: Int,
  document: Document,
  able: [Holder],
) {
  require is_applied(before, after, row, document, able)
  require every move in before.ledger.moves { move.row < row }
  require every flag in before.flags { flag.row < row }
  claim took_effect(after, row, document, able)

  ledger.later_moves_come_after(row, before.ledger.moves, after.ledger.moves)
  prove after.has_flag(row) == (after.flags.size > before.flags.size)
}

proof fn one_more_row(before: Chain, after: Chain, documents: [Document], row: Int) {
  require is_examined(before, documents, row), row < documents.size
  require is_applied(before, after, row, documents[row], able_at(documents, row))
  claim is_examined(after, documents, row + 1)

  last_row_took_effect(before, after, row, documents[row], able_at(documents, row))
  prove every earlier in 0..row {
    took_effect(after, earlier, documents[earlier], able_at(documents, earlier))
  } by {
    earlier_row_is_kept(before, after, earlier, documents[earlier], able_at(documents, earlier))
  }
}
