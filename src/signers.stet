// What each of a deed's several signers gives, and whose signatures the deed lacked.
import ./chain { Chain, contribution, part_from, passed, stated_amount }
import ./document { Grant, Share, Tract }
import ./fraction { Fraction }
import ./ledger { Holder, moves_before, pooled }
import ./line { Line }
import ./ratio
import ./title { Holding, Title, held_after }
import ./wording { holder_name, tract_name }

// These are for each right that the deed covers, or just for the `only` one. There are none for a
// lone giver.
pub fn lines(title: Title, row: Size, only: Tract? = none) -> List<Line> {
  document = title.documents[row]
  grant = document.grant else return []
  if not document.givers.are_several() { return [] }

  able = title.able_givers(row)
  var found = List<Line>()
  for chain in title.chains {
    if not grant.covers(chain.tract) or (only is some(tract) and tract != chain.tract) { continue }
    place = tract_name(chain.tract)
    if what_passes(document.sources(), able, gifts(chain, row, able, grant.share), grant)
        is some(text) {
      found.push(Line { text: "{place}: {text}", tone: :holdings })
    }

    rest = lacking(title, row, chain, able).map(holding => what_was_held(holding))
    if not rest.is_empty() {
      found.push(Line { text: "{place}, signatures lacking: {rest.join("; ")}", tone: :warning })
    }
  }

  found
}

// What each of those who are `able` to gives, counting any part that comes back to them.
fn gifts(chain: Chain, row: Size, able: [Holder], share: Share) -> List<Fraction> {
  spec had = pooled(moves_before(row, chain.ledger.moves), able)
  claim result.size == able.size and every at, gift in result {
    gift.value() == contribution(held_after(row - 1, chain, able[at]), passed(share, had), had)
  }

  before = chain.ledger.shares_after(row - 1)
  shares = able.map(giver => before.get(giver) else Fraction.zero())
  pool = fraction.total(shares)
  given = stated_amount(share, pool)
  proof ledger.shares_make_the_pool(shares, moves_before(row, chain.ledger.moves), able)
  proof ratio.compare(pool.value(), pool.value(), pool.value())
  shares.map(held => part_from(held, if given.exceeds(pool) { pool } else { given }, pool))
}

// Returns none if nothing passes.
fn what_passes(signers: [Holder], able: [Holder], gifts: [Fraction], grant: Grant) -> Text? {
  amount = fraction.total(gifts)
  if amount.is_zero() { return none }

  given = signers.map(signer => {
    gift = if able.find(signer) is some(at) { gifts[at] } else { Fraction.zero() }
    "{holder_name(signer)} gives {if gift.is_zero() { "nothing" } else { "{gift}" }}"
  })

  gained = grant.receivers.list.map(one => "{one.name} gets {amount.times(one.portion)}")
  "{given.join(", ")}; {gained.join(", ")}"
}

// Where the deed is flagged for its pool, the rest of the holdings just before it.
fn lacking(title: Title, row: Size, chain: Chain, able: [Holder]) -> List<Holding> {
  if not chain.flags.any(flag => flag.row == row and flag.signer is none) { return [] }
  title.holdings_after(row - 1, chain).filter(holding => not able.has(holding.holder))
}

fn what_was_held(holding: Holding) -> Text {
  name = wording.holding_name(holding)
  match holding.standing {
    :living => "{name} held {holding.share} and didn't sign"
    :estate(_) => "{name} held {holding.share}, unresolved"
    :unrooted => "no root of title accounted for {holding.share}, unresolved"
  }
}
