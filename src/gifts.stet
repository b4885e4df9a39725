// What a row passes, in figures: who gives and who gets how much, and whose signatures it lacked.
import ./chain { Chain, contribution, part_from, passed, stated_amount }
import ./document { Grant, Share, Tract }
import ./fraction { Fraction }
import ./ledger { Holder, moves_before, pooled }
import ./line { Line }
import ./ratio
import ./title { Holding, Title, held_after }
import ./wording { holder_name, tract_name }

// These are for each right that the row covers, or just for the `only` one.
pub fn lines(title: Title, row: Size, only: Tract? = none) -> List<Line> {
  document = title.documents[row]
  grant = document.grant else return []
  able = title.able_givers(row)
  var found = List<Line>()
  for chain in title.chains {
    if not grant.covers(chain.tract) or (only is some(tract) and tract != chain.tract) { continue }
    place = tract_name(chain.tract)
    passing = if document.givers.are_several() {
      from_signers(document.sources(), able, gifts(chain, row, able, grant.share), grant)
    } else {
      from_lone_giver(chain, row)
    }

    if passing is some(text) {
      found.push(Line { text: "{place}: {text}", tone: :holdings })
    }

    rest = lacking(title, row, chain, able).map(holding => what_was_held(holding))
    if not rest.is_empty() {
      found.push(Line { text: "{place}, signatures lacking: {rest.join("; ")}", tone: :warning })
    }
  }

  found
}

// What each of those who are `able` to gives, counting any part that comes back to them.
fn gifts(chain: Chain, row: Size, able: [Holder], share: Share) -> List<Fraction> {
  spec had = pooled(moves_before(row, chain.ledger.moves), able)
  claim result.size == able.size and every at, gift in result {
    gift.value() == contribution(held_after(row - 1, chain, able[at]), passed(share, had), had)
  }

  before = chain.ledger.shares_after(row - 1)
  shares = able.map(giver => before.get(giver) else Fraction.zero())
  pool = fraction.total(shares)
  given = stated_amount(share, pool)
  proof ledger.shares_make_the_pool(shares, moves_before(row, chain.ledger.moves), able)
  proof ratio.compare(pool.value(), pool.value(), pool.value())
  shares.map(held => part_from(held, if given.exceeds(pool) { pool } else { given }, pool))
}

// Returns none if nothing passes.
fn from_lone_giver(chain: Chain, row: Size) -> Text? {
  moves = chain.ledger.moves.filter(move => move.row == row)
  last = try moves.last()
  gained = moves.map(move => gain(holder_name(move.receiver), move.amount)).join(", ")
  if last.giver is :person(name) { "{gained}, and {name} keeps {last.giver_share}" } else { gained }
}

// Returns none if nothing passes.
fn from_signers(signers: [Holder], able: [Holder], gifts: [Fraction], grant: Grant) -> Text? {
  amount = fraction.total(gifts)
  if amount.is_zero() { return none }

  given = signers.map(signer => {
    gift = if able.find(signer) is some(at) { gifts[at] } else { Fraction.zero() }
    "{holder_name(signer)} gives {if gift.is_zero() { "nothing" } else { "{gift}" }}"
  })

  gained = grant.receivers.list.map(one => gain(one.name, amount.times(one.portion)))
  "{given.join(", ")}; {gained.join(", ")}"
}

fn gain(name: Str, amount: Fraction) -> Text { "{name} gets {amount}" }

// Where several signers are flagged for their pool, the rest of the holdings just before the deed.
fn lacking(title: Title, row: Size, chain: Chain, able: [Holder]) -> List<Holding> {
  if not title.documents[row].givers.are_several() { return [] }
  if not chain.flags.any(flag => flag.row == row and flag.signer is none) { return [] }
  title.holdings_after(row - 1, chain).filter(holding => not able.has(holding.holder))
}

fn what_was_held(holding: Holding) -> Text {
  name = wording.holding_name(holding)
  match holding.standing {
    :living => "{name} held {holding.share} and didn't sign"
    :estate(_) => "{name} held {holding.share}, unresolved"
    :unrooted => "no root of title accounted for {holding.share}, unresolved"
  }
}
