// Who has a claim under a flagged document. A claim is passed on as a share is, except that it's
// never divided. Its holder is rid of it only by giving everything away.
import ./chain { Chain }
import ./document { Tract }
import ./fraction { Fraction }
import ./ledger { Holder }
import ./ratio { Ratio }
import ./receivers { Receivers }
import ./title { Title, able_at }

// Someone who was promised a share by the flagged document in `row`, or who has succeeded to that.
pub data Claim { holder: Holder, tract: Tract, row: Size }

// Whether `holder` has a claim under the document in `origin`, after the first `count` documents.
pub spec fn has_claim(title: Title, chain: Chain, holder: Holder, origin: Int, count: Int) -> Bool {
  decreases count
  claim if result { 0 <= origin < count and chain.has_flag(origin) }

  if not 0 < count <= title.documents.size { return false }
  row = count - 1
  had = has_claim(title, chain, holder, origin, row)
  grant = title.documents[row].grant else return had
  if not grant.names(chain.tract) { return had }

  able = able_at(title.documents, row)
  is_promised = origin == row and chain.has_flag(row)
  is_passed_on = any giver in able { has_claim(title, chain, giver, origin, row) }
  gives_all = able.has(holder) and Ratio.one().is_at_most(grant.share.fraction.value())
  (grant.receivers.has(holder) and (is_promised or is_passed_on)) or (had and not gives_all)
}

pub spec fn is_claimed(title: Title, chain: Chain, claimed: Claim) -> Bool {
  claimed.tract == chain.tract
    and has_claim(title, chain, claimed.holder, claimed.row, title.documents.size)
}

// A claim never vanishes: whatever comes after a flagged document, somebody is asked to release it.
pub proof fn no_claim_is_lost(title: Title, index: Int, origin: Int, count: Int) {
  require 0 <= index < title.chains.size, 0 <= origin < count <= title.documents.size
  decreases count

  spec chain = title.chains[index]
  claim chain.has_flag(origin)
    == any holder: Holder { has_claim(title, chain, holder, origin, count) }

  if count > origin + 1 { no_claim_is_lost(title, index, origin, count - 1) }
  if title.documents[count - 1].grant is some(grant) {
    first = Holder.person(grant.receivers.list[0].name)
    prove grant.receivers.has(first)

    // A claim either stays with its holder, or goes to each receiver.
    prove every holder: Holder {
      if has_claim(title, chain, holder, origin, count - 1) {
        has_claim(title, chain, holder, origin, count)
          or has_claim(title, chain, first, origin, count)
      }
    }
  }
}

spec fn is_in(claims: Map<Holder, Set<Size>>, holder: Holder, origin: Size) -> Bool {
  claims.get(holder) is some(rows) and rows.has(origin)
}

pub fn claims_on(title: Title, chain: Chain) -> List<Claim> {
  claim every claimed: Claim { result.has(claimed) == is_claimed(title, chain, claimed) }

  flagged = Set.of(chain.flags.map(flag => flag.row))
  var claims = Map<Holder, Set<Size>>()
  for row in 0..title.documents.size {
    invariant every holder: Holder, origin: Size {
      is_in(claims, holder, origin) == has_claim(title, chain, holder, origin, row)
    }

    follow(edit claims, title, chain, row, flagged.has(row))
  }

  listed(claims, chain.tract)
}

// Passes claims on by the document in `row`, and adds its own if it's flagged.
fn follow(
  edit claims: Map<Holder, Set<Size>>,
  title: Title,
  chain: Chain,
  row: Size,
  is_flagged: Bool,
) {
  proved require row < title.documents.size, is_flagged == chain.has_flag(row)
  proved require every holder: Holder, origin: Size {
    is_in(claims, holder, origin) == has_claim(title, chain, holder, origin, row)
  }

  claim every holder: Holder, origin: Size {
    is_in(claims, holder, origin) == has_claim(title, chain, holder, origin, row + 1)
  }

  grant = title.documents[row].grant else return
  if not grant.covers(chain.tract) { return }

  gives_all = not Fraction.one().exceeds(grant.share.fraction)
  var rows = collect(edit claims, title.able_givers(row), gives_all)
  if is_flagged { _ = rows.add(row) }
  if not rows.is_empty() { give(edit claims, grant.receivers, rows) }
}

// Returns the rows under which any of the `able` givers has a claim.
fn collect(edit claims: Map<Holder, Set<Size>>, able: [Holder], gives_all: Bool) -> Set<Size> {
  claim every origin: Size {
    result.has(origin) == any giver in able { is_in(old claims, giver, origin) }
  }

  claim every holder: Holder, origin: Size {
    is_in(claims, holder, origin)
      == (is_in(old claims, holder, origin) and not (gives_all and able.has(holder)))
  }

  var rows = Set<Size>()
  for at, giver in able {
    invariant every origin: Size {
      rows.has(origin) == any earlier in able[..at] { is_in(old claims, earlier, origin) }
    }

    invariant every holder: Holder, origin: Size {
      is_in(claims, holder, origin)
        == (is_in(old claims, holder, origin) and not (gives_all and able[..at].has(holder)))
    }

    held = claims.get(giver) else continue
    rows.add_all(held)
    if gives_all { _ = claims.swap_remove(giver) }
  }

  rows
}

fn give(edit claims: Map<Holder, Set<Size>>, receivers: Receivers, rows: Set<Size>) {
  claim every holder: Holder, origin: Size {
    is_in(claims, holder, origin)
      == (is_in(old claims, holder, origin) or (receivers.has(holder) and rows.has(origin)))
  }

  for at, receiver in receivers.list {
    invariant every holder: Holder, origin: Size {
      is_in(claims, holder, origin)
        == (is_in(old claims, holder, origin)
          or (rows.has(origin)
            and any earlier in receivers.list[..at] { holder == :person(earlier.name) }))
    }

    claims.get_or_insert(:person(receiver.name), Set()).add_all(rows)
  }
}

fn listed(claims: Map<Holder, Set<Size>>, tract: Tract) -> List<Claim> {
  claim every claimed in result {
    claimed.tract == tract and is_in(claims, claimed.holder, claimed.row)
  }

  claim every holder, rows in claims {
    every row in rows { result.has(Claim { holder, tract, row }) }
  }

  var found = List<Claim>()
  for holder, rows in claims {
    for row in rows.keys().sorted() { found.push(Claim { holder, tract, row }) }
  }

  found
}
