// How a share came down from the root of title.
import ./chain { Chain }
import ./document { Document }
import ./findings
import ./fraction { Fraction }
import ./ledger { Holder, Move }
import ./line { Line }
import ./title { Title, held_after }
import ./wording { holder_name, of_the_whole }

// The moves behind what `holder` had after `row`, the oldest first: those that brought it down from
// the root, and those by which the holder gave some of it away. Shares merge in a holder's hands,
// so everything that a giver had received counts, back to the last time that they held nothing.
pub fn moves_behind(chain: Chain, holder: Holder, row: Size) -> List<Move> {
  if chain.ledger.share_after(row, holder).is_zero() { return [] }

  var to_explain = Set.of([holder]), found = List<Move>()
  for _, moves in reverse chain.ledger.moves.chunks_by(move => move.row).list() {
    if moves[0].row > row { continue }

    // Signers give what they held before the row, so what they receive in it isn't a source of
    // that.
    received = moves.filter(move => to_explain.has(move.receiver))
    givers = Set.of(received.map(move => move.giver))
    shows_gifts = to_explain.has(holder) or givers.has(holder)
    for _, move in reverse moves {
      if to_explain.has(move.receiver) or (shows_gifts and move.giver == holder) {
        found.push(move)
      }
    }

    // Whatever they had before they last held nothing is no source of what they hold now.
    for move in received {
      if move.receiver_had_nothing() { _ = to_explain.swap_remove(move.receiver) }
    }

    to_explain.add_all(givers)
  }

  found.reversed()
}

pub fn lines(title: Title, chain: Chain, holder: Holder, row: Size) -> List<Line> {
  share = chain.ledger.share_after(row, holder)
  standing = title.standing_after(row, holder)
  opening = "After {wording.row_number(row)}, " + match standing {
    _ if share.is_zero() => "{holder_name(holder)} holds nothing."
    :living => "{holder_name(holder)} holds {of_the_whole(share)}."
    :estate(death_row) => "{of_the_whole(share)} is unresolved in the estate of {holder_name(holder)}, who had died according to {wording.row_number(death_row)}."
    :unrooted => "no root of title accounts for {of_the_whole(share)}."
  }

  var found: List<Line> = [Line { text: opening, tone: :holdings }, Line { text: "" }]
  for moves in moves_behind(chain, holder, row).chunks_by(move => move.row) {
    document = title.documents[moves[0].row]
    found.push(Line { text: wording.citation(moves[0].row, document), tone: :heading })
    for at, closing in closing_shares(chain, moves, holder) {
      found.push(Line { text: describe(moves[at], closing, document, holder), indent: 1 })
    }

    for flag in chain.flags.filter(flag => flag.row == moves[0].row) {
      text = if flag.signer is none {
        "It gives {of_the_whole(flag.stated)}, but only {flag.held} was there to give."
      } else {
        findings.of_flag(title, flag).text
      }

      found.push(Line { text: "! {text}", tone: :warning, indent: 1 })
    }
  }

  found
}

// Whose share the line for a move may give.
fn subject(move: Move, traced: Holder) -> Holder {
  if move.giver == traced { traced } else { move.receiver }
}

// For each of one document's moves, the share to end its line with. Only the last line about a
// holder has one, since nobody held what's left partway through a document.
fn closing_shares(chain: Chain, moves: [Move], traced: Holder) -> List<Fraction?> {
  claim result.size == moves.size and every at, closing in result {
    if closing is some(share) {
      share.value() == held_after(moves[at].row, chain, subject(moves[at], traced))
    }
  }

  var seen = Set<Holder>(), shares = List<Fraction?>.filled(moves.size, none)
  for at, move in reverse moves {
    holder = subject(move, traced)
    if seen.add(holder) { shares[at] = chain.ledger.share_after(move.row, holder) }
  }

  shares
}

fn describe(move: Move, closing: Fraction?, document: Document, traced: Holder) -> Text {
  giver = if move.giver is :person(name) { name } else { document.giver() }
  receiver = holder_name(move.receiver)
  passed = "{giver} → {receiver}: {of_the_whole(move.amount)}"
  share = closing else return passed
  if move.giver == traced { return "{passed}, leaving {share}" }
  if share == move.amount { passed } else { "{passed}, making {share}" }
}
