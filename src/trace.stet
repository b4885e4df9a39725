// How a share came down from the root of title.
import ./chain { Chain }
import ./document { Document }
import ./findings
import ./ledger { Holder, Move }
import ./report { Line }
import ./title { Title }
import ./wording { holder_name, of_the_whole }

// The moves behind what `holder` had after `row`, the oldest first: those that brought it down from
// the root, and those by which the holder gave some of it away. Shares merge in a holder's hands,
// so everything that a giver had received counts, back to the last time that they held nothing.
pub fn moves_behind(chain: Chain, holder: Holder, row: Size) -> List<Move> {
  if chain.ledger.history(holder).after(row).is_zero() { return [] }

  var to_explain = Set.of([holder]), found = List<Move>()
  for _, moves in reverse chain.ledger.moves.chunks_by(move => move.row).list() {
    if moves[0].row > row { continue }

    // Signers give what they held before the row, so what they receive in it isn't a source of
    // that.
    var givers = Set<Holder>()
    for _, move in reverse moves {
      if to_explain.has(move.receiver) {
        if move.receiver_share == move.amount { _ = to_explain.swap_remove(move.receiver) }
        _ = givers.add(move.giver)
        found.push(move)
      } else if move.giver == holder and (to_explain.has(holder) or givers.has(holder)) {
        found.push(move)
      }
    }

    to_explain.add_all(givers)
  }

  found.reversed()
}

pub fn lines(title: Title, chain: Chain, holder: Holder, row: Size) -> List<Line> {
  share = chain.ledger.history(holder).after(row)
  standing = title.standing_after(row, holder)
  opening = "After {wording.row_number(row)}, " + match standing {
    _ if share.is_zero() => "{holder_name(holder)} holds nothing."
    :living => "{holder_name(holder)} holds {of_the_whole(share)}."
    :estate(death_row) => "{of_the_whole(share)} is unresolved in the estate of {holder_name(holder)}, who had died according to {wording.row_number(death_row)}."
    :unrooted => "no root of title accounts for {of_the_whole(share)}."
  }

  var found: List<Line> = [Line { text: opening, tone: :holdings }, Line { text: "" }]
  for moves in moves_behind(chain, holder, row).chunks_by(move => move.row) {
    document = title.documents[moves[0].row]
    found.push(Line { text: wording.citation(moves[0].row, document), tone: :heading })
    for move in moves {
      found.push(Line { text: describe(move, document, holder), indent: 1 })
    }

    for flag in chain.flags.filter(flag => flag.row == moves[0].row) {
      text = if flag.signer is none {
        "It gives {of_the_whole(flag.stated)}, but only {flag.held} was there to give."
      } else {
        findings.of_flag(title, flag).text
      }

      found.push(Line { text: "! {text}", tone: :warning, indent: 1 })
    }
  }

  found
}

fn describe(move: Move, document: Document, traced: Holder) -> Text {
  giver = if move.giver is :person(name) { name } else { document.giver() }
  receiver = holder_name(move.receiver)
  passed = "{giver} → {receiver}: {of_the_whole(move.amount)}"
  if move.giver == traced { return "{passed}, leaving {move.giver_share}" }
  if move.receiver_share == move.amount { passed } else { "{passed}, making {move.receiver_share}" }
}
