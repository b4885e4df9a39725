// Who holds one right in one parcel, and the moves that brought it to them. Shares change nowhere
// else, so the rules about totals and tracing are stated here.
import big
import ./fraction { Fraction }
import ./ratio { Ratio }

part proofs/ledger

// The whole starts out `unrooted`, and stays so until a root of title accounts for it.
pub type Holder = unrooted | person(Text)

// The document in `row` passed `amount` from `giver` to `receiver`. The last two fields are what
// each of them held afterward.
pub data Move {
  row: Size,
  giver: Holder,
  receiver: Holder,
  amount: Fraction,
  giver_share: Fraction,
  receiver_share: Fraction,
}

// If so, all that the receiver holds came by this move, and nothing by an earlier one.
pub fn Move.receiver_had_nothing(self) -> Bool { @receiver_share == @amount }

// A common denominator of all the shares, which only the proofs use. It makes their total a sum of
// whole numbers, which the prover can follow through a change to a Map.
spec data Scale { whole: Int }

pub type Ledger {
  pub readonly shares: Map<Holder, Fraction>,
  pub readonly moves: List<Move>,
  scale: ProofOnly<Scale>,
}
  // The shares total exactly one.
  claim totals_one(@shares, @scale.whole)

  // Everyone with a share received it by a move, and so did each giver, back to the root.
  claim every holder, _ in @shares { has_source(holder, @moves) }
  claim every at, move in @moves { has_source(move.giver, @moves[..at]) }

  // Each share is exactly what the moves add up to, now and after each of them.
  claim every holder: Holder { value_in(@shares, holder) == balance(@moves, holder) }
  claim every at, move in @moves { is_recorded_truly(move, @moves[..at]) }
  claim is_in_order(@moves)

// What someone has received, less what they've given.
pub spec fn balance(moves: [Move], holder: Holder) -> Ratio {
  last = moves.last() else return if holder is :unrooted { Ratio.one() } else { Ratio.zero() }
  before = balance(moves[..moves.size - 1], holder)
  if holder == last.giver { return before.minus(last.amount.value()) }
  if holder == last.receiver { before.plus(last.amount.value()) } else { before }
}

// The same, once the document in `row` has taken effect.
pub spec fn balance_after(row: Int, moves: [Move], holder: Holder) -> Ratio {
  last = moves.last() else return balance(moves, holder)
  if last.row <= row {
    balance(moves, holder)
  } else {
    balance_after(row, moves[..moves.size - 1], holder)
  }
}

// The moves that had been made before the document in `row` took effect.
pub spec fn moves_before(row: Int, moves: [Move]) -> [Move] {
  claim every holder: Holder {
    balance(result, holder) == balance_after(row - 1, moves, holder)
  }

  last = moves.last() else return moves
  if last.row < row { moves } else { moves_before(row, moves[..moves.size - 1]) }
}

// What these holders have together.
pub spec fn pooled(moves: [Move], holders: [Holder]) -> Ratio {
  last = holders.last() else return Ratio.zero()
  pooled(moves, holders[..holders.size - 1]).plus(balance(moves, last))
}

pub spec fn are_distinct(holders: [Holder]) -> Bool {
  every i in 0..holders.size {
    every j in 0..i { holders[i] != holders[j] }
  }
}

spec fn is_recorded_truly(move: Move, earlier: [Move]) -> Bool {
  move.giver != move.receiver
    and move.giver_share.value() == balance(earlier, move.giver).minus(move.amount.value())
    and move.receiver_share.value() == balance(earlier, move.receiver).plus(move.amount.value())
}

spec fn is_in_order(moves: [Move]) -> Bool {
  every i in 0..moves.size {
    every j in i..moves.size { moves[i].row <= moves[j].row }
  }
}

pub spec fn value_in(shares: Map<Holder, Fraction>, holder: Holder) -> Ratio {
  if shares.get(holder) is some(share) { share.value() } else { Ratio.zero() }
}

// Each share is an exact number of parts out of `whole`, and those numbers add up to `whole`.
spec fn totals_one(shares: Map<Holder, Fraction>, whole: Int) -> Bool {
  whole > 0
    and (every _, share in shares { is_measured(share, whole) })
    and shares.values().sum(share => parts(share, whole)) == whole
}

spec fn parts(share: Fraction, whole: Int) -> Int {
  opaque

  claim if share.top() == 0 { result == 0 }

  if share.bottom() > 0 { share.top() * whole / share.bottom() } else { 0 }
}

spec fn is_measured(share: Fraction, whole: Int) -> Bool {
  opaque

  claim if share.top() == 0 { result }

  parts(share, whole) * share.bottom() == share.top() * whole
}

spec fn has_source(holder: Holder, moves: [Move]) -> Bool {
  holder is :unrooted or any move in moves { move.receiver == holder }
}

pub fn Ledger.new() -> Ledger {
  var shares = Map<Holder, Fraction>()
  shares[:unrooted] = Fraction.one()
  Ledger { shares, moves: [], scale: proof_only(Scale { whole: 1 }) }
}

fn share_in(shares: Map<Holder, Fraction>, holder: Holder) -> Fraction {
  shares.get(holder) else Fraction.zero()
}

pub spec fn Ledger.held_by(self, holder: Holder) -> Ratio { value_in(@shares, holder) }

pub fn Ledger.share_of(self, holder: Holder) -> Fraction {
  claim result.value() == @held_by(holder)

  share_in(@shares, holder)
}

pub fn Ledger.holds(self, holder: Holder) -> Bool { not @share_of(holder).is_zero() }

pub fn Ledger.pool_of(self, holders: [Holder]) -> Fraction {
  claim result.value() == pooled(@moves, holders)

  // Most documents have one giver, and this saves them the arithmetic.
  if holders is [only] {
    proof ratio.zero_and_one(@held_by(only))
    return @share_of(only)
  }

  shares = holders.map(holder => @share_of(holder))
  proof shares_make_the_pool(shares, @moves, holders)
  fraction.total(shares)
}

// There are three ways to look up an earlier share, and each is proved to give `balance_after`. Any
// one could do the others' jobs, but would go through the moves again for each share:
// - `shares_after` is for every holder after one row, as on a row's page. It makes one pass.
// - `share_after` is for one holder after one row, as in a trace. It searches back from that row.
// - A `History` is for one holder after many rows, as in a column of the table. It takes one pass
//   to make, and then a binary search for each row.

// The holders are in the order that they came in.
pub fn Ledger.shares_after(self, row: Int) -> Map<Holder, Fraction> {
  claim every holder: Holder {
    value_in(result, holder) == balance_after(row, @moves, holder)
  } by {
    balance_up_to(row, @moves, @moves.partition_point(move => move.row <= row), holder)
  }

  var shares = Ledger.new().shares
  for at, move in @moves[..@moves.partition_point(move => move.row <= row)] {
    invariant every holder: Holder { value_in(shares, holder) == balance(@moves[..at], holder) }

    shares[move.giver] = move.giver_share
    shares[move.receiver] = move.receiver_share
  }

  shares
}

// It's quick for a holder whom the document in `row` names.
pub fn Ledger.share_after(self, row: Int, holder: Holder) -> Fraction {
  claim result.value() == balance_after(row, @moves, holder)

  count = @moves.partition_point(move => move.row <= row)
  proof balance_up_to(row, @moves, count, holder)
  for at in reverse 0..count {
    invariant balance(@moves[..at], holder) == balance_after(row, @moves, holder)

    if @moves[at].giver == holder { return @moves[at].giver_share }
    if @moves[at].receiver == holder { return @moves[at].receiver_share }
  }

  Ledger.new().share_of(holder)
}

// One holder's share from the start, and from each row that changed it.
pub type History { start: Fraction, changes: List<(Size, Fraction)> }
  claim every i in 0..@changes.size {
    every j in i..@changes.size { @changes[i].0 <= @changes[j].0 }
  }

pub spec fn History.value_after(self, row: Int) -> Ratio { latest(row, @start, @changes) }

spec fn latest(row: Int, start: Fraction, changes: [(Size, Fraction)]) -> Ratio {
  last = changes.last() else return start.value()
  if last.0 <= row { last.1.value() } else { latest(row, start, changes[..changes.size - 1]) }
}

pub fn Ledger.history(self, holder: Holder) -> History {
  claim every row: Int {
    result.value_after(row) == balance_after(row, @moves, holder)
  }

  start = Ledger.new().share_of(holder)
  var changes = List<(Size, Fraction)>()
  for at, move in @moves {
    invariant every row: Int {
      latest(row, start, changes) == balance_after(row, @moves[..at], holder)
    }

    invariant every change in changes {
      every later in at..@moves.size { change.0 <= @moves[later].row }
    }

    prove latest(move.row, start, changes) == balance(@moves[..at], holder)
    if move.giver == holder { changes.push((move.row, move.giver_share)) }
    if move.receiver == holder { changes.push((move.row, move.receiver_share)) }
  }

  History { start, changes }
}

pub fn History.after(self, row: Int) -> Fraction {
  claim result.value() == @value_after(row)

  count = @changes.partition_point(change => change.0 <= row)
  proof latest_is_at(row, @start, @changes, count)
  if count == 0 { @start } else { @changes[count - 1].1 }
}

pub fn Ledger.move(edit self, row: Size, giver: Holder, receiver: Holder, amount: Fraction) {
  proved require giver != receiver, amount.top() > 0

  proved require every move in @moves { move.row <= row }

  // No caller ever takes more than the giver holds.
  proved require amount.value().is_at_most(@held_by(giver))

  // The giver loses exactly what the receiver gains, and nobody else is touched.
  claim @held_by(giver) == (old self).held_by(giver).minus(amount.value())
  claim @held_by(receiver) == (old self).held_by(receiver).plus(amount.value())
  claim every other: Holder {
    other == giver or other == receiver or @shares.get(other) == (old @shares).get(other)
  }

  // The move is recorded as it happened.
  claim @moves
    == old @moves + [
      Move {
        row,
        giver,
        receiver,
        amount,
        giver_share: @share_of(giver),
        receiver_share: @share_of(receiver),
      },
    ]

  // The giver has a share, and so has a source. Saying so first keeps the proof quick.
  proof ratio.compare(amount.value(), Ratio.zero(), Ratio.zero())
  prove @shares.has(giver) and has_source(giver, @moves)

  (held, had) = (@share_of(giver), @share_of(receiver))
  giver_share = held.minus(amount) else never
  receiver_share = had.plus(amount)

  // A finer scale measures the amount as well as every share.
  spec whole = @scale.whole * amount.bottom()
  proof finer_scale(@shares, @scale.whole, amount)
  proof measure_rest(held, giver_share, amount, whole)
  proof measure_sum(receiver_share, had, amount, whole)

  move = Move { row, giver, receiver, amount, giver_share, receiver_share }
  proof one_more_move(@moves, move)
  @scale = proof_only(Scale { whole })
  set_shares(edit @shares, move, @scale)
  proof sources_are_kept(old @shares, @shares, @moves, move)
  @moves.push(move)
}

fn set_shares(edit shares: Map<Holder, Fraction>, move: Move, scale: ProofOnly<Scale>) {
  spec whole = scale.whole
  proved require move.giver != move.receiver, totals_one(shares, whole)
  proved require is_measured(move.giver_share, whole), is_measured(move.receiver_share, whole)
  proved require parts(move.giver_share, whole) + parts(move.receiver_share, whole)
    == parts(share_in(shares, move.giver), whole) + parts(share_in(shares, move.receiver), whole)
  claim totals_one(shares, whole)
  claim shares.get(move.giver) == move.giver_share
    and shares.get(move.receiver) == move.receiver_share
  claim every other: Holder {
    other == move.giver or other == move.receiver or shares.get(other) == (old shares).get(other)
  }

  shares[move.giver] = move.giver_share
  shares[move.receiver] = move.receiver_share
}
