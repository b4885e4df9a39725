// Why a move keeps the total at one: on a common denominator, fractions add as whole numbers do.
part of ledger

proof fn has_parts(share: Fraction, whole: Int, count: Int) {
  require count * share.bottom() == share.top() * whole
  claim parts(share, whole) == count and is_measured(share, whole)
}

proof fn scale_share(share: Fraction, whole: Int, factor: Int) {
  require is_measured(share, whole)
  claim parts(share, whole * factor) == factor * parts(share, whole)
  claim is_measured(share, whole * factor)
}

proof fn finer_scale(shares: Map<Holder, Fraction>, whole: Int, amount: Fraction) {
  require totals_one(shares, whole)
  claim totals_one(shares, whole * amount.bottom())
  claim is_measured(amount, whole * amount.bottom())

  factor = amount.bottom()
  prove every _, share in shares {
    is_measured(share, whole * factor)
      and parts(share, whole * factor) == factor * parts(share, whole)
  } by {
    scale_share(share, whole, factor)
  }

  sum_scaled(
    shares.values(),
    factor,
    share => parts(share, whole),
    share => parts(share, whole * factor),
  )
}

// The total is counted in whole numbers, so its proof needs a sum in terms of those.
proof fn sum_by_cross_products(sum: Fraction, a: Fraction, b: Fraction) {
  require sum.value() == a.value().plus(b.value())
  claim sum.top() * (a.bottom() * b.bottom())
    == (a.top() * b.bottom() + b.top() * a.bottom()) * sum.bottom()

  (top, bottom) = (a.top() * b.bottom() + b.top() * a.bottom(), a.bottom() * b.bottom())
  ratio.by_cross_products(a.top(), a.bottom(), b.top(), b.bottom())
  ratio.by_cross_products(sum.top(), sum.bottom(), top, bottom)
  ratio.by_cross_products(top, bottom, sum.top(), sum.bottom())
}

// Both of these multiply out to the product of two denominators, which then cancels.
proof fn measure_sum(sum: Fraction, a: Fraction, b: Fraction, whole: Int) {
  require sum.value() == a.value().plus(b.value())
  require is_measured(a, whole), is_measured(b, whole)
  claim is_measured(sum, whole) and parts(sum, whole) == parts(a, whole) + parts(b, whole)

  sum_by_cross_products(sum, a, b)
  count = parts(a, whole) + parts(b, whole)
  both = a.bottom() * b.bottom()
  big.multiply_both_sides(
    whole,
    sum.top() * both,
    (a.top() * b.bottom() + b.top() * a.bottom()) * sum.bottom(),
  )
  big.multiply_both_sides(
    sum.bottom(),
    count * both,
    (a.top() * b.bottom() + b.top() * a.bottom()) * whole,
  )
  has_parts(sum, whole, count)
}

proof fn measure_rest(sum: Fraction, rest: Fraction, b: Fraction, whole: Int) {
  require rest.value() == sum.value().minus(b.value())
  require is_measured(sum, whole), is_measured(b, whole)
  claim is_measured(rest, whole) and parts(rest, whole) == parts(sum, whole) - parts(b, whole)

  ratio.regroup(sum.value(), b.value(), b.value())
  sum_by_cross_products(sum, rest, b)
  count = parts(sum, whole) - parts(b, whole)
  both = sum.bottom() * b.bottom()
  big.multiply_both_sides(
    whole,
    rest.top() * both,
    (sum.top() * b.bottom() - b.top() * sum.bottom()) * rest.bottom(),
  )
  big.multiply_both_sides(
    rest.bottom(),
    count * both,
    (sum.top() * b.bottom() - b.top() * sum.bottom()) * whole,
  )
  has_parts(rest, whole, count)
}

proof fn one_more_move(moves: [Move], move: Move) {
  require every at, earlier in moves { is_recorded_truly(earlier, moves[..at]) }
  require is_recorded_truly(move, moves)
  claim every at, each_move in moves + [move] {
    is_recorded_truly(each_move, (moves + [move])[..at])
  }
}

// A move changes only two shares. Its giver had a source already, and it's one for its receiver.
proof fn sources_are_kept(
  before: Map<Holder, Fraction>,
  after: Map<Holder, Fraction>,
  moves: [Move],
  move: Move,
) {
  require has_source(move.giver, moves), every holder, _ in before { has_source(holder, moves) }
  require every other: Holder {
    other == move.giver or other == move.receiver or after.get(other) == before.get(other)
  }

  claim every holder, _ in after { has_source(holder, moves + [move]) }
}

proof fn balance_up_to(row: Int, moves: [Move], count: Int, holder: Holder) {
  require 0 <= count <= moves.size
  require count == 0 or moves[count - 1].row <= row,
    every at in count..moves.size { moves[at].row > row }
  claim balance_after(row, moves, holder) == balance(moves[..count], holder)

  if count < moves.size { balance_up_to(row, moves[..moves.size - 1], count, holder) }
}

pub proof fn later_moves_change_nothing(row: Int, before: [Move], after: [Move], holder: Holder) {
  require before.is_prefix_of(after), every at in before.size..after.size { after[at].row > row }
  claim balance_after(row, after, holder) == balance_after(row, before, holder)

  if after.size > before.size {
    later_moves_change_nothing(row, before, after[..after.size - 1], holder)
  }
}

proof fn latest_is_at(row: Int, start: Fraction, changes: [(Size, Fraction)], count: Int) {
  require 0 <= count <= changes.size
  require count == 0 or changes[count - 1].0 <= row,
    every at in count..changes.size { changes[at].0 > row }
  claim latest(row, start, changes)
    == if count == 0 { start.value() } else { changes[count - 1].1.value() }

  if count < changes.size { latest_is_at(row, start, changes[..changes.size - 1], count) }
}

pub proof fn shares_make_the_pool(shares: [Fraction], moves: [Move], holders: [Holder]) {
  require shares.size == holders.size
  require every at, share in shares { share.value() == balance(moves, holders[at]) }
  claim fraction.sum_of(shares) == pooled(moves, holders)

  if holders.size > 0 {
    shares_make_the_pool(shares[..shares.size - 1], moves, holders[..holders.size - 1])
  }
}

// A pool has all of each share that's in it, and is empty only if they all are.
pub proof fn pool_has_each_share(ledger: Ledger, holders: [Holder]) {
  spec pool = pooled(ledger.moves, holders)
  claim Ratio.zero().is_at_most(pool)
  claim every holder in holders { ledger.held_by(holder).is_at_most(pool) }
  claim (pool == Ratio.zero()) == every holder in holders { ledger.held_by(holder) == Ratio.zero() }

  if holders.last() is some(last) {
    others = holders[..holders.size - 1]
    (before, held) = (pooled(ledger.moves, others), ledger.held_by(last))
    pool_has_each_share(ledger, others)
    ratio.compare(before, held, pool)
    ratio.compare(held, before, pool)
    ratio.compare(Ratio.zero(), before, pool)
    prove every holder in others { ledger.held_by(holder).is_at_most(pool) } by {
      ratio.add_in_order(ledger.held_by(holder), before, held)
    }
  }
}

pub proof fn later_moves_come_after(row: Int, before: [Move], after: [Move]) {
  require before.is_prefix_of(after), every at in before.size..after.size { after[at].row >= row }
  claim moves_before(row, after) == moves_before(row, before)

  if after.size > before.size { later_moves_come_after(row, before, after[..after.size - 1]) }
}

proof fn pool_without(moves: [Move], holders: [Holder], at: Int) {
  require 0 <= at < holders.size
  claim pooled(moves, holders)
    == pooled(moves, holders.without(at)).plus(balance(moves, holders[at]))

  (others, last) = (holders[..holders.size - 1], holders[holders.size - 1])
  if at < others.size {
    pool_without(moves, others, at)
    (rest, taken) = (pooled(moves, others.without(at)), balance(moves, holders[at]))
    ratio.regroup(rest, taken, balance(moves, last))
    ratio.regroup(rest, balance(moves, last), taken)
  }
}

pub proof fn pool_ignores_order(moves: [Move], a: [Holder], b: [Holder]) {
  require is_permutation(a, b)
  claim pooled(moves, a) == pooled(moves, b)

  if a.last() is some(last) {
    at = b.find(last) else never
    pool_without(moves, b, at)
    pool_ignores_order(moves, a[..a.size - 1], b.without(at))
  }
}
