// Why a move keeps the total at one: on a common denominator, fractions add as whole numbers do.
part of ledger

proof fn has_parts(share: Fraction, whole: Int, count: Int) {
  require count * share.bottom() == share.top() * whole
  claim parts(share, whole) == count and is_measured(share, whole)
}

proof fn scale_share(share: Fraction, whole: Int, factor: Int) {
  require is_measured(share, whole)
  claim parts(share, whole * factor) == factor * parts(share, whole)
  claim is_measured(share, whole * factor)

  has_parts(share, whole * factor, factor * parts(share, whole))
}

proof fn finer_scale(shares: Map<Holder, Fraction>, whole: Int, amount: Fraction) {
  require totals_one(shares, whole)
  claim totals_one(shares, whole * amount.bottom())
  claim is_measured(amount, whole * amount.bottom())

  factor = amount.bottom()
  has_parts(amount, whole * factor, amount.top() * whole)
  prove every _, share in shares {
    is_measured(share, whole * factor)
      and parts(share, whole * factor) == factor * parts(share, whole)
  } by {
    scale_share(share, whole, factor)
  }

  sum_scaled(
    shares.values(),
    factor,
    share => parts(share, whole),
    share => parts(share, whole * factor),
  )
}

// Over the product of two denominators, parts add and subtract as the numerators do.
proof fn cross_multiply(a: Fraction, b: Fraction, whole: Int) {
  require is_measured(a, whole), is_measured(b, whole)

  claim parts(a, whole) * (a.bottom() * b.bottom()) == a.top() * b.bottom() * whole
  claim parts(b, whole) * (a.bottom() * b.bottom()) == b.top() * a.bottom() * whole
}

proof fn cancel(factor: Int, a: Int, b: Int) {
  require factor > 0, factor * a == factor * b
  claim a == b
}

proof fn measure_sum(sum: Fraction, a: Fraction, b: Fraction, whole: Int) {
  require is_sum(sum, a, b), is_measured(a, whole), is_measured(b, whole)
  claim is_measured(sum, whole) and parts(sum, whole) == parts(a, whole) + parts(b, whole)

  count = parts(a, whole) + parts(b, whole)
  both = a.bottom() * b.bottom()
  cross_multiply(a, b, whole)
  big.multiply_both_sides(
    whole,
    sum.top() * both,
    (a.top() * b.bottom() + b.top() * a.bottom()) * sum.bottom(),
  )
  big.multiply_both_sides(
    sum.bottom(),
    count * both,
    (a.top() * b.bottom() + b.top() * a.bottom()) * whole,
  )
  cancel(both, count * sum.bottom(), sum.top() * whole)
  has_parts(sum, whole, count)
}

proof fn measure_rest(sum: Fraction, rest: Fraction, b: Fraction, whole: Int) {
  require is_sum(sum, rest, b), is_measured(sum, whole), is_measured(b, whole)
  claim is_measured(rest, whole) and parts(rest, whole) == parts(sum, whole) - parts(b, whole)

  count = parts(sum, whole) - parts(b, whole)
  both = sum.bottom() * b.bottom()
  cross_multiply(sum, b, whole)
  big.multiply_both_sides(
    whole,
    rest.top() * both,
    (sum.top() * b.bottom() - b.top() * sum.bottom()) * rest.bottom(),
  )
  big.multiply_both_sides(
    rest.bottom(),
    count * both,
    (sum.top() * b.bottom() - b.top() * sum.bottom()) * whole,
  )
  cancel(both, count * rest.bottom(), rest.top() * whole)
  has_parts(rest, whole, count)
}
