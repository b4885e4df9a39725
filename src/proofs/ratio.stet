// Why each number has one form, and the laws of arithmetic that the other proofs use.
part of ratio

proof fn least_divides(top: Int, bottom: Int, from: Int) {
  require 0 < from <= bottom
  decreases bottom - from
  claim (top * least_bottom(top, bottom, from)) % bottom == 0

  if from < bottom { least_divides(top, bottom, from + 1) }
}

proof fn cancel(a: Int, b: Int, factor: Int) {
  require factor > 0
  claim (a * factor == b * factor) == (a == b)
  claim (a * factor <= b * factor) == (a <= b)
}

proof fn also_divides(a: Int, b: Int, c: Int, d: Int, n: Int) {
  require b > 0, d > 0, a * d == c * b
  claim if (a * n) % b == 0 { (c * n) % d == 0 }

  if (a * n) % b == 0 {
    count = a * n / b
    multiply_both_sides(a * n, count * b, d)
  }
}

proof fn same_least(a: Int, b: Int, c: Int, d: Int, from: Int) {
  require 0 < from <= b, from <= d, a * d == c * b
  decreases b - from
  claim least_bottom(a, b, from) == least_bottom(c, d, from)

  also_divides(a, b, c, d, from)
  also_divides(c, d, a, b, from)
  if from < b and from < d { same_least(a, b, c, d, from + 1) }
}

proof fn one_form(a: Ratio, b: Ratio) {
  require a.top * b.bottom == b.top * a.bottom
  claim a == b

  same_least(a.top, a.bottom, b.top, b.bottom, 1)
}

pub proof fn equal_forms(a: Int, b: Int, c: Int, d: Int) {
  require b > 0, d > 0, a * d == c * b
  claim Ratio.of(a, b) == Ratio.of(c, d)

  (left, right) = (Ratio.of(a, b), Ratio.of(c, d))
  one_form(left, right)
}

proof fn own_form(ratio: Ratio) { claim Ratio.of(ratio.top, ratio.bottom) == ratio }

// The schoolbook rules hold for any way of writing the two numbers.
pub proof fn by_cross_products(a: Int, b: Int, c: Int, d: Int) {
  require b > 0, d > 0
  claim Ratio.of(a, b).plus(Ratio.of(c, d)) == Ratio.of(a * d + c * b, b * d)
  claim Ratio.of(a, b).minus(Ratio.of(c, d)) == Ratio.of(a * d - c * b, b * d)
  claim Ratio.of(a, b).times(Ratio.of(c, d)) == Ratio.of(a * c, b * d)
  claim Ratio.of(a, b).is_at_most(Ratio.of(c, d)) == (a * d <= c * b)

  (x, y) = (Ratio.of(a, b), Ratio.of(c, d))
  equal_forms(x.top * y.bottom + y.top * x.bottom, x.bottom * y.bottom, a * d + c * b, b * d)
  equal_forms(x.top * y.bottom - y.top * x.bottom, x.bottom * y.bottom, a * d - c * b, b * d)
  equal_forms(x.top * y.top, x.bottom * y.bottom, a * c, b * d)
  cancel(x.top * y.bottom, y.top * x.bottom, b * d)
  cancel(a * d, c * b, x.bottom * y.bottom)
}

// On one denominator, sums and comparisons are those of the numerators.
proof fn on_one_bottom(a: Int, b: Int, bottom: Int) {
  require bottom > 0
  claim Ratio.of(a, bottom).plus(Ratio.of(b, bottom)) == Ratio.of(a + b, bottom)
  claim Ratio.of(a, bottom).minus(Ratio.of(b, bottom)) == Ratio.of(a - b, bottom)
  claim Ratio.of(a, bottom).is_at_most(Ratio.of(b, bottom)) == (a <= b)

  by_cross_products(a, bottom, b, bottom)
  equal_forms(a * bottom + b * bottom, bottom * bottom, a + b, bottom)
  equal_forms(a * bottom - b * bottom, bottom * bottom, a - b, bottom)
}

proof fn expand(ratio: Ratio, factor: Int, top: Int, bottom: Int) {
  require factor > 0, top == ratio.top * factor, bottom == ratio.bottom * factor
  claim bottom > 0 and Ratio.of(top, bottom) == ratio

  own_form(ratio)
  equal_forms(top, bottom, ratio.top, ratio.bottom)
}

// Three numbers' numerators over the product of their denominators, and that product.
spec fn over_one_bottom(a: Ratio, b: Ratio, c: Ratio) -> (Int, Int, Int, Int) {
  opaque

  claim result.3 > 0
  claim a == Ratio.of(result.0, result.3)
  claim b == Ratio.of(result.1, result.3)
  claim c == Ratio.of(result.2, result.3)

  bottom = a.bottom * b.bottom * c.bottom
  x = a.top * b.bottom * c.bottom
  y = b.top * a.bottom * c.bottom
  z = c.top * a.bottom * b.bottom
  expand(a, b.bottom * c.bottom, x, bottom)
  expand(b, a.bottom * c.bottom, y, bottom)
  expand(c, a.bottom * b.bottom, z, bottom)
  (x, y, z, bottom)
}

pub proof fn zero_and_one(a: Ratio) {
  claim a.plus(Ratio.zero()) == a and Ratio.zero().plus(a) == a
  claim a.minus(Ratio.zero()) == a and a.minus(a) == Ratio.zero()
  claim a.times(Ratio.zero()) == Ratio.zero() and Ratio.zero().times(a) == Ratio.zero()
  claim a.times(Ratio.one()) == a and Ratio.one().times(a) == a

  own_form(a)
  by_cross_products(a.top, a.bottom, 0, 1)
}

pub proof fn regroup(a: Ratio, b: Ratio, c: Ratio) {
  claim a.plus(b) == b.plus(a)
  claim a.plus(b).plus(c) == a.plus(b.plus(c))
  claim a.minus(b).minus(c) == a.minus(b.plus(c))
  claim a.plus(c).minus(b.plus(c)) == a.minus(b)
  claim a.plus(b).minus(b) == a and a.minus(b).plus(b) == a

  (x, y, z, bottom) = over_one_bottom(a, b, c)
  on_one_bottom(x, y, bottom)
  on_one_bottom(y, z, bottom)
  on_one_bottom(x, z, bottom)
  on_one_bottom(x + y, z, bottom)
  on_one_bottom(x - y, z, bottom)
  on_one_bottom(x, y + z, bottom)
  on_one_bottom(x + z, y + z, bottom)
  on_one_bottom(x + y, y, bottom)
  on_one_bottom(x - y, y, bottom)
}

pub proof fn compare(a: Ratio, b: Ratio, c: Ratio) {
  claim a.is_at_most(b) or b.is_at_most(a)
  claim (a.is_at_most(b) and b.is_at_most(a)) == (a == b)
  claim if a.is_at_most(b) and b.is_at_most(c) { a.is_at_most(c) }
  claim a.plus(b).is_at_most(c) == b.is_at_most(c.minus(a))
  claim a.is_at_most(a.plus(b)) == Ratio.zero().is_at_most(b)

  (x, y, z, bottom) = over_one_bottom(a, b, c)
  on_one_bottom(x, y, bottom)
  on_one_bottom(z, x, bottom)
  on_one_bottom(x + y, z, bottom)
  on_one_bottom(y, z - x, bottom)
  on_one_bottom(x, x + y, bottom)
}

pub proof fn add_in_order(a: Ratio, b: Ratio, c: Ratio) {
  claim a.plus(c).is_at_most(b.plus(c)) == a.is_at_most(b)
  claim if a.is_at_most(b) and Ratio.zero().is_at_most(c) { a.is_at_most(b.plus(c)) }

  regroup(b, c, c)
  compare(c, a, b.plus(c))
  compare(b, c, c)
  compare(a, b, b.plus(c))
}

pub proof fn multiply_out(a: Ratio, b: Ratio, c: Ratio) {
  claim a.times(b.plus(c)) == a.times(b).plus(a.times(c))
  claim if Ratio.zero().is_at_most(a) and b.is_at_most(c) { a.times(b).is_at_most(a.times(c)) }

  (x, y, z, bottom) = over_one_bottom(a, b, c)
  equal_forms(0, bottom, 0, 1)
  on_one_bottom(0, x, bottom)
  on_one_bottom(y, z, bottom)
  by_cross_products(x, bottom, y, bottom)
  by_cross_products(x, bottom, z, bottom)
  by_cross_products(x, bottom, y + z, bottom)
  on_one_bottom(x * y, x * z, bottom * bottom)
  if x >= 0 { scaling_keeps_order(y, z, x) }
}

pub proof fn parts_make_the_whole(a: Ratio, count: Int) {
  require count > 0
  claim a.times(Ratio.of(1, count)).times(Ratio.of(count, 1)) == a

  own_form(a)
  by_cross_products(a.top, a.bottom, 1, count)
  by_cross_products(a.top, a.bottom * count, count, 1)
  expand(a, count, a.top * count, a.bottom * count)
}

pub proof fn swap_factors(a: Ratio, b: Ratio, c: Ratio) {
  claim a.times(b) == b.times(a)
  claim a.plus(b).times(c) == a.times(c).plus(b.times(c))

  multiply_out(c, a, b)
}

pub proof fn subtract_first(a: Ratio, b: Ratio, c: Ratio) {
  claim a.minus(b).plus(c) == a.plus(c).minus(b)

  (x, y, z, bottom) = over_one_bottom(a, b, c)
  on_one_bottom(x, y, bottom)
  on_one_bottom(x, z, bottom)
  on_one_bottom(x - y, z, bottom)
  on_one_bottom(x + z, y, bottom)
}

pub proof fn divide_across(a: Int, b: Int, c: Int, d: Int) {
  require b > 0, c > 0, d > 0
  claim Ratio.of(a, b).over(Ratio.of(c, d)) == Ratio.of(a * d, b * c)

  (x, y) = (Ratio.of(a, b), Ratio.of(c, d))
  equal_forms(x.top * y.bottom, x.bottom * y.top, a * d, b * c)
}

// Dividing a part by its whole gives a rate from zero to one, and multiplying undoes that.
pub proof fn divide(a: Ratio, b: Ratio) {
  require Ratio.zero().is_at_most(a), a.is_at_most(b)
  claim b.times(a.over(b)) == a
  claim Ratio.zero().is_at_most(a.over(b)) and a.over(b).is_at_most(Ratio.one())
  claim if b == Ratio.zero() { a.over(b) == Ratio.zero() }

  (x, y, _, bottom) = over_one_bottom(a, b, b)
  equal_forms(0, bottom, 0, 1)
  on_one_bottom(0, x, bottom)
  on_one_bottom(x, y, bottom)
  if y > 0 {
    divide_across(x, bottom, y, bottom)
    equal_forms(x * bottom, bottom * y, x, y)
    by_cross_products(y, bottom, x, y)
    equal_forms(y * x, bottom * y, x, bottom)
    by_cross_products(x, y, 1, 1)
  }
}
