// Exact fractions of any size, from zero up. Denominators multiply with each generation, so no
// fixed width would be enough.
//
// Each operation is claimed once, of its `value`. `ratio.by_cross_products` proves that this is the
// schoolbook rule for numerators and denominators.
import big { Nat }
import ./ratio { Ratio }

// A fraction is kept in lowest terms, so `==` compares values.
pub type Fraction { numerator: Nat, denominator: Nat }
  claim @denominator.value() > 0

pub spec fn Fraction.top(self) -> Int {
  claim result >= 0

  @numerator.value()
}

pub spec fn Fraction.bottom(self) -> Int { @denominator.value() }

// The number that it stands for.
pub spec fn Fraction.value(self) -> Ratio {
  opaque

  claim result == Ratio.of(@top(), @bottom())
  claim Ratio.zero().is_at_most(result) and (result == Ratio.zero()) == (@top() == 0)

  ratio.by_cross_products(0, 1, @top(), @bottom())
  if @top() == 0 { ratio.equal_forms(0, @bottom(), 0, 1) }
  Ratio.of(@top(), @bottom())
}

pub fn Fraction.zero() -> Fraction {
  claim result.top() == 0 and result.bottom() == 1
  claim result.value() == Ratio.zero()

  Fraction { numerator: Nat.zero(), denominator: Nat.from_u64(1) }
}

pub fn Fraction.one() -> Fraction {
  claim result.top() == 1 and result.bottom() == 1
  claim result.value() == Ratio.one()

  Fraction { numerator: Nat.from_u64(1), denominator: Nat.from_u64(1) }
}

// One of `count` equal parts.
pub fn Fraction.one_over(count: Size) -> Fraction {
  require count > 0
  claim result.value() == Ratio.of(1, count)

  Fraction { numerator: Nat.from_u64(1), denominator: Nat.from_u64(u64(count)) }
}

fn divide_exactly(number: Nat, divisor: Nat) -> Nat {
  claim result.value() * divisor.value() == number.value() and divisor.value() > 0

  division = number.div_rem(divisor) else panic("a common divisor isn't zero")
  if not division.remainder.is_zero() { panic("a common divisor leaves no remainder") }
  division.quotient
}

fn in_lowest_terms(numerator: Nat, denominator: Nat) -> Fraction {
  proved require denominator.value() > 0
  claim result.top() * denominator.value() == numerator.value() * result.bottom()
  claim result.value() == Ratio.of(numerator.value(), denominator.value()) by {
    ratio.equal_forms(result.top(), result.bottom(), numerator.value(), denominator.value())
  }

  common = numerator.gcd(denominator)
  Fraction {
    numerator: divide_exactly(numerator, common),
    denominator: divide_exactly(denominator, common),
  }
}

pub fn Fraction.is_zero(self) -> Bool {
  claim result == (@top() == 0)

  @numerator.is_zero()
}

pub fn Fraction.exceeds(self, other: Fraction) -> Bool {
  claim result == not @value().is_at_most(other.value())

  proof ratio.by_cross_products(@top(), @bottom(), other.top(), other.bottom())
  @numerator.mul(other.denominator).compare(other.numerator.mul(@denominator)) > 0
}

pub fn Fraction.plus(self, other: Fraction) -> Fraction {
  claim result.value() == @value().plus(other.value())

  proof ratio.by_cross_products(@top(), @bottom(), other.top(), other.bottom())
  in_lowest_terms(
    @numerator.mul(other.denominator).add(other.numerator.mul(@denominator)),
    @denominator.mul(other.denominator),
  )
}

// Returns none if `other` is larger.
pub fn Fraction.minus(self, other: Fraction) -> Fraction? {
  claim (result is not none) == other.value().is_at_most(@value())
  claim if result is some(rest) { rest.value() == @value().minus(other.value()) }

  proof ratio.by_cross_products(@top(), @bottom(), other.top(), other.bottom())
  proof ratio.by_cross_products(other.top(), other.bottom(), @top(), @bottom())
  difference = try @numerator.mul(other.denominator).checked_sub(other.numerator.mul(@denominator))
  in_lowest_terms(difference, @denominator.mul(other.denominator))
}

pub fn Fraction.times(self, other: Fraction) -> Fraction {
  claim result.value() == @value().times(other.value())

  proof ratio.by_cross_products(@top(), @bottom(), other.top(), other.bottom())
  in_lowest_terms(@numerator.mul(other.numerator), @denominator.mul(other.denominator))
}

pub fn Fraction.over(self, other: Fraction) -> Fraction {
  proved require other.top() > 0
  claim result.value() == @value().over(other.value())

  proof ratio.divide_across(@top(), @bottom(), other.top(), other.bottom())
  in_lowest_terms(@numerator.mul(other.denominator), @denominator.mul(other.numerator))
}

pub spec fn sum_of(fractions: [Fraction]) -> Ratio {
  last = fractions.last() else return Ratio.zero()
  sum_of(fractions[..fractions.size - 1]).plus(last.value())
}

pub fn total(fractions: [Fraction]) -> Fraction {
  claim result.value() == sum_of(fractions)

  var sum = Fraction.zero()
  for at, fraction in fractions {
    invariant sum.value() == sum_of(fractions[..at])

    sum = sum.plus(fraction)
  }

  sum
}

// Reads "3/8", or a whole number such as "1".
pub fn Fraction.parse(text: Str) -> Fraction? {
  (above, below) = text.cut('/')
  numerator = try Nat.parse_decimal(above, above.size)
  digits = below else "1"
  denominator = try Nat.parse_decimal(digits, digits.size)
  if denominator.is_zero() { return none }
  in_lowest_terms(numerator, denominator)
}

pub Fraction is Equal

pub Fraction is Shown {
  fn text(self) -> Text {
    if @denominator == Nat.from_u64(1) { "{@numerator}" } else { "{@numerator}/{@denominator}" }
  }
}
