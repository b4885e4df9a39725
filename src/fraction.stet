// Exact fractions of any size, from zero up. Denominators multiply with each generation, so no
// fixed width would be enough.
import big { Nat }

// A fraction is kept in lowest terms, so `==` compares values.
pub type Fraction { numerator: Nat, denominator: Nat }
  claim @denominator.value() > 0

pub spec fn Fraction.top(self) -> Int {
  claim result >= 0

  @numerator.value()
}

pub spec fn Fraction.bottom(self) -> Int { @denominator.value() }

pub spec fn is_same(a: Fraction, b: Fraction) -> Bool {
  a.top() * b.bottom() == b.top() * a.bottom()
}

pub spec fn is_at_most(a: Fraction, b: Fraction) -> Bool {
  a.top() * b.bottom() <= b.top() * a.bottom()
}

pub spec fn is_sum(total: Fraction, a: Fraction, b: Fraction) -> Bool {
  total.top() * (a.bottom() * b.bottom())
    == (a.top() * b.bottom() + b.top() * a.bottom()) * total.bottom()
}

pub spec fn is_product(product: Fraction, a: Fraction, b: Fraction) -> Bool {
  product.top() * (a.bottom() * b.bottom()) == (a.top() * b.top()) * product.bottom()
}

pub fn Fraction.zero() -> Fraction {
  claim result.top() == 0 and result.bottom() == 1

  Fraction { numerator: Nat.zero(), denominator: Nat.from_u64(1) }
}

pub fn Fraction.one() -> Fraction {
  claim result.top() == 1 and result.bottom() == 1

  Fraction { numerator: Nat.from_u64(1), denominator: Nat.from_u64(1) }
}

// One of `count` equal parts.
pub fn Fraction.one_over(count: Size) -> Fraction {
  require count > 0

  Fraction { numerator: Nat.from_u64(1), denominator: Nat.from_u64(u64(count)) }
}

fn divide_exactly(number: Nat, divisor: Nat) -> Nat {
  claim result.value() * divisor.value() == number.value() and divisor.value() > 0

  division = number.div_rem(divisor) else panic("a common divisor isn't zero")
  if not division.remainder.is_zero() { panic("a common divisor leaves no remainder") }
  division.quotient
}

fn in_lowest_terms(numerator: Nat, denominator: Nat) -> Fraction {
  proved require denominator.value() > 0
  claim result.top() * denominator.value() == numerator.value() * result.bottom()

  common = numerator.gcd(denominator)
  Fraction {
    numerator: divide_exactly(numerator, common),
    denominator: divide_exactly(denominator, common),
  }
}

pub fn Fraction.is_zero(self) -> Bool {
  claim result == (@top() == 0)

  @numerator.is_zero()
}

pub fn Fraction.exceeds(self, other: Fraction) -> Bool {
  claim result == not is_at_most(self, other)

  @numerator.mul(other.denominator).compare(other.numerator.mul(@denominator)) > 0
}

pub fn Fraction.plus(self, other: Fraction) -> Fraction {
  claim is_sum(result, self, other)

  in_lowest_terms(
    @numerator.mul(other.denominator).add(other.numerator.mul(@denominator)),
    @denominator.mul(other.denominator),
  )
}

// Returns none if `other` is larger.
pub fn Fraction.minus(self, other: Fraction) -> Fraction? {
  claim (result is not none) == is_at_most(other, self)
  claim if result is some(rest) { is_sum(self, rest, other) }

  difference = try @numerator.mul(other.denominator).checked_sub(other.numerator.mul(@denominator))
  in_lowest_terms(difference, @denominator.mul(other.denominator))
}

pub fn Fraction.times(self, other: Fraction) -> Fraction {
  claim is_product(result, self, other)

  in_lowest_terms(@numerator.mul(other.numerator), @denominator.mul(other.denominator))
}

pub fn total(fractions: [Fraction]) -> Fraction {
  var sum = Fraction.zero()
  for fraction in fractions { sum = sum.plus(fraction) }
  sum
}

// Reads "3/8", or a whole number such as "1".
pub fn Fraction.parse(text: Str) -> Fraction? {
  (above, below) = text.cut('/')
  numerator = try Nat.parse_decimal(above, above.size)
  digits = below else "1"
  denominator = try Nat.parse_decimal(digits, digits.size)
  if denominator.is_zero() { return none }
  in_lowest_terms(numerator, denominator)
}

pub Fraction is Equal

pub Fraction is Shown {
  fn text(self) -> Text {
    if @denominator == Nat.from_u64(1) { "{@numerator}" } else { "{@numerator}/{@denominator}" }
  }
}
