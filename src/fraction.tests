import ./helpers { of }

test "a fraction is shown in lowest terms" {
  expect "{of("6/16")}" == "3/8"
  expect "{of("4/4")}" == "1" and of("4/4") == Fraction.one()
  expect "{of("0/7")}" == "0" and of("0/7") == Fraction.zero()
}

test "only digits and one slash make a fraction" {
  expect Fraction.parse(each("", "/", "1/", "/2", "1/0", "-1/2", "0.5", "1/2/3", "1 /2")) is none
}

test "three thirds are exactly one" {
  third = Fraction.one_over(3)
  expect total([third, third, third]) == Fraction.one()
}

test "a fraction can outgrow any machine word" {
  var share = Fraction.one()
  for _ in 0..100 { share = share.times(of("1/3")) }
  expect "{share}" == "1/515377520732011331036461129765621272702107522001"
  expect Fraction.one().minus(share)?.plus(share) == Fraction.one()
}

type Denominator = u8 where it > 0

test "arithmetic agrees with plain integers" (a: u8, b: Denominator, c: u8, d: Denominator) {
  (left, right) = (of("{a}/{b}"), of("{c}/{d}"))
  (ad, cb, bd) = (Int(a) * d, Int(c) * b, Int(b) * d)
  expect left.plus(right) == of("{ad + cb}/{bd}")
  expect left.times(right) == of("{Int(a) * c}/{bd}")
  if not right.is_zero() { expect left.over(right) == of("{ad}/{cb}") }
  expect left.exceeds(right) == (ad > cb)
  expect left.minus(right) == if ad < cb { none } else { some(of("{ad - cb}/{bd}")) }
}
