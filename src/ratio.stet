// Rational numbers for claims, which are never built. Each number has one form, so that a claim can
// be an ordinary equation.
part proofs/ratio

pub spec type Ratio { top: Int, bottom: Int }
  claim @bottom > 0 and least_bottom(@top, @bottom, 1) == @bottom

// The least denominator, starting at `from`, with which top/bottom can be written.
spec fn least_bottom(top: Int, bottom: Int, from: Int) -> Int {
  require from > 0
  decreases bottom - from
  claim result >= from

  if from >= bottom or (top * from) % bottom == 0 {
    from
  } else {
    least_bottom(top, bottom, from + 1)
  }
}

pub spec fn Ratio.of(top: Int, bottom: Int) -> Ratio {
  opaque

  require bottom > 0
  claim result.top * bottom == top * result.bottom

  least = least_bottom(top, bottom, 1)
  least_divides(top, bottom, 1)
  same_least(top, bottom, top * least / bottom, least, 1)
  Ratio { top: top * least / bottom, bottom: least }
}

pub spec fn Ratio.zero() -> Ratio { Ratio.of(0, 1) }

pub spec fn Ratio.one() -> Ratio { Ratio.of(1, 1) }

pub spec fn Ratio.plus(self, other: Ratio) -> Ratio {
  opaque
  Ratio.of(@top * other.bottom + other.top * @bottom, @bottom * other.bottom)
}

pub spec fn Ratio.minus(self, other: Ratio) -> Ratio {
  opaque
  Ratio.of(@top * other.bottom - other.top * @bottom, @bottom * other.bottom)
}

pub spec fn Ratio.times(self, other: Ratio) -> Ratio {
  opaque
  Ratio.of(@top * other.top, @bottom * other.bottom)
}

// It's zero unless `other` is above zero.
pub spec fn Ratio.over(self, other: Ratio) -> Ratio {
  opaque
  if other.top > 0 { Ratio.of(@top * other.bottom, @bottom * other.top) } else { Ratio.zero() }
}

pub spec fn Ratio.is_at_most(self, other: Ratio) -> Bool {
  opaque
  @top * other.bottom <= other.top * @bottom
}
