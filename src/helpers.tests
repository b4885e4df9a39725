import ./fraction { Fraction }

pub fn of(text: Str) -> Fraction { Fraction.parse(text) else panic("{text} isn't a fraction") }
