// Exact numbers. Nothing here rounds: a number that doesn't fit is refused.

pub type Natural = Int where it >= 0

pub type Fraction { pub readonly numerator: Natural, pub readonly denominator: Natural }
  where denominator > 0

pub spec fn is_sum(sum: Fraction, first: Fraction, second: Fraction) -> Bool {
  sum.numerator * second.denominator * first.denominator
    == (first.numerator * second.denominator + second.numerator * first.denominator)
      * sum.denominator
}

pub fn Fraction.whole(number: Natural) -> Fraction {
  claim result.numerator == number and result.denominator == 1

  Fraction { numerator: number, denominator: 1 }
}

// Returns `whole` and `above`/`below` together, in lowest terms.
pub fn Fraction.mixed(whole: Natural, above: Natural, below: Natural) -> Fraction? {
  claim (result is none) == (below == 0 or whole * below + above > Int.max_value())
  claim if result is some(sum) {
    sum.numerator * below == (whole * below + above) * sum.denominator
  }

  if below == 0 { return none }
  total = try (try whole.checked_mul(below)).checked_add(above)
  common = total.gcd(below)
  Fraction { numerator: total / common, denominator: below / common }
}

pub fn Fraction.is_below(self, other: Fraction) -> Bool {
  claim result == (@numerator * other.denominator < other.numerator * @denominator)

  i128(@numerator) * i128(other.denominator) < i128(other.numerator) * i128(@denominator)
}

pub fn Fraction.is_proper(self) -> Bool { 0 < @numerator < @denominator }

pub Fraction is Shown {
  fn text(self) -> Text {
    if @denominator == 1 { "{@numerator}" } else { "{@numerator}/{@denominator}" }
  }
}
