// What digits mean, for the claims in amount.stet. None of this is run.
part of amount

// The digits that start at `at`, if there are any.
spec fn digits_at(text: [u8], at: Int) -> [u8] {
  if 0 <= at <= text.size { text[at..text.skip(at, ascii_set("0123456789"))] } else { [] }
}

spec fn value(digits: [u8]) -> Int { value_of_digits(digits, 10) }

spec fn equals(number: Fraction, above: Int, below: Int) -> Bool {
  below > 0 and number.numerator * below == above * number.denominator
}

// If `text` starts as "2/3" does, whether `number` is exactly that.
spec fn fits_fraction(number: Fraction, text: [u8]) -> Bool {
  above = digits_at(text, 0)
  below = digits_at(text, above.size + 1)
  if above.size > 0 and text.get(above.size) == '/' and below.size > 0 {
    equals(number, value(above), value(below))
  } else {
    true
  }
}

// If `text` starts as "1.25" or ".5" does, whether `number` is exactly that.
spec fn fits_decimal(number: Fraction, text: [u8]) -> Bool {
  whole = digits_at(text, 0)
  places = digits_at(text, whole.size + 1)
  scale = Int(10).power(places.size)
  if text.get(whole.size) == '.' and places.size > 0 {
    equals(number, value(whole) * scale + value(places), scale)
  } else {
    true
  }
}

spec fn after_digits(text: [u8]) -> [u8] { text[digits_at(text, 0).size..] }

// Whether `text` starts with a fraction such as "1/2", which is below one and not too long to hold.
spec fn starts_with_share(text: [u8]) -> Bool {
  above = digits_at(text, 0)
  text.get(above.size) == '/'
    and 0 < value(above) < value(digits_at(text, above.size + 1)) <= Int.max_value()
}

// Whether the digits that `text` starts with are followed by a space and another digit.
spec fn has_second_number(text: [u8]) -> Bool {
  starts_with_digit(text) and after_digits(text) is [' ', '0'..='9', ..]
}

spec fn is_mixed(text: [u8]) -> Bool {
  has_second_number(text) and starts_with_share(after_digits(text)[1..])
}

// If `text` starts as "1 1/2" does, whether `number` is exactly that.
spec fn fits_mixed(number: Fraction, text: [u8]) -> Bool {
  if not is_mixed(text) { return true }
  share = after_digits(text)[1..]
  above = digits_at(share, 0)
  below = digits_at(share, above.size + 1)
  equals(number, value(digits_at(text, 0)) * value(below) + value(above), value(below))
}

// Whether a reader that leaves `rest` took all the digits that `text` starts with, and got their
// value if it took no more.
spec fn fits_whole(above: Int, below: Int, text: [u8], rest: [u8]) -> Bool {
  digits = digits_at(text, 0)
  taken = text.size - rest.size
  digits.size == 0
    or taken > digits.size
    or (taken == digits.size and above == value(digits) * below)
}

spec fn is_as_written(number: Fraction, text: [u8], rest: [u8]) -> Bool {
  fits_whole(number.numerator, number.denominator, text, rest)
    and fits_fraction(number, text)
    and fits_decimal(number, text)
    and fits_mixed(number, text)
}

spec fn starts_with_digit(text: [u8]) -> Bool { text.size > 0 and '0' <= text[0] <= '9' }

spec fn are_words(names: [(Text, u16)]) -> Bool {
  every pair in names { pair.0.size > 0 and 'a' <= pair.0[0] <= 'z' }
}

// Adding a fraction that was reduced is the same as adding it as it was written.
proof fn adds_unreduced(sum: Fraction, whole: Int, share: Fraction, above: Int, below: Int) {
  require equals(sum, whole * share.denominator + share.numerator, share.denominator)

  claim if equals(share, above, below) { equals(sum, whole * below + above, below) }
}
