// The words that the claims in quantity.stet use. None of this is run.
part of quantity

spec fn amount_in(term: Term) -> Amount? {
  match term.value {
    :number(number) => number
    :measure(measure) | :size(measure) => measure.amount
    :unit(_) => none
  }
}

spec fn gauged_at(found: [Term], at: Int) -> Measure? {
  if found.get(at)?.value is some(:measure(size) | :size(size)) and size.unit.kind is :gauge {
    size
  } else {
    none
  }
}

spec fn container_at(found: [Term], at: Int) -> Unit? {
  if found.get(at)?.value is some(:unit(unit)) and unit.kind is :container { unit } else { none }
}

spec fn is_one(count: Amount) -> Bool {
  count.low.numerator == count.low.denominator and count.high is none
}

spec fn has_article(text: Str) -> Bool {
  text.bytes is ['a' | 'A', ' ', ..] | ['a' | 'A', 'n' | 'N', ' ', ..]
}

// Whether `sum` is exactly the amounts of the terms at `at` and just after it.
spec fn is_sum_at(sum: Amount, found: [Term], at: Int) -> Bool {
  0 <= at < found.size - 1
    and amount_in(found[at]) is some(first)
    and amount_in(found[at + 1]) is some(second)
    and first.high is none
    and second.high is none
    and sum.high is none
    and is_sum(sum.low, first.low, second.low)
}

spec fn is_one_and_a_bit(sum: Amount, found: [Term]) -> Bool {
  found.size > 1
    and amount_in(found[1]) is some(bit)
    and bit.high is none
    and sum.low.numerator * bit.low.denominator
      == (bit.low.denominator + bit.low.numerator) * sum.low.denominator
}

spec fn is_number_at(found: [Term], at: Int) -> Bool { found.get(at)?.value is some(:number(_)) }

// Whether the first term is as it was, or is a whole measure that has gained the number after it.
spec fn keeps_first(cut: [Term], joined: [Term]) -> Bool {
  joined.first() == cut.first()
    or (is_number_at(cut, 1)
      and cut[0].value is :measure(whole)
      and whole.amount.low.denominator == 1
      and joined.first()?.value is some(:measure(sum))
      and sum.unit == whole.unit
      and is_sum_at(sum.amount, cut, 0))
}

// Whether the term at `at`, which is 1 or 2, is as it was, unless a number may have been joined to
// it or to one before.
spec fn keeps(cut: [Term], joined: [Term], at: Int) -> Bool {
  joined.get(at) == cut.get(at)
    or is_number_at(cut, 1)
    or is_number_at(cut, at)
    or (is_number_at(cut, at + 1) and cut.get(at)?.value is some(:measure(_)))
}
