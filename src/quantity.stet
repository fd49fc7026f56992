// Decides which number in an ingredient line says how much to use, and which is a package's size.
part quantity_specs

import unicode
import ./amount { Amount }
import ./fraction { Fraction, is_sum }
import ./terms { Link, Measure, Term }
import ./units { Unit }
import ./words { is_next }

// `package` is the size of one can, or of one item such as a chicken.
pub data Quantity { amount: Amount? = none, unit: Unit? = none, package: Measure? = none }

// A further measure, as in "1 cup plus 2 tbsp" or "1 cup (120 g)".
pub data Extra { link: Link, measure: Measure }

// `end` is the offset just after the last number or unit that was used.
pub data Reading { quantity: Quantity, extras: List<Extra>, end: Size, is_ambiguous: Bool }

// Reads the quantity that `text` starts with.
pub fn read(text: Str) -> Reading? { of_terms(terms.read(text), text) }

// Whether `text` says how much but not of what, as "2", "1 1/2 cups" and "3 large" do.
pub fn is_bare(text: Str) -> Bool {
  read(text) is some(reading) and words.of(text[reading.end..]).all(word => terms.hedges.has(word))
}

// `cut` is the terms of `text`.
fn of_terms(take cut: List<Term>, text: Str) -> Reading? {
  // Unless the author is told of a doubt, the 14 of "14 oz" counts nothing but ounces.
  claim if gauged_at(old cut, 0) is some(size)
      and result is some(reading)
      and not reading.is_ambiguous {
    if reading.quantity.amount is some(count) {
      reading.quantity.unit == size.unit or (is_one(count) and has_article(text))
    }
  }

  // "14 oz can" has that size, or else there's a doubt.
  claim if gauged_at(old cut, 0) is some(size) and container_at(old cut, 1) is some(unit) {
    result is some(reading)
      and reading.quantity.unit == unit
      and (reading.quantity.package == size or reading.is_ambiguous)
  }

  // "2 14 oz cans" keeps both its count and its size.
  claim if (old cut).first()?.value is some(:number(count))
      and gauged_at(old cut, 1) is some(size)
      and container_at(old cut, 2) is some(unit) {
    result is some(reading) and reading.quantity == Quantity { amount: count, unit, package: size }
  }

  // So does "2 cans (14 oz)", if no further number follows.
  claim if (old cut).first()?.value is some(:measure(cans))
      and cans.unit.kind is :container
      and gauged_at(old cut, 1) is some(size)
      and (old cut)[1].link is :same_as
      and not is_number_at(old cut, 2) {
    result is some(reading)
      and reading.quantity == Quantity { amount: cans.amount, unit: cans.unit, package: size }
  }

  // Unless a container says so, or there's a doubt, a second number is never a size when a word
  // such as "plus" or "to" ties it to the first, or when it's in cups or spoons.
  claim if is_number_at(old cut, 0)
      and gauged_at(old cut, 1) is some(second)
      and ((old cut)[1].link is not :adjacent | :same_as
        or second.unit is :cup | :teaspoon | :tablespoon)
      and result is some(reading)
      and reading.quantity.unit is none
      and reading.quantity.package is not none {
    reading.is_ambiguous
  }

  // Where a line has just one number, as "1/3 cup" and "2-3 pears" do, that's its amount.
  claim if (old cut).size == 1 and (old cut)[0].value is :number(_) | :measure(_) {
    result is some(reading) and reading.quantity.amount == amount_in((old cut)[0])
  }

  // In any line, the amount is the first number, or that with the fraction that follows it, or the
  // one of "a can". Otherwise there's a doubt.
  claim if result is some(reading)
      and not reading.is_ambiguous
      and reading.quantity.amount is some(count) {
    count == amount_in((old cut)[0])
      or is_sum_at(count, old cut, 0)
      or (has_article(text) and (is_one(count) or is_one_and_a_bit(count, old cut)))
  }

  var found = cut
  if found.is_empty() { return none }
  is_unlikely_size = has_unlikely_size(found)
  bring_container_forward(edit found)
  is_ambiguous = separate_count_from_size(edit found, text) or join_mixed_number(edit found, text)
  count_article(edit found, text)
  join_trailing_fractions(edit found, text)

  // "Can you believe it?" and "Slice the pears" don't start with units.
  if found[0].value is :unit(unit)
      and unit.kind is not :dab
      and not is_next(text[found[0].end..], "of") {
    return none
  }

  (quantity, used) = interpret(found)
  var extras = List<Extra>(), end = found[used - 1].end
  for term in found[used..] {
    :measure(measure) | :size(measure) = term.value else break

    // In "2 (14.5) cans", the ounces were left out. It doesn't mean 14.5 cans.
    if quantity.unit is none and measure.unit.kind is not :gauge { break }
    extras.push(Extra {
      link: link_of_extra(term.link, quantity.package?.unit else quantity.unit, measure.unit),
      measure,
    })

    end = max(end, term.end)
  }

  may_be_one_amount = is_unlikely_size and quantity.unit is none and quantity.package is not none
  Reading { quantity, extras, end, is_ambiguous: is_ambiguous or may_be_one_amount }
}

// "4 6 oz fillets" is a count and a size, but "1 plus 1/2 lb beef" and "three quarter cup" aren't.
fn has_unlikely_size(found: [Term]) -> Bool {
  found[0].value is :number(_)
    and size_at(found, 1) is some(size)
    and (found[1].link is not :adjacent | :same_as or size.unit is :cup | :teaspoon | :tablespoon)
}

// Returns the quantity, and how many of the terms it took.
fn interpret(found: [Term]) -> (Quantity, Size) {
  require found.size > 0

  // Only the first number can be the amount. It isn't changed, and it keeps the unit that it was
  // written with, so the 14 of "14 oz" never counts cans or anything else.
  claim if result.0.amount is some(taken) {
    match found[0].value {
      :number(number) => taken == number
      :measure(measure) => taken == measure.amount and result.0.unit == measure.unit
      :size(_) | :unit(_) => false
    }
  }

  // In "14 oz can" and "2 14 oz cans", the weight is the package's size.
  claim every at in 0..2 {
    if at + 1 < found.size
        and (at == 0 or found[0].value is :number(_))
        and found[at].value is :measure(size) | :size(size)
        and size.unit.kind is :gauge
        and found[at + 1].value is :unit(unit)
        and unit.kind is :container {
      result.0.package == size and result.0.unit == unit and (result.0.amount is none) == (at == 0)
    }
  }

  // So it is in "2 cans (14 oz)".
  claim if found.size > 1
      and found[0].value is :measure(cans)
      and cans.unit.kind is :container
      and found[1].value is :measure(size)
      and size.unit.kind is :gauge
      and found[1].link is :same_as {
    result.0.package == size and result.0.amount == cans.amount
  }

  match found[0].value {
    :number(count) => {
      package = size_at(found, 1) else return (Quantity { amount: count }, 1)
      unit = counted_unit_at(found, 2)
      (Quantity { amount: count, unit, package }, if unit is none { 2 } else { 3 })
    }
    :size(package) => {
      unit = counted_unit_at(found, 1)
      (Quantity { unit, package }, if unit is none { 1 } else { 2 })
    }
    :measure(measure) => {
      if measure.unit.kind is :gauge
          and counted_unit_at(found, 1) is some(unit)
          and unit.kind is not :portion {
        return (Quantity { unit, package: measure }, 2)
      }

      with_later_size(measure.amount, measure.unit, found)
    }
    :unit(unit) => with_later_size(none, unit, found)
  }
}

// "2 cans (14 oz)" gives the size of one can, but "2 sticks (1 cup)" gives the same amount twice.
fn with_later_size(count: Amount?, unit: Unit, found: [Term]) -> (Quantity, Size) {
  if size_at(found, 1) is some(package)
      and unit.kind is not :gauge
      and (unit.kind is :container or found[1].value is :size(_))
      and found[1].link is not :plus | :minus | :in_total {
    return (Quantity { amount: count, unit, package }, 2)
  }

  (Quantity { amount: count, unit }, 1)
}

fn size_at(found: [Term], at: Size) -> Measure? {
  :measure(measure) | :size(measure) = (try found.get(at)).value else return none
  if measure.unit.kind is :gauge { measure } else { none }
}

fn counted_unit_at(found: [Term], at: Size) -> Unit? {
  :unit(unit) = (try found.get(at)).value else return none
  if unit.kind is :gauge { none } else { unit }
}

// With nothing between them, "1 lb 2 oz" adds up and "1 cup 120 g" doesn't.
table link_of_extra(link: Link, first: Unit?, second: Unit) -> Link {
  :adjacent | some(:pound)    | :ounce      => :plus
  :adjacent | some(:kilogram) | :gram       => :plus
  :adjacent | some(:cup)      | :tablespoon => :plus
  :adjacent | _               | _           => :same_as
  :either   | _               | _           => :same_as
  _         | _               | _           => link
}

// Reorders "400 g (14 oz) can" as "400 g can (14 oz)", so that the can is next to its size.
fn bring_container_forward(edit found: List<Term>) {
  at = if found[0].value is :number(_) { 1 } else { 0 }
  is_size_twice = size_at(found, at) is not none and size_at(found, at + 1) is not none
  if is_size_twice and counted_unit_at(found, at + 2)?.kind == :container {
    found.swap(at + 1, at + 2)
  }
}

// "2-14 oz cans" looks like a range, and "2 1/2 lb bags" like a mixed number, but each is more
// likely a count and a size. Returns true if the line has such a pair, whether or not it was split.
fn separate_count_from_size(edit found: List<Term>, text: Str) -> Bool {
  size = size_at(found, 0) else return false
  unit = counted_unit_at(found, 1) else return false
  (count, each_size) = size.amount.as_pair() else return false
  is_count = if size.amount.high is some(high) {
    is_over_double(high, size.amount.low)
  } else {
    // Only a packet holds less than an ounce, so "14 1/2 oz cans" aren't 14.
    is_too_small =
      size.unit is :ounce and unit.kind is :container and unit is not :packet | :package
    text[..found[1].end].trim_suffix(".").ends_with("s")
      and count.low.numerator > 1
      and not is_too_small
      and not size.amount.written.has('.')  // Nor are "2.5 lb bags" two.
  }

  if is_count {
    found[0].value = :size(Measure { amount: each_size, unit: size.unit })
    found.insert(0, Term { value: :number(count), link: :adjacent, end: found[0].end })
  }

  true
}

// Returns the offset of each count that looks like part of its package's size, anywhere in a line,
// as the 2 of "spinach (2 1/2 lb bags)" does. The lengths of "2 1/2-inch pieces" aren't packages.
pub fn hidden_counts(line: Str) -> Set<Size> {
  var counts = Set<Size>(), rest = line
  while rest != "" {
    cut = if amount.read(rest) is none { List<Term>() } else { terms.read(rest) }
    for at in 0..cut.size {
      // In "2 (3 1/2 oz) packages", the count has been given.
      if at > 0 and cut[at - 1].value is :number(_) { continue }
      size = size_at(cut, at) else continue
      if size.unit.is_length() or not starts_with_count(cut[at..], rest) { continue }
      after_previous = rest[(cut.get(at - 1)?.end else 0)..]
      counts.add(line.size - span(after_previous, size.amount).size)
    }

    rest = if cut.last() is some(last) { rest[last.end..] } else { after_word(rest) }
  }

  counts
}

// Whether the first of `cut` is two numbers, a count and a size. Three terms are enough to tell.
// The cloves of "2 1/2 tsp cloves" are the spice, and aren't counted.
fn starts_with_count(cut: [Term], text: Str) -> Bool {
  var found = copy cut.first_items(3)
  bring_container_forward(edit found)
  counted_unit_at(found, 1) != :clove
    and separate_count_from_size(edit found, text)
    and found[0].value is :number(_)
}

// Skips a word, a run of numerals and slashes, or else one character.
fn after_word(text: Str) -> Str {
  var rest = text
  first = rest.next_char() else return rest
  if unicode.is_letter(first) { return unicode.split_prefix_where(rest, unicode.is_letter).1 }
  if not is_in_fraction(first) { return rest }
  unicode.split_prefix_where(rest, is_in_fraction).1
}

fn is_in_fraction(character: Char) -> Bool {
  amount.is_numeral(character) or amount.is_slash(character)
}

// "One 1/4 oz packet" is a count and a size, but "one 1/2 cups" is a mixed number. Returns true if
// it could be either, as in "two 1/2 lb steaks", which is left as a count and a size.
fn join_mixed_number(edit found: List<Term>, text: Str) -> Bool {
  :number(whole) = found[0].value else return false
  :measure(share) = found.get(1)?.value else return false
  said = text[found[0].end..found[1].end].trim_start_chars(ascii_set(" -"))
  if not whole.is_spelled()
      or share.amount.is_spelled()
      or not share.amount.low.is_proper()
      or not said.starts_with(share.amount.written)
      or counted_unit_at(found, 2) is not none {
    return false
  }

  may_be_size = share.unit.kind is :gauge
    and share.unit is not :cup | :teaspoon | :tablespoon
    and not said.trim_suffix(".").ends_with("s")
  if may_be_size { return true }

  written = span(text[..found[1].end - said.size + share.amount.written.size], whole)
  sum = whole.plus(share.amount, written) else return true
  found[1].value = :measure(Measure { amount: sum, unit: share.unit })
  _ = found.remove(0)
  false
}

// "A cup and a half" gives the end of its amount after the unit.
fn join_trailing_fractions(edit found: List<Term>, text: Str) {
  require found.size > 0

  // A quantity is made from the first three terms at most.
  claim keeps_first(old found, found) and keeps(old found, found, 1) and keeps(old found, found, 2)
  claim found.size <= (old found).size

  var joined = List<Term>()
  for at, term in found {
    invariant joined.size <= at and (at == 0 or joined.size > 0)

    invariant if at > 1 { joined.size > 1 or (at == 2 and is_number_at(found, 1)) }
    invariant if at > 2 and not is_number_at(found, 1) {
      joined.size > 2 or (at == 3 and is_number_at(found, 2))
    }

    invariant if at > 3 and not is_number_at(found, 1) and not is_number_at(found, 2) {
      joined.size > 3 or (at == 4 and is_number_at(found, 3))
    }

    if with_trailing_fraction(found[..at], term, text) is some(measure) {
      edit last = joined[joined.size - 1]
      last.value = :measure(measure)
      last.end = term.end
    } else {
      joined.push(term)
    }
  }

  found = joined
}

fn with_trailing_fraction(before: [Term], term: Term, text: Str) -> Measure? {
  claim if result is some(sum) {
    term.value is :number(share)
      and before.last()?.value is some(:measure(whole))
      and sum.unit == whole.unit
      and whole.amount.high is none
      and share.high is none
      and sum.amount.high is none
      and is_sum(sum.amount.low, whole.amount.low, share.low)
      and whole.amount.low.denominator == 1
  }

  :number(share) = term.value else return none
  previous = try before.last()
  :measure(measure) = previous.value else return none
  joint = text[previous.end..term.end].trim_suffix(share.written).trim().lower_ascii()

  // "And half a lemon" is another food.
  rest = text[term.end..]
  if joint is not "and" | "&" or is_next(rest, "a") or is_next(rest, "an") { return none }

  start = before.get(before.size - 2)?.end else 0
  written = span(text[start..term.end], measure.amount)
  Measure { amount: try measure.amount.plus(share, written), unit: measure.unit }
}

// Returns `text` from where `first` is written in it.
fn span(text: Str, first: Amount) -> Str {
  from text

  text[text.find_bytes(first.written) else panic("an amount is written in its line")..]
}

// Nobody asks for a can of 2 to 14 ounces.
pub fn is_over_double(high: Fraction, low: Fraction) -> Bool {
  i128(high.numerator) * i128(low.denominator) > 2 * i128(low.numerator) * i128(high.denominator)
}

// "A cup" and "a 14 oz can" are one each, but "a 1/2 cup" and "a few sprigs" aren't.
fn count_article(edit found: List<Term>, text: Str) {
  (article, some(rest)) = text.cut(' ') else return
  if article.lower_ascii() is not "a" | "an" or is_next(rest, "few") or is_next(rest, "couple") {
    return
  }

  one = Amount { written: article, low: Fraction.whole(1) }
  is_package = size_at(found, 0) is not none and counted_unit_at(found, 1) is not none
  if found[0].value is :unit(unit) {
    found[0].value = :measure(Measure { amount: one, unit })
  } else if is_package or found[0].value is :size(_) {
    found.insert(0, Term { value: :number(one), link: :adjacent, end: article.size })
  }
}
