// Cuts the start of an ingredient line into numbers and units, without deciding what they mean.
import unicode
import ./amount { Amount }
import ./fraction { Fraction }
import ./lexicon
import ./units { Unit }
import ./words { is_next, skip_phrase }

pub data Measure { amount: Amount, unit: Unit }

pub Measure is Shown {
  fn text(self) -> Text { "{@amount} {@unit.name}" }
}

// A `size` is a measure whose wording shows that it describes one item, as "3-pound" does.
pub type Value = number(Amount) | measure(Measure) | size(Measure) | unit(Unit)

// How a term is tied to the one before it.
pub type Link = adjacent | plus | minus | up_to | same_as | either | in_total

// `end` is the offset just after the term.
pub data Term { value: Value, link: Link, end: Size }

pub const hedges: List<Text> = """
  a an of x about approx approximately around roughly scant generous good heaping heaped level
  rounded packed firmly lightly loosely large big medium small tiny thick thin whole full few couple
  several us lg med sm
  """.words()
  .map(word => Text(word))

const link_words: List<(Text, Link)> = [
  ("plus", :plus),
  ("and", :plus),
  ("minus", :minus),
  ("less", :minus),
  ("to", :up_to),
  ("or", :either),
]

// Returns the terms before the first ordinary word.
pub fn read(text: Str) -> List<Term> {
  // Whatever comes between them, the 14 and the ounces of "14 (ounce) can" are one term.
  claim every at in 2..result.size {
    not (result[at - 2].value is :number(_)
      and result[at - 1].value is :unit(gauge)
      and gauge.kind is :gauge
      and result[at].value is :unit(unit)
      and unit.kind is :container)
  }

  var terms = List<Term>(), rest = skip_phrase(text, "up to") else text
  loop {
    (link, next) = read_gap(rest, is_first: terms.is_empty())
    (value, after) = read_value(next) else return terms
    if value is :unit(unit) and unit.kind is :container { join_loose_size(edit terms) }
    is_total = ["total", "in total", "in all"].any(phrase => is_next(after, phrase))
    terms.push(Term {
      value,
      link: if is_total { :in_total } else { link },
      end: text.size - after.size,
    })

    rest = after
  }
}

// Makes a size of the last two terms, if they're a number and a unit that punctuation has parted.
fn join_loose_size(edit terms: List<Term>) {
  [.., first, second] = terms else return
  :number(number) = first.value else return
  :unit(unit) = second.value else return
  if unit.kind is not :gauge { return }

  size = Term { value: :size(Measure { amount: number, unit }), link: first.link, end: second.end }
  terms.truncate(terms.size - 2)
  terms.push(size)
}

// Skips the punctuation and small words before a term.
fn read_gap(text: Str, is_first: Bool) -> (Link, Str) {
  var link = Link.adjacent, rest = text
  while amount.read(rest) is none {
    if skip_hedge(rest) is some(after) {
      rest = after
    } else if not is_first and read_link_word(rest) is some((named, after)) {
      link = named
      rest = after
    } else {
      var after = rest
      match after.next_char() else break {
        '+' | '&' => link = :plus
        '-' | '–' | '—' => link = :up_to
        '(' | '[' | '/' | '|' | ',' | '=' => link = :same_as
        ' ' | ')' | ']' | '×' | '*' | '~' | '.' => {}
        else => break
      }

      rest = after
    }
  }

  (link, rest)
}

fn skip_hedge(text: Str) -> Str? {
  for hedge in hedges {
    if skip_phrase(text, hedge) is some(rest) { return rest }
  }

  none
}

fn read_link_word(text: Str) -> (Link, Str)? {
  for (word, link) in link_words {
    if skip_phrase(text, word) is some(rest) { return (link, rest) }
  }

  none
}

// From here up, the C of "180C" is a temperature and not cups.
pub const min_celsius = 30

// People write "2 pkg. yeast", but a larger number before one package is its size.
const max_singular_count = 4

const max_odd_unit_words = 3

fn read_value(text: Str) -> (Value, Str)? {
  (number, rest) = amount.read(text) else {
    (unit, after) = try units.read(text)
    return (:unit(unit), after)
  }

  if is_grade(number) { return none }

  var next = before_unit(rest)
  if skip_phrase(next, "pack") is some(after) and number.low.numerator > number.low.denominator {
    return (:size(Measure { amount: number, unit: :count }), after)
  }

  while skip_hedge(next) is some(after) { next = after.trim_prefix(".").trim_start() }

  if units.read(next) is some((unit, after)) {
    is_celsius = is_next(next, "c") and not number.low.is_below(Fraction.whole(min_celsius))
    if is_celsius { return none }

    // "14.5 can tomatoes" has lost its ounces, and is better left unread than counted.
    if unit.kind is :container
        and not is_plural(next[..next.size - after.size])
        and Fraction.whole(max_singular_count).is_below(number.low) {
      return none
    }

    measure = Measure { amount: number, unit }

    // "6 oz each" is a size, and "1 tsp each salt and pepper" isn't.
    if skip_phrase(after.trim_start(), "each") is some(end) and end.bytes is [] | [')' | ',', ..] {
      return (:size(measure), end)
    }

    // "1/2-cup sugar" is just a stray hyphen.
    is_size = is_attached_by_dash(rest) and unit is not :cup | :teaspoon | :tablespoon
    return (if is_size { :size(measure) } else { :measure(measure) }, after)
  }

  // These numbers are temperatures or parts of names: 110 F, 2% milk, 5-spice powder, 7up.
  is_hyphenated = rest.bytes is ['-', 'a'..='z' | 'A'..='Z', ..]
  is_in_word = rest.bytes is ['a'..='z' | 'A'..='Z', ..] and not is_next(rest, "x")
  is_named = ["spice", "grain", "f"].any(word => is_next(next, word))
  if is_hyphenated or is_in_word or is_named or next.starts_with("%") or next.starts_with("°") {
    return none
  }

  // "14 once can" has a size too, though its unit is misspelled.
  if Fraction.whole(1).is_below(number.low)
      and package_after_odd_unit(next) is some(package)
      and not is_plural(package) {
    return none
  }

  (:number(number), rest)
}

// 16/20 shrimp and 80/20 beef are grades, though 11/16 is a fraction.
fn is_grade(number: Amount) -> Bool {
  number.slashed() is some((above, below)) and above >= 10 and below >= 10 and below != 16
}

fn is_plural(unit: Str) -> Bool { unit.trim_suffix(".").lower_ascii().ends_with("s") }

// Whether "14 once cans" may give a size. `rest` is what follows `number`.
pub fn may_be_odd_size(number: Amount, rest: Str) -> Bool {
  Fraction.whole(max_singular_count).is_below(number.low)
    and package_after_odd_unit(rest.trim_start()) is not none
}

// Returns the "can" of "once can" or "net wt. oz can", where what's before it could be a unit.
fn package_after_odd_unit(text: Str) -> Str? {
  from text

  if text.bytes is not ['a'..='z' | 'A'..='Z', ..] or amount.read(text) is not none { return none }
  var rest = text
  for skipped in 0..max_odd_unit_words {
    (word, some(next)) = rest.cut(' ') else return none
    if word.ends_with(",") or lexicon.foods.occurs_in(words.of(word)) { return none }
    could_be_unit = skipped == 0 or units.read(word) is not none
    if could_be_unit and units.read(next) is some((unit, after)) and unit.kind is :container {
      return next[..next.size - after.size]
    }

    rest = next
  }

  none
}

// Whether a line has a number such as that of "1.000 g", which is a thousand in much of the world.
pub fn may_mark_thousands(line: Str) -> Bool {
  var start = 0
  while line[start..].find_in(digits) is some(offset) {
    number = line[start + offset..]
    point = number.skip(0, digits)
    if number[0] != '0'
        and number.get(point) == '.'
        and number.skip(point + 1, digits) == point + 4
        and amount.read(number) is some((_, rest))
        and units.read(before_unit(rest.trim_prefix(" ("))) is some((:gram | :milliliter, _)) {
      return true
    }

    start += offset + point
  }

  false
}

const digits = ascii_set("0123456789")

// Skips what may part a number from its unit.
fn before_unit(text: Str) -> Str {
  from text

  unicode.split_prefix_where(text, character => character is ' ' | ')' or is_dash(character)).1
}

// Blogs turn the hyphen of "14-ounce" into all of these.
fn is_dash(character: Char) -> Bool { character is '-' | '\u{2010}'..='\u{2014}' }

fn is_attached_by_dash(text: Str) -> Bool {
  var rest = text
  rest.next_char() is some(first) and is_dash(first) and rest.bytes is ['a'..='z' | 'A'..='Z', ..]
}
