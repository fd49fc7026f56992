// Recognizes lengths of time and temperatures.
import unicode
import ./amount { Amount }
import ./block
import ./fraction { Fraction }
import ./lexicon
import ./terms
import ./words { Vocabulary, skip_phrase }

const short_units = Vocabulary("h night nights sec secs")
const scales = Vocabulary("celsius centigrade deg degree degrees fahrenheit")

// Whether a line has one anywhere, as "Another 10 at 200C" does.
pub fn occurs_in(line: Str) -> Bool {
  var rest = line
  while not starts(rest) { rest = rest.cut(' ').1 else return false }
  true
}

const max_name_words = 3
const max_line_words = 16

const hedges: List<Text> = [
  "about", "another", "approx", "approximately", "around", "at least", "just", "only", "over",
  "roughly", "under", "up to",
]

// If a line is a few words, a colon and then one of these, as "Rise time: 2 hours" is, returns the
// words before the colon.
pub fn name_in(line: Str) -> Str? {
  from line

  (name, some(value)) = line.cut(':') else return none
  if name.words().count() > max_name_words or words.of(name).is_empty() or block.has_marker(line) {
    return none
  }

  if words.of(line).size > max_line_words { return none }

  // "3 days ago" and "2 years later" say when, and not how long.
  after_time = words.of(value).first_where(word => not is_part_of_time(word))
  if after_time is some(word) and word is "ago" | "later" { return none }

  // An oven's setting needs no sign for degrees.
  is_setting = words.of(name).any(word => word is "oven" | "temp" | "temperature")
    and amount.read(without_hedges(value)) is some((number, _))
    and is_hot(number)
  if is_setting or starts(without_hedges(value)) { name } else { none }
}

fn is_part_of_time(word: Str) -> Bool {
  is_time_unit(word)
    or hedges.has(word)
    or amount.read(word) is not none
    or word is "a" | "an" | "and" | "couple" | "few" | "of" | "several" | "to"
}

fn without_hedges(text: Str) -> Str {
  var rest = text.trim_start_chars(ascii_set(" ~-"))
  while hedges.first_where(hedge => skip_phrase(rest, hedge) is not none) is some(hedge) {
    rest = rest[hedge.size..].trim_start_chars(ascii_set(" ."))
  }

  rest
}

// The C of "2 C" is cups.
fn is_hot(number: Amount) -> Bool { not number.low.is_below(Fraction.whole(terms.min_celsius)) }

fn starts(text: Str) -> Bool {
  if ["overnight", "gas mark", "room temperature"].any(phrase => words.is_next(text, phrase)) {
    return true
  }

  (number, rest) = amount.read(text) else return starts_vague_time(text)
  unit = first_word(rest)
  is_time_unit(unit)
    or starts_vague_time(rest.trim_start())  // "half an hour"
    or scales.has(unit)
    or (unit is "c" | "f" and is_hot(number))
    or ["°", "º", "˚", "℉", "℃"].any(sign => rest.trim_start().starts_with(sign))
}

fn starts_vague_time(text: Str) -> Bool {
  ["a", "an", "a few", "a couple of", "several"].any(
    phrase => skip_phrase(text, phrase) is some(rest) and is_time_unit(first_word(rest))
  )
}

fn is_time_unit(word: Str) -> Bool { lexicon.time_units.has(word) or short_units.has(word) }

fn first_word(text: Str) -> Text {
  unicode.split_prefix_where(text.trim_start_chars(ascii_set(" -+")), unicode.is_letter).0
    .lower_ascii()
}
