// Recognizes times by their wording. A time here is a length of time or a temperature, and a time
// line is a name, a colon and a time, as "Rise: 2 hours" is.
//
// A detail is what's printed under a card's title. A few are known by their first word, as "Serves
// 4" and "Prep time" are. Whether any other time line is one goes by its place, in details.stet.
import unicode
import ./amount { Amount }
import ./block
import ./fraction { Fraction }
import ./lexicon
import ./quantity
import ./terms
import ./words { Vocabulary, skip_phrase }

const short_units = Vocabulary("h sec secs")
const scales = Vocabulary("celsius centigrade deg degree degrees fahrenheit")

// Whether a line has one anywhere, as "Another 10 at 200C" does.
pub fn occurs_in(line: Str) -> Bool {
  var rest = line
  while not starts(rest) { rest = rest.cut(' ').1 else return false }
  true
}

const max_name_words = 3
const max_line_words = 16

const hedges: List<Text> = [
  "about", "another", "approx", "approximately", "around", "at least", "just", "only", "over",
  "roughly", "under", "up to",
]

const yield_names = Vocabulary("feeds makes serves servings yield yields")
const time_names = Vocabulary("active bake chill cook cooking prep preparation total")

// Whether a line's first word shows that it's a yield, a time or a count of calories.
pub fn is_usual_detail(line: Str) -> Bool {
  found = words.of(line)
  [name, ..] = found else return false
  is_yield = yield_names.has(name)
  if not (is_yield or time_names.has(name) or name == "calories") or found.size > max_line_words {
    return false
  }

  (_, some(value)) = line.cut_in(ascii_set(": ")) else return false
  if is_yield { return quantity.read(value.trim_start()) is not none }

  found.get(1) == "time"
    or (line.get(name.size) == ':' and quantity.read(value.trim_start()) is not none)
}

// "Bake: 350" is a time line too, since its name shows what its number is.
pub fn is_time_line(line: Str) -> Bool {
  name_in(line) is not none
    or (line.has(':')
      and is_usual_detail(line)
      and words.of(line) is [name, ..]
      and time_names.has(name))
}

// If a line is a few words, a colon and then a time with its unit, as "Rise time: 2 hours" is,
// returns the words before the colon.
pub fn name_in(line: Str) -> Str? {
  from line

  (name, some(value)) = line.cut(':') else return none
  if name.words().count() > max_name_words or words.of(name).is_empty() or block.has_marker(line) {
    return none
  }

  if words.of(line).size > max_line_words { return none }

  // "3 days ago" and "2 years later" say when, and not how long.
  after_time = words.of(value).first_where(word => not is_part_of_time(word))
  if after_time is some(word) and word is "ago" | "later" { return none }

  // An oven's setting needs no sign for degrees.
  is_setting = words.of(name).any(word => word is "oven" | "temp" | "temperature")
    and amount.read(without_hedges(value)) is some((number, _))
    and is_hot(number)
  if is_setting or starts(without_hedges(value)) { name } else { none }
}

fn is_part_of_time(word: Str) -> Bool {
  is_unit_in_text(word)
    or hedges.has(word)
    or amount.read(word) is not none
    or word is "a" | "an" | "and" | "couple" | "few" | "of" | "several" | "to"
}

fn without_hedges(text: Str) -> Str {
  var rest = text.trim_start_chars(ascii_set(" ~-"))
  while hedges.first_where(hedge => skip_phrase(rest, hedge) is not none) is some(hedge) {
    rest = rest[hedge.size..].trim_start_chars(ascii_set(" ."))
  }

  rest
}

// The C of "2 C" is cups.
fn is_hot(number: Amount) -> Bool { not number.low.is_below(Fraction.whole(terms.min_celsius)) }

fn starts(text: Str) -> Bool {
  if ["overnight", "gas mark", "room temperature"].any(phrase => words.is_next(text, phrase)) {
    return true
  }

  (number, rest) = amount.read(text) else return starts_vague_time(text)
  unit = first_word(rest)
  is_unit_in_text(unit)
    or starts_vague_time(rest.trim_start())  // "half an hour"
    or scales.has(unit)
    or (unit is "c" | "f" and is_hot(number))
    or ["°", "º", "˚", "℉", "℃"].any(sign => rest.trim_start().starts_with(sign))
}

fn starts_vague_time(text: Str) -> Bool {
  ["a", "an", "a few", "a couple of", "several"].any(
    phrase => skip_phrase(text, phrase) is some(rest) and is_unit_in_text(first_word(rest))
  )
}

// Whether a button's words start with a length of time. A timer is terser than a line of text, so
// "6m", "30s" and "3:00" count, but it gives no temperature and isn't set for "2 nights".
pub fn starts_timer(text: Str) -> Bool {
  if skip_phrase(text, "overnight") is not none { return true }
  rest =
    amount.read(text)?.1 else skip_phrase(text, "a") else skip_phrase(text, "an") else return false

  rest.bytes is [':', '0'..='5', '0'..='9', ..]
    or (words.of(rest).filter(word => word is not "few" | "more") is [span, ..]
      and (is_common_unit(span) or span is "m" | "s"))
}

fn is_unit_in_text(word: Str) -> Bool { is_common_unit(word) or word is "night" | "nights" }

fn is_common_unit(word: Str) -> Bool { lexicon.time_units.has(word) or short_units.has(word) }

fn first_word(text: Str) -> Text {
  unicode.split_prefix_where(text.trim_start_chars(ascii_set(" -+")), unicode.is_letter).0
    .lower_ascii()
}
