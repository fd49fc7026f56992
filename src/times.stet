// Recognizes lengths of time and temperatures.
import unicode
import ./amount { skip_phrase }
import ./fraction { Fraction }
import ./lexicon
import ./terms
import ./words { Vocabulary }

const short_units = Vocabulary("h night nights sec secs")
const scales = Vocabulary("celsius centigrade deg degree degrees fahrenheit")

// Whether a line has one anywhere, as "Another 10 at 200C" does.
pub fn occurs_in(line: Str) -> Bool {
  var rest = line
  while not starts(rest) { rest = rest.cut(' ').1 else return false }
  true
}

fn starts(text: Str) -> Bool {
  if ["overnight", "gas mark", "room temperature"].any(phrase => terms.is_next(text, phrase)) {
    return true
  }

  (number, rest) = amount.read(text) else {
    vague =
      ["a few", "a couple of", "several", "an", "a"].filter_map(phrase => skip_phrase(text, phrase))
    return vague.any(after => is_time_unit(first_word(after)))
  }

  unit = first_word(rest)

  // The C of "2 C" is cups.
  is_hot = not number.low.is_below(Fraction.whole(terms.min_celsius))
  is_time_unit(unit)
    or scales.has(unit)
    or (unit is "c" | "f" and is_hot)
    or ["°", "º", "˚", "℉", "℃"].any(sign => rest.trim_start().starts_with(sign))
}

fn is_time_unit(word: Str) -> Bool { lexicon.time_units.has(word) or short_units.has(word) }

fn first_word(text: Str) -> Text {
  unicode.split_prefix_where(text.trim_start_chars(ascii_set(" -+")), unicode.is_letter).0
    .lower_ascii()
}
