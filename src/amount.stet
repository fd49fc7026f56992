// Reads amounts as cooks write them: 2, 1.5, 1 1/2, 1½, "one and a half", 2-3 or "2 to 3".
//
// Each reader looks at the start of a text, and returns what it found and the text that's left.
part amount_specs

import unicode
import ./fraction { Fraction, is_sum }
import ./words { skip_phrase }

// `high` is the upper end of a range.
pub data Amount { written: Text, low: Fraction, high: Fraction? = none }

pub Amount is Shown {
  fn text(self) -> Text {
    if @high is some(high) { "{@low} to {high}" } else { "{@low}" }
  }
}

pub fn Amount.is_spelled(self) -> Bool { @written.bytes is ['a'..='z' | 'A'..='Z', ..] }

// Returns the numbers above and below the slash, if a fraction in digits is all that was written.
pub fn Amount.slashed(self) -> (Int, Int)? {
  [above, below] = unicode.split_where(@written, is_slash) else return none
  (try above.to_int(), try below.trim_end_chars(ascii_set("rdth")).trim().to_int())
}

// Puts a whole number and a fraction together, if that's what they are.
pub fn Amount.plus(self, share: Amount, written: Str) -> Amount? {
  claim if result is some(sum) { sum.high is none and is_sum(sum.low, @low, share.low) }

  claim if result is some(sum) { @low.denominator == 1 and sum.low.denominator > 1 }

  // No end of a range is lost.
  claim if @high is not none or share.high is not none { result is none }

  if @high is not none or share.high is not none { return none }
  if @low.denominator != 1 or not share.low.is_proper() { return none }
  Amount {
    written,
    low: try Fraction.mixed(@low.numerator, share.low.numerator, share.low.denominator),
  }
}

// Reads "2-14" or "2 1/2" again, as two numbers.
pub fn Amount.as_pair(self) -> (Amount, Amount)? {
  // They're the two ends of the range, or else they add up to the amount.
  claim if result is some((first, second)) {
    first.high is none
      and second.high is none
      and if @high is some(high) {
        first.low == @low and second.low == high
      } else {
        first.low.denominator == 1 and is_sum(@low, first.low, second.low)
      }
  }

  written = @written[..]
  (first, rest) = try if @high is none { read_plain_whole(written) } else { read_number(written) }
  next = rest.trim_start_chars(ascii_set(" -")).trim_prefix("–").trim_start()
  (second, "") = try read_number(next) else return none
  pair =
    (Amount { written: before(written, rest), low: first }, Amount { written: next, low: second })
  if @high is some(high) {
    if first == @low and second == high { pair } else { none }
  } else {
    if pair.0.plus(pair.1, written)?.low == @low { pair } else { none }
  }
}

fn read_plain_whole(text: Str) -> (Fraction, Str)? {
  (whole, rest) = try read_thousands(text)
  (Fraction.whole(whole), rest)
}

const small_words = """
  one two three four five six seven eight nine ten eleven twelve thirteen fourteen fifteen sixteen
  seventeen eighteen nineteen
  """.words()
  .map(word => Text(word))

const tens_words =
  "twenty thirty forty fifty sixty seventy eighty ninety".words().map(word => Text(word))

const scales: List<(Text, u16)> = [("thousand", 1000), ("hundred", 100)]

const fraction_words: List<(Text, u8, u8)> = [
  ("half", 1, 2),
  ("a half", 1, 2),
  ("one half", 1, 2),
  ("a third", 1, 3),
  ("one third", 1, 3),
  ("two thirds", 2, 3),
  ("two-third", 2, 3),
  ("quarter", 1, 4),
  ("a quarter", 1, 4),
  ("one quarter", 1, 4),
  ("one fourth", 1, 4),
  ("three quarters", 3, 4),
  ("three-quarter", 3, 4),
  ("three fourths", 3, 4),
  ("three-fourth", 3, 4),
  ("an eighth", 1, 8),
  ("one eighth", 1, 8),
  ("three eighths", 3, 8),
  ("five eighths", 5, 8),
  ("seven eighths", 7, 8),
]

const mixed_number_joints: List<Text> = [
  "",
  "-",
  "\u{2010}",
  "\u{2011}",
  "–",
  "and",
  "-and-",
  "&",
  "+",
]

// Whether `text` may come between the whole number and the fraction of a mixed number.
pub fn is_mixed_number_joint(text: [u8]) -> Bool {
  mixed_number_joints.any(joint => text.trim().equals_no_case_ascii(joint))
}

const range_joints: List<Text> = [
  "-",
  "\u{2010}",
  "\u{2011}",
  "–",
  "—",
  "−",
  "~",
  "to",
  "or",
  "- to",
  "-to-",
  "--",
  "\u{2012}",
  "\u{2015}",
  "up to",
]

pub fn read(text: Str) -> (Amount, Str)? {
  // An amount that's not a range is exactly the number that was written.
  claim if result is some((found, rest)) and found.high is none {
    is_as_written(found.low, text, rest)
  }

  // One end of a range is the number that it starts with, or that many hundreds or thousands.
  claim if result is some((found, _)) and found.high is some(high) {
    read_number(text) is some((first, _))
      and (found.low == first
        or high == first
        or scaled_low(first, high, found.written) == found.low)
      and found.low.is_below(high)
  }

  // A rising range such as "2-3" keeps both ends.
  claim if read_number(text) is some((low, after_low))
      and after_low.strip_prefix("-") is some(next)
      and starts_with_digit(next)
      and read_number(next) is some((high, _))
      and low.is_below(high) {
    result is some((found, _)) and found.high == high
  }

  (low, rest) = try read_number(text)
  for index, joint in range_joints {
    invariant index == 0
      or not (rest.strip_prefix("-") is some(next)
        and starts_with_digit(next)
        and read_number(next) is some((high, _))
        and low.is_below(high))

    (high, after) = read_number(skip_joint(rest, joint) else continue) else continue
    if low.is_below(high) {
      written = before(text, after)
      return (Amount { written, low: scaled_low(low, high, written) else low, high }, after)
    }

    // "1/2 to 1/3 cup" is a range too, but "12-8 oz" is a count and a size.
    if high.is_below(low) and (joint is "to" | "or" or (low.is_proper() and high.is_proper())) {
      return (Amount { written: before(text, after), low: high, high: low }, after)
    }
  }

  (Amount { written: before(text, rest), low }, rest)
}

// "Two to three hundred" starts at two hundred, and "fifty to a hundred" at fifty.
fn scaled_low(low: Fraction, high: Fraction, written: Str) -> Fraction? {
  (_, scale) =
    try scales.first_where(((name, _)) => written.last_bytes(name.size).equals_no_case_ascii(name))
  scaled = try Fraction.mixed(0, try low.numerator.checked_mul(scale), low.denominator)
  if scaled.is_below(high) { scaled } else { none }
}

fn before(text: Str, rest: Str) -> Text { text.first_bytes(text.size - rest.size) }

fn skip_joint(text: Str, joint: Str) -> Str? {
  from text

  claim if result is some(rest) { rest.size <= text.size }
  claim if text.bytes is [' ', '0'..='9', ..] and joint == "" {
    result is some(rest) and rest.bytes == text.bytes[1..]
  }

  claim if text.bytes is ['-', '0'..='9', ..] and joint == "-" {
    result is some(rest) and rest.bytes == text.bytes[1..]
  }

  rest = text.trim_start()
  if not rest.first_bytes(joint.size).equals_no_case_ascii(joint) { return none }
  rest[joint.size..].trim_start()
}

fn read_number(text: Str) -> (Fraction, Str)? {
  claim if result is some((number, rest)) { is_as_written(number, text, rest) }

  (digits, next) = split_digits(text)
  (number, rest) = try match next.bytes {
    ['/', '0'..='9', ..] if digits != "" => read_slashed(text)
    ['.', '0'..='9', ..] => read_decimal(text)
    else => read_fraction(text) else read_decimal(text) else read_mixed(text)
  }

  // Part of a number is worse than none. This is a date, say, or has too many digits to hold.
  if rest.bytes is ['/' | '.' | ',', '0'..='9', ..] { return none }
  (number, rest)
}

// Reads a whole number, and any fraction that belongs to it.
fn read_mixed(text: Str) -> (Fraction, Str)? {
  claim if result is some((number, rest)) {
    fits_whole(number.numerator, number.denominator, text, rest)
  }

  claim if result is some((number, _)) { fits_mixed(number, text) }

  (whole, rest) = try read_whole(text, scales)
  for index, joint in mixed_number_joints {
    invariant index == 0 or not is_mixed(text)

    next = skip_joint(rest, joint) else continue

    // "2 half chickens" are two, and not two and a half. So are "two 1/4 oz packets".
    has_word = text[0].is_letter() or read_fraction_word(next) is not none
    if has_word and joint is "" | "-" | "\u{2010}" | "\u{2011}" | "–" { continue }
    (share, after) = read_fraction(next) else continue
    if share.is_proper() {
      sum = try Fraction.mixed(whole, share.numerator, share.denominator)
      spec above = digits_at(next, 0)
      proof adds_unreduced(sum, whole, share, value(above), value(digits_at(next, above.size + 1)))
      return (sum, after)
    }
  }

  (Fraction.whole(whole), rest)
}

// Reads a whole number, which may use the words in `allowed`, as "two hundred and fifty" does.
fn read_whole(text: Str, allowed: [(Text, u16)]) -> (Int, Str)? {
  from text

  proved require are_words(allowed)

  claim if result is some((number, rest)) {
    rest.size <= text.size and fits_whole(number, 1, text, rest)
  }

  // A number in digits ends where another begins.
  claim if result is some((_, rest)) and has_second_number(text) {
    rest.bytes == after_digits(text)
  }

  (name, scale) = allowed.first()
    else return if text.bytes is ['0'..='9', ..] {
      read_thousands(text)
    } else {
      read_whole_word(text)
    }

  start = read_whole(text, allowed[1..])
  (count, rest) = start else (1, try skip_phrase(text, "a"))
  after = skip_word(rest, name) else return start
  if skip_word(after, "island") is not none { return start }  // This is a dressing.
  total = try count.checked_mul(scale)

  after_and = skip_word(after, "and")
  next = (after_and else after).trim_start_chars(ascii_set(" -"))
  if (after_and is not none or next.bytes is ['a'..='z' | 'A'..='Z', ..])
      and read_fraction(next) is none
      and read_whole(next, allowed[1..]) is some((more, end))
      and more < scale {
    return (try total.checked_add(more), end)
  }

  (total, after)
}

fn skip_word(text: Str, word: Str) -> Str? {
  from text

  claim if result is some(rest) { rest.size <= text.size - word.size }
  claim if text.bytes is [' ', '0'..='9', ..] and word.bytes is ['a'..='z', ..] { result is none }

  skip_phrase(text.trim_start_chars(ascii_set(" -")), word)
}

fn read_fraction(text: Str) -> (Fraction, Str)? {
  claim if result is some((_, rest)) { rest.size < text.size }
  claim if starts_with_digit(text) { result == read_slashed(text) }

  if text.bytes is ['0'..='9', ..] { return read_slashed(text) }
  read_typeset(text) else read_fraction_word(text)
}

pub fn is_slash(character: Char) -> Bool { character is '/' | '\u{2044}' | '\u{2215}' }

fn read_slashed(text: Str) -> (Fraction, Str)? {
  claim if result is some((number, _)) { fits_fraction(number, text) }
  claim if result is some((_, rest)) {
    rest.size < after_digits(text).size and not has_second_number(text)
  }

  claim if starts_with_share(text) { result is not none }

  (above, after_above) = split_digits(text)
  var next = after_above.trim_start()
  if not is_slash(try next.next_char()) { return none }
  (below, ending) = split_digits(next.trim_start())
  rest = skip_phrase(ending, "rd") else skip_phrase(ending, "th") else ending
  (try Fraction.mixed(0, try above.parse_digits(10), try below.parse_digits(10)), rest)
}

// Unicode decomposes ½, and raised and lowered digits, into plain digits around a slash.
fn read_typeset(text: Str) -> (Fraction, Str)? {
  (typeset, rest) = unicode.split_prefix_where(text, character => {
    is_slash(character) or unicode.category(character) is :other_number
  })

  if typeset == "" { return none }

  // Or a footnote's mark would make 1/22 of "½²".
  if typeset.char_count() > 1 and not typeset.char_list().any(is_slash) { return none }

  plain = unicode.nfkd(typeset)
  (number, "") = try read_slashed(plain) else return none
  (number, rest)
}

fn read_decimal(text: Str) -> (Fraction, Str)? {
  claim if result is some((number, _)) { fits_decimal(number, text) }
  claim if result is some((_, rest)) {
    rest.size < after_digits(text).size and not has_second_number(text)
  }

  (digits, next) = split_digits(text)
  has_decimal_comma =
    next.starts_with(",") and digits != "" and (digits == "0" or read_thousands_group(next) is none)
  if not next.starts_with(".") and not has_decimal_comma { return none }

  (places, rest) = split_digits(next[1..])
  whole = if digits == "" { 0 } else { try digits.parse_digits(10) }
  scale = try Int(10).checked_pow(places.size)
  (try Fraction.mixed(whole, try places.parse_digits(10), scale), rest)
}

fn read_thousands(text: Str) -> (Int, Str)? {
  claim if result is some((number, rest)) {
    end = digits_at(text, 0).size
    fits_whole(number, 1, text, rest) and (text.get(end) == ',' or rest.bytes == text.bytes[end..])
  }

  (digits, next) = split_digits(text)
  if digits.size > 1 and digits.starts_with("0") { return none }  // 00 is a kind of flour.
  var number = try digits.parse_digits(10), rest = next
  while read_thousands_group(rest) is some((group, after)) {
    number = try (try number.checked_mul(1000)).checked_add(group)
    rest = after
  }

  (number, rest)
}

fn read_thousands_group(text: Str) -> (Int, Str)? {
  (digits, rest) = split_digits(try text.strip_prefix(","))
  if digits.size == 3 { (try digits.parse_digits(10), rest) } else { none }
}

fn split_digits(text: Str) -> (Str, Str) {
  claim result.0.bytes == digits_at(text, 0) and result.1.bytes == text.bytes[result.0.size..]

  end = text.skip(0, ascii_set("0123456789"))
  (text[..end], text[end..])
}

fn read_whole_word(text: Str) -> (Int, Str)? {
  (position, rest) = find_word(text, tens_words) else return find_word(text, small_words)
  tens = 10 * (position + 1)
  next = rest.strip_prefix("-") else rest.strip_prefix(" ") else return (tens, rest)
  (ones, after) = find_word(next, small_words[..9]) else return (tens, rest)

  // There are twenty of "twenty four-ounce cans".
  starts_size =
    rest.starts_with(" ") and (after.starts_with("-") or read_fraction_word(next) is not none)
  if starts_size { (tens, rest) } else { (tens + ones, after) }
}

// Returns which of `choices` starts `text`, counting from 1.
fn find_word(text: Str, choices: [Text]) -> (Int, Str)? {
  from text

  for index, word in choices {
    if skip_phrase(text, word) is some(rest) { return (index + 1, rest) }
  }

  none
}

fn read_fraction_word(text: Str) -> (Fraction, Str)? {
  claim if starts_with_digit(text) { result is none }

  if ["half and half", "half & half", "half n half"].any(
    cream => skip_phrase(text, cream) is not none
  ) {
    return none
  }

  for (phrase, above, below) in fraction_words {
    if skip_phrase(text, phrase) is some(rest) {
      return (try Fraction.mixed(0, above, below), rest)
    }
  }

  none
}

pub fn is_numeral(character: Char) -> Bool {
  unicode.category(character) is :decimal_number | :other_number
}
