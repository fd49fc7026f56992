// Prints the fractions of an ingredient's line in one style. This is only for laying out a card:
// labels, doubts and corrections all go by the post's own words.
import unicode
import ./amount
import ./ingredient { Ingredient }
import ./quantity
import ./words

pub type FractionStyle = as_typed | neat

// What a card prints of an ingredient: any quantity that it starts with, and the words after that.
pub data Columns { lead: Text, rest: Text }

pub fn columns(line: Str, style: FractionStyle) -> Columns {
  claim if style is :as_typed { result.lead.bytes + result.rest.bytes == line.bytes }

  // The line is split as it was typed, so that both styles have the same words in each column.
  parts = ingredient.split(line)
  if style is :as_typed { return Columns { lead: parts.lead, rest: parts.rest } }

  changes = find_changes(line, parts)
  Columns {
    lead: apply(changes, line, 0, parts.lead.size),
    rest: apply(changes, line, parts.lead.size, line.size),
  }
}

table Glyph     | above: Str | below: Str | character: Str {
  half          | "1"        | "2"        | "½"
  third         | "1"        | "3"        | "⅓"
  two_thirds    | "2"        | "3"        | "⅔"
  quarter       | "1"        | "4"        | "¼"
  three_fourths | "3"        | "4"        | "¾"
  eighth        | "1"        | "8"        | "⅛"
  three_eighths | "3"        | "8"        | "⅜"
  five_eighths  | "5"        | "8"        | "⅝"
  seven_eighths | "7"        | "8"        | "⅞"
}

spec fn spells(number: [u8], glyph: Glyph) -> Bool {
  number == glyph.character.bytes
    or number == glyph.above.bytes + "/".bytes + glyph.below.bytes
    or number == glyph.above.bytes + "\u{2044}".bytes + glyph.below.bytes
}

fn Glyph.is_typed_as(self, number: Str) -> Bool {
  claim if result { spells(number, self) }

  number == @character
    or number.strip_prefix(@above)?.strip_suffix(@below) is some("/" | "\u{2044}")
}

// The bytes of a line from `start` up to `end` are printed as `glyph`. Any before `fraction_start`
// are the joint that ties the fraction to a whole number.
data Change { start: Size, fraction_start: Size, end: Size, glyph: Glyph }

spec fn is_joint(line: Str, start: Size, end: Size) -> Bool {
  start <= end <= line.size and amount.is_mixed_number_joint(line.bytes[start..end])
}

fn find_changes(line: Str, parts: Ingredient) -> List<Change> {
  // A character only stands for the fraction that was typed there.
  claim every change in result {
    spells(line.bytes[change.fraction_start..change.end], change.glyph)
  }

  // Nothing else is dropped but a mixed number's joint.
  claim every change in result {
    change.start == change.fraction_start or is_joint(line, change.start, change.fraction_start)
  }

  numbers = numbers_in(line)
  counts = counts_in(line, numbers, parts)
  var changes = List<Change>()
  for at, number in numbers {
    invariant every change in changes {
      change.start == change.fraction_start or is_joint(line, change.start, change.fraction_start)
    }

    glyph =
      Glyph.all.first_where(one => one.is_typed_as(line[number.start..number.end])) else continue
    start = if numbers.get(at - 1) is some(whole)
        and not counts.has(whole.start)
        and is_mixed_number(line, whole, number) {
      whole.end
    } else {
      number.start
    }

    changes.push(Change { start, fraction_start: number.start, end: number.end, glyph })
  }

  changes
}

// Returns where each count starts. Closed up, the two bags of "2 1/2 lb bags" would be 2½ lb bags.
fn counts_in(line: Str, numbers: [Span], parts: Ingredient) -> Set<Size> {
  var counts = quantity.hidden_counts(line)
  [first, second, ..] = numbers else return counts
  is_read_as_count = parts.puzzle == :count_or_size
    and parts.quantity.amount?.written == line[first.start..first.end]
  if is_read_as_count or may_be_unread_count(line, first, second, parts) { counts.add(first.start) }
  counts
}

// No count is read in "4 1/2-inch-thick pork chops", but the plural says that there may be one.
fn may_be_unread_count(line: Str, first: Span, second: Span, parts: Ingredient) -> Bool {
  parts.quantity.amount is none
    and parts.quantity.unit is none
    and first.start == 0
    and line[..first.end] != "1"
    and line[first.end..second.start] == " "
    and line[second.end..].starts_with("-")
    and words.of(parts.food).any(word => word.ends_with("s") and not word.ends_with("ss"))
}

fn is_mixed_number(line: Str, whole: Span, share: Span) -> Bool {
  claim if result { is_joint(line, whole.end, share.start) }

  before = line[..whole.start]
  digits = line[whole.start..whole.end]
  joint = line[whole.end..share.start]
  digits.parse_digits(10) is not none
    and not digits.starts_with("0")
    and amount.is_mixed_number_joint(joint)
    and not is_end_of_number(before)
    and not is_end_of_name(before, joint)
}

// Whether digits after `before` end a number, as in the ranges ".25-1/2" and "1 / 4-1/2".
fn is_end_of_number(before: Str) -> Bool {
  if before.strip_suffix(".") is some(earlier) {
    return last_char(earlier) is none | some(' ' | '(' | '-' | '–')
  }

  (above, slashes) = unicode.split_suffix_where(before.trim_end(), amount.is_slash)
  slashes != "" and above.trim_end().bytes is [.., '0'..='9']
}

// Whether digits after `before` end a name, as in "V8 1/2 cup" and "Pimm's No. 1 - 1/2 cup".
fn is_end_of_name(before: Str, joint: Str) -> Bool {
  is_set_off = joint is " - " | " – "
  last = last_char(if is_set_off { before.trim_end_chars(ascii_set(" .")) } else { before })
    else return false
  last != 'x' and unicode.is_letter(last)  // The x of "9x13 1/2" means "by".
}

// No character takes more than four bytes.
fn last_char(text: Str) -> Char? { text.last_bytes(4).char_list().last() }

// Returns `line` from `start` up to `end`, with the changes that lie within that.
fn apply(changes: [Change], line: Str, start: Size, end: Size) -> Text {
  var printed = "", done = start
  for change in changes {
    if change.start < start or change.end > end { continue }
    printed.add(line[done..change.start] + change.glyph.character)
    done = change.end
  }

  printed + line[done..end]
}

data Span { start: Size, end: Size }

// Each number is taken whole, so that no half is found in "11/2", "1/25" or "1/2/2011".
fn numbers_in(line: Str) -> List<Span> {
  var numbers = List<Span>(), rest = line
  loop {
    number = unicode.split_prefix_where(rest, character => not amount.is_numeral(character)).1
    if number == "" { return numbers }
    rest = after_number(number)
    numbers.push(Span { start: line.size - number.size, end: line.size - rest.size })
  }
}

fn after_number(text: Str) -> Str {
  var next = text
  loop {
    rest = unicode.split_prefix_where(next, amount.is_numeral).1
    next = rest
    mark = next.next_char() else return rest
    var ahead = next
    has_more = ahead.next_char() is some(character) and amount.is_numeral(character)
    if not has_more or not (mark is '.' | ',' or amount.is_slash(mark)) { return rest }
  }
}
