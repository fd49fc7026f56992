// Splits an ingredient line into amount, unit, food and preparation.
import unicode
import ./amount
import ./quantity { Extra, Quantity, Reading }
import ./terms { Measure }
import ./words { Vocabulary, skip_phrase }

// `lead` is the quantity as it was written, if the line starts with one, and `rest` is what
// follows.
pub data Ingredient {
  lead: Text = "",
  rest: Text,
  quantity: Quantity = Quantity {},
  extras: List<Extra> = [],
  food: Text,
  preparation: Text,
  puzzle: Puzzle? = none,
}

pub Ingredient is Shown {
  fn text(self) -> Text {
    var parts = List<Text>()
    if @quantity.amount is some(count) { parts.push("amount {count}") }
    if @quantity.unit is some(unit) { parts.push("unit {unit.name}") }
    if @quantity.package is some(size) { parts.push("size {size}") }
    for extra in @extras {
      parts.push("{extra.link.name.replace("_", " ")} {extra.measure}")
    }

    parts.push("food {@food}")
    if @preparation != "" { parts.push("preparation {@preparation}") }
    parts.join("; ")
  }
}

pub table Puzzle    | explanation: Str {
  count_or_size     | "its first number could be a count, or part of the package's size"
  split_amount      | "its two numbers could be one amount, and not a count and a size"
  no_count          | "it gives only a size, and doesn't say how many"
  improper_fraction | "its fraction is above one, so a space may be missing"
  wide_range        | "its range is so wide that it may be a count and a size"
  stray_number      | "it has a number that wasn't understood, and was left as written"
}

const preparations = Vocabulary("""
  beaten blanched boiled chilled chopped cooked cooled cored cracked crumbled crushed cubed cut
  deveined diced divided drained grated halved hulled juiced julienned mashed melted minced packed
  peeled pitted quartered rinsed seeded shredded sifted sliced smashed snipped soaked softened
  squeezed thawed toasted torn trimmed warmed whisked zested
  coarsely finely firmly freshly lightly loosely roughly thickly thinly
  """)

// A comma after one of these doesn't end the food's name.
const descriptions =
  Vocabulary("boneless skinless bone-in skin-on large small medium ripe firm cold fresh raw")

const remark_openers = Vocabulary("for to at as if plus optional such preferably - – — --")

// Whether `parts` has the amount, the unit, any size and any doubt that were read. Cloves may turn
// out to be the food.
spec fn keeps(parts: Ingredient, reading: Reading) -> Bool {
  parts.quantity.amount == reading.quantity.amount
    and (parts.quantity.unit == reading.quantity.unit or reading.quantity.unit == :clove)
    and (parts.quantity.package == reading.quantity.package or reading.quantity.package is none)
    and (parts.puzzle is not none or not reading.is_ambiguous)
}

pub fn split(line: Str) -> Ingredient {
  // A card prints these two, so even a line that's misread keeps its amount and all its words.
  claim result.lead.bytes + result.rest.bytes == line.bytes

  claim if quantity.read(line) is some(reading) { keeps(result, reading) }

  var ingredient = split_amount_first(line) else split_amount_later(line) else {
    (food, preparation) = split_food(line, is_packaged: false)
    Ingredient { rest: line, food, preparation }
  }

  has_bare_size = ingredient.rest.trim_start().bytes is ['(', '0'..='9', ..]
  if ingredient.puzzle is none
      and (has_bare_size or has_stray_number(ingredient.food) or has_rest_of_amount(ingredient)) {
    ingredient.puzzle = :stray_number
  }

  ingredient
}

fn split_amount_first(line: Str) -> Ingredient? {
  claim if result is some(parts) { parts.lead.bytes + parts.rest.bytes == line.bytes }
  claim if quantity.read(line) is some(reading) { result is some(parts) and keeps(parts, reading) }

  var reading = try quantity.read(line)
  end = end_of_brackets(line, reading.end)
  rest = line[end..]
  is_packaged = reading.quantity.unit is some(unit) and unit.kind is :container
  if reading.quantity.package is none and reading.extras.is_empty() {
    reading.quantity.package = size_after_food(rest, is_packaged)
  }

  var (food, preparation) = split_food(without_joint(rest, is_packaged), is_packaged)
  if food == "" and reading.quantity.unit == :clove {  // These are the spice, and not garlic.
    food = line[..end].trim_prefix(reading.quantity.amount?.written else "").trim()
    reading.quantity.unit = none
  }

  Ingredient { ..measured(reading, rest, food, preparation), lead: line[..end] }
}

// Splits a line such as "Flour: 2 cups", "Beans (14 oz can)" or "Juice of 1 lemon".
fn split_amount_later(line: Str) -> Ingredient? {
  claim if result is some(parts) { parts.lead == "" and parts.rest == line }

  (before, from_number) =
    unicode.split_prefix_where(line, character => not amount.is_numeral(character))
  if line.cut_text(" of ") is (part, some(source))
      and part.size < before.size
      and words.of(part).any(word => word is "juice" | "zest" | "seeds" | "peel" | "rind")
      and split_amount_first(source) is some(whole) {
    return Ingredient {
      ..whole,
      lead: "",
      rest: line,
      preparation: joined(part, whole.preparation),
    }
  }

  name = before.trim_end()
  reading = try quantity.read(from_number)
  after = from_number[end_of_brackets(from_number, reading.end)..]

  // In "Rice, 20 minutes", the number doesn't count the food.
  if reading.quantity.unit is none and after.trim_start().bytes is ['a'..='z', ..] { return none }

  is_set_off = [":", ",", "(", " -", "–", "—"].any(mark => name.ends_with(mark))
  ends_line = before.ends_with(" ") and reading.end == from_number.size

  // The inch in "Ginger, 1-inch slices" isn't how much to use.
  if not (is_set_off or ends_line)
      or name.contains(" into")
      or ends_inside_amount(name)
      or reading.quantity.package?.unit == :inch {
    return none
  }

  (food, preparation) = split_food(tidy(name.trim_suffix("(")), is_packaged: false)
  remark = if name.ends_with("(") { after.replace_first(")", "") } else { Text(after) }
  measured(reading, line, food, joined(preparation, remark))
}

// The digits in "Flour: one and 1/2 cups" are only the end of its amount.
fn ends_inside_amount(name: Str) -> Bool {
  words.of(name) is [.., number, "and" | "or" | "to"] and amount.read(number) is not none
}

fn measured(reading: Reading, rest: Str, food: Str, preparation: Str) -> Ingredient {
  Ingredient {
    rest,
    quantity: reading.quantity,
    extras: reading.extras,
    food,
    preparation,
    puzzle: puzzle_in(reading),
  }
}

fn puzzle_in(reading: Reading) -> Puzzle? {
  if reading.is_ambiguous {
    return if reading.quantity.unit is none { :split_amount } else { :count_or_size }
  }

  count = reading.quantity.amount else {
    return if reading.quantity.package is none { none } else { :no_count }
  }

  if count.high is some(high) {
    is_weight = reading.quantity.unit is some(:ounce | :gram | :fluid_ounce | :milliliter | :inch)
    return if is_weight and quantity.is_over_double(high, count.low) { :wide_range } else { none }
  }

  if count.slashed() is not none and not count.low.is_proper() { :improper_fraction } else { none }
}

// Finds the size in "2 cans beans (15 oz)" or "4 fillets, 6 oz each".
fn size_after_food(rest: Str, is_packaged: Bool) -> Measure? {
  remark = try rest.cut_in(ascii_set("(,")).1
  found = terms.read(remark)
  term = try found.first()
  match term.value {
    :size(size) if is_packaged or remark[..term.end].ends_with("each") => size
    :measure(size) if is_packaged and size.unit.kind is :gauge and term.link is not :in_total =>
      size
    else => none
  }
}

// Moves `end` past the bracket that closes any which is open there.
fn end_of_brackets(line: Str, end: Size) -> Size {
  if line[..end].count("(") <= line[..end].count(")") { return end }
  end + (line[end..].find(')') else return end) + 1
}

// Skips what leads from a quantity to its food, as in "1 cup of rice" or "1 can, 15 oz, beans".
fn without_joint(text: Str, is_packaged: Bool) -> Str {
  trimmed =
    (if is_packaged { text.trim_prefix(",") } else { text }).trim_start_chars(ascii_set(" :-"))
  skip_phrase(trimmed, "of") else trimmed
}

// Returns the food, and whatever is said before or after it about preparing it. A can of diced
// tomatoes is sold that way, so in a package that's the food's name.
fn split_food(text: Str, is_packaged: Bool) -> (Text, Text) {
  pieces = words_and_brackets(text)
  keys = pieces.map(piece => piece.trim_end_chars(ascii_set(",;.*")).lower_ascii())
  var start = 0
  while start + 1 < keys.size and leads_food(keys, start, is_packaged) { start += 1 }

  var end = start
  while end < keys.size and (end == start or not follows_food(pieces, keys, end)) {
    end += 1
    if pieces[end - 1].bytes is [.., ',' | ';'] and not descriptions.has(keys[end - 1]) { break }
  }

  (tidy(pieces[start..end].join(" ")), joined(pieces[..start].join(" "), pieces[end..].join(" ")))
}

fn leads_food(keys: [Text], at: Size, is_packaged: Bool) -> Bool {
  if keys[at].starts_with("(") { return true }
  if keys[at] is "very" | "well" { return not is_packaged and preparations.has(keys[at + 1]) }
  not is_packaged
    and (preparations.has(keys[at])
      or (at > 0 and keys[at] is "and" | "or")
      or (at > 0 and keys[at] == "ground" and keys[at - 1].ends_with("ly")))
}

fn follows_food(pieces: [Str], keys: [Text], at: Size) -> Bool {
  if remark_openers.has(keys[at]) { return true }
  if not keys[at].starts_with("(") and not preparations.has(keys[at]) { return false }

  // The name goes on in "whole (full-fat) milk" and "fresh chopped basil".
  next = keys.get(at + 1) else return true
  if keys[at].ends_with("ly") { return at + 2 == keys.size or pieces[at + 1].ends_with(",") }
  pieces[at].ends_with(",") or remark_openers.has(next) or next is "and" | "in" | "into"
}

// Splits `text` at the spaces that aren't in brackets.
fn words_and_brackets(text: Str) -> List<Str> {
  var depth = 0
  unicode
    .split_where(text, character => {
      if character == '(' { depth += 1 } else if character == ')' and depth > 0 { depth -= 1 }
      character == ' ' and depth == 0
    })
    .filter(piece => piece != "")
}

fn tidy(text: Str) -> Text {
  trimmed =
    unicode.trim_where(text, character => character is ' ' | ',' | ';' | ':' | '-' | '–' | '—')
  is_bracketed = trimmed.bytes is ['(', .., ')'] and trimmed.count("(") == 1
  if is_bracketed { trimmed[1..trimmed.size - 1] } else { trimmed }
}

fn joined(first: Str, second: Str) -> Text {
  [tidy(first), tidy(second)].filter(part => part != "").join(", ")
}

fn has_stray_number(food: Str) -> Bool {
  food.words().any(
    word => word != "00" and not word.ends_with("%") and word.char_list().any(amount.is_numeral)
  )
}

const number_endings = Vocabulary.with_plurals("""
  eighth fifth fourth hundred million ninth seventh sixteenth sixth tenth third thousand
  gram lb ml ounce oz
  """)

// Finds what was left unread in "a cup or two", "1.5 thousand", "14 once cans", "1, 2 or 3" and
// "one onion and a half".
fn has_rest_of_amount(parts: Ingredient) -> Bool {
  count = parts.quantity.amount else return false
  if parts.rest.bytes is [',', ' ', '0'..='9', ..] { return true }
  food = parts.food
  if parts.quantity.unit is none {
    if words.of(food) is [first, ..] and number_endings.has(first) { return true }
    if terms.may_be_odd_size(count, food) { return true }
  }

  after_joint = skip_phrase(food, "and") else skip_phrase(food, "or")
  if after_joint is some(next) { return amount.read(next.trim_start()) is not none }
  food.cut_text(" and ").1 is some(next)
    and next.starts_with("a ")
    and amount.read(next) is not none
}
