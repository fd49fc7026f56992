// "Yogurt to serve with" looks like a wrapped line, but above "1 tsp salt" it's a whole ingredient.
// This finds where the next one starts, in lines that would otherwise be joined.
import ./amount
import ./block { Block }
import ./evidence { Evidence }
import ./headings
import ./ingredient
import ./lexicon
import ./markdown { ends_sentence, unquoted }
import ./markdown_inline
import ./quantity
import ./terms
import ./web_page
import ./words

// Returns the lines from `start` to `end` as one text, with a break between any two ingredients.
pub fn with_breaks(lines: [Str], start: Size, end: Size) -> Text {
  var text = Text(unquoted(lines[start])), first = start, may_be_list = true
  for at in start + 1..end {
    if may_be_list
        and margin(lines[at]) <= margin(lines[first])
        and starts_food(lines[..end], at)
        and not starts_with_wrapped_number(lines, start, first, at) {
      may_be_list = first > start or is_among_ingredients(lines, start, at, end)
      if may_be_list {
        text.add(" <br>")
        first = at
      }
    }

    text.add("\n{unquoted(lines[at])}")
  }

  text
}

// Whether a line begins with an amount and names a known food.
fn starts_food(lines: [Str], at: Size) -> Bool {
  if starts_as_prose(unquoted(lines[at])) { return false }

  given = (quantity.read(text_of(lines[at..at + 1])) else return false).quantity
  if (given.amount is none and given.package is none) or ends_inside_amount(lines, at - 1) {
    return false
  }

  line = text_of(lines[at..at + if ends_inside_amount(lines, at) { 2 } else { 1 }])

  // Below "cut into", the flour of "1-inch cubes, tossed in flour" isn't what's measured.
  is_cut = words.of(lines[at - 1]).last() == "into"
    and not (given.unit is some(unit) and unit.kind is :gauge and not unit.is_length())
  lexicon.foods.occurs_in(words.of(if is_cut { ingredient.split(line).food } else { line }))
}

// After a break, the "12." that was wrapped below "cut into" would be dropped as a marker. It's
// more likely an item's number if it's in turn, or if there's a marker at the `start` of these
// lines or on the `first` line of the ingredient above.
fn starts_with_wrapped_number(lines: [Str], start: Size, first: Size, at: Size) -> Bool {
  has_marker(lines[at])
    and not (has_marker(lines[start]) or has_marker(lines[first]) or is_in_turn(lines, at))
}

fn has_marker(line: Str) -> Bool { block.has_marker(unquoted(line)) }

// Whether a line's number follows the nearest one above, or leads to the one directly below.
fn is_in_turn(lines: [Str], at: Size) -> Bool {
  number = item_numbers(lines[at]).first() else return false
  above = lines[..at].last_where(line => not item_numbers(line).is_empty()) else ""
  below = lines.get(at + 1) else ""
  item_numbers(above).last() == number - 1 or item_numbers(below).first() == number + 1
}

// With <br>, a line may hold several items.
fn item_numbers(line: Str) -> List<Int> {
  // Bold that's closed on a later line would be left as stars before the number.
  blocks_in([line.replace("**", "").replace("__", "")])
    .filter(item => item.shape is :numbered)
    .map(item => item.number)
}

// This spares most lines of a story from being read twice.
fn starts_as_prose(line: Str) -> Bool {
  word = line[..line.skip(0, letters)].lower_ascii()
  word is not "" | "up" and not terms.hedges.has(word) and amount.read(line) is none
}

const letters = ascii_set_where(byte => byte.is_letter())

// "2 to" above "3 cups water" does.
fn ends_inside_amount(lines: [Str], at: Size) -> Bool {
  line = text_of(lines[at..at + 1])
  at + 1 < lines.size
    and quantity.read(line) is not none
    and quantity.read(text_of(lines[at..at + 2])) is some(both)
    and both.end > line.size
}

// Whether the lines from `start` to `cut` are an ingredient. The rest, to `end`, look wrapped too.
fn is_among_ingredients(lines: [Str], start: Size, cut: Size, end: Size) -> Bool {
  known = evidence_in(lines[start..cut])
  if is_step_or_note(known) { return false }

  text = text_of(lines[start..cut])
  has_stop = ends_sentence(unquoted(lines[end - 1]))
  if is_food(known) and known.has_amount() {
    // "1 cup of the flour goes in with" begins a sentence.
    return not (has_stop and has_sentence_word(ingredient.split(text).food))
  }

  if has_stop and is_step_or_note(evidence_in(lines[start..end])) { return false }

  // It may still be a step whose verb isn't known, as "Massage kale with" is. So the further it is
  // from a list, the less it may look like a sentence.
  is_terse = not has_sentence_word(text)
  touches_list =
    (start > 0 and is_listed(lines[start - 1])) or (end < lines.size and is_listed(lines[end]))
  if has_stop { return touches_list and is_terse }
  if touches_list { return true }
  above = lines[..start].last_where(line => unquoted(line) != "") else return false
  opens_list(above) or (is_terse and is_listed(above))
}

fn has_sentence_word(text: Str) -> Bool { lexicon.sentence_words.occurs_in(words.of(text)) }

fn is_step_or_note(known: Evidence) -> Bool {
  known.has_order_clue() or known.clues.has(:marked_note)
}

fn is_food(known: Evidence) -> Bool {
  known.clues.has(:fragment) and (known.clues.has(:names_food) or known.clues.has(:measured))
}

fn is_listed(line: Str) -> Bool {
  known = evidence_in([line])
  is_food(known) and not is_step_or_note(known)
}

fn opens_list(line: Str) -> Bool {
  heading = text_of([line])
  headings.section_named(heading) == :ingredients or headings.names_part(heading)
}

fn evidence_in(lines: [Str]) -> Evidence {
  Evidence(shown(lines) else return Evidence { clues: [], section: none, certain: none })
}

fn text_of(lines: [Str]) -> Text { shown(lines)?.text else "" }

// The last block that a reader sees in some lines.
fn shown(lines: [Str]) -> Block? { blocks_in(lines).last() }

fn blocks_in(lines: [Str]) -> List<Block> {
  web_page.blocks(markdown_inline.to_html(lines.map(line => unquoted(line)).join("\n")))
}

// How far a line is indented, even inside a quote.
fn margin(line: Str) -> Size {
  line[..line.trim_end().size - unquoted(line).size].replace("\t", "    ").size
}
