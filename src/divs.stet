// Puts together what a page has laid out in neighboring divs: an amount and its food, or a step and
// its number.
import ./block { Block }
import ./evidence { Evidence }
import ./headings
import ./ingredient
import ./lexicon
import ./orders
import ./quantity
import ./words

// A block and its place on the page. `row_start` is the position of the first block in the largest
// element that ends with this one.
pub data Cell { block: Block, fills_div: Bool = false, row_start: Size }

// After its amount, an ingredient may have a word such as "large", a unit and a food.
const max_later_cells = 3

pub fn join(cells: [Cell]) -> List<Block> {
  var blocks = List<Block>(), at = 0, last_number: Int? = none
  while at < cells.size {
    if number_of_step(cells, at, last_number) is some(number) {
      var step = cells[at + 1].block

      // A number out of turn may count likes, and shouldn't help story to pass for a step.
      is_in_turn = number == 1 or number - 1 == last_number
      if is_in_turn and step.shape is :paragraph {
        step = Block { ..step, shape: :numbered, number }
      }

      blocks.push(step)
      last_number = number
      at += 2
    } else {
      (line, used) = with_food(cells, at)
      blocks.push(line)
      if used > 1 { last_number = none }
      at += used
    }
  }

  blocks
}

// Returns the number at `at`, if it's that of a step in the next block.
fn number_of_step(cells: [Cell], at: Size, last_number: Int?) -> Int? {
  cell = cells[at]
  number = try cell.block.text.trim_end_chars(ascii_set(".)")).parse_digits(10)
  next = (try cells.get(at + 1)).block
  if not cell.fills_div or cell.block.is_set_apart() or next.is_set_apart() { return none }

  is_expected = number - 1 == last_number
    or (number == 1 and at > 0 and headings.section_named(cells[at - 1].block.text) == :steps)

  // The 3 at the end of the row "eggs, 3" belongs to the eggs.
  if cell.row_start < at and not is_expected { return none }
  if reads_as_step(next, is_expected) { number } else { none }
}

// Taking a food for a step would lose its count, so that takes some sign of a step. `is_expected`
// is whether the number before it follows the last step's, or is the 1 under a heading for steps.
fn reads_as_step(line: Block, is_expected: Bool) -> Bool {
  known = Evidence(line)
  if known.section is not none or is_unit(line.text) { return false }
  is_lower = starts_in_lower_case(line.text)
  if known.has_order_clue() {
    // "1 slice bread" and "1 roll" aren't orders.
    may_be_noun = not line.text.has(' ')
      or (quantity.read("1 {line.text}")?.quantity.unit is some(unit) and not unit.is_length())
    return is_expected or not (is_lower and may_be_noun) or orders.is_unmistakable(line.text)
  }

  has_stop = line.text.bytes is [.., '.' | '!' | '?']
  if is_name_of_food(line.text) { return is_expected and has_stop }
  if is_expected { return not is_lower or known.clues.has(:sentence) }
  has_stop and not (is_lower and lexicon.foods.occurs_in(words.of(line.text)))
}

// Returns the block at `start` with any unit and food that complete it, and how many cells it took.
fn with_food(cells: [Cell], start: Size) -> (Block, Size) {
  var line = cells[start].block, used = 1
  if not is_plain(cells[start]) { return (line, used) }
  for next in cells[start + 1..].first_items(max_later_cells) {
    is_same_row = cells[start + used - 1].row_start >= start
    if not (is_same_row
        and is_plain(next)
        and quantity.is_bare(line.text)
        and may_be_food(next.block)) {
      break
    }

    line.text.add(" {next.block.text}")
    line.last_line = next.block.last_line
    if not line.is_list_item() and line.shape != next.block.shape { line.shape = :paragraph }
    used += 1
  }

  (line, used)
}

// Whether a block may be a unit, or a food with no amount of its own. One in brackets is a remark.
fn may_be_food(line: Block) -> Bool {
  known = Evidence(line)
  if known.certain is not none
      or line.text.ends_with(":")
      or words.of(line.text) is ["for", ..]
      or ingredient.split(line.text.cut('(').0).quantity.amount is not none {
    return false
  }

  starts_in_lower_case(line.text)
    or is_unit(line.text)
    or is_name_of_food(line.text)
    or (known.clues.has(:fragment) and not known.has_order_clue())
}

const max_name_words = 3

fn is_name_of_food(text: Str) -> Bool {
  food = words.of(ingredient.split(text).food)
  food.size <= max_name_words
    and lexicon.foods.occurs_in(food)
    and not lexicon.sentence_words.occurs_in(food)
}

fn is_unit(text: Str) -> Bool { quantity.is_bare("1 {text}") }

fn starts_in_lower_case(text: Str) -> Bool { text.bytes is ['a'..='z', ..] }

fn is_plain(cell: Cell) -> Bool {
  cell.fills_div and not cell.block.is_set_apart() and cell.block.shape is not :heading(_)
}
