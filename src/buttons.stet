// Most buttons are a page's controls, such as "Print" and "2x". This picks out those that hold some
// of the recipe.
import unicode
import ./amount
import ./block { Block }
import ./evidence { Evidence }
import ./ingredient
import ./lexicon
import ./quantity { Quantity }
import ./times
import ./words

// `before` is the start of a button's line, and `after` is the rest of it, up to the next button.
pub data Button { before: Block, words: Text = "", after: Text = "" }

// A `whole_ingredient` has only other buttons before it on its line.
pub type Role = control | part_of_line | whole_ingredient

// An amount and what it measures take no more words than this.
const max_phrase_words = 6

pub fn Button.role(self) -> Role {
  (before, inside, after) = (tidied(@before, @before.text), @line(@words), @line(@after))
  said = inside.text.words().list()
  is_number = amount.read(inside.text) is some((_, ""))
  if is_number {
    // The 20 of "20 minutes" is needed, but not the 1 before "Melt butter".
    phrase = "{inside.text} {after.text.words().list().first_items(max_phrase_words).join(" ")}"
    numbers_step = before.text == "" and Evidence(after).has_order_clue()
    return if is_time_or_food(phrase) and not numbers_step { :part_of_line } else { :control }
  }

  known = Evidence(inside)
  for at in 0..said.size {
    if is_time_or_food(said[at..].first_items(max_phrase_words).join(" ")) {
      is_whole = before.text == "" and known.is_measured_food()
      return if is_whole { :whole_ingredient } else { :part_of_line }
    }
  }

  // Without its button, "Salt" would be lost from a list, and "2 cups" would have no food.
  has_gap = if before.text == "" { before.is_list_item() } else { quantity.is_bare(before.text) }
  fills_gap = known.clues.has(:names_food)
    or (known.clues.has(:cooking_order) and known.clues.has(:kitchen_talk))
  if has_gap and fills_gap and not lexicon.foods.occurs_in(words.of(after.text)) {
    :part_of_line
  } else {
    :control
  }
}

fn Button.line(self, text: Str) -> Block { tidied(Block { ..@before, shape: :paragraph }, text) }

fn tidied(line: Block, text: Str) -> Block {
  var found = Block { ..line, text }
  found.tidy()
  found
}

fn is_time_or_food(phrase: Str) -> Bool {
  (_, start) = unicode.split_prefix_where(phrase, character => {
    not unicode.is_letter(character) and not amount.is_numeral(character)
  })

  times.starts_timer(start) or is_amount_of_food(start)
}

// "250 g" is one even if its food is outside the button, but "9-inch" isn't.
fn is_amount_of_food(text: Str) -> Bool {
  parts = ingredient.split(text)
  unit = parts.quantity.unit else parts.quantity.package?.unit
  (unit is some(named) and not named.is_length())
    or (parts.quantity != Quantity {} and lexicon.foods.occurs_in(words.of(parts.food)))
}
