// Separates a heading from what was run in after it, as in "Ingredients: 2 eggs, 1 cup milk".
import unicode
import ./block { Block }
import ./headings
import ./ingredient
import ./lexicon
import ./quantity
import ./times
import ./words

pub fn separate(block: Block) -> List<Block> {
  if block.shape is not :paragraph | :bold | :italic { return [block] }
  (name, some(rest)) = block.text.cut_text(": ") else return [block]

  heading = Block { ..block, text: name, shape: :bold }
  inside = Block { ..block, follows_photo: false, follows_blank: false }
  section = headings.section_named(name)
  if section == :steps and not times.is_usual_detail(block.text) {
    return [heading, Block { ..inside, text: rest, shape: :paragraph }]
  }

  is_part = headings.names_part(name)
    and is_amount_of_something(rest.cut_text(", ").0)
    and not times.is_time_line(block.text)
  if section != :ingredients and not is_part { return [block] }

  var blocks: List<Block> = [heading]
  for text in items(rest) { blocks.push(Block { ..inside, text, shape: :bullet }) }

  blocks
}

fn items(listing: Str) -> List<Text> {
  var found = List<Text>()
  for (mark, piece) in pieces(listing.trim_suffix(".")) {
    item = piece.trim().trim_prefix("and ")
    if not found.is_empty() and not (piece.starts_with(" ") and starts_item(item)) {
      found[found.size - 1].add("{mark}{piece}")
    } else if item.cut_last_text(" and ") is (first, some(second))
        and starts_item(first)
        and is_amount_of_something(second) {
      found.push(first)
      found.push(second)
    } else if item != "" {
      found.push(item)
    }
  }

  found
}

// Splits at the commas and semicolons outside brackets. Each piece comes with the mark before it.
fn pieces(listing: Str) -> List<(Char, Str)> {
  var depth = 0, marks: List<Char> = [' ']
  parts = unicode.split_where(listing, character => {
    if character == '(' { depth += 1 } else if character == ')' and depth > 0 { depth -= 1 }
    is_mark = character is ',' | ';' and depth == 0
    if is_mark { marks.push(character) }
    is_mark
  })

  List.filled_by(parts.size, at => (marks[at], parts[at]))
}

fn starts_item(text: Str) -> Bool {
  said = words.of(text)
  is_amount_of_something(text)
    or (lexicon.foods.occurs_in(said)
      and said is not ["or" | "such" | "preferably" | "in" | "with" | "seeds", ..])
}

// What's measured needn't be a known food, since the heading before it vouches for the list.
fn is_amount_of_something(text: Str) -> Bool {
  quantity.read(text) is not none and ingredient.split(text).food != ""
}
