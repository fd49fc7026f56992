// Recognizes the lines that organize a recipe, whether or not they're marked up as headings.
import ./block { Block }
import ./lexicon
import ./quantity
import ./words { Vocabulary }

pub table Section | title: Str    | names: Str {
  ingredients     | "Ingredients" | "ingredients,ingredient list,need,shopping list,goes in,goes in it"
  steps           | "Steps"       | "directions,instructions,method,steps,step,preparation,procedure,do,to do,how"
  notes           | "Notes"       | "notes,note,tips,tip,tips tricks,notes tips,tips notes,variations,storage,substitutions"
}

const padding = Vocabulary("""
  a and baker's chef's cook's cooking few here here's is my recipe some the what will you you'll
  """)

const max_heading_words = 8

// Returns the section that a heading such as "Here's what you'll need:" opens.
pub fn section_named(text: Str) -> Section? {
  found = words.of(if text.trim_suffix(":").ends_with(")") { text.cut('(').0 } else { text })
  if found.size > max_heading_words { return none }
  name = found.filter(word => not padding.has(word)).join(" ")
  if name is "how to make" | "how to make it" | "how to make them" { return :steps }
  Section.all.first_where(section => section.names.split(',').has(name))
}

pub fn looks_like_heading(block: Block) -> Bool {
  block.shape is :heading(_) | :page_title
    or (is_styled_as_heading(block) and quantity.read(block.text)?.quantity.unit is none)
}

fn is_styled_as_heading(block: Block) -> Bool {
  found = words.of(block.text)
  if found.is_empty() or found.size > max_heading_words or block.text.ends_with(".") {
    return false
  }

  // "Whisk together:" is a step, even though a list follows it.
  if block.text.ends_with(":") {
    return found.size == 1
      or not found.has("together") and not lexicon.cooking_verbs.has(found[found.size - 1])
      or found[0] is "to" | "for"
  }

  block.shape is :bold
    or (words.is_in_capitals(block.text) and block.text[0].is_letter() and not block.is_list_item())
    or (found is ["for", "the", ..] and not block.text.has(':') and not block.text.has(','))
}

// Whether a heading names one part of a dish, as "Dough" and "For the apples" do.
pub fn names_part(text: Str) -> Bool {
  found = words.of(text).filter(word => word is not "the" | "optional" | "ingredients")
  match found {
    ["for" | "to", _, ..] | ["cake" | "dry" | "wet"] => true
    [part] | [_, part] => lexicon.parts_of_dishes.has(part)
    else => false
  }
}

// Whether a line begins as "Tip: use a fork" or a footnote does.
pub fn is_marked_note(text: Str) -> Bool {
  if text.starts_with("*") { return true }
  (mark, some(_)) = text.cut(':') else return false
  found = words.of(mark)
  found.size <= 3 and found.any(word => {
    word is "note" | "notes" | "tip" | "hint" | "variation" | "storage" | "ahead" | "nb"
  })
}

// Whether `lower` is styled as a subheading of `upper`.
pub fn outranks(upper: Block, lower: Block) -> Bool { depth(upper) < depth(lower) }

fn depth(heading: Block) -> Int {
  match heading.shape {
    :heading(level) => level
    :bold => 7
    else => 8
  }
}

const other_lists = Vocabulary("""
  also archive archives categories equipment labels nutrition nutritional ordered popular posts
  recipes related tags tools
  """)

// Whether a heading is for a list that could be mistaken for ingredients.
pub fn names_other_list(text: Str) -> Bool { other_lists.occurs_in(words.of(text)) }

pub fn names_known_dish(text: Str) -> Bool { lexicon.dishes.occurs_in(words.of(text)) }

pub fn names_food(text: Str) -> Bool {
  found = words.of(text)
  lexicon.dishes.occurs_in(found) or lexicon.foods.occurs_in(found)
}
