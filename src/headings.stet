// Recognizes the lines that organize a recipe, whether or not they're marked up as headings.
import ./amount
import ./block { Block }
import ./lexicon
import ./quantity
import ./words { Vocabulary, skip_phrase }

pub table Section | title: Str    | names: Str {
  ingredients     | "Ingredients" | "ingredients,ingredient list,need,shopping list,goes in,goes in it"
  steps           | "Steps"       | "directions,instructions,method,steps,step,preparation,procedure,do,to do,how"
  notes           | "Notes"       | "notes,note,tips,tip,tips tricks,notes tips,tips notes,variations,storage,substitutions"
}

const padding = Vocabulary("""
  a and baker's chef's cook's cooking few here here's is my recipe some the what will you you'll
  """)

const max_heading_words = 8

// Returns the section that a heading such as "Here's what you'll need:" opens.
pub fn section_named(text: Str) -> Section? {
  found = words.of(if text.trim_suffix(":").ends_with(")") { text.cut('(').0 } else { text })
  if found.size > max_heading_words { return none }
  name = found.filter(word => not padding.has(word)).join(" ")
  if name is "how to make" | "how to make it" | "how to make them" { return :steps }
  Section.all.first_where(section => section.names.split(',').has(name))
}

pub fn looks_like_heading(block: Block) -> Bool {
  block.shape is :heading(_) | :page_title
    or (is_styled_as_heading(block) and quantity.read(block.text)?.quantity.unit is none)
}

fn is_styled_as_heading(block: Block) -> Bool {
  found = words.of(block.text)
  if found.is_empty() or found.size > max_heading_words or block.text.ends_with(".") {
    return false
  }

  // "Whisk together:" is a step, even though a list follows it.
  if block.text.ends_with(":") {
    return found.size == 1
      or not found.has("together") and not lexicon.cooking_verbs.has(found[found.size - 1])
      or found[0] is "to" | "for"
  }

  block.shape is :bold
    or (words.is_in_capitals(block.text) and block.text[0].is_letter() and not block.is_list_item())
    or (found is ["for", "the", ..] and not block.text.has(':') and not block.text.has(','))
}

// Whether a heading names one part of a dish, as "Dough" and "For the apples" do.
pub fn names_part(text: Str) -> Bool {
  found = words.of(text).filter(word => word is not "the" | "optional" | "ingredients")
  match found {
    ["for" | "to", _, ..] | ["cake" | "dry" | "wet"] => true
    [part] | [_, part] => lexicon.parts_of_dishes.has(part)
    else => false
  }
}

// Whether a line begins as "Tip: use a fork" or a footnote does.
pub fn is_marked_note(text: Str) -> Bool {
  if text.starts_with("*") { return true }
  (mark, some(_)) = text.cut(':') else return false
  found = words.of(mark)
  found.size <= 3 and found.any(word => {
    word is "note" | "notes" | "tip" | "hint" | "variation" | "storage" | "ahead" | "nb"
  })
}

// Whether `lower` is styled as a subheading of `upper`.
pub fn outranks(upper: Block, lower: Block) -> Bool { depth(upper) < depth(lower) }

fn depth(heading: Block) -> Int {
  match heading.shape {
    :heading(level) => level
    :bold => 7
    else => 8
  }
}

const other_lists = Vocabulary("""
  also archive archives categories equipment labels nutrition nutritional ordered popular posts
  recipes related tags tools
  """)

// Whether a heading is for a list that could be mistaken for ingredients.
pub fn names_other_list(text: Str) -> Bool { other_lists.occurs_in(words.of(text)) }

pub fn opens_comments(text: Str) -> Bool {
  words.of(text) is ["comment" | "comments" | "responses" | "replies", ..]
      | ["leave", "a", "reply" | "comment"]
    or is_blog_heading(text)
}

// Given a heading that opens comments, whether a blog wrote it, as it does "3 comments on Pie".
pub fn surely_opens_comments(text: Str) -> Bool {
  text.bytes is ['0'..='9', ..] or words.of(text) is [_] | ["leave", ..] or is_blog_heading(text)
}

const comment_words = Vocabulary("comment comments replies reply response responses")

// Whether a line is "Reader Comments", or counts them, as "One Response to Pie" does.
pub fn is_blog_heading(text: Str) -> Bool {
  said = words.of(text)
  if said is ["reader" | "readers" | "reader's", "comments"] { return true }
  if not said.any(word => comment_words.has(word) or word is "thought" | "thoughts") {
    return false
  }

  // An author writes "Two comments:", where a blog has "2 comments:".
  if text.ends_with(":")
      and amount.read(text)?.0.is_spelled() == true
      and not text.contains(" to ") {
    return false
  }

  counted = (amount.read(text)?.1 else skip_phrase(text, "no") else return false).trim_start()
  (noun, rest) = counted.cut(' ')
  [name] = words.of(noun) else return false
  ending = rest else ""
  title = skip_phrase(ending, "on")?.trim_start()
    else skip_phrase(ending, "to")?.trim_start()
    else return comment_words.has(name) and words.of(ending) is [] | ["yet"] | ["so", "far"]

  // A post's title doesn't begin in lower case, so "Two comments on the flour" is the author's.
  if name is "thought" | "thoughts" {
    ["“", "\"", "‘", "'", "«", "„"].any(quote => title.starts_with(quote))
  } else {
    comment_words.has(name) and title.bytes is not ['a'..='z', ..]
  }
}

pub fn names_known_dish(text: Str) -> Bool { lexicon.dishes.occurs_in(words.of(text)) }

pub fn names_food(text: Str) -> Bool {
  found = words.of(text)
  lexicon.dishes.occurs_in(found) or lexicon.foods.occurs_in(found)
}
