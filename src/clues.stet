// The evidence about what a block is, and how much each piece of it counts.
import ./amount
import ./block { Block }
import ./headings
import ./ingredient { Ingredient }
import ./lexicon
import ./orders
import ./words { skip_phrase }

// A `section` is a heading such as "Ingredients", and a `detail` is a yield or a time.
pub table Label | noun: Str {
  story         | "story"
  caption       | "a caption"
  section       | "a section's heading"
  heading       | "a heading"
  detail        | "a yield or a time"
  ingredient    | "an ingredient"
  step          | "a step"
  note          | "a note"
}

pub fn Label.is_recipe(self) -> Bool { self is :ingredient | :step | :note }

// The numbers are the points that a clue gives to each label.
pub table Clue      | story: Int | caption: Int | ingredient: Int | step: Int | note: Int {
  measured          | 0          | 0            | 5               | 0         | 0
  counted           | 0          | 0            | 2               | 0         | 0
  names_food        | 0          | 0            | 4               | 0         | 0
  fragment          | 0          | 0            | 1               | -1        | 0
  sentence          | 0          | 0            | -6              | 0         | 0
  heading_like      | 0          | 0            | -2              | -3        | -3
  cooking_order     | 0          | 0            | -4              | 7         | 3
  everyday_order    | 0          | 0            | -3              | 3         | 1
  cooking_verb      | 0          | 0            | 0               | 3         | 1
  kitchen_talk      | 0          | 0            | 0               | 1         | 1
  timing            | 0          | 0            | 0               | 2         | 0
  advice            | 0          | 0            | 0               | 0         | 6
  marked_note       | 0          | 0            | 0               | -4        | 9
  first_person      | 2          | 0            | 0               | 0         | 1
  memory            | 4          | 2            | 0               | 0         | 0
  hearsay           | 3          | 0            | 0               | 0         | 0
  travel            | 8          | 4            | 0               | 0         | -4
  blog_talk         | 7          | 0            | 0               | 0         | 0
  under_photo       | 0          | 2            | 0               | 0         | 0
  caption_like      | 0          | 12           | 0               | 0         | 0
  bulleted          | 0          | 0            | 1               | 0         | 0
  numbered          | 0          | 0            | 0               | 2         | 0
  under_ingredients | 0          | 0            | 3               | 0         | 0
  under_steps       | 0          | 0            | 0               | 2         | 0
  under_notes       | 0          | 0            | 0               | -3        | 3
  under_travel      | 4          | 0            | 0               | 0         | 0
  under_other_list  | 0          | 0            | -20             | -2        | -4
  under_comments    | 1          | 0            | 0               | 0         | 0
  under_unrelated   | 0          | 0            | 0               | 0         | -2
  starts_section    | -3         | 0            | 0               | 0         | 0
  among_travel      | 2          | 0            | 0               | 0         | -2
  among_unmeasured  | 0          | 0            | -6              | 0         | 0
  uses_ingredient   | 0          | 0            | 0               | 2         | 1
  introduces_list   | 0          | 0            | 0               | 6         | 0
  figurative        | 0          | 0            | 0               | 0         | 0
  heads_group       | 0          | 0            | 0               | 0         | 0
  looks_back        | 0          | 0            | 0               | 0         | 0
  in_walk_through   | 0          | 0            | 0               | 0         | 0
  after_last_step   | 0          | 0            | 0               | 0         | 0
}

pub table Clue.reason(self) -> Str {
  :measured          => "has a quantity with a unit"
  :counted           => "has a count"
  :names_food        => "names a food"
  :fragment          => "is only a few words"
  :sentence          => "reads as a sentence"
  :heading_like      => "looks like a heading"
  :cooking_order     => "gives a cooking instruction"
  :everyday_order    => "gives an instruction"
  :cooking_verb      => "has a cooking verb"
  :kitchen_talk      => "mentions food or the kitchen"
  :timing            => "gives a time or a temperature"
  :advice            => "talks of storing or substituting"
  :marked_note       => "is marked as a note"
  :first_person      => "is in the first person"
  :memory            => "talks of family or the past"
  :hearsay           => "says what others do, or what might be done"
  :travel            => "talks of travel"
  :blog_talk         => "talks to the blog's readers"
  :under_photo       => "is just under a photo"
  :caption_like      => "is styled or worded as a caption"
  :bulleted          => "has a bullet"
  :numbered          => "is numbered"
  :under_ingredients => "is under a heading for ingredients"
  :under_steps       => "is under a heading for steps"
  :under_notes       => "is under a heading for notes"
  :under_travel      => "is under a heading about travel"
  :under_other_list  => "is under a heading for equipment, nutrition or links"
  :under_comments    => "is under a heading for comments"
  :under_unrelated   => "is under a heading that says nothing of cooking"
  :starts_section    => "comes straight after a section's heading"
  :among_travel      => "is in a list about travel"
  :among_unmeasured  => "is in a list with no amounts"
  :uses_ingredient   => "mentions a food that was listed"
  :introduces_list   => "leads into a list of ingredients"
  :figurative        => "may use its cooking verb as a figure of speech"
  :heads_group       => "has a blank line above and an amount below"
  :looks_back        => "says how long ago something was"
  :in_walk_through   => "is in a walk-through above the recipe"
  :after_last_step   => "is in a list with no units after the last step"
}

pub fn Clue.points(self, label: Label) -> Int {
  match label {
    :story => @story
    :caption => @caption
    :ingredient => @ingredient
    :step => @step
    :note => @note

    // What a heading talks of doesn't make it any less of a heading.
    :heading => if self is :heading_like { 8 } else { @story }
    :section | :detail => 0
  }
}

const max_fragment_words = 6
const max_caption_words = 14

pub fn in_wording(block: Block) -> List<Clue> {
  found = words.of(block.text)
  var clues = as_ingredient(block.text)

  // In "2 eggs (my aunt used 3)", the aside doesn't make the line a story.
  is_plain_ingredient = clues.has(:names_food) and (clues.has(:measured) or clues.has(:counted))
  if not is_plain_ingredient or orders.starts_with_verb_not_food(found) {
    clues.append(as_instruction(block.text, found, may_be_food: clues.has(:names_food)))
    clues.append(as_story(found))
  }

  if headings.looks_like_heading(block) and not is_plain_ingredient { clues.push(:heading_like) }
  if block.shape is :bullet { clues.push(:bulleted) }
  if block.shape is :numbered { clues.push(:numbered) }
  if as_caption(block, found) is some(clue) { clues.push(clue) }
  clues
}

fn as_ingredient(text: Str) -> List<Clue> {
  parts = ingredient.split(text)
  food = words.of(parts.food)
  var clues = List<Clue>()
  if parts.quantity.unit is not none or parts.quantity.package is not none {
    clues.push(:measured)
  } else if parts.quantity.amount is not none {
    clues.push(:counted)
  }

  if is_sentence(text, parts, food) {
    clues.push(:sentence)
  } else {
    clues.push(:fragment)
    if lexicon.foods.occurs_in(food) { clues.push(:names_food) }
  }

  clues
}

fn is_sentence(text: Str, parts: Ingredient, food: [Text]) -> Bool {
  has_stop = text.bytes is [.., '.' | '!' | '?']
  if parts.lead != "" {
    return lexicon.sentence_words.occurs_in(food) and (has_stop or parts.quantity.unit is none)
  }

  if lexicon.sentence_words.occurs_in(food)
      or orders.starts_with_verb_not_food(food)
      or food.size > max_fragment_words {
    return true
  }

  // "Salt, to taste." is an ingredient despite its period.
  has_stop
    and not (lexicon.foods.occurs_in(food)
      and words.of(parts.preparation) is [_] | ["to" | "for", _])
}

fn as_instruction(text: Str, found: [Text], may_be_food: Bool) -> List<Clue> {
  var clues = List<Clue>()

  // "Brown sugar" is a food, and "Brown the onions" is an order.
  if not may_be_food or orders.starts_with_verb_not_food(found) or text.contains(" until ") {
    said = if headings.is_marked_note(text) { text.cut(':').1 else text } else { text }
    verbs = said.split_in(ascii_set(".,;:!")).filter_map(orders.first_verb)
    if lexicon.cooking_verbs.occurs_in(verbs) {
      clues.push(:cooking_order)
    } else {
      if lexicon.everyday_verbs.occurs_in(verbs) or tells_habit(found) {
        clues.push(:everyday_order)
      }

      if has_inner_cooking_verb(found) { clues.push(:cooking_verb) }
    }

    if lexicon.kitchen_words.occurs_in(found) or lexicon.foods.occurs_in(found) {
      clues.push(:kitchen_talk)
    } else if is_figurative(found) {
      clues.push(:figurative)
    }

    if lexicon.timing_words.occurs_in(found) or text.contains("°") { clues.push(:timing) }
    if lexicon.advice_words.occurs_in(found) { clues.push(:advice) }
  }

  if headings.is_marked_note(text) { clues.push(:marked_note) }
  clues
}

// "I usually let it rest" is a polite order.
fn tells_habit(found: [Text]) -> Bool {
  found is ["i" | "you", "usually" | "just" | "then" | "always", verb, ..]
      | ["then" | "next", "i" | "you", verb, ..]
    and lexicon.is_step_verb(verb)
}

// Finds the verb in "then I whisk" or "and bake it".
fn has_inner_cooking_verb(found: [Text]) -> Bool {
  for at in 1..found.size {
    if found[at - 1] is "and" | "then" | "i" | "you" | "we" | "to" | "just"
        and lexicon.cooking_verbs.has(found[at]) {
      return true
    }
  }

  false
}

// Whether a block has cooking verbs, and each is used as in "beat the crowds" or "soak up the sun".
fn is_figurative(found: [Text]) -> Bool {
  for at, word in found {
    is_idiom = lexicon.idiom_verbs.has(word)
      and found[at + 1..] is ["a" | "in" | "off" | "out" | "the" | "up" | "with" | "your", ..]
    if lexicon.cooking_verbs.has(word) and not is_idiom { return false }
  }

  lexicon.cooking_verbs.occurs_in(found)
}

fn as_story(found: [Text]) -> List<Clue> {
  var clues = List<Clue>()
  if lexicon.first_person.occurs_in(found) { clues.push(:first_person) }
  if lexicon.memories.occurs_in(found) { clues.push(:memory) }
  if found is ["they" | "he" | "she", ..] or lexicon.plans.occurs_in(found) { clues.push(:hearsay) }
  if talks_of_travel(found) { clues.push(:travel) }
  if lexicon.blog_talk.occurs_in(found) or found is ["do" | "have", "you", ..] | ["let", "me", ..] {
    clues.push(:blog_talk)
  }

  clues
}

// Nobody is camping in "Tent with foil" or "Tent the chicken".
fn talks_of_travel(found: [Text]) -> Bool {
  covers_food = found.has("foil")
    or (found is ["tent", ..]
      and (lexicon.foods.occurs_in(found) or lexicon.timing_words.occurs_in(found)))
  found.any(word => lexicon.travel_words.has(word) and not (covers_food and word == "tent"))
}

// Whether a line begins as "One year ago: Apple Slab Pie" does.
pub fn looks_back(text: Str) -> Bool {
  if not text.lower_ascii().contains("ago") { return false }
  rest =
    amount.read(text)?.1 else skip_phrase(text, "a") else skip_phrase(text, "an") else return false
  words.of(rest).filter(word => word is not "a" | "an" | "and" | "half") is [span, "ago", ..]
    and lexicon.time_units.has(span)
}

fn as_caption(block: Block, found: [Text]) -> Clue? {
  if found is ["photo" | "photos" | "pictured" | "image" | "above", ..] { return :caption_like }
  if not block.follows_photo { return none }
  if block.shape is :italic { return :caption_like }
  if block.shape is :paragraph and found.size <= max_caption_words { :under_photo } else { none }
}
