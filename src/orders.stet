// Tells from its first words whether a line gives an order. Many verbs begin the names of foods and
// dishes too, so the test to use depends on what else the line might be:
//
// - a title or a group's name: `is_unmistakable`, with `says_how_to_cook` to allow a few more
// - an ingredient: `starts_with_verb_not_food`
// - little else, as in the middle of a method: `is_possible`
//
// These look only at how a line begins. `Evidence.has_order_clue` counts its later clauses too.
import ./headings
import ./lexicon
import ./words { Vocabulary }

// Whether a verb goes on as in "Make the syrup" or "Stir in", and as no dish's name does.
pub fn is_unmistakable(text: Str) -> Bool {
  words.of(text) is [verb, "the" | "it" | "them" | "in" | "together" | "well" | "everything", ..]
    and (verb == "make" or lexicon.is_step_verb(verb))
}

// Whether a line starts as "Bake for 20 minutes" does. So does "Slice and Bake Cookies".
pub fn says_how_to_cook(text: Str) -> Bool {
  words.of(text) is [verb, next, ..]
    and lexicon.cooking_verbs.has(verb)
    and (next is "and" | "at" | "for" | "until" | "with" or lexicon.timing_words.has(next))
}

// Such an order, as in "Make the syrup", may be the name of a group.
pub fn says_what_to_make(text: Str) -> Bool { words.of(text) is ["make" | "prepare", ..] }

// These verbs begin the names of foods too.
const food_modifiers = Vocabulary("brown cool cream freeze roast stir top warm")

const after_verbs = Vocabulary("""
  a all and at each everything for in into it off on out over the them together until up well with
  """)

// Whether some words begin as "Brown the onions" and "Add 2 eggs" do, and not as "Brown sugar".
pub fn starts_with_verb_not_food(said: [Text]) -> Bool {
  [verb, next, ..] = said else return false
  if next == "of" { return false }  // "Squeeze of lime"
  if not lexicon.is_step_verb(verb) { return false }
  not food_modifiers.has(verb) or after_verbs.has(next) or (verb, next) is ("cream", "butter")
}

const openers = Vocabulary("""
  and carefully do don't finally finely first gently gradually immediately just lastly lightly
  meanwhile next not now quickly roughly simply slowly then thinly thoroughly
  """)

// Whether a line begins with any known verb, even a lone one or one after "Now", or forbids
// something. "Drop Biscuits" passes, but "Roast Chicken" doesn't.
pub fn is_possible(text: Str) -> Bool {
  found = words.of(text)
  if found is ["do", "not", ..] | ["don't" | "never", ..] { return true }
  said = found.filter(word => not openers.has(word) and word != "step")
  [verb, ..] = said else return false
  if headings.is_marked_note(text) or said.get(1) == "of" { return false }
  if food_modifiers.has(verb) and said.get(1) is some(next) {
    return starts_with_verb_not_food(said) or lexicon.timing_words.has(next) or next.ends_with("ly")
  }

  lexicon.is_verb(verb)
}

// Returns the word of a clause that would be its verb, if the clause is an order.
pub fn first_verb(clause: Str) -> Text? {
  found = words.of(clause).filter(word => not openers.has(word))
  is_food =
    found is ["brown", "sugar" | "rice", ..] | ["cream"] | ["cream", "cheese" | "and" | "or", ..]
  if is_food { none } else { found.first() }
}
