// Judges whether some labeled blocks are really a recipe.
import ./ingredient
import ./labeling { Labeled }
import ./words { Vocabulary }

pub table Refusal  | explanation: Str {
  few_ingredients  | "it doesn't list two convincing ingredients"
  no_measured_food | "none of its ingredients is a known food with an amount"
  no_cooking       | "none of its steps says how to cook anything"
  unrelated_steps  | "its steps don't use its ingredients"
}

spec fn lists_food(blocks: [Labeled]) -> Bool {
  blocks.count(
    found => found.label is :ingredient
      and (found.is_named() or found.clues.any(clue => clue is :names_food | :measured))
  ) >= 2
    and blocks.any(found => {
      found.label is :ingredient
        and (found.is_named()
          or (found.clues.has(:names_food)
            and found.clues.any(clue => clue is :measured | :counted)))
    })
}

spec fn gives_order(found: Labeled) -> Bool {
  found.label is :step
    and found.clues.any(clue => clue is :cooking_order | :cooking_verb | :everyday_order)
    and not found.clues.has(:hearsay)
    and not found.clues.has(:among_travel)
}

pub fn refusal(blocks: [Labeled]) -> Refusal? {
  claim if result is none { blocks.count(found => found.label is :ingredient) >= 2 }
  claim if result is none { blocks.count(found => found.label is :step) >= 1 }

  // A packing list, or cooking that's only watched, is never enough, unless the author says so.
  claim if result is none {
    lists_food(blocks)
      and blocks.any(found => gives_order(found) or (found.label is :step and found.is_named()))
  }

  claim if lists_food(blocks) and blocks.any(found => found.label is :step and found.is_named()) {
    result is none
  }

  // A list of food with two cooking instructions always is, unless all may be figures of speech.
  claim if lists_food(blocks)
      and blocks.count(found => gives_order(found) and found.clues.has(:cooking_order)) >= 2
      and blocks.any(found => {
        gives_order(found) and found.clues.has(:cooking_order) and not found.clues.has(:figurative)
      }) {
    result is none
  }

  if blocks.count(is_believable_ingredient) < 2 { return :few_ingredients }
  if not blocks.any(is_sure_ingredient) { return :no_measured_food }
  if blocks.any(found => found.label is :step and found.is_named()) { return none }
  cooking_steps = blocks.count(is_cooking_step)
  if cooking_steps == 0 and blocks.count(is_assembly_step) < 2 { return :no_cooking }

  // A lone cooking verb may be a figure of speech, and so may several such as "beat the crowds".
  is_surely_cooking = cooking_steps >= 2
    and blocks.any(found => is_cooking_step(found) and not found.clues.has(:figurative))
  if not is_surely_cooking and not steps_use_ingredients(blocks) { return :unrelated_steps }
  none
}

fn is_believable_ingredient(found: Labeled) -> Bool {
  found.label is :ingredient
    and (found.is_named() or found.clues.has(:names_food) or found.clues.has(:measured))
}

// It takes a known food with an amount, or else the author's word.
fn is_sure_ingredient(found: Labeled) -> Bool {
  found.label is :ingredient
    and (found.is_named() or (found.clues.has(:names_food) and found.has_amount()))
}

fn is_trusted_step(found: Labeled) -> Bool {
  found.label is :step and not found.clues.any(clue => clue is :hearsay | :among_travel)
}

fn is_cooking_step(found: Labeled) -> Bool {
  is_trusted_step(found) and (found.clues.has(:cooking_order) or found.clues.has(:cooking_verb))
}

// A salad may need nothing more than "cut" and "arrange".
fn is_assembly_step(found: Labeled) -> Bool {
  is_trusted_step(found)
    and found.clues.has(:everyday_order)
    and found.clues.has(:kitchen_talk)
    and found.clues.has(:under_steps)
}

const all_ingredients = Vocabulary("all dry everything ingredients together")
const connectives = Vocabulary("a an and in of or the with your")

pub fn steps_use_ingredients(blocks: [Labeled]) -> Bool {
  var listed = Set<Text>()
  for found in blocks {
    if not is_believable_ingredient(found) { continue }
    for word in words.of(ingredient.split(found.block.text).food) {
      if not connectives.has(word) { listed.extend(words.plurals(word) + [word]) }
    }
  }

  blocks.any(found => {
    found.label is :step and words.of(found.block.text).any(word => {
      all_ingredients.has(word) or listed.has(word) or listed.has("{word}s")
    })
  })
}
