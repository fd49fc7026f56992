// Finds where one recipe in a post ends and the next begins.
import ./headings
import ./labeling { Labeled }
import ./lexicon
import ./words

// Cuts a post into a stretch for each recipe, and returns where each one ends.
pub fn recipe_ends(blocks: [Labeled]) -> List<Size> {
  var ends = List<Size>(), gap_start = 0, follows_steps = false, has_ingredients = false
  for at, found in blocks {
    if not found.label.is_recipe() { continue }
    if found.label is :ingredient
        and follows_steps
        and next_recipe_in(blocks[gap_start..at], has_ingredients) is some(offset) {
      ends.push(gap_start + offset)
    }

    if found.label is :ingredient { has_ingredients = true }
    if found.label is not :note { follows_steps = found.label is :step }
    gap_start = at + 1
  }

  ends + [blocks.size]
}

// `gap` lies between a step and more ingredients. Those are for another recipe if they have a title
// or their own "Ingredients" heading, unless they're for a part of this one, such as its frosting.
// If the step came before any ingredients, as "Preheat the oven" may, only a title will do.
fn next_recipe_in(gap: [Labeled], has_ingredients: Bool) -> Size? {
  var is_titled = false, is_part = false
  for found in gap {
    if found.label is not :heading { continue }
    if headings.names_part(found.block.text) {
      is_part = true
    } else if lexicon.dishes.occurs_in(words.of(found.block.text)) {
      is_titled = true
    }
  }

  is_announced =
    has_ingredients and gap.any(found => headings.section_named(found.block.text) == :ingredients)
  if not is_titled and (is_part or not is_announced) { return none }
  gap.find_where(found => found.label is :heading | :section)
}
