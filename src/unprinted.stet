// A card needn't print a heading, a caption, a yield or a time. This tells the author when one that
// it didn't print has something that the recipe may need.
import ./card { Card }
import ./clues
import ./doubt { Doubt, is_told }
import ./labeling { Labeled }
import ./times

// Whether the block at `at` is one of those, and gives something that a cook would want: a yield or
// a time, a remark in brackets after a section's name, a cooking instruction, an amount of food, or
// a food just after an ingredient. So does any that may be a step. The post's own title is
// otherwise let off, and so is a named block.
pub spec fn may_be_missed(blocks: [Labeled], at: Int) -> Bool {
  found = blocks[at]
  if found.is_named() { return false }
  if found.may_be_step { return true }
  said = clues.in_wording(found.block)
  gives_food = said.has(:names_food)
    and (said.has(:measured)
      or said.has(:counted)
      or (found.label is :heading and at > 0 and blocks[at - 1].label is :ingredient))
  gives_time = found.label is :heading and times.name_in(found.block.text) is not none
  found.label is :detail
    or (found.label is :section and found.block.text.has('('))
    or (found.label is :heading | :caption
      and found.block.shape is not :heading(1) | :page_title
      and (said.has(:cooking_order) or gives_food or gives_time))
}

// Returns the doubts that are needed besides those in `told`.
pub fn doubts(blocks: [Labeled], cards: [Card], told: [Doubt]) -> List<Doubt> {
  claim every at, found in blocks {
    if may_be_missed(blocks, at) and found.fate is :kept {
      is_told(found.block, told)
        or is_told(found.block, result)
        or any recipe in cards { card.shows(recipe, found.block) }
    }
  }

  seen = Set.of(cards.flat_map(recipe => recipe.lines()) + told.map(doubt => doubt.block))
  var more = List<Doubt>(), is_in_list = false
  for at, found in blocks {
    invariant if at > 0 and blocks[at - 1].label is :ingredient { is_in_list }

    if found.fate is :kept
        and not found.is_named()
        and worth(found, is_in_list) is some(reason)
        and not seen.has(found.block) {
      more.push(Doubt.about_block(found.block, "Left out as {found.label.noun}. But {reason}."))
    }

    if found.label is not :heading and not found.is_taken_off() {
      is_in_list = found.label is :ingredient
    }
  }

  more
}

// Says why a cook may want a block. `is_in_list` is whether only headings part it from an
// ingredient.
fn worth(found: Labeled, is_in_list: Bool) -> Str? {
  match found.label {
    :detail => return "the recipe may need it"
    :section if found.block.text.has('(') => return "the recipe may need what's in its brackets"
    :heading | :caption if found.block.shape is not :heading(1) | :page_title => {
      said = clues.in_wording(found.block)
      if said.has(:cooking_order) { return "it could be a step" }
      is_listed =
        said.has(:measured) or said.has(:counted) or (found.label is :heading and is_in_list)
      if said.has(:names_food) and is_listed { return "it could be an ingredient" }
      gives_time = found.label is :heading and times.name_in(found.block.text) is not none
      if gives_time { return "the recipe may need it" }
    }
    else => {}
  }

  if found.may_be_step { "it could be a step" } else { none }
}
