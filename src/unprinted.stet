// A card needn't print a heading, a caption, a yield or a time. This tells the author when one that
// it didn't print has something that the recipe may need.
import ./clues
import ./labeling { Labeled }

// Whether the block at `at` is one of those, and gives something that a cook would want: a yield or
// a time, a remark in brackets after a section's name, a cooking instruction, an amount of food, or
// a food just after an ingredient. The post's own title is let off.
pub spec fn may_be_missed(blocks: [Labeled], at: Int) -> Bool {
  found = blocks[at]
  said = clues.in_wording(found.block)
  gives_food = said.has(:names_food)
    and (said.has(:measured)
      or said.has(:counted)
      or (found.label is :heading and at > 0 and blocks[at - 1].label is :ingredient))
  found.label is :detail
    or (found.label is :section and found.block.text.has('('))
    or (found.label is :heading | :caption
      and found.block.shape is not :heading(1) | :page_title
      and (said.has(:cooking_order) or gives_food))
}
