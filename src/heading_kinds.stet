// Says what kind of heading a labeled block is. headings.stet goes by words alone, but here the
// author's corrections come first.
import ./headings
import ./labeling { Labeled }
import ./lexicon
import ./words

// Whether the author said that a block is a group's heading. It's none if they didn't name it.
fn named_as_group(found: Labeled) -> Bool? { found.mark.map(mark => mark.role is :heading) }

// Whether a heading is for one part of a dish, and so never starts a card.
pub fn is_part(heading: Labeled) -> Bool {
  named_as_group(heading) else headings.names_part(heading.block.text)
}

pub fn is_part_at(heading: Size?, blocks: [Labeled]) -> Bool {
  heading is some(at) and is_part(blocks[at])
}

pub fn is_post_title(found: Labeled) -> Bool {
  found.block.shape is :heading(1) | :page_title and not found.is_named()
}

// Whether a heading could be a dish's name.
pub fn is_name(found: Labeled) -> Bool {
  said = words.of(found.block.text)
  found.label is :heading
    and not found.is_named()
    and not is_about_travel(found)
    and not lexicon.sentence_words.occurs_in(said.filter(word => word is not "the" | "my"))
    and said is not ["how" | "why" | "what" | "tips" | "more" | "about" | "equipment", ..]
      | ["the", "recipe"]
      | ["recipe"]
}

// Such a heading names neither the recipe nor its steps.
pub fn is_about_ingredients(found: Labeled) -> Bool {
  found.label is :section or words.of(found.block.text) is ["ingredients", ..]
}

pub fn is_about_travel(found: Labeled) -> Bool {
  found.clues.has(:travel) and not headings.names_food(found.block.text)
}

// Whether a correction made story of a line that had another like it below. That doesn't part the
// rest of its list from their heading.
pub fn is_cut_from_list(at: Size, blocks: [Labeled]) -> Bool {
  was = blocks[at].mark?.printed_as else return false
  next = blocks.get(at + 1) else return false
  blocks[at].label is :story and (next.label == was or next.mark?.printed_as == was)
}
