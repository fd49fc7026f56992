// Says what kind of heading a labeled block is. headings.stet goes by words alone, but here the
// author's corrections come first.
import ./headings
import ./labeling { Labeled }
import ./lexicon
import ./words

// Whether the author said that a block is a group's heading. It's none if they didn't name it.
fn named_as_group(found: Labeled) -> Bool? { found.mark.map(mark => mark.role is :heading) }

// Whether a heading is for one part of a dish, and so never starts a card.
pub fn is_part(heading: Labeled) -> Bool {
  named_as_group(heading) else headings.names_part(heading.block.text)
}

pub fn is_part_at(heading: Size?, blocks: [Labeled]) -> Bool {
  heading is some(at) and is_part(blocks[at])
}

// Above the first list, a top-level heading is the post's title. Further down it may name a list.
pub fn may_head_list(heading: Labeled, in_intro: Bool) -> Bool {
  named_as_group(heading)
    else (heading.block.shape is not :page_title and not (in_intro and is_post_title(heading)))
}

pub fn may_head_steps(heading: Labeled) -> Bool {
  named_as_group(heading) else (not is_post_title(heading) and not is_about_travel(heading))
}

// Whether the author named the heading at `at`, and it's over notes, with no ingredient or step for
// it to wait for.
pub fn is_named_for_notes(at: Size, blocks: [Labeled]) -> Bool {
  if not blocks[at].is_named_as(:heading) { return false }
  below = blocks[at + 1..]
  first = below.first_where(found => found.label is :heading | :section or found.label.is_recipe())
  end = below.first_where(found => found.label is :heading | :ingredient | :step)
  first?.label == :note and end?.label is none | some(:heading)
}

// Whether the author gave a recipe its title, which is then its first block.
pub fn has_named_title(recipe: [Labeled]) -> Bool { recipe[0].is_named_as(:title) }

pub fn is_post_title(found: Labeled) -> Bool {
  found.block.shape is :heading(1) | :page_title and not found.is_named()
}

// Whether a heading could be a dish's name.
pub fn is_name(found: Labeled) -> Bool {
  said = words.of(found.block.text)
  found.label is :heading
    and not found.is_named()
    and not is_about_travel(found)
    and not lexicon.sentence_words.occurs_in(said.filter(word => word is not "the" | "my"))
    and said is not ["how" | "why" | "what" | "tips" | "more" | "about" | "equipment", ..]
      | ["the", "recipe"]
      | ["recipe"]
}

// Such a heading names neither the recipe nor its steps.
pub fn is_about_ingredients(found: Labeled) -> Bool {
  found.label is :section or words.of(found.block.text) is ["ingredients", ..]
}

pub fn is_about_travel(found: Labeled) -> Bool {
  found.clues.has(:travel) and not headings.names_food(found.block.text)
}

pub fn is_over_story(heading: Labeled) -> Bool {
  not heading.is_named() and words.of(heading.block.text) is ["about" | "how" | "tips" | "why", ..]
}

// Whether a step, such as "Whisk together:", leads into a list.
pub fn is_lead_in(found: Labeled) -> Bool {
  found.label is :step and found.clues.has(:introduces_list)
}

// Such a step doesn't head a line that the author says is no ingredient.
pub fn may_follow_lead_in(line: Labeled) -> Bool {
  not line.is_named() or line.is_named_as(:ingredient)
}

// Whether a correction made story of a line that had another like it below. That doesn't part the
// rest of its list from their heading.
pub fn is_cut_from_list(at: Size, blocks: [Labeled]) -> Bool {
  was = blocks[at].mark?.printed_as else return false
  next = blocks.get(at + 1) else return false
  blocks[at].label is :story and (next.label == was or next.mark?.printed_as == was)
}
