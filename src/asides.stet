// A step or a remark that's stressed looks like a heading. But it isn't the heading of a list whose
// own heading is just above it, so this relabels it.
import ./headings
import ./labeling { Labeled, is_same_block }
import ./styled_steps
import ./words

pub fn mark(edit blocks: [Labeled]) {
  claim every at, found in blocks { is_same_block((old blocks)[at], found) }

  for at in 1..blocks.size - 1 {
    if blocks[at].label is not :heading
        or blocks[at].block.shape is :heading(_)
        or blocks[at + 1].label is not :ingredient
        or not may_name_group(blocks[at - 1]) {
      continue
    }

    if styled_steps.is_stressed_step(blocks[at].block) {
      blocks[at].make_step()
    } else if is_remark(blocks[at], blocks[at - 1]) {
      blocks[at].settle(:story)
    }
  }
}

// The top two levels of heading are for titles.
fn may_name_group(found: Labeled) -> Bool {
  found.label is :heading
    and (headings.names_part(found.block.text)
      or found.block.shape is not :heading(1 | 2) | :page_title)
}

fn is_remark(found: Labeled, above: Labeled) -> Bool {
  text = found.block.text
  points_to_list = words.of(text).any(word => word is "following" | "need" | "these")
  is_italic_aside = found.block.shape is :italic and not headings.names_food(text)
  not headings.names_part(text)
    and (text.ends_with("!")
      or points_to_list
      or (is_italic_aside and headings.names_part(above.block.text))
      or (found.clues.has(:sentence) and found.sounds_like_story()))
}
