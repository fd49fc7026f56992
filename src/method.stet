// Finds the steps that their wording or their style hid, by their place in the method.
import ./clues
import ./labeling { Labeled }
import ./numbered_lists

pub fn mark(edit blocks: [Labeled]) {
  claim every at, found in blocks { is_same_block((old blocks)[at], found) }

  for list in numbered_lists.find(blocks.map(found => found.block)) {
    mark_items(edit blocks, list)
  }
}

spec fn is_same_block(was: Labeled, now: Labeled) -> Bool {
  now.block == was.block and now.fate == was.fate and now.mark == was.mark
}

fn make_step(edit found: Labeled) {
  // A yield or a section's heading was certain, so its wording wasn't weighed.
  if found.clues.is_empty() { found.clues = clues.in_wording(found.block) }
  found.clues.retain(clue => clue is not :heading_like)
  found.settle(:step)
}

fn mark_items(edit blocks: [Labeled], list: [Size]) {
  claim every at, found in blocks { is_same_block((old blocks)[at], found) }

  for at in numbered_lists.between_steps(list, item => blocks[item].label is :step) {
    if blocks[at].label is :step { continue }

    // "3. For the glaze:" still names the ingredients under it.
    heads_list = blocks[at].label is :heading and blocks[at + 1].label is :ingredient
    make_step(edit blocks[at])
    if heads_list { blocks[at].clues.push(:introduces_list) }
  }
}
