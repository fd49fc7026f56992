// Finds the steps that their wording hid, by their place between other steps or in a numbered list.
import ./labeling { Labeled, is_same_block }
import ./numbered_lists
import ./styled_steps
import ./times

pub fn mark(edit blocks: [Labeled]) {
  claim every at, found in blocks { is_same_block((old blocks)[at], found) }

  mark_times_between_steps(edit blocks)
  for list in numbered_lists.find(blocks.map(found => found.block)) {
    mark_items(edit blocks, list)
  }
}

fn mark_items(edit blocks: [Labeled], list: [Size]) {
  claim every at, found in blocks { is_same_block((old blocks)[at], found) }

  is_method = list.any(at => blocks[at].label is :step)
    or (blocks.get(list[0] - 1) is some(above) and above.opens(:steps))
  for at in list {
    if is_method and is_misplaced_time(blocks[at]) { blocks[at].make_step() }
  }

  for at in numbered_lists.between_steps(list, item => blocks[item].label is :step) {
    if blocks[at].label is :step { continue }

    // "3. For the glaze:" still names the ingredients under it.
    heads_list = blocks[at].label is :heading and blocks[at + 1].label is :ingredient
    blocks[at].make_step()
    if heads_list { blocks[at].clues.push(:introduces_list) }
  }
}

// Several in a row are between two steps too. A caption doesn't part them, and nor does a step
// that's printed as a heading.
fn mark_times_between_steps(edit blocks: [Labeled]) {
  claim every at, found in blocks { is_same_block((old blocks)[at], found) }

  var follows_step = false, waiting = List<Size>()
  for at in 0..blocks.size {
    if is_misplaced_time(blocks[at]) {
      waiting.push(at)
    } else if blocks[at].label is not :caption
        and not (blocks[at].label is :heading and styled_steps.is_stressed_step(blocks[at].block)) {
      is_step = blocks[at].label is :step
      for time in replace(edit waiting, []) {
        if follows_step and is_step { blocks[time].make_step() }
      }

      follows_step = is_step
    }
  }
}

// Whether a line such as "Chill: 2 hours" wasn't taken for a step, and could be one.
fn is_misplaced_time(found: Labeled) -> Bool {
  found.label is not :step
    and found.is_in_body()
    and not found.clues.has(:marked_note)
    and times.is_time_line(found.block.text)
}
