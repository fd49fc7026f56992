// Leaves out the steps that a post walks through above a recipe that gives its own.
import ./conviction
import ./doubt { Doubt }
import ./heading_kinds
import ./labeling { Labeled }
import ./omissions { is_fair_change }
import ./orders

// `ends` says where each recipe ends.
pub fn leave_out(edit blocks: [Labeled], ends: [Size]) -> List<Doubt> {
  claim every at, now in blocks { is_fair_change((old blocks)[at], now, result) }

  var told = List<Doubt>(), start = 0
  for end in ends {
    // A walk-through above its recipe's title is a stretch by itself.
    if not blocks[start..end].any(
      found => found.label is :ingredient or found.opens(:ingredients)
    ) {
      continue
    }

    if leave_out_above(edit blocks[start..end]) is some(doubt) { told.push(doubt) }
    start = end
  }

  told
}

fn leave_out_above(edit recipe: [Labeled]) -> Doubt? {
  claim if result is some(doubt) {
    every at, now in recipe { is_fair_change((old recipe)[at], now, [doubt]) }
  } else {
    recipe == old recipe
  }

  heading = try recipe.find_where(found => found.opens(:ingredients))
  first = try recipe[..heading].find_where(is_step)
  last = try recipe[..heading].find_last_where(is_step)
  if first == last
      or is_earlier_part(recipe[..heading], first, last)
      or not recipe[heading..].any(found => found.opens(:steps))
      or conviction.refusal(recipe[heading..]) is not none {
    return none
  }

  // Or the walk-through's "Brown the carrots" would be taken for the title.
  if last_heading(recipe[..first]) is some(at) and orders.is_unmistakable(recipe[at].block.text) {
    omissions.leave_out_heading(edit recipe[at])
  }

  omissions.leave_out(edit recipe[first..last + 1], :walk_through)
}

// Among several tips, a step is labeled as one more of them.
fn is_step(found: Labeled) -> Bool {
  found.label is :step
    or (found.label is :note and found.by_wording is :step and not found.clues.has(:under_notes))
}

// The steps from `first` to `last` are a part's own if it has ingredients, or if they're under one
// part's name, and another part comes next.
fn is_earlier_part(above: [Labeled], first: Size, last: Size) -> Bool {
  above[..last].any(found => found.label is :ingredient)
    or above[last..].count(found => found.label is :ingredient) >= 2
    or above[last].clues.has(:introduces_list)
    or (heading_kinds.is_part_at(last_heading(above[..first]), above)
      and heading_kinds.is_part_at(last_heading(above[last..]), above[last..]))
}

fn last_heading(blocks: [Labeled]) -> Size? {
  blocks.find_last_where(found => found.label is :heading)
}
