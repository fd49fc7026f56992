// Leaves out what reads like part of a recipe, but is in the wrong place to be one.
// Whatever is left out here gets a doubt.
import ./clues { Clue }
import ./conviction
import ./doubts { Doubt }
import ./headings { Section }
import ./labeling { Labeled }
import ./outline

table Reason   | clue: Clue       | explanation: Str {
  walk_through | :in_walk_through | "the recipe gives its own steps below"
}

fn leave_out(edit blocks: [Labeled], reason: Reason) -> Doubt {
  require blocks.size > 0

  for edit found in blocks {
    if found.label is :detail { continue }
    if found.label is not :caption { found.label = :story }
    found.clues.push(reason.clue)
  }

  last_line = blocks[blocks.size - 1].block.last_line
  Doubt {
    block: blocks[0].block,
    explanation: "From here to line {last_line} is left out, because {reason.explanation}.",
  }
}

// `ends` says where each recipe ends.
pub fn leave_out_walk_throughs(edit blocks: [Labeled], ends: [Size]) -> List<Doubt> {
  var told = List<Doubt>(), start = 0
  for end in ends {
    // A walk-through above its recipe's title is a stretch by itself.
    if not blocks[start..end].any(
      found => found.label is :ingredient or opens(found, :ingredients)
    ) {
      continue
    }

    if leave_out_walk_through(edit blocks[start..end]) is some(doubt) { told.push(doubt) }
    start = end
  }

  told
}

fn leave_out_walk_through(edit recipe: [Labeled]) -> Doubt? {
  heading = try recipe.find_where(found => opens(found, :ingredients))
  first = try recipe[..heading].find_where(is_step)
  last = try recipe[..heading].find_last_where(is_step)
  if first == last
      or is_earlier_part(recipe[..heading], first, last)
      or not recipe[heading..].any(found => opens(found, :steps))
      or conviction.refusal(recipe[heading..]) is not none {
    return none
  }

  // Or the walk-through's "Brown the carrots" would be taken for the title.
  if last_heading(recipe[..first]) is some(at) and headings.is_order(recipe[at].block.text) {
    recipe[at].label = :story
  }

  leave_out(edit recipe[first..last + 1], :walk_through)
}

// Among several tips, a step is labeled as one more of them.
fn is_step(found: Labeled) -> Bool {
  found.label is :step
    or (found.label is :note and found.by_wording is :step and not found.clues.has(:under_notes))
}

// The steps from `first` to `last` are a part's own if it has ingredients, or if they're under one
// part's name, and another part comes next.
fn is_earlier_part(above: [Labeled], first: Size, last: Size) -> Bool {
  above[..last].any(found => found.label is :ingredient)
    or above[last..].count(found => found.label is :ingredient) >= 2
    or above[last].clues.has(:introduces_list)
    or (outline.names_part(last_heading(above[..first]), above)
      and outline.names_part(last_heading(above[last..]), above[last..]))
}

fn last_heading(blocks: [Labeled]) -> Size? {
  blocks.find_last_where(found => found.label is :heading)
}

fn opens(found: Labeled, section: Section) -> Bool {
  found.label is :section and headings.section_named(found.block.text) == section
}
