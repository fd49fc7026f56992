// Picks a recipe's title.
import ./heading_kinds {
  has_named_title, is_about_ingredients, is_cut_from_list, is_lead_in, is_name, is_part,
  is_post_title,
}
import ./headings
import ./labeling { Labeled }
import ./words

// `first` is the recipe's first line. A heading that turns out to be the title leaves `groups`.
pub fn pick(first: Size, blocks: [Labeled], edit groups: Map<Size, Size>) -> Size? {
  if has_named_title(blocks) { return 0 }

  // A step or a note that's brought in from the story doesn't cost the recipe its title below.
  own = first + (blocks[first..].find_where(is_own_line) else 0)
  start = if blocks[first..own].any(is_name) { own } else { first }
  if opening_heading(start, blocks, groups) is some(heading) and is_title(heading, blocks, groups) {
    groups.retain((_, other) => other != heading)
  }

  var intro_end = opening_heading(start, blocks, groups) else start
  while intro_end > 0 and is_cut_from_list(intro_end - 1, blocks) { intro_end -= 1 }
  title = find_in_intro(blocks[..intro_end])
  if start != first { groups.retain((_, heading) => title != heading) }
  title
}

// Returns the heading of the line at `start`, or else that of the first list, if it's above that
// line.
fn opening_heading(start: Size, blocks: [Labeled], groups: Map<Size, Size>) -> Size? {
  if groups.get(start) is some(heading) { return heading }
  heading = try groups.get(try blocks.find_where(found => found.label is :ingredient))
  if heading < start { heading } else { none }
}

fn is_own_line(found: Labeled) -> Bool {
  is_brought_in = found.mark is some(mark) and mark.printed_as is none
  found.label is :ingredient or (found.label.is_recipe() and not is_brought_in)
}

// Whether the heading just above the recipe's first line names all of it, and not just a group.
fn is_title(heading: Size, blocks: [Labeled], groups: Map<Size, Size>) -> Bool {
  if blocks[heading].label is not :heading
      or blocks[heading].is_named()
      or is_about_ingredients(blocks[heading])
      or words.of(blocks[heading].block.text) is ["for", ..] {
    return false
  }

  if heading > 0 and blocks[heading - 1].label is :section { return false }
  has_siblings = groups.any((line, other) => other != heading and blocks[line].label is :ingredient)
    or blocks.any(is_lead_in)
  not has_siblings or (not is_part(blocks[heading]) and find_in_intro(blocks[..heading]) is none)
}

// `intro` is all that comes before the recipe.
fn find_in_intro(intro: [Labeled]) -> Size? {
  nearest = intro.find_last_where(found => found.label is :heading | :story)
  if nearest is some(at) and is_name(intro[at]) and not intro[at].block.text.ends_with(":") {
    return at
  }

  intro.find_last_where(names_dish)
    else intro.find_last_where(is_post_title)
    else intro.find_where(found => found.label is :heading and is_name(found))
    else if intro is [first, ..] and may_be_plain_title(first) { 0 } else { none }
}

fn may_be_plain_title(first: Labeled) -> Bool {
  first.label is :story and first.clues.has(:fragment) and not first.is_named()
}

fn names_dish(found: Labeled) -> Bool { is_name(found) and headings.names_food(found.block.text) }
