// Works out which headings name the recipe and which name its groups. It deals only in positions,
// so that nothing here can put words on a card.
import ./heading_kinds
import ./headings
import ./labeling { Labeled }
import ./list_headings
import ./words

// `group_headings` goes from the first line of each group to its heading.
pub data Outline { title: Size?, details: List<Size>, group_headings: Map<Size, Size> }

// A yield or a time that's more blocks than this from the recipe is about something else.
const detail_reach = 8

pub fn of(blocks: [Labeled]) -> Outline {
  first = blocks.find_where(found => found.label.is_recipe()) else panic("a recipe has lines")
  last = blocks.find_last_where(found => found.label.is_recipe()) else panic("a recipe has lines")
  var group_headings = find_groups(blocks)
  title = if blocks[0].is_named_as(:title) {
    some(0)
  } else {
    take_title(first, blocks, edit group_headings)
  }

  add_lead_ins(edit group_headings, blocks)

  // A yield at the top of the post is no further off for the walk-through that follows it.
  top = blocks[..first].find_where(found => found.is_omitted()) else first
  var details = List<Size>()
  for at, found in blocks {
    if found.label is :detail and top - detail_reach <= at <= last + detail_reach {
      details.push(at)
    }
  }

  Outline { title, details, group_headings }
}

// `first` is the recipe's first line. A heading that turns out to be the title leaves `groups`.
fn take_title(first: Size, blocks: [Labeled], edit groups: Map<Size, Size>) -> Size? {
  // A step or a note that's brought in from the story doesn't cost the recipe its title below.
  own = first + (blocks[first..].find_where(is_own_line) else 0)
  start = if blocks[first..own].any(heading_kinds.is_name) { own } else { first }
  if opening_heading(start, blocks, groups) is some(heading) and is_title(heading, blocks, groups) {
    groups.retain((_, other) => other != heading)
  }

  var intro_end = opening_heading(start, blocks, groups) else start
  while intro_end > 0 and heading_kinds.is_cut_from_list(intro_end - 1, blocks) { intro_end -= 1 }
  title = find_title(blocks[..intro_end])
  if start != first { groups.retain((_, heading) => title != heading) }
  title
}

// Returns the heading of the line at `start`, or else that of the first list, if it's above that
// line.
fn opening_heading(start: Size, blocks: [Labeled], groups: Map<Size, Size>) -> Size? {
  if groups.get(start) is some(heading) { return heading }
  heading = try groups.get(try blocks.find_where(found => found.label is :ingredient))
  if heading < start { heading } else { none }
}

fn is_own_line(found: Labeled) -> Bool {
  is_brought_in = found.mark is some(mark) and mark.printed_as is none
  found.label is :ingredient or (found.label.is_recipe() and not is_brought_in)
}

fn find_groups(blocks: [Labeled]) -> Map<Size, Size> {
  var groups = list_headings.find(blocks), waiting: Size? = none, is_for_notes = false

  // In a post that goes "Dough", its ingredients, its steps, "Filling", one heading covers both.
  var since_last_step = List<Size?>(), last_step = 0
  for at, found in blocks {
    match found.label {
      :heading => {
        is_group = found.is_named_as(:heading)
          or not (found.is_named()
            or heading_kinds.is_post_title(found)
            or heading_kinds.is_about_travel(found))
        waiting = if is_group { at } else { none }
        is_for_notes = found.is_named_as(:heading) and has_only_notes(blocks[at + 1..])
      }
      :section => if not heading_kinds.is_part_at(waiting, blocks) {
        // "Method (by hand)" says more than the card's own heading does.
        has_remark =
          found.block.text.has('(') and headings.section_named(found.block.text) != :ingredients
        waiting = if has_remark { at } else { none }
      }
      :story => if not heading_kinds.is_part_at(waiting, blocks)
          and not heading_kinds.is_cut_from_list(at, blocks) {
        waiting = none
      }
      :caption | :detail => {}
      :ingredient => {
        waiting = none
        heading = groups.get(at)
        if heading is not none or since_last_step.is_empty() {
          // A heading that's over a step already goes on over those after its list.
          is_shared = heading is some(above)
            and above >= last_step
            and not heading_kinds.is_about_ingredients(blocks[above])
          since_last_step.push(if is_shared { heading } else { none })
        }
      }
      :step => {
        shared_heading = if since_last_step is [only] { only } else { none }
        if (waiting.take() else shared_heading) is some(heading) { groups[at] = heading }
        since_last_step.clear()
        last_step = at
      }
      :note => if (is_for_notes or not heading_kinds.is_part_at(waiting, blocks))
          and waiting.take() is some(heading) {
        groups[at] = heading
      }
    }
  }

  groups
}

// "Whisk together:" makes sense only if the card shows which ingredients it means.
fn add_lead_ins(edit groups: Map<Size, Size>, blocks: [Labeled]) {
  for at in 1..blocks.size {
    if is_lead_in(blocks[at - 1])
        and blocks[at].mark?.role is none | some(:ingredient)
        and not groups.has(at) {
      groups[at] = at - 1
    }
  }
}

fn is_lead_in(found: Labeled) -> Bool { found.label is :step and found.clues.has(:introduces_list) }

// Whether the blocks under a heading are notes, with no ingredient or step for it to wait for.
fn has_only_notes(below: [Labeled]) -> Bool {
  first = below.first_where(found => found.label is :heading | :section or found.label.is_recipe())
  end = below.first_where(found => found.label is :heading | :ingredient | :step)
  first?.label == :note and end?.label is none | some(:heading)
}

// Whether the heading just above the recipe's first line names all of it, and not just a group.
fn is_title(heading: Size, blocks: [Labeled], groups: Map<Size, Size>) -> Bool {
  if blocks[heading].label is not :heading
      or blocks[heading].is_named()
      or heading_kinds.is_about_ingredients(blocks[heading])
      or words.of(blocks[heading].block.text) is ["for", ..] {
    return false
  }

  if heading > 0 and blocks[heading - 1].label is :section { return false }
  has_siblings = groups.any((line, other) => other != heading and blocks[line].label is :ingredient)
    or blocks.any(is_lead_in)
  not has_siblings
    or (not heading_kinds.is_part_at(heading, blocks) and find_title(blocks[..heading]) is none)
}

// `intro` is all that comes before the recipe.
fn find_title(intro: [Labeled]) -> Size? {
  nearest = intro.find_last_where(found => found.label is :heading | :story)
  if nearest is some(at)
      and heading_kinds.is_name(intro[at])
      and not intro[at].block.text.ends_with(":") {
    return at
  }

  intro.find_last_where(names_dish)
    else intro.find_last_where(heading_kinds.is_post_title)
    else intro.find_where(found => found.label is :heading and heading_kinds.is_name(found))
    else if intro is [first, ..] and may_be_plain_title(first) { 0 } else { none }
}

fn may_be_plain_title(first: Labeled) -> Bool {
  first.label is :story and first.clues.has(:fragment) and not first.is_named()
}

fn names_dish(found: Labeled) -> Bool {
  heading_kinds.is_name(found) and headings.names_food(found.block.text)
}
