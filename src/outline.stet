// Works out which headings name the recipe and which name its groups. It deals only in positions,
// so that nothing here can put words on a card.
import ./headings
import ./labeling { Labeled }
import ./lexicon
import ./words

// `group_headings` goes from the first line of each group to its heading.
pub data Outline { title: Size?, details: List<Size>, group_headings: Map<Size, Size> }

// A yield or a time that's more blocks than this from the recipe is about something else.
const detail_reach = 8

pub fn of(blocks: [Labeled]) -> Outline {
  first = blocks.find_where(found => found.label.is_recipe()) else panic("a recipe has lines")
  last = blocks.find_last_where(found => found.label.is_recipe()) else panic("a recipe has lines")
  var group_headings = find_groups(blocks)
  title = if blocks[0].is_named_as(:title) {
    some(0)
  } else {
    take_title(first, blocks, edit group_headings)
  }

  // A yield at the top of the post is no further off for the walk-through that follows it.
  top = blocks[..first].find_where(found => found.is_omitted()) else first
  var details = List<Size>()
  for at, found in blocks {
    if found.label is :detail and top - detail_reach <= at <= last + detail_reach {
      details.push(at)
    }
  }

  Outline { title, details, group_headings }
}

// `first` is the recipe's first line. A heading that turns out to be the title leaves `groups`.
fn take_title(first: Size, blocks: [Labeled], edit groups: Map<Size, Size>) -> Size? {
  // A step or a note that's brought in from the story doesn't cost the recipe its title below.
  own = first + (blocks[first..].find_where(is_own_line) else 0)
  start = if blocks[first..own].any(is_name) { own } else { first }
  if groups.get(start) is some(heading) and is_title(heading, blocks, groups) {
    groups.retain((_, other) => other != heading)
  }

  var intro_end = groups.get(start) else start
  while intro_end > 0 and is_cut_from_list(intro_end - 1, blocks) { intro_end -= 1 }
  title = find_title(blocks[..intro_end])
  if start != first { groups.retain((_, heading) => title != heading) }
  title
}

fn is_own_line(found: Labeled) -> Bool {
  is_brought_in = found.mark is some(mark) and mark.printed_as is none
  found.label is :ingredient or (found.label.is_recipe() and not is_brought_in)
}

fn find_groups(blocks: [Labeled]) -> Map<Size, Size> {
  var groups = Map<Size, Size>(), waiting: Size? = none, is_for_notes = false

  // Among the ingredients, a heading waits for its list even if story comes first.
  var is_among_ingredients = false, list_heading: Size? = none

  // In a post that goes "Dough", its ingredients, its steps, "Filling", one heading covers both.
  var since_last_step = List<Size?>()
  for at, found in blocks {
    match found.label {
      :heading => {
        is_group = found.is_named_as(:heading)
          or not (found.is_named() or is_post_title(found) or is_about_travel(found))
        waiting = if is_group { at } else { none }
        is_for_notes = found.is_named_as(:heading) and has_only_notes(blocks[at + 1..])
        if is_among_ingredients and is_name(found) { list_heading = at }
      }
      :section => {
        // "Ingredients (filling)" says more than the card's own heading does.
        remark = if found.block.text.has('(') { some(at) } else { none }
        is_among_ingredients = headings.section_named(found.block.text) == :ingredients
        list_heading = if is_among_ingredients { remark } else { none }
        if not names_part(waiting, blocks) {
          waiting = if is_among_ingredients { none } else { remark }
        }
      }
      :story => if not names_part(waiting, blocks) and not is_cut_from_list(at, blocks) {
        waiting = none
      }
      :caption | :detail => {}
      :ingredient => {
        heading = waiting.take() else list_heading
        if heading is some(above) { groups[at] = above }
        if heading is not none or since_last_step.is_empty() {
          is_for_list = heading is some(above) and is_about_ingredients(blocks[above])
          since_last_step.push(if is_for_list { none } else { heading })
        }

        is_among_ingredients = true
        list_heading = none
      }
      :step => {
        shared_heading = if since_last_step is [only] { only } else { none }
        if (waiting.take() else shared_heading) is some(heading) { groups[at] = heading }
        since_last_step.clear()
        is_among_ingredients = false
        list_heading = none

        // "Whisk together:" makes sense only if the card shows which ingredients it means.
        if found.clues.has(:introduces_list)
            and blocks.get(at + 1)?.mark?.role is none | some(:ingredient) {
          groups[at + 1] = at
        }
      }
      :note => if (is_for_notes or not names_part(waiting, blocks))
          and waiting.take() is some(heading) {
        groups[at] = heading
      }
    }
  }

  groups
}

// Whether a correction made story of a line that had another like it below. That doesn't part the
// rest of its list from their heading.
fn is_cut_from_list(at: Size, blocks: [Labeled]) -> Bool {
  was = blocks[at].mark?.printed_as else return false
  next = blocks.get(at + 1) else return false
  blocks[at].label is :story and (next.label == was or next.mark?.printed_as == was)
}

// Whether the blocks under a heading are notes, with no ingredient or step for it to wait for.
fn has_only_notes(below: [Labeled]) -> Bool {
  first = below.first_where(found => found.label is :heading | :section or found.label.is_recipe())
  end = below.first_where(found => found.label is :heading | :ingredient | :step)
  first?.label == :note and end?.label is none | some(:heading)
}

// Such a heading names neither the recipe nor its steps.
fn is_about_ingredients(found: Labeled) -> Bool {
  found.label is :section or words.of(found.block.text) is ["ingredients", ..]
}

pub fn names_part(heading: Size?, blocks: [Labeled]) -> Bool {
  heading is some(at) and is_part(blocks[at])
}

// A heading that the author named is a part's, whatever its words.
pub fn is_part(heading: Labeled) -> Bool {
  if heading.is_named() {
    heading.is_named_as(:heading)
  } else {
    headings.names_part(heading.block.text)
  }
}

fn is_post_title(found: Labeled) -> Bool {
  found.block.shape is :heading(1) | :page_title and not found.is_named()
}

// Whether the heading just above the recipe's first line names all of it, and not just a group.
fn is_title(heading: Size, blocks: [Labeled], groups: Map<Size, Size>) -> Bool {
  if blocks[heading].label is not :heading
      or blocks[heading].is_named()
      or is_about_ingredients(blocks[heading])
      or words.of(blocks[heading].block.text) is ["for", ..] {
    return false
  }

  if heading > 0 and blocks[heading - 1].label is :section { return false }
  has_siblings = groups.any((line, other) => other != heading and blocks[line].label is :ingredient)
  not has_siblings or (not names_part(heading, blocks) and find_title(blocks[..heading]) is none)
}

// `intro` is all that comes before the recipe.
fn find_title(intro: [Labeled]) -> Size? {
  nearest = intro.find_last_where(found => found.label is :heading | :story)
  if nearest is some(at) and is_name(intro[at]) and not intro[at].block.text.ends_with(":") {
    return at
  }

  intro.find_last_where(names_dish)
    else intro.find_last_where(is_post_title)
    else intro.find_where(found => found.label is :heading and is_name(found))
    else if intro is [first, ..] and may_be_plain_title(first) { 0 } else { none }
}

fn may_be_plain_title(first: Labeled) -> Bool {
  first.label is :story and first.clues.has(:fragment) and not first.is_named()
}

pub fn is_name(found: Labeled) -> Bool {
  said = words.of(found.block.text)
  found.label is :heading
    and not found.is_named()
    and not is_about_travel(found)
    and not lexicon.sentence_words.occurs_in(said.filter(word => word is not "the" | "my"))
    and said is not ["how" | "why" | "what" | "tips" | "more" | "about" | "equipment", ..]
      | ["the", "recipe"]
      | ["recipe"]
}

fn names_dish(found: Labeled) -> Bool { is_name(found) and headings.names_food(found.block.text) }

fn is_about_travel(found: Labeled) -> Bool {
  found.clues.has(:travel) and not headings.names_food(found.block.text)
}
