// Adds the clues that come from the blocks around each one. `facts` has an item for each block.
import ./block { Block }
import ./clues { Clue }
import ./comments
import ./evidence { Evidence }
import ./headings
import ./lexicon
import ./numbered_lists
import ./times
import ./words

pub fn add_clues(edit facts: [Evidence], blocks: [Block]) {
  for at in 0..blocks.size {
    if introduces_list(at, facts, blocks) {
      facts[at].clues.retain(clue => clue is not :heading_like)
      facts[at].clues.push(:introduces_list)
    } else if is_plain_heading(at, facts, blocks) {
      facts[at].clues.push_unique(:heading_like)
    } else if blends_into_list(at, facts, blocks) {
      facts[at].clues.retain(clue => clue is not :heading_like)
    }
  }

  comments.mark(edit facts, blocks)
  add_heading_clues(edit facts, blocks)
  add_list_clues(edit facts, blocks)
  add_mentions(edit facts, blocks)
}

// "Stir in:" looks like a heading, but it's a step when ingredients follow it.
fn introduces_list(at: Size, facts: [Evidence], blocks: [Block]) -> Bool {
  facts[at].has_order_clue()
    and blocks[at].text.ends_with(":")
    and not headings.names_part(blocks[at].text)
    and facts.get(at + 1) is some(next)
    and next.is_measured_food()
}

// In plain text, nothing but its place shows that "Banana Bread" or "Filling" is a heading.
fn is_plain_heading(at: Size, facts: [Evidence], blocks: [Block]) -> Bool {
  text = blocks[at].text
  known = facts[at]
  if blocks[at].is_list_item() or not known.clues.has(:fragment) or known.has_amount() {
    return false
  }

  said = words.of(text)

  // This line is no sentence, so any short word may be in lower case, and capitals will do.
  is_title_case =
    words.is_capitalized(text, is_minor: word => word.size <= 4) and text[0] is 'A'..='Z'
  is_title = is_title_case and said.size > 1 and headings.names_food(text)
  follows_fragment = at > 0 and (facts[at - 1].clues.has(:fragment) or facts[at - 1].is_heading())
  is_group_name = blocks[at].shape is :italic or (headings.names_part(text) and said.size == 1)
  (is_title and not follows_fragment and not text.has(','))
    or (is_group_name and leads_list(blocks[at], facts[at + 1..]))
}

// A step or a remark may come before the list, if the name is set apart from what's above it.
fn leads_list(name: Block, below: [Evidence]) -> Bool {
  if below is [next, ..] and next.has_amount() { return true }
  name.follows_blank
    and not name.follows_photo
    and below.first_where(known => not is_prose(known)) is some(item)
    and item.is_measured_food()
}

fn is_prose(known: Evidence) -> Bool { known.clues.has(:sentence) and not known.is_heading() }

// Capitals or bold don't make a heading of "Salt" if the ingredient just above has them too.
fn blends_into_list(at: Size, facts: [Evidence], blocks: [Block]) -> Bool {
  above = blocks.get(at - 1) else return false
  line = blocks[at]
  is_alike = line.shape == above.shape
    and (line.shape is :bold or (line.shape is :paragraph and words.is_in_capitals(above.text)))
  is_alike
    and not line.follows_blank
    and facts[at].clues.has(:names_food)
    and facts[at - 1].clues.has(:names_food)
    and not facts[at - 1].is_heading()
    and not line.text.ends_with(":")
    and not headings.names_part(line.text)
}

// A heading speaks for the blocks under it. If they're a list, that's only until the list ends.
fn add_heading_clues(edit facts: [Evidence], blocks: [Block]) {
  var current: Clue? = none, has_list = false, is_first = false
  for at, block in blocks {
    edit known = facts[at]
    if known.is_heading() {
      has_list = false
      is_first = known.section is not none
      current = clue_under(known, block, current)
    } else if known.certain is none {
      is_after_list = has_list and not block.is_list_item()
      if is_after_list and current is some(:under_travel | :under_other_list | :under_unrelated) {
        current = none
      }

      if current is some(clue) and not is_after_list { known.clues.push(clue) }
      if is_first and not is_after_list { known.clues.push(:starts_section) }
      if block.is_list_item() { has_list = true } else { is_first = false }
    }
  }
}

// `current` is the clue from the heading before, which a subheading passes on.
fn clue_under(known: Evidence, heading: Block, current: Clue?) -> Clue? {
  is_subheading = headings.names_part(heading.text)
    or (words.of(heading.text) is [first, ..] and (first == "make" or lexicon.is_step_verb(first)))

  // Nobody is hiking in "For the trail mix".
  is_for_food = headings.names_food(heading.text)
    or words.of(heading.text) is [.., "mix"]
    or (current == :under_ingredients and headings.names_part(heading.text))
  match known.section {
    some(:ingredients) => :under_ingredients
    some(:steps) => :under_steps
    some(:notes) => :under_notes
    none if heading.shape is :heading(1) => none  // A post's title is over the recipe too.
    none if known.clues.has(:travel) and not is_for_food => :under_travel
    none
      if headings.names_other_list(heading.text)
        and not (is_for_food and words.of(heading.text) is ["for", "the", ..]) => :under_other_list
    none if is_subheading and current is some(:under_ingredients | :under_steps) => current
    none if is_subheading or headings.names_food(heading.text) or known.clues.has(:advice) => none
    none => :under_unrelated
  }
}

// A list is a run of bullets, of numbered items or of short lines.
fn add_list_clues(edit facts: [Evidence], blocks: [Block]) {
  // An item between two steps is one whatever its words, so they say nothing of its list.
  var is_trip = facts.map(known => known.clues.has(:travel))
  for list in numbered_lists.find(blocks) {
    for at in numbered_lists.between_steps(list, item => surely_cooks(facts[item])) {
      is_trip[at] = false
    }

    // Nor is "Freezer: 20 minutes" advice in a list of steps.
    if not list.any(item => surely_cooks(facts[item]) and not facts[item].clues.has(:under_notes)) {
      continue
    }

    for at in list {
      if times.is_time_line(blocks[at].text) { facts[at].clues.retain(clue => clue is not :advice) }
    }
  }

  var start = 0, is_under_part = false
  for end in 1..=blocks.size {
    is_same_list = end < blocks.size
      and blocks[end].shape == blocks[start].shape
      and is_item(facts[start], blocks[start])
      and is_item(facts[end], blocks[end])
    if is_same_list { continue }

    if is_item(facts[start], blocks[start]) {
      is_for_part = (start > 0 and headings.names_part(blocks[start - 1].text))
        or (is_under_part and (end - start > 1 or blocks[start].shape is :bullet))
      judge_list(
        edit facts[start..end],
        is_for_part,
        trips: is_trip[start..end].count(trip => trip),
      )
    }

    // A part's heading speaks for its list, even with steps and remarks between them.
    is_under_part = (facts[start].is_heading() and headings.names_part(blocks[start].text))
      or (is_under_part and facts[start..end].all(known => known.clues.has(:sentence)))
    start = end
  }
}

fn surely_cooks(known: Evidence) -> Bool {
  known.clues.has(:cooking_order) and not known.clues.has(:figurative)
}

fn is_item(known: Evidence, block: Block) -> Bool {
  not known.is_heading()
    and (block.is_list_item() or known.clues.has(:fragment) or known.has_amount())
}

fn judge_list(edit items: [Evidence], is_for_part: Bool, trips: Int) {
  is_about_travel = items.size > 1 and 3 * trips >= items.size
  is_unmeasured = not is_for_part
    and not items.any(item => item.has_amount() or item.clues.has(:under_ingredients))
  for edit item in items {
    if is_about_travel { item.clues.push(:among_travel) }
    if is_unmeasured and item.clues.has(:fragment) { item.clues.push(:among_unmeasured) }
  }
}

fn add_mentions(edit facts: [Evidence], blocks: [Block]) {
  var listed = Set<Text>()
  for at, block in blocks {
    foods = words.of(block.text).filter(word => lexicon.foods.has(word))
    if facts[at].is_measured_food() {
      listed.extend(foods)
    } else if facts[at].clues.has(:sentence) and foods.any(food => listed.has(food)) {
      facts[at].clues.push(:uses_ingredient)
    }
  }
}
