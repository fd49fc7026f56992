// Adds the clues that come from the blocks around each one. `facts` has an item for each block.
import ./block { Block }
import ./clues { Clue }
import ./comments
import ./evidence { Evidence }
import ./headings
import ./lexicon
import ./list_clues
import ./words

pub fn add_clues(edit facts: [Evidence], blocks: [Block]) {
  for at in 0..blocks.size {
    if introduces_list(at, facts, blocks) {
      facts[at].clues.retain(clue => clue is not :heading_like)
      facts[at].clues.push(:introduces_list)
    } else if is_plain_heading(at, facts, blocks) {
      facts[at].clues.push_unique(:heading_like)
    } else if blends_into_list(at, facts, blocks) {
      facts[at].clues.retain(clue => clue is not :heading_like)
    }
  }

  comments.mark(edit facts, blocks)
  add_heading_clues(edit facts, blocks)
  list_clues.add(edit facts, blocks)
  add_mentions(edit facts, blocks)
}

// "Stir in:" looks like a heading, but it's a step when ingredients follow it.
fn introduces_list(at: Size, facts: [Evidence], blocks: [Block]) -> Bool {
  facts[at].has_order_clue()
    and blocks[at].text.ends_with(":")
    and not headings.names_part(blocks[at].text)
    and facts.get(at + 1) is some(next)
    and next.is_measured_food()
}

// In plain text, nothing but its place shows that "Banana Bread" or "Filling" is a heading.
fn is_plain_heading(at: Size, facts: [Evidence], blocks: [Block]) -> Bool {
  text = blocks[at].text
  known = facts[at]
  if blocks[at].is_list_item() or not known.clues.has(:fragment) or known.has_amount() {
    return false
  }

  said = words.of(text)

  // This line is no sentence, so any short word may be in lower case, and capitals will do.
  is_title_case =
    words.is_capitalized(text, is_minor: word => word.size <= 4) and text[0] is 'A'..='Z'
  is_title = is_title_case and said.size > 1 and headings.names_food(text)
  follows_fragment = at > 0 and (facts[at - 1].clues.has(:fragment) or facts[at - 1].is_heading())
  is_group_name = blocks[at].shape is :italic or (headings.names_part(text) and said.size == 1)
  (is_title and not follows_fragment and not text.has(','))
    or (is_group_name and leads_list(blocks[at], facts[at + 1..]))
}

// A step or a remark may come before the list, if the name is set apart from what's above it.
fn leads_list(name: Block, below: [Evidence]) -> Bool {
  if below is [next, ..] and next.has_amount() { return true }
  name.follows_blank
    and not name.follows_photo
    and below.first_where(known => not is_prose(known)) is some(item)
    and item.is_measured_food()
}

fn is_prose(known: Evidence) -> Bool { known.clues.has(:sentence) and not known.is_heading() }

// Capitals or bold don't make a heading of "Salt" if the ingredient just above has them too.
fn blends_into_list(at: Size, facts: [Evidence], blocks: [Block]) -> Bool {
  above = blocks.get(at - 1) else return false
  line = blocks[at]
  is_alike = line.shape == above.shape
    and (line.shape is :bold or (line.shape is :paragraph and words.is_in_capitals(above.text)))
  is_alike
    and not line.follows_blank
    and facts[at].clues.has(:names_food)
    and facts[at - 1].clues.has(:names_food)
    and not facts[at - 1].is_heading()
    and not line.text.ends_with(":")
    and not headings.names_part(line.text)
}

// A heading speaks for the blocks under it. If they're a list, that's only until the list ends.
fn add_heading_clues(edit facts: [Evidence], blocks: [Block]) {
  var current: Clue? = none, has_list = false, is_first = false
  for at, block in blocks {
    edit known = facts[at]
    if known.is_heading() {
      has_list = false
      is_first = known.section is not none
      current = clue_under(known, block, current)
    } else if known.certain is none {
      is_after_list = has_list and not block.is_list_item()
      if is_after_list and current is some(:under_travel | :under_other_list | :under_unrelated) {
        current = none
      }

      if current is some(clue) and not is_after_list { known.clues.push(clue) }
      if is_first and not is_after_list { known.clues.push(:starts_section) }
      if block.is_list_item() { has_list = true } else { is_first = false }
    }
  }
}

// `current` is the clue from the heading before, which a subheading passes on.
fn clue_under(known: Evidence, heading: Block, current: Clue?) -> Clue? {
  is_subheading = headings.names_part(heading.text)
    or (words.of(heading.text) is [first, ..] and (first == "make" or lexicon.is_step_verb(first)))

  // Nobody is hiking in "For the trail mix".
  is_for_food = headings.names_food(heading.text)
    or words.of(heading.text) is [.., "mix"]
    or (current == :under_ingredients and headings.names_part(heading.text))
  match known.section {
    some(:ingredients) => :under_ingredients
    some(:steps) => :under_steps
    some(:notes) => :under_notes
    none if heading.shape is :heading(1) => none  // A post's title is over the recipe too.
    none if known.clues.has(:travel) and not is_for_food => :under_travel
    none
      if headings.names_other_list(heading.text)
        and not (is_for_food and words.of(heading.text) is ["for", "the", ..]) => :under_other_list
    none if is_subheading and current is some(:under_ingredients | :under_steps) => current
    none if is_subheading or headings.names_food(heading.text) or known.clues.has(:advice) => none
    none => :under_unrelated
  }
}

fn add_mentions(edit facts: [Evidence], blocks: [Block]) {
  var listed = Set<Text>()
  for at, block in blocks {
    foods = words.of(block.text).filter(word => lexicon.foods.has(word))
    if facts[at].is_measured_food() {
      listed.extend(foods)
    } else if facts[at].clues.has(:sentence) and foods.any(food => listed.has(food)) {
      facts[at].clues.push(:uses_ingredient)
    }
  }
}
