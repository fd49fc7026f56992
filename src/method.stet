// Finds the steps that their wording or their style hid, by their place in the method.
import ./block { Block }
import ./clues { Label }
import ./headings
import ./labeling { Labeled }
import ./lexicon
import ./numbered_lists
import ./orders
import ./times
import ./words { Vocabulary }

pub fn mark(edit blocks: [Labeled]) {
  claim every at, found in blocks { is_same_block((old blocks)[at], found) }

  mark_bare_orders(edit blocks)
  mark_times_between_steps(edit blocks)
  for list in numbered_lists.find(blocks.map(found => found.block)) {
    mark_items(edit blocks, list)
  }

  mark_possible_steps(edit blocks)
  mark_asides(edit blocks)
}

spec fn is_same_block(was: Labeled, now: Labeled) -> Bool {
  now.block == was.block and now.fate == was.fate and now.mark == was.mark
}

fn make_step(edit found: Labeled) {
  // A yield or a section's heading was certain, so its wording wasn't weighed.
  if found.clues.is_empty() { found.clues = clues.in_wording(found.block) }
  found.clues.retain(clue => clue is not :heading_like)
  found.settle(:step)
}

fn mark_items(edit blocks: [Labeled], list: [Size]) {
  claim every at, found in blocks { is_same_block((old blocks)[at], found) }

  is_method = list.any(at => blocks[at].label is :step)
    or (blocks.get(list[0] - 1) is some(above) and opens_method(above))
  for at in list {
    if is_method and is_misplaced_time(blocks[at]) { make_step(edit blocks[at]) }
  }

  for at in numbered_lists.between_steps(list, item => blocks[item].label is :step) {
    if blocks[at].label is :step { continue }

    // "3. For the glaze:" still names the ingredients under it.
    heads_list = blocks[at].label is :heading and blocks[at + 1].label is :ingredient
    make_step(edit blocks[at])
    if heads_list { blocks[at].clues.push(:introduces_list) }
  }
}

fn opens_method(found: Labeled) -> Bool {
  found.label is :section and headings.section_named(found.block.text) == :steps
}

// Several in a row are between two steps too. A caption doesn't part them, and nor does a step
// that's printed as a heading.
fn mark_times_between_steps(edit blocks: [Labeled]) {
  claim every at, found in blocks { is_same_block((old blocks)[at], found) }

  var follows_step = false, waiting = List<Size>()
  for at in 0..blocks.size {
    if is_misplaced_time(blocks[at]) {
      waiting.push(at)
    } else if blocks[at].label is not :caption
        and not (blocks[at].label is :heading and is_stressed_step(blocks[at].block)) {
      is_step = blocks[at].label is :step
      for time in replace(edit waiting, []) {
        if follows_step and is_step { make_step(edit blocks[time]) }
      }

      follows_step = is_step
    }
  }
}

// Whether a line such as "Chill: 2 hours" wasn't taken for a step, and could be one.
fn is_misplaced_time(found: Labeled) -> Bool {
  found.label is not :step
    and found.is_in_body()
    and not found.clues.has(:marked_note)
    and times.is_time_line(found.block.text)
}

// Where a block is, going by the nearest ingredient, step or section's heading above it. It's
// `after_story` once story has come between it and a step.
type Place = outside | after_ingredient | in_method | after_story

fn Place.below(self, found: Labeled) -> Place {
  match found.label {
    :ingredient => :after_ingredient
    :step => :in_method
    :section => if opens_method(found) { :in_method } else { :outside }
    :story if self is :in_method and not found.clues.has(:looks_back) => :after_story
    else => self
  }
}

// For each block, returns the label of the nearest ingredient, step or section's heading below it.
fn labels_below(blocks: [Labeled]) -> List<Label?> {
  var labels = List<Label?>(), next: Label? = none
  for found in reverse blocks {
    labels.push(next)
    if found.label is :ingredient | :step | :section { next = found.label }
  }

  labels.reversed()
}

fn mark_bare_orders(edit blocks: [Labeled]) {
  claim every at, found in blocks { is_same_block((old blocks)[at], found) }

  below = labels_below(blocks)
  var place = Place.outside
  for at in 0..blocks.size {
    if is_bare_order(blocks[at], place, below[at]) { make_step(edit blocks[at]) }
    place = place.below(blocks[at])
  }
}

fn is_bare_order(found: Labeled, place: Place, next: Label?) -> Bool {
  text = found.block.text
  if not found.block.is_bare
      or found.label is not :heading | :story | :note
      or not found.is_in_body()
      or not orders.is_possible(text)
      or is_to_readers(found)
      or (may_be_name(text) and (next == :ingredient or headings.names_known_dish(text))) {
    return false
  }

  match place {
    :outside => false
    :after_ingredient => next != :ingredient and found.label is :heading
    :in_method => true
    :after_story => next == :step or is_about_cooking(found)
  }
}

fn sounds_like_story(found: Labeled) -> Bool { found.clues.any(clue => clue.points(:story) > 0) }

fn is_about_cooking(found: Labeled) -> Bool {
  found.clues.any(clue => clue is :cooking_order | :kitchen_talk | :names_food | :timing)
}

// "Drop me a line" and "Don't miss a recipe" are orders too, but not to the cook.
fn is_to_readers(found: Labeled) -> Bool {
  found.clues.has(:blog_talk)
    or words.of(found.block.text).any(word => word is "recipe" | "recipes")
    or (sounds_like_story(found) and not is_about_cooking(found))
}

// "Drop Biscuits" may be the title of the recipe below, but "Drop in 2 Eggs" isn't.
fn may_be_name(text: Str) -> Bool {
  said = words.of(text)

  // Few words may be in lower case, since a step has them too. Capitals stress a step as often.
  is_title_case = said.size > 1
    and not words.is_in_capitals(text)
    and words.is_capitalized(text, is_minor: word => word is "and" | "with")
  (is_title_case or headings.names_food(text) or headings.names_part(text))
    and not text.bytes.any(byte => byte.is_digit())
    and not said.any(
      word => word is "a" | "for" | "in" | "into" | "it" | "not" | "onto" | "the" | "them" | "until"
    )
    and not orders.is_unmistakable(text)
}

fn mark_possible_steps(edit blocks: [Labeled]) {
  claim every at, found in blocks { is_same_block((old blocks)[at], found) }

  below = labels_below(blocks)
  var place = Place.outside, follows_step = false
  for at in 0..blocks.size {
    blocks[at].may_be_step = may_be_step(blocks[at], place, below[at], follows_step)
    place = place.below(blocks[at])
    if blocks[at].label is :step { follows_step = true }
  }
}

fn may_be_step(found: Labeled, place: Place, next: Label?, follows_step: Bool) -> Bool {
  line = found.block
  is_in_method = place is :in_method | :after_story
  if found.label is :caption {
    return line.shape is :numbered and (is_in_method or next == :step)
  }

  if found.label is not :heading or line.shape is :page_title { return false }
  if (follows_step or place is not :outside) and times.occurs_in(line.text) { return true }

  is_order = orders.is_possible(line.text) and not is_to_readers(found)
  is_stressed =
    line.shape is :bold or (line.shape is :paragraph and words.is_in_capitals(line.text))
  if not is_stressed { return is_order and is_in_method }

  if place is :outside { return is_order and is_about_cooking(found) }

  // No list of verbs is complete, so once the recipe has begun, a line needn't show that it's an
  // order.
  is_order or (is_in_method and next == :step) or not is_plainly_no_order(found)
}

const heading_openers = Vocabulary("""
  a about an final happy like more my our pin print rate share your
  """)

// Whether a line reads as "Happy baking", "The verdict" and "Serving ideas" do. "Then we let it
// rest" and "The dough goes in the fridge" don't.
fn is_plainly_no_order(found: Labeled) -> Bool {
  said = words.of(found.block.text)
  [first, ..] = said else return true
  if found.clues.has(:blog_talk) or first is "how" | "let's" | "what" | "why" { return true }
  if said.any(lexicon.is_verb) { return false }
  heading_openers.has(first)
    or headings.names_other_list(found.block.text)
    or headings.names_part(found.block.text)
    or (not found.block.is_bare and (said.size == 1 or found.block.text.ends_with(":")))
    or (said.size <= 2 and (first.ends_with("ing") or first.ends_with("s")))
    or (not is_about_cooking(found) and (sounds_like_story(found) or first is "the" | "you"))
}

// A step or a remark that's stressed isn't the heading of a list whose own heading is just above
// it.
fn mark_asides(edit blocks: [Labeled]) {
  claim every at, found in blocks { is_same_block((old blocks)[at], found) }

  for at in 1..blocks.size - 1 {
    if blocks[at].label is not :heading
        or blocks[at].block.shape is :heading(_)
        or blocks[at + 1].label is not :ingredient
        or not may_name_group(blocks[at - 1]) {
      continue
    }

    if is_stressed_step(blocks[at].block) {
      make_step(edit blocks[at])
    } else if is_remark(blocks[at], blocks[at - 1]) {
      blocks[at].settle(:story)
    }
  }
}

// The top two levels of heading are for titles.
fn may_name_group(found: Labeled) -> Bool {
  found.label is :heading
    and (headings.names_part(found.block.text)
      or found.block.shape is not :heading(1 | 2) | :page_title)
}

fn is_stressed_step(line: Block) -> Bool {
  text = line.text
  line.shape is not :heading(_)
    and orders.is_possible(text)
    and not may_be_name(text)
    and not orders.says_what_to_make(text)
    and text.has(' ')
}

fn is_remark(found: Labeled, above: Labeled) -> Bool {
  text = found.block.text
  points_to_list = words.of(text).any(word => word is "following" | "need" | "these")
  is_italic_aside = found.block.shape is :italic and not headings.names_food(text)
  not headings.names_part(text)
    and (text.ends_with("!")
      or points_to_list
      or (is_italic_aside and headings.names_part(above.block.text))
      or (found.clues.has(:sentence) and sounds_like_story(found)))
}
