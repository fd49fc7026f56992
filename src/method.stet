// Finds the steps that their wording or their style hid, by their place in the method.
import ./clues { Label }
import ./headings
import ./labeling { Labeled }
import ./numbered_lists
import ./words

pub fn mark(edit blocks: [Labeled]) {
  claim every at, found in blocks { is_same_block((old blocks)[at], found) }

  mark_bare_orders(edit blocks)
  for list in numbered_lists.find(blocks.map(found => found.block)) {
    mark_items(edit blocks, list)
  }
}

spec fn is_same_block(was: Labeled, now: Labeled) -> Bool {
  now.block == was.block and now.fate == was.fate and now.mark == was.mark
}

fn make_step(edit found: Labeled) {
  // A yield or a section's heading was certain, so its wording wasn't weighed.
  if found.clues.is_empty() { found.clues = clues.in_wording(found.block) }
  found.clues.retain(clue => clue is not :heading_like)
  found.settle(:step)
}

fn mark_items(edit blocks: [Labeled], list: [Size]) {
  claim every at, found in blocks { is_same_block((old blocks)[at], found) }

  for at in numbered_lists.between_steps(list, item => blocks[item].label is :step) {
    if blocks[at].label is :step { continue }

    // "3. For the glaze:" still names the ingredients under it.
    heads_list = blocks[at].label is :heading and blocks[at + 1].label is :ingredient
    make_step(edit blocks[at])
    if heads_list { blocks[at].clues.push(:introduces_list) }
  }
}

// Where a block is, going by the nearest ingredient, step or section's heading above it. It's
// `after_story` once story has come between it and a step.
type Place = outside | after_ingredient | in_method | after_story

fn Place.below(self, found: Labeled) -> Place {
  match found.label {
    :ingredient => :after_ingredient
    :step => :in_method
    :section => if headings.section_named(found.block.text) == :steps {
      :in_method
    } else {
      :outside
    }
    :story if self is :in_method and not found.clues.has(:looks_back) => :after_story
    else => self
  }
}

// For each block, returns the label of the nearest ingredient, step or section's heading below it.
fn labels_below(blocks: [Labeled]) -> List<Label?> {
  var labels = List<Label?>(), next: Label? = none
  for found in reverse blocks {
    labels.push(next)
    if found.label is :ingredient | :step | :section { next = found.label }
  }

  labels.reversed()
}

fn mark_bare_orders(edit blocks: [Labeled]) {
  claim every at, found in blocks { is_same_block((old blocks)[at], found) }

  below = labels_below(blocks)
  var place = Place.outside
  for at in 0..blocks.size {
    if is_bare_order(blocks[at], place, below[at]) { make_step(edit blocks[at]) }
    place = place.below(blocks[at])
  }
}

fn is_bare_order(found: Labeled, place: Place, next: Label?) -> Bool {
  text = found.block.text
  is_comment = found.clues.all(clue => clue is :under_comments)
  if not found.block.is_bare
      or found.label is not :heading | :story | :note
      or is_comment
      or not clues.is_command(text)
      or is_to_readers(found)
      or (may_be_name(text) and (next == :ingredient or headings.names_known_dish(text))) {
    return false
  }

  match place {
    :outside => false
    :after_ingredient => next != :ingredient and found.label is :heading
    :in_method => true
    :after_story => next == :step or is_about_cooking(found)
  }
}

fn is_about_cooking(found: Labeled) -> Bool {
  found.clues.any(clue => clue is :cooking_order | :kitchen_talk | :names_food | :timing)
}

// "Drop me a line" and "Don't miss a recipe" are orders too, but not to the cook.
fn is_to_readers(found: Labeled) -> Bool {
  found.clues.has(:blog_talk)
    or words.of(found.block.text).any(word => word is "recipe" | "recipes")
    or (found.clues.any(clue => clue.points(:story) > 0) and not is_about_cooking(found))
}

// "Drop Biscuits" may be the title of the recipe below, but "Drop in 2 Eggs" isn't.
fn may_be_name(text: Str) -> Bool {
  said = words.of(text)
  is_title_case = said.size > 1
    and text != text.upper_ascii()
    and text.words().all(word => word[0] is not 'a'..='z' or word is "and" | "with")
  (is_title_case or headings.names_food(text) or headings.names_part(text))
    and not text.bytes.any(byte => byte.is_digit())
    and not said.any(
      word => word is "a" | "for" | "in" | "into" | "it" | "not" | "onto" | "the" | "them" | "until"
    )
    and not headings.is_order(text)
}
