// Some authors style their steps as headings. One with nothing under it heads nothing, and is
// rescued at the first of three stages that can tell what it is:
//
// 1. `unstyle_by_wording` runs before labeling, so that the line sways its neighbors as a plain
//    step would. It has only the words to go by, and so takes few of them.
// 2. `relabel_by_place` runs once the labels show where the method is. There, any order will do.
// 3. `flag_possible` marks those that are left, so that they get a doubt if no card shows them.
import ./block { Block }
import ./clues { Label }
import ./evidence { Evidence }
import ./headings
import ./labeling { Labeled, is_same_block }
import ./lexicon
import ./orders
import ./times
import ./words { Vocabulary }

// Also sets each block's `is_bare`, for the later stages.
pub fn unstyle_by_wording(edit blocks: [Block]) {
  for at in 0..blocks.size {
    line = blocks[at]
    is_styled = headings.looks_like_heading(line)
    if is_styled and heads_aside_and_list(blocks[at..]) { continue }
    is_bare = is_styled and has_nothing_under(line, blocks[at + 1..])
    is_numbered_order = is_bare and block.has_marker(line.text) and orders.is_possible(line.text)
    is_plain_order = line.shape is :heading(2..=6) | :bold
      and (orders.is_unmistakable(line.text) or orders.says_how_to_cook(line.text))
      and not (blocks.get(at + 1) is some(next) and heads(line, next))
    blocks[at].is_bare = is_bare
    if is_numbered_order or is_plain_order {
      blocks[at].shape = :paragraph
      blocks[at].tidy()
    }
  }
}

// Whether "Make the syrup" has its list below a step or a remark, which may be in bold too.
fn heads_aside_and_list(lines: [Block]) -> Bool {
  [heading, aside, item, ..] = lines else return false
  orders.says_what_to_make(heading.text)
    and not orders.says_what_to_make(aside.text)
    and clues.in_wording(aside).has(:sentence)
    and Evidence(item).is_measured_food()
}

fn has_nothing_under(heading: Block, below: [Block]) -> Bool {
  if heading.is_set_apart() { return false }
  next = below.first_where(line => line.shape is not :caption | :furniture and not is_yield(line))
    else return true
  section = headings.section_named(next.text)
  if section is some(:ingredients | :steps) { return headings.outranks(next, heading) }

  // Bold and capitals are two ways to stress a step, so neither is over the other.
  (section is not none or headings.looks_like_heading(next))
    and not (heading.shape is :heading(_) and headings.outranks(heading, next))
}

// A time may be a step, but "Serves 4" is about the whole recipe.
fn is_yield(line: Block) -> Bool {
  times.is_usual_detail(line.text)
    and not times.is_time_line(line.text)
    and not headings.looks_like_heading(line)
}

// "Slice and Bake Cookies" is a title if its ingredients or one of its parts come next.
fn heads(heading: Block, next: Block) -> Bool {
  not headings.looks_like_heading(next)
    or headings.outranks(heading, next)
    or headings.names_part(next.text)
    or times.is_usual_detail(next.text)
    or times.is_time_line(next.text)
    or headings.section_named(next.text) is some(:ingredients | :steps)
}

// Where a block is, going by the nearest ingredient, step or section's heading above it. It's
// `after_story` once story has come between it and a step.
type Place = outside | after_ingredient | in_method | after_story

fn Place.below(self, found: Labeled) -> Place {
  match found.label {
    :ingredient => :after_ingredient
    :step => :in_method
    :section => if found.opens(:steps) { :in_method } else { :outside }
    :story if self is :in_method and not found.clues.has(:looks_back) => :after_story
    else => self
  }
}

// For each block, returns the label of the nearest ingredient, step or section's heading below it.
fn labels_below(blocks: [Labeled]) -> List<Label?> {
  var labels = List<Label?>(), next: Label? = none
  for found in reverse blocks {
    labels.push(next)
    if found.label is :ingredient | :step | :section { next = found.label }
  }

  labels.reversed()
}

pub fn relabel_by_place(edit blocks: [Labeled]) {
  claim every at, found in blocks { is_same_block((old blocks)[at], found) }

  below = labels_below(blocks)
  var place = Place.outside
  for at in 0..blocks.size {
    if is_bare_order(blocks[at], place, below[at]) { blocks[at].make_step() }
    place = place.below(blocks[at])
  }
}

fn is_bare_order(found: Labeled, place: Place, next: Label?) -> Bool {
  text = found.block.text
  if not found.block.is_bare
      or found.label is not :heading | :story | :note
      or not found.is_in_body()
      or not orders.is_possible(text)
      or is_to_readers(found)
      or (may_be_name(text) and (next == :ingredient or headings.names_known_dish(text))) {
    return false
  }

  match place {
    :outside => false
    :after_ingredient => next != :ingredient and found.label is :heading
    :in_method => true
    :after_story => next == :step or is_about_cooking(found)
  }
}

fn is_about_cooking(found: Labeled) -> Bool {
  found.clues.any(clue => clue is :cooking_order | :kitchen_talk | :names_food | :timing)
}

// "Drop me a line" and "Don't miss a recipe" are orders too, but not to the cook.
fn is_to_readers(found: Labeled) -> Bool {
  found.clues.has(:blog_talk)
    or words.of(found.block.text).any(word => word is "recipe" | "recipes")
    or (found.sounds_like_story() and not is_about_cooking(found))
}

// "Drop Biscuits" may be the title of the recipe below, but "Drop in 2 Eggs" isn't.
fn may_be_name(text: Str) -> Bool {
  said = words.of(text)

  // Few words may be in lower case, since a step has them too. Capitals stress a step as often.
  is_title_case = said.size > 1
    and not words.is_in_capitals(text)
    and words.is_capitalized(text, is_minor: word => word is "and" | "with")
  (is_title_case or headings.names_food(text) or headings.names_part(text))
    and not text.bytes.any(byte => byte.is_digit())
    and not said.any(
      word => word is "a" | "for" | "in" | "into" | "it" | "not" | "onto" | "the" | "them" | "until"
    )
    and not orders.is_unmistakable(text)
}

// Whether a line in bold, capitals or italics is a step, even though it has something under it.
pub fn is_stressed_step(line: Block) -> Bool {
  text = line.text
  line.shape is not :heading(_)
    and orders.is_possible(text)
    and not may_be_name(text)
    and not orders.says_what_to_make(text)
    and text.has(' ')
}

pub fn flag_possible(edit blocks: [Labeled]) {
  claim every at, found in blocks { is_same_block((old blocks)[at], found) }

  below = labels_below(blocks)
  var place = Place.outside, follows_step = false
  for at in 0..blocks.size {
    blocks[at].may_be_step = may_be_step(blocks[at], place, below[at], follows_step)
    place = place.below(blocks[at])
    if blocks[at].label is :step { follows_step = true }
  }
}

fn may_be_step(found: Labeled, place: Place, next: Label?, follows_step: Bool) -> Bool {
  line = found.block
  is_in_method = place is :in_method | :after_story
  if found.label is :caption {
    return line.shape is :numbered and (is_in_method or next == :step)
  }

  if found.label is not :heading or line.shape is :page_title { return false }
  if (follows_step or place is not :outside) and times.occurs_in(line.text) { return true }

  is_order = orders.is_possible(line.text) and not is_to_readers(found)
  is_stressed =
    line.shape is :bold or (line.shape is :paragraph and words.is_in_capitals(line.text))
  if not is_stressed { return is_order and is_in_method }

  if place is :outside { return is_order and is_about_cooking(found) }

  // No list of verbs is complete, so once the recipe has begun, a line needn't show that it's an
  // order.
  is_order or (is_in_method and next == :step) or not is_plainly_no_order(found)
}

const heading_openers = Vocabulary("""
  a about an final happy like more my our pin print rate share your
  """)

// Whether a line reads as "Happy baking", "The verdict" and "Serving ideas" do. "Then we let it
// rest" and "The dough goes in the fridge" don't.
fn is_plainly_no_order(found: Labeled) -> Bool {
  said = words.of(found.block.text)
  [first, ..] = said else return true
  if found.clues.has(:blog_talk) or first is "how" | "let's" | "what" | "why" { return true }
  if said.any(lexicon.is_verb) { return false }
  heading_openers.has(first)
    or headings.names_other_list(found.block.text)
    or headings.names_part(found.block.text)
    or (not found.block.is_bare and (said.size == 1 or found.block.text.ends_with(":")))
    or (said.size <= 2 and (first.ends_with("ing") or first.ends_with("s")))
    or (not is_about_cooking(found) and (found.sounds_like_story() or first is "the" | "you"))
}
