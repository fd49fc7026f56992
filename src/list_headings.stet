// Finds the heading of each list of ingredients, which steps and remarks may part it from.
import ./heading_kinds
import ./headings
import ./labeling { Labeled }
import ./words

// Above the first list, a heading with more paragraphs of story than this under it is the story's.
const max_remarks = 2

// `list` is the position of the first ingredient under `heading`. A heading that's `in_intro` has
// no ingredient or heading for ingredients above it, so it may be a title or belong to the story.
data Pair { heading: Size, list: Size, in_intro: Bool }

// Returns a map from the first ingredient of each list to its heading, if it has one.
pub fn find(blocks: [Labeled]) -> Map<Size, Size> {
  var pairs = pair_up(blocks)
  if pairs is [first, ..] and first.in_intro and not is_first_group(first, pairs.get(1), blocks) {
    _ = pairs.remove(0)
  }

  Map.of(pairs, pair => (pair.list, pair.heading))
}

fn pair_up(blocks: [Labeled]) -> List<Pair> {
  var pairs = List<Pair>(), heading: Size? = none, steps = 0
  var in_intro = true, section: headings.Section? = none
  for at, found in blocks {
    match found.label {
      :heading => {
        if not is_aside(at, heading, blocks) {
          heading = if may_name_list(found, in_intro) { at } else { none }
        }

        steps = 0
      }
      :section => {
        section = headings.section_named(found.block.text)
        is_kept = heading is some(above) and spans(blocks[above], found, steps, in_intro)

        // "Ingredients (filling)" says more than the card's own heading does.
        has_remark = section == :ingredients and found.block.text.has('(')
        if not is_kept {
          heading = if has_remark { at } else { none }
        }

        in_intro = in_intro and section != :ingredients
        steps = 0
      }
      :step => {
        // Far down a method, "Top with:" says more of its list than the heading over the steps
        // does.
        is_for_part = heading_kinds.is_part_at(heading, blocks) and section != :steps and steps == 1
        if found.clues.has(:introduces_list) and steps > 0 and not is_for_part { heading = none }
        steps += 1
      }
      :story => if heading is some(above) and is_other_item(found, blocks[above]) { heading = none }
      :ingredient => {
        if heading.take() is some(above) { pairs.push(Pair { heading: above, list: at, in_intro }) }
        in_intro = false
      }
      :caption | :detail | :note => {}
    }
  }

  pairs
}

fn may_name_list(heading: Labeled, in_intro: Bool) -> Bool {
  if heading.is_named() { return heading.is_named_as(:heading) }
  heading.block.shape is not :page_title and not (in_intro and heading_kinds.is_post_title(heading))
}

// Whether a heading such as "Why I like them" is over a remark, straight after a group's name.
fn is_aside(at: Size, heading: Size?, blocks: [Labeled]) -> Bool {
  heading == at - 1
    and not blocks[at].is_named()
    and is_over_story(blocks[at])
    and blocks.get(at + 1)?.label == :story
}

fn is_over_story(heading: Labeled) -> Bool {
  words.of(heading.block.text) is ["about" | "how" | "tips" | "why", ..]
}

// Whether a heading still holds below a section's, as "Glaze" does below its own "Ingredients".
fn spans(heading: Labeled, section: Labeled, steps: Int, in_intro: Bool) -> Bool {
  is_part = heading_kinds.is_part(heading)
  (is_part and steps == 0)
    or ((is_part or not in_intro)
      and headings.section_named(section.block.text) == :ingredients
      and not section.block.text.has('(')
      and heading.label is :heading
      and headings.outranks(heading.block, section.block))
}

// Whether `found` shows that its heading is over a list of links, equipment or things to pack.
fn is_other_item(found: Labeled, heading: Labeled) -> Bool {
  if found.clues.has(:after_last_step) { return true }
  (found.block.is_list_item() or found.clues.has(:fragment))
    and not heading_kinds.is_part(heading)
    and (headings.names_other_list(heading.block.text) or heading_kinds.is_about_travel(heading))
}

// Whether the intro's last heading names the first list. It may still turn out to be the title.
fn is_first_group(first: Pair, second: Pair?, blocks: [Labeled]) -> Bool {
  heading = blocks[first.heading]
  if heading_kinds.is_part(heading) or heading_kinds.is_about_ingredients(heading) { return true }

  remarks = count_remarks(first, blocks)
  is_plain = remarks == 0
    and not heading_kinds.is_about_travel(heading)
    and not blocks[first.list - 1].clues.has(:introduces_list)
  if is_plain { return true }
  if remarks > max_remarks or (remarks > 0 and is_over_story(heading)) { return false }
  if blocks[0].is_named_as(:title) { return true }

  // Otherwise it takes a second group to show that it's one. A dish's title often has story under
  // it.
  next = blocks[(second else return false).heading]
  text = heading.block.text
  remarks == 0
    or not (headings.names_known_dish(text)
      or (headings.names_food(text) and headings.outranks(heading.block, next.block)))
}

fn count_remarks(pair: Pair, blocks: [Labeled]) -> Int {
  var remarks = 0
  for at in pair.heading + 1..pair.list {
    if blocks[at].label is :story and not heading_kinds.is_cut_from_list(at, blocks) {
      remarks += 1
    }
  }

  remarks
}
