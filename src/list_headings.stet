// Finds the heading of each list of ingredients, which steps and remarks may part it from.
import ./heading_kinds {
  has_named_title, is_about_ingredients, is_about_travel, is_cut_from_list, is_lead_in,
  is_over_story, is_part, is_part_at, may_follow_lead_in, may_head_list,
}
import ./headings
import ./labeling { Labeled }

// Above the first list, a heading with more paragraphs of story than this under it is the story's.
const max_remarks = 2

// `list` is the position of the first ingredient under `heading`. A heading that's `in_intro` has
// no ingredient or heading for ingredients above it, so it may be a title or belong to the story.
data Pair { heading: Size, list: Size, in_intro: Bool }

// Returns a map from the first ingredient of each list to its heading, if it has one.
pub fn find(blocks: [Labeled]) -> Map<Size, Size> {
  var pairs = pair_up(blocks)
  if pairs is [first, ..] and first.in_intro and not is_first_group(first, pairs.get(1), blocks) {
    _ = pairs.remove(0)
  }

  Map.of(pairs, pair => (pair.list, pair.heading))
}

// "Whisk together:" makes sense only if the card shows which ingredients it means. So it heads its
// list, if nothing else in `groups` does.
pub fn add_lead_ins(edit groups: Map<Size, Size>, blocks: [Labeled]) {
  for at in 1..blocks.size {
    if is_lead_in(blocks[at - 1]) and may_follow_lead_in(blocks[at]) and not groups.has(at) {
      groups[at] = at - 1
    }
  }
}

fn pair_up(blocks: [Labeled]) -> List<Pair> {
  var pairs = List<Pair>(), heading: Size? = none, steps = 0
  var in_intro = true, section: headings.Section? = none
  for at, found in blocks {
    match found.label {
      :heading => {
        if not is_aside(at, heading, blocks) {
          heading = if may_head_list(found, in_intro) { at } else { none }
        }

        steps = 0
      }
      :section => {
        section = headings.section_named(found.block.text)
        is_kept = heading is some(above) and spans(blocks[above], found, steps, in_intro)

        // "Ingredients (filling)" says more than the card's own heading does.
        has_remark = section == :ingredients and found.block.text.has('(')
        if not is_kept {
          heading = if has_remark { at } else { none }
        }

        in_intro = in_intro and section != :ingredients
        steps = 0
      }
      :step => {
        // Far down a method, "Top with:" says more of its list than the heading over the steps
        // does.
        is_for_part = is_part_at(heading, blocks) and section != :steps and steps == 1
        if found.clues.has(:introduces_list) and steps > 0 and not is_for_part { heading = none }
        steps += 1
      }
      :story => if heading is some(above) and is_other_item(found, blocks[above]) { heading = none }
      :ingredient => {
        if heading.take() is some(above) { pairs.push(Pair { heading: above, list: at, in_intro }) }
        in_intro = false
      }
      :caption | :detail | :note => {}
    }
  }

  pairs
}

// Whether a heading such as "Why I like them" is over a remark, straight after a group's name.
fn is_aside(at: Size, heading: Size?, blocks: [Labeled]) -> Bool {
  heading == at - 1 and is_over_story(blocks[at]) and blocks.get(at + 1)?.label == :story
}

// Whether a heading still holds below a section's, as "Glaze" does below its own "Ingredients".
fn spans(heading: Labeled, section: Labeled, steps: Int, in_intro: Bool) -> Bool {
  is_part = is_part(heading)
  (is_part and steps == 0)
    or ((is_part or not in_intro)
      and headings.section_named(section.block.text) == :ingredients
      and not section.block.text.has('(')
      and heading.label is :heading
      and headings.outranks(heading.block, section.block))
}

// Whether `found` shows that its heading is over a list of links, equipment or things to pack.
fn is_other_item(found: Labeled, heading: Labeled) -> Bool {
  if found.clues.has(:after_last_step) { return true }
  (found.block.is_list_item() or found.clues.has(:fragment))
    and not is_part(heading)
    and (headings.names_other_list(heading.block.text) or is_about_travel(heading))
}

// Whether the intro's last heading names the first list. It may still turn out to be the title.
fn is_first_group(first: Pair, second: Pair?, blocks: [Labeled]) -> Bool {
  heading = blocks[first.heading]
  if is_part(heading) or is_about_ingredients(heading) { return true }

  remarks = count_remarks(first, blocks)
  is_plain = remarks == 0
    and not is_about_travel(heading)
    and not blocks[first.list - 1].clues.has(:introduces_list)
  if is_plain { return true }
  if remarks > max_remarks or (remarks > 0 and is_over_story(heading)) { return false }
  if has_named_title(blocks) { return true }

  // Otherwise it takes a second group to show that it's one. A dish's title often has story under
  // it.
  next = blocks[(second else return false).heading]
  text = heading.block.text
  remarks == 0
    or not (headings.names_known_dish(text)
      or (headings.names_food(text) and headings.outranks(heading.block, next.block)))
}

fn count_remarks(pair: Pair, blocks: [Labeled]) -> Int {
  var remarks = 0
  for at in pair.heading + 1..pair.list {
    if blocks[at].label is :story and not is_cut_from_list(at, blocks) { remarks += 1 }
  }

  remarks
}
