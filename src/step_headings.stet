// Finds the headings of a recipe's steps and notes.
//
// This walks the blocks apart from list_headings.stet, because a heading waits differently here. It
// waits for a list past steps and remarks, but story ends its wait for a step unless it's a part's.
// One heading may be over both a list and some steps.
import ./heading_kinds {
  is_about_ingredients, is_cut_from_list, is_named_for_notes, is_part_at, may_head_steps,
}
import ./labeling { Labeled }

// `groups` goes from the first line of each group to its heading, and has the lists' already.
pub fn add(edit groups: Map<Size, Size>, blocks: [Labeled]) {
  var waiting: Size? = none, is_for_notes = false

  // In a post that goes "Dough", its ingredients, its steps, "Filling", one heading covers both.
  var since_last_step = List<Size?>(), last_step = 0
  for at, found in blocks {
    match found.label {
      :heading => {
        waiting = if may_head_steps(found) { at } else { none }
        is_for_notes = is_named_for_notes(at, blocks)
      }
      :section => if not is_part_at(waiting, blocks) {
        waiting = if has_remark(found) { at } else { none }
      }
      :story => if not is_part_at(waiting, blocks) and not is_cut_from_list(at, blocks) {
        waiting = none
      }
      :caption | :detail => {}
      :ingredient => {
        waiting = none
        heading = groups.get(at)
        if heading is not none or since_last_step.is_empty() {
          // A heading that's over a step already goes on over those after its list.
          is_shared = heading is some(above)
            and above >= last_step
            and not is_about_ingredients(blocks[above])
          since_last_step.push(if is_shared { heading } else { none })
        }
      }
      :step => {
        shared_heading = if since_last_step is [only] { only } else { none }
        if (waiting.take() else shared_heading) is some(heading) { groups[at] = heading }
        since_last_step.clear()
        last_step = at
      }
      :note => if (is_for_notes or not is_part_at(waiting, blocks))
          and waiting.take() is some(heading) {
        groups[at] = heading
      }
    }
  }
}

// "Method (by hand)" says more than the card's own heading does.
fn has_remark(section: Labeled) -> Bool {
  section.block.text.has('(') and not section.opens(:ingredients)
}
