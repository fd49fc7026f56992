// Finds where one recipe in a post ends and the next begins.
import ./conviction
import ./heading_kinds
import ./headings
import ./labeling { Labeled }
import ./orders
import ./words { Vocabulary }

// A place where ingredients come after steps. All of these are positions in the post.
data Turn {
  first_step: Size,  // since the ingredients before
  gap_start: Size,   // just after the last step or note
  ingredient: Size,
  has_ingredients: Bool,  // whether there were any before
  heading_before: Size?,  // of the ingredients before
} where first_step < gap_start <= ingredient

// Cuts a post into a stretch for each recipe, and returns where each one ends.
pub fn recipe_ends(blocks: [Labeled]) -> List<Size> {
  // Each stretch starts where the one before ends, so together they cover the post once, in order.
  claim result.size > 0 and result[result.size - 1] == blocks.size
  claim every i in 0..result.size {
    every j in i + 1..result.size { result[i] < result[j] }
  }

  // The first isn't empty either.
  claim result[0] > 0 or blocks.is_empty()

  turns = find_turns(blocks)
  var ends = List<Size>()
  for index, turn in turns {
    invariant every end in ends { index > 0 and 0 < end < turns[index - 1].ingredient }

    announced = announced_start(turn, blocks)
    title = if turn.has_ingredients { find_title(turn, blocks) } else { none }
    if title is some(at)
        and at < (announced else turn.ingredient)
        and own_recipe(turns[index..], blocks) is some(own)
        and (announced is not none
          or not (heading_kinds.is_part_at(turn.heading_before, blocks)
            or is_finished_by(blocks[(ends.last() else 0)..at], own))) {
      ends.push(at)
    } else if announced is some(start) {
      ends.push(start)
    }
  }

  ends + [blocks.size]
}

// Cuts a corrected post. `guide` is the same as `blocks`, but with the walk-throughs still in.
pub fn corrected_ends(guide: [Labeled], blocks: [Labeled]) -> List<Size> {
  require guide.size == blocks.size

  claim result.size > 0 and result[result.size - 1] == blocks.size

  var ends = List<Size>(), start = 0
  for next in 1..=blocks.size {
    if next < blocks.size and not blocks[next].is_named_as(:title) { continue }
    for size in recipe_ends(guide[start..next]) {
      end = start + size
      is_cut = end == next or not is_stranded(blocks[(ends.last() else 0)..end])
      if is_cut and end < blocks.size { ends.push(end) }
    }

    start = next
  }

  ends + [blocks.size]
}

// A step that's named in a walk-through is meant for the recipe below, though its heading comes
// between them. But only a named title takes lines there that weren't asked for.
fn is_stranded(stretch: [Labeled]) -> Bool {
  is_half = not stretch.any(found => found.label is :ingredient)
    or not stretch.any(found => found.label is :step)
  is_asked_for = stretch.any(found => found.is_named() and found.label is not :story)
    and stretch.all(found => found.is_named() or not found.label.is_recipe())
  is_half and (is_asked_for or stretch[0].is_named_as(:title))
}

fn find_turns(blocks: [Labeled]) -> List<Turn> {
  claim every turn in result {
    turn.ingredient < blocks.size and blocks[turn.first_step].label is :step
  }

  claim every i in 1..result.size { result[i - 1].ingredient < result[i].first_step }

  var turns = List<Turn>(), gap_start = 0, has_ingredients = false
  var first_step: Size? = none, heading: Size? = none, heading_before: Size? = none
  for at, found in blocks {
    invariant if first_step is some(step) {
      step < gap_start
        and blocks[step].label is :step
        and every turn in turns { turn.ingredient < step }
    }

    if found.label is :heading { heading = at }
    if found.label is :step and first_step is none { first_step = at }
    if found.label is :ingredient {
      if first_step.take() is some(step) {
        turns.push(Turn {
          first_step: step,
          gap_start,
          ingredient: at,
          has_ingredients,
          heading_before,
        })
      }

      has_ingredients = true
      heading_before = heading
    }

    if found.label.is_recipe() { gap_start = at + 1 }
  }

  turns
}

// Ingredients are surely for another recipe if they have a known dish's title or their own
// "Ingredients" heading, unless they're for a part of this one, such as its frosting. If the step
// came before any ingredients, as "Preheat the oven" may, only a title will do.
fn announced_start(turn: Turn, blocks: [Labeled]) -> Size? {
  claim if result is some(at) { turn.gap_start <= at < turn.ingredient }

  gap = blocks[turn.gap_start..turn.ingredient]
  var is_titled = false, is_part = false
  for found in gap {
    if found.label is not :heading { continue }
    if heading_kinds.is_part(found) {
      is_part = true
    } else if headings.names_known_dish(found.block.text) {
      is_titled = true
    }
  }

  is_announced = turn.has_ingredients
    and gap.any(
      found => not found.is_named() and headings.section_named(found.block.text) == :ingredients
    )
  if not is_titled and (is_part or not is_announced) { return none }
  turn.gap_start
    + try gap.find_where(found => found.label is :heading | :section and not found.is_named())
}

// Returns the blocks from the first of `turns` to the next heading's ingredients, if they're a
// convincing recipe.
fn own_recipe(turns: [Turn], blocks: [Labeled]) -> [Labeled]? {
  from blocks

  turn = turns[0]
  next = turns[1..].first_where(later => {
    blocks[later.first_step..later.ingredient].any(found => found.label is :heading)
      or announced_start(later, blocks) is not none
  })

  has_lead_in = blocks[turn.ingredient - 1].clues.has(:introduces_list)
  start = if has_lead_in { turn.ingredient - 1 } else { turn.ingredient }
  lines = blocks[start..(next?.gap_start else blocks.size)]
  if conviction.refusal(lines) is none { lines } else { none }
}

const recipe_words = Vocabulary("full printable recipe the")

fn find_title(turn: Turn, blocks: [Labeled]) -> Size? {
  claim if result is some(at) {
    turn.first_step <= at < turn.ingredient and blocks[at].label is :heading
  }

  // A remark under a title is easily taken for one more step, just for its place.
  last_clear_line = blocks[turn.first_step..turn.gap_start].find_last_where(found => {
    found.label.is_recipe() and found.by_wording.is_recipe()
  })

  steps_end = turn.first_step + (last_clear_line else 0)
  earlier = title_above_steps(turn, steps_end, blocks)
  nearest = heading_below_steps(turn, steps_end, blocks) else return earlier
  if names_stage(blocks[nearest]) { return none }

  // After a walk-through, a post may give the title again, or just say "The recipe".
  repeats_title = earlier is some(at) and words.of(blocks[nearest].block.text).all(word => {
    recipe_words.has(word) or words.of(blocks[at].block.text).has(word)
  })

  if repeats_title { earlier } else { nearest }
}

// Whether a heading is for one stage of a recipe, and so can't be a dish's title.
fn names_stage(heading: Labeled) -> Bool {
  heading_kinds.is_part(heading) or orders.is_unmistakable(heading.block.text)
}

// Returns "Mashed Potatoes" even if "For the mash" comes between it and the ingredients.
fn heading_below_steps(turn: Turn, steps_end: Size, blocks: [Labeled]) -> Size? {
  claim if result is some(at) {
    steps_end <= at < turn.ingredient and blocks[at].label is :heading
  }

  var heading: Size? = none
  for at in reverse steps_end..turn.ingredient {
    found = blocks[at]
    if found.label is not :heading { continue }
    is_over = heading is some(below)
      and heading_kinds.is_name(found)
      and (headings.outranks(found.block, blocks[below].block)
        or (below == at + 1 and headings.names_food(found.block.text)))
    if heading is none or is_over { heading = at }
  }

  heading
}

// A step or a note may come between a title and its ingredients. But a heading above steps may
// just divide the method. So unless another recipe surely follows, it has to name a food, or be
// styled as the last dish's was.
fn title_above_steps(turn: Turn, steps_end: Size, blocks: [Labeled]) -> Size? {
  claim if result is some(at) {
    turn.first_step <= at < steps_end and blocks[at].label is :heading
  }

  is_announced = announced_start(turn, blocks) is not none
  var part: Size? = none
  for at in reverse turn.first_step..steps_end {
    found = blocks[at]
    if found.label is not :heading { continue }
    if names_stage(found) {
      if heading_kinds.is_part(found) { part = at }
      continue
    }

    if part is some(below) and not headings.outranks(found.block, blocks[below].block) { break }
    is_peer =
      turn.heading_before is some(before) and blocks[before].block.shape == found.block.shape
    is_likely = is_announced or is_peer or headings.names_food(found.block.text)
    if is_likely and heading_kinds.is_name(found) { return at }
  }

  none
}

// "Preheat the oven" may come between two groups of ingredients that share the later steps.
fn is_finished_by(earlier: [Labeled], later: [Labeled]) -> Bool {
  conviction.refusal(earlier) is not none
    and conviction.steps_use_ingredients(
      earlier.filter(found => found.label is :ingredient)
        + later.filter(found => found.label is :step)
    )
}
