// Leaves out the lists of links to other posts that follow a recipe, and read as ingredients.
import ./boundaries
import ./conviction
import ./doubt { Doubt }
import ./heading_kinds
import ./headings
import ./labeling { Labeled }
import ./omissions { is_fair_change }
import ./orders
import ./words

// A list that was taken for ingredients, but may be links to other posts. From its `end` to
// `farewell_end` are lines such as "Enjoy!", which pass for steps only because they follow it.
data Suspect { heading: Size?, start: Size, end: Size, farewell_end: Size }

pub fn leave_out(edit blocks: [Labeled]) -> List<Doubt> {
  claim every at, now in blocks { is_fair_change((old blocks)[at], now, result) }

  suspects = find_suspects(blocks)
  if suspects.is_empty() { return [] }

  // Links between two recipes hide where the first one ends, so that's looked for without them.
  var without = copy blocks
  for suspect in suspects {
    for at in (suspect.heading else suspect.start)..suspect.farewell_end {
      without[at].label = :story
    }
  }

  var told = List<Doubt>(), start = 0
  for end in boundaries.recipe_ends(without) {
    invariant every at, now in blocks { is_fair_change((old blocks)[at], now, told) }

    stretch = without[start..end]
    tail = start + (stretch.find_last_where(found => found.label is :step) else stretch.size)
    first = suspects.partition_point(suspect => suspect.start < tail)
    last = suspects.partition_point(suspect => suspect.start < end)
    start = end

    // With no recipe above it, a list belongs to the one below.
    is_last = end == blocks.size
    if first == last or (not is_last and conviction.refusal(stretch) is not none) { continue }

    for suspect in suspects[first..last] {
      if not is_last and opens_recipe(suspect, blocks, blocks[end]) { break }
      told.push(leave_out_suspect(edit blocks, suspect))
    }
  }

  told
}

fn leave_out_suspect(edit blocks: [Labeled], suspect: Suspect) -> Doubt {
  claim every at, now in blocks { is_fair_change((old blocks)[at], now, [result]) }

  if suspect.heading is some(at) { omissions.leave_out_heading(edit blocks[at]) }
  for edit found in blocks[suspect.end..suspect.farewell_end] {
    if found.label is :step {
      found = Labeled { ..found, label: :story, rival: :step, margin: 0 }
    }
  }

  omissions.leave_out(edit blocks[suspect.start..suspect.end], :links)
}

// Finds the lists without units that come after a step, and have none of their own.
fn find_suspects(blocks: [Labeled]) -> List<Suspect> {
  var suspects = List<Suspect>(), follows_step = false, heading: Size? = none, end = 0
  var has_ingredients = false, steps = 0
  for at, found in blocks {
    if found.label is :heading | :section {
      heading = at
      steps = 0
    }

    if found.label is :step and not is_title_of_post(found) {
      follows_step = true
      steps += 1
    }

    reads_as_ingredient =
      found.label is :ingredient or (found.by_wording is :ingredient and is_title_of_post(found))
    if not reads_as_ingredient or at < end { continue }
    if not follows_step {
      heading = none
      has_ingredients = true
      continue
    }

    start = edge_of_list(blocks, at, -1)
    end = edge_of_list(blocks, at, 1) + 1
    farewell_end =
      end + (blocks[end..].find_where(next => not is_chatter(next)) else blocks.size - end)
    is_vouched_for = (heading is some(above)
        and (has_ingredients or steps == 0)
        and vouches(blocks[above], steps, blocks[start..end]))
      or blocks[start - 1].clues.has(:introduces_list)
      or starts_with_steps(blocks[farewell_end..])
    if not is_vouched_for and not blocks[start..end].any(item => item.clues.has(:measured)) {
      suspects.push(Suspect {
        heading: if steps == 0 { heading } else { none },
        start,
        end,
        farewell_end,
      })
    }

    heading = none
    has_ingredients = true
  }

  suspects
}

// Whether a heading shows that `list` is a group of ingredients, with that many steps between them.
fn vouches(heading: Labeled, steps: Int, list: [Labeled]) -> Bool {
  is_for_list = heading_kinds.is_part(heading) or heading.opens(:ingredients)
  if steps == 0 { return is_for_list }

  // A group's step may come before its list. But a heading over the last steps may have links
  // below.
  has_titles = list.all(item => is_in_title_case(item.block.text))
    and list.any(item => words.of(item.block.text).size > 1)
  (is_for_list or (steps == 1 and heading.label is :heading)) and not has_titles
}

fn is_chatter(found: Labeled) -> Bool {
  has_sign_of_step = found.clues.any(clue => clue.points(:step) > 0 and clue is not :under_steps)
  not found.block.is_list_item()
    and (found.label is :story or (found.label is :step and not has_sign_of_step))
}

fn starts_with_steps(blocks: [Labeled]) -> Bool {
  next = blocks.first_where(found => {
    found.label is :step | :ingredient
      or (found.label is :heading and not orders.is_unmistakable(found.block.text))
  })

  next?.label == :step
}

// Returns the first or last item of the list that has an ingredient at `at`. Its other items may
// have been labeled otherwise.
fn edge_of_list(blocks: [Labeled], at: Size, direction: Int) -> Size {
  var edge = at, next = at + direction
  while blocks.get(next) is some(found) {
    is_item = found.label is :ingredient
      or (found.block.is_list_item()
        and found.block.shape == blocks[edge].block.shape
        and (found.label is :story
          or (found.label is :note and found.clues.has(:fragment))
          or is_title_of_post(found)))
    if found.label is not :caption and not found.clues.has(:looks_back) {
      if not is_item { break }
      edge = next
    }

    next += direction
  }

  edge
}

// A link such as "Bake Sale Brownies" reads as a step, but steps aren't written in title case.
fn is_title_of_post(found: Labeled) -> Bool {
  text = found.block.text
  found.block.shape is :bullet
    and found.label is :step
    and text.has(' ')
    and is_in_title_case(text)
    and not text.ends_with(".")
}

// A link has a post's whole title, with its "a" and "of". A whole recipe may be in capitals.
fn is_in_title_case(text: Str) -> Bool {
  not words.is_in_capitals(text)
    and words.is_capitalized(text, is_minor: word => word is "a" | "and" | "of" | "with")
}

// Whether a list is the first group of the recipe that seemed to begin at `next`, as it is if it's
// under "Guacamole", and `next` is "Spices".
fn opens_recipe(suspect: Suspect, blocks: [Labeled], next: Labeled) -> Bool {
  heading = blocks[suspect.heading else return false]
  signs = [
    headings.names_food(heading.block.text),
    headings.outranks(heading.block, next.block),
    not headings.names_known_dish(next.block.text),
  ]
  heading_kinds.is_name(heading) and signs.count(sign => sign) >= 2
}
