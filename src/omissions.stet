// Leaves out what reads like part of a recipe, but is in the wrong place to be one.
// Whatever is left out here gets a doubt.
import ./boundaries
import ./clues { Clue }
import ./conviction
import ./doubt { Doubt, is_told }
import ./doubts { is_close_call }
import ./heading_kinds
import ./headings
import ./labeling { Labeled }
import ./orders
import ./words

table Reason   | clue: Clue       | explanation: Str {
  walk_through | :in_walk_through | "the recipe gives its own steps below"
  links        | :after_last_step | "it follows the last step and has no units"
}

pub spec fn may_be_recipe(found: Labeled) -> Bool {
  found.label is :ingredient | :step | :note or is_close_call(found)
}

// A block can only be taken off the card, and never in silence. Either it's omitted under one of
// the doubts in `told`, or it's left as a close call, for `doubts.find` to explain. All of
// this comes before any corrections, and `report` proves that no block is named yet.
pub spec fn is_fair_change(was: Labeled, now: Labeled, told: [Doubt]) -> Bool {
  is_accounted_for = (now.fate is :omitted and is_told(now.block, told))
    or (now.fate == was.fate and (is_close_call(now) or now.is_named() or not may_be_recipe(was)))

  now == was
    or (now.block == was.block
      and now.mark == was.mark
      and now.label is :story | :caption
      and is_accounted_for)
}

fn leave_out(edit blocks: [Labeled], reason: Reason) -> Doubt {
  require blocks.size > 0

  claim every at, now in blocks { is_fair_change((old blocks)[at], now, [result]) }

  for edit found in blocks {
    if found.label is :detail { continue }
    if found.label is not :caption { found.label = :story }
    found.fate = :omitted
    found.clues.push(reason.clue)
  }

  reason.doubt(blocks)
}

fn Reason.doubt(self, run: [Labeled]) -> Doubt {
  require run.size > 0

  claim result.covered == run.map(found => found.block)

  Doubt.about_run(run, "is left out, because {@explanation}")
}

// After corrections, returns the doubts about the omitted blocks that the author didn't name.
pub fn unsettled(blocks: [Labeled]) -> List<Doubt> {
  claim every found in blocks {
    if found.is_omitted() and not found.is_named() { is_told(found.block, result) }
  }

  var told = List<Doubt>(), end = 0
  for at, found in blocks {
    invariant every i in 0..max(at, end) {
      if is_unsettled(blocks[i]) { is_told(blocks[i].block, told) }
    }

    if at < end or not is_unsettled(found) { continue }
    reason = reason_for(found)
    rest = blocks[at + 1..]
    run = rest[..(rest.find_where(next => not is_in_run(next, reason)) else rest.size)]
    end = at + 1 + (run.find_last_where(is_unsettled).map(last => last + 1) else 0)
    told.push(reason.doubt(blocks[at..end]))
  }

  told
}

fn is_unsettled(found: Labeled) -> Bool { found.is_omitted() and not found.is_named() }

fn is_in_run(found: Labeled, reason: Reason) -> Bool {
  found.label is :detail or (found.is_omitted() and reason_for(found) == reason)
}

fn reason_for(omitted: Labeled) -> Reason {
  if omitted.clues.has(:in_walk_through) { :walk_through } else { :links }
}

// `ends` says where each recipe ends.
pub fn leave_out_walk_throughs(edit blocks: [Labeled], ends: [Size]) -> List<Doubt> {
  claim every at, now in blocks { is_fair_change((old blocks)[at], now, result) }

  var told = List<Doubt>(), start = 0
  for end in ends {
    // A walk-through above its recipe's title is a stretch by itself.
    if not blocks[start..end].any(
      found => found.label is :ingredient or found.opens(:ingredients)
    ) {
      continue
    }

    if leave_out_walk_through(edit blocks[start..end]) is some(doubt) { told.push(doubt) }
    start = end
  }

  told
}

fn leave_out_walk_through(edit recipe: [Labeled]) -> Doubt? {
  claim if result is some(doubt) {
    every at, now in recipe { is_fair_change((old recipe)[at], now, [doubt]) }
  } else {
    recipe == old recipe
  }

  heading = try recipe.find_where(found => found.opens(:ingredients))
  first = try recipe[..heading].find_where(is_step)
  last = try recipe[..heading].find_last_where(is_step)
  if first == last
      or is_earlier_part(recipe[..heading], first, last)
      or not recipe[heading..].any(found => found.opens(:steps))
      or conviction.refusal(recipe[heading..]) is not none {
    return none
  }

  // Or the walk-through's "Brown the carrots" would be taken for the title.
  if last_heading(recipe[..first]) is some(at) and orders.is_unmistakable(recipe[at].block.text) {
    leave_out_heading(edit recipe[at])
  }

  leave_out(edit recipe[first..last + 1], :walk_through)
}

// Among several tips, a step is labeled as one more of them.
fn is_step(found: Labeled) -> Bool {
  found.label is :step
    or (found.label is :note and found.by_wording is :step and not found.clues.has(:under_notes))
}

// The steps from `first` to `last` are a part's own if it has ingredients, or if they're under one
// part's name, and another part comes next.
fn is_earlier_part(above: [Labeled], first: Size, last: Size) -> Bool {
  above[..last].any(found => found.label is :ingredient)
    or above[last..].count(found => found.label is :ingredient) >= 2
    or above[last].clues.has(:introduces_list)
    or (heading_kinds.is_part_at(last_heading(above[..first]), above)
      and heading_kinds.is_part_at(last_heading(above[last..]), above[last..]))
}

fn last_heading(blocks: [Labeled]) -> Size? {
  blocks.find_last_where(found => found.label is :heading)
}

// A list that was taken for ingredients, but may be links to other posts. From its `end` to
// `farewell_end` are lines such as "Enjoy!", which pass for steps only because they follow it.
data Suspect { heading: Size?, start: Size, end: Size, farewell_end: Size }

pub fn leave_out_links(edit blocks: [Labeled]) -> List<Doubt> {
  claim every at, now in blocks { is_fair_change((old blocks)[at], now, result) }

  suspects = find_suspects(blocks)
  if suspects.is_empty() { return [] }

  // Links between two recipes hide where the first one ends, so that's looked for without them.
  var without = copy blocks
  for suspect in suspects {
    for at in (suspect.heading else suspect.start)..suspect.farewell_end {
      without[at].label = :story
    }
  }

  var told = List<Doubt>(), start = 0
  for end in boundaries.recipe_ends(without) {
    invariant every at, now in blocks { is_fair_change((old blocks)[at], now, told) }

    stretch = without[start..end]
    tail = start + (stretch.find_last_where(found => found.label is :step) else stretch.size)
    first = suspects.partition_point(suspect => suspect.start < tail)
    last = suspects.partition_point(suspect => suspect.start < end)
    start = end

    // With no recipe above it, a list belongs to the one below.
    is_last = end == blocks.size
    if first == last or (not is_last and conviction.refusal(stretch) is not none) { continue }

    for suspect in suspects[first..last] {
      if not is_last and opens_recipe(suspect, blocks, blocks[end]) { break }
      told.push(leave_out_suspect(edit blocks, suspect))
    }
  }

  told
}

fn leave_out_suspect(edit blocks: [Labeled], suspect: Suspect) -> Doubt {
  claim every at, now in blocks { is_fair_change((old blocks)[at], now, [result]) }

  if suspect.heading is some(at) { leave_out_heading(edit blocks[at]) }
  for edit found in blocks[suspect.end..suspect.farewell_end] {
    if found.label is :step {
      found = Labeled { ..found, label: :story, rival: :step, margin: 0 }
    }
  }

  leave_out(edit blocks[suspect.start..suspect.end], :links)
}

fn leave_out_heading(edit found: Labeled) {
  if found.label is :heading | :section { found.label = :story }
}

// Finds the lists without units that come after a step, and have none of their own.
fn find_suspects(blocks: [Labeled]) -> List<Suspect> {
  var suspects = List<Suspect>(), follows_step = false, heading: Size? = none, end = 0
  var has_ingredients = false, steps = 0
  for at, found in blocks {
    if found.label is :heading | :section {
      heading = at
      steps = 0
    }

    if found.label is :step and not is_title_of_post(found) {
      follows_step = true
      steps += 1
    }

    reads_as_ingredient =
      found.label is :ingredient or (found.by_wording is :ingredient and is_title_of_post(found))
    if not reads_as_ingredient or at < end { continue }
    if not follows_step {
      heading = none
      has_ingredients = true
      continue
    }

    start = edge_of_list(blocks, at, -1)
    end = edge_of_list(blocks, at, 1) + 1
    farewell_end =
      end + (blocks[end..].find_where(next => not is_chatter(next)) else blocks.size - end)
    is_vouched_for = (heading is some(above)
        and (has_ingredients or steps == 0)
        and vouches(blocks[above], steps, blocks[start..end]))
      or blocks[start - 1].clues.has(:introduces_list)
      or starts_with_steps(blocks[farewell_end..])
    if not is_vouched_for and not blocks[start..end].any(item => item.clues.has(:measured)) {
      suspects.push(Suspect {
        heading: if steps == 0 { heading } else { none },
        start,
        end,
        farewell_end,
      })
    }

    heading = none
    has_ingredients = true
  }

  suspects
}

// Whether a heading shows that `list` is a group of ingredients, with that many steps between them.
fn vouches(heading: Labeled, steps: Int, list: [Labeled]) -> Bool {
  is_for_list = heading_kinds.is_part(heading) or heading.opens(:ingredients)
  if steps == 0 { return is_for_list }

  // A group's step may come before its list. But a heading over the last steps may have links
  // below.
  has_titles = list.all(item => is_in_title_case(item.block.text))
    and list.any(item => words.of(item.block.text).size > 1)
  (is_for_list or (steps == 1 and heading.label is :heading)) and not has_titles
}

fn is_chatter(found: Labeled) -> Bool {
  has_sign_of_step = found.clues.any(clue => clue.points(:step) > 0 and clue is not :under_steps)
  not found.block.is_list_item()
    and (found.label is :story or (found.label is :step and not has_sign_of_step))
}

fn starts_with_steps(blocks: [Labeled]) -> Bool {
  next = blocks.first_where(found => {
    found.label is :step | :ingredient
      or (found.label is :heading and not orders.is_unmistakable(found.block.text))
  })

  next?.label == :step
}

// Returns the first or last item of the list that has an ingredient at `at`. Its other items may
// have been labeled otherwise.
fn edge_of_list(blocks: [Labeled], at: Size, direction: Int) -> Size {
  var edge = at, next = at + direction
  while blocks.get(next) is some(found) {
    is_item = found.label is :ingredient
      or (found.block.is_list_item()
        and found.block.shape == blocks[edge].block.shape
        and (found.label is :story
          or (found.label is :note and found.clues.has(:fragment))
          or is_title_of_post(found)))
    if found.label is not :caption and not found.clues.has(:looks_back) {
      if not is_item { break }
      edge = next
    }

    next += direction
  }

  edge
}

// A link such as "Bake Sale Brownies" reads as a step, but steps aren't written in title case.
fn is_title_of_post(found: Labeled) -> Bool {
  text = found.block.text
  found.block.shape is :bullet
    and found.label is :step
    and text.has(' ')
    and is_in_title_case(text)
    and not text.ends_with(".")
}

// A link has a post's whole title, with its "a" and "of". A whole recipe may be in capitals.
fn is_in_title_case(text: Str) -> Bool {
  not words.is_in_capitals(text)
    and words.is_capitalized(text, is_minor: word => word is "a" | "and" | "of" | "with")
}

// Whether a list is the first group of the recipe that seemed to begin at `next`, as it is if it's
// under "Guacamole", and `next` is "Spices".
fn opens_recipe(suspect: Suspect, blocks: [Labeled], next: Labeled) -> Bool {
  heading = blocks[suspect.heading else return false]
  signs = [
    headings.names_food(heading.block.text),
    headings.outranks(heading.block, next.block),
    not headings.names_known_dish(next.block.text),
  ]
  heading_kinds.is_name(heading) and signs.count(sign => sign) >= 2
}
