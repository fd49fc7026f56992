// Adds the clues that come from the list that a block is in. `facts` has an item for each block.
import ./block { Block }
import ./evidence { Evidence }
import ./headings
import ./numbered_lists
import ./times

// A run of bullets, of numbered items or of short lines. Any other block is a run by itself, and
// isn't a list.
data Run { start: Size, end: Size, is_list: Bool }

pub fn add(edit facts: [Evidence], blocks: [Block]) {
  numbered = numbered_lists.find(blocks)
  runs = find_runs(facts, blocks)
  drop_advice_from_times(edit facts, blocks, numbered)
  mark_travel(edit facts, runs, numbered)
  mark_unmeasured(edit facts, blocks, runs)
}

fn find_runs(facts: [Evidence], blocks: [Block]) -> List<Run> {
  var runs = List<Run>(), start = 0
  for end in 1..=blocks.size {
    is_list = is_item(facts[start], blocks[start])
    goes_on = is_list
      and end < blocks.size
      and blocks[end].shape == blocks[start].shape
      and is_item(facts[end], blocks[end])
    if goes_on { continue }
    runs.push(Run { start, end, is_list })
    start = end
  }

  runs
}

fn is_item(known: Evidence, block: Block) -> Bool {
  not known.is_heading()
    and (block.is_list_item() or known.clues.has(:fragment) or known.has_amount())
}

// "Freezer: 20 minutes" isn't advice in a numbered list of steps.
fn drop_advice_from_times(edit facts: [Evidence], blocks: [Block], numbered: [List<Size>]) {
  for list in numbered {
    is_method = list.any(at => surely_cooks(facts[at]) and not facts[at].clues.has(:under_notes))
    if not is_method { continue }
    for at in list {
      if times.is_time_line(blocks[at].text) { facts[at].clues.retain(clue => clue is not :advice) }
    }
  }
}

// A list is about travel if a third of its items are.
fn mark_travel(edit facts: [Evidence], runs: [Run], numbered: [List<Size>]) {
  // An item between two steps is one whatever its words, so they say nothing of its list.
  var is_trip = facts.map(known => known.clues.has(:travel))
  for list in numbered {
    for at in numbered_lists.between_steps(list, item => surely_cooks(facts[item])) {
      is_trip[at] = false
    }
  }

  for run in runs {
    size = run.end - run.start
    if size > 1 and 3 * is_trip[run.start..run.end].count(trip => trip) >= size {
      for edit item in facts[run.start..run.end] { item.clues.push(:among_travel) }
    }
  }
}

fn surely_cooks(known: Evidence) -> Bool {
  known.clues.has(:cooking_order) and not known.clues.has(:figurative)
}

// A list with no amounts is seldom one of ingredients, unless its heading says so. A part's heading
// speaks for its list even with steps and remarks between them.
fn mark_unmeasured(edit facts: [Evidence], blocks: [Block], runs: [Run]) {
  var is_under_part = false
  for run in runs {
    edit items = facts[run.start..run.end]
    if run.is_list and not is_for_part(run, blocks, is_under_part) and not is_measured(items) {
      for edit item in items {
        if item.clues.has(:fragment) { item.clues.push(:among_unmeasured) }
      }
    }

    is_under_part = (items[0].is_heading() and headings.names_part(blocks[run.start].text))
      or (is_under_part and items.all(known => known.clues.has(:sentence)))
  }
}

fn is_for_part(list: Run, blocks: [Block], is_under_part: Bool) -> Bool {
  (list.start > 0 and headings.names_part(blocks[list.start - 1].text))
    or (is_under_part and (list.end - list.start > 1 or blocks[list.start].shape is :bullet))
}

fn is_measured(items: [Evidence]) -> Bool {
  items.any(item => item.has_amount() or item.clues.has(:under_ingredients))
}
