// Takes blocks off the card that read like part of a recipe, but are in the wrong place to be one,
// and gives each a doubt. walk_throughs.stet and link_lists.stet find them.
import ./clues { Clue }
import ./doubt { Doubt, is_told }
import ./doubts { is_close_call }
import ./labeling { Labeled }

pub table Reason | clue: Clue       | explanation: Str {
  walk_through   | :in_walk_through | "the recipe gives its own steps below"
  links          | :after_last_step | "it follows the last step and has no units"
}

pub spec fn may_be_recipe(found: Labeled) -> Bool {
  found.label is :ingredient | :step | :note or is_close_call(found)
}

// A block can only be taken off the card, and never in silence. Either it's omitted under one of
// the doubts in `told`, or it's left as a close call, for `doubts.find` to explain. All of
// this comes before any corrections, and `report` proves that no block is named yet.
pub spec fn is_fair_change(was: Labeled, now: Labeled, told: [Doubt]) -> Bool {
  is_accounted_for = (now.fate is :omitted and is_told(now.block, told))
    or (now.fate == was.fate and (is_close_call(now) or now.is_named() or not may_be_recipe(was)))

  now == was
    or (now.block == was.block
      and now.mark == was.mark
      and now.label is :story | :caption
      and is_accounted_for)
}

pub fn leave_out(edit blocks: [Labeled], reason: Reason) -> Doubt {
  require blocks.size > 0

  claim every at, now in blocks { is_fair_change((old blocks)[at], now, [result]) }

  for edit found in blocks {
    if found.label is :detail { continue }
    if found.label is not :caption { found.label = :story }
    found.fate = :omitted
    found.clues.push(reason.clue)
  }

  reason.doubt(blocks)
}

fn Reason.doubt(self, run: [Labeled]) -> Doubt {
  require run.size > 0

  claim result.covered == run.map(found => found.block)

  Doubt.about_run(run, "is left out, because {@explanation}")
}

// After corrections, returns the doubts about the omitted blocks that the author didn't name.
pub fn unsettled(blocks: [Labeled]) -> List<Doubt> {
  claim every found in blocks {
    if found.is_omitted() and not found.is_named() { is_told(found.block, result) }
  }

  var told = List<Doubt>(), end = 0
  for at, found in blocks {
    invariant every i in 0..max(at, end) {
      if is_unsettled(blocks[i]) { is_told(blocks[i].block, told) }
    }

    if at < end or not is_unsettled(found) { continue }
    reason = reason_for(found)
    rest = blocks[at + 1..]
    run = rest[..(rest.find_where(next => not is_in_run(next, reason)) else rest.size)]
    end = at + 1 + (run.find_last_where(is_unsettled).map(last => last + 1) else 0)
    told.push(reason.doubt(blocks[at..end]))
  }

  told
}

fn is_unsettled(found: Labeled) -> Bool { found.is_omitted() and not found.is_named() }

fn is_in_run(found: Labeled, reason: Reason) -> Bool {
  found.label is :detail or (found.is_omitted() and reason_for(found) == reason)
}

fn reason_for(omitted: Labeled) -> Reason {
  if omitted.clues.has(:in_walk_through) { :walk_through } else { :links }
}

pub fn leave_out_heading(edit found: Labeled) {
  if found.label is :heading | :section { found.label = :story }
}
