// All that was found in one post.
import ./after_steps { ends_method }
import ./block { Block }
import ./boundaries
import ./card { Card }
import ./clues { Label }
import ./conviction { Refusal }
import ./corrections { Correction, Faults }
import ./doubt { Doubt, is_told }
import ./doubts { is_close_call, is_puzzling }
import ./labeling { Labeled }
import ./link_lists
import ./naming
import ./omissions { is_fair_change, may_be_recipe }
import ./post
import ./relabeling
import ./unprinted { may_be_missed }
import ./walk_throughs

// `refusal` says why there are no cards.
pub type Report {
  pub readonly name: Text,
  pub readonly blocks: List<Labeled>,
  pub readonly cards: List<Card>,
  pub readonly refusal: Refusal?,
  pub readonly doubts: List<Doubt>,
} where cards.is_empty() == (refusal is not none)
  // The cards have each ingredient, step and note that was kept, once and in order, and no others.
  claim lines_on(@cards) == kept_lines(@blocks)

  claim every recipe in @cards { card.is_made_of(recipe, @blocks.map(found => found.block)) }

  claim every found in @blocks {
    if needs_doubt(found) { is_told(found.block, @doubts) }
  }

  // Nor is a recipe's line lost for passing as a heading, a caption, a yield or a time.
  claim every at, found in @blocks {
    if may_be_missed(@blocks, at) and found.fate is :kept {
      is_told(found.block, @doubts) or any recipe in @cards { card.shows(recipe, found.block) }
    }
  }

  // Nor is a last step lost for passing as story, whatever its verb.
  claim every at, found in @blocks {
    if ends_method(@blocks, @cards, at) and found.label is :story {
      is_told(found.block, @doubts) or found.clues.has(:looks_back) or found.is_named()
    }
  }

pub spec fn lines_on(cards: [Card]) -> [(Label, Block)] {
  cards.flat_map(recipe => recipe.entries.map(entry => (entry.label, entry.block)))
}

pub spec fn kept_lines(blocks: [Labeled]) -> [(Label, Block)] {
  blocks
    .filter(found => found.label is :ingredient | :step | :note and found.fate is :kept)
    .map(found => (found.label, found.block))
}

pub spec fn needs_doubt(found: Labeled) -> Bool {
  found.fate is :refused
    or (found.fate is :omitted and not found.is_named())
    or is_close_call(found)
    or is_puzzling(found)
}

pub fn of(name: Str, source: Str) -> Report {
  claim result.blocks.map(found => found.block) == post.blocks(name, source)
  claim every found in result.blocks { not found.is_named() }

  of_guide(name, Guide(labeling.label_all(post.blocks(name, source))))
}

// Fails unless each correction can be obeyed.
pub fn corrected(name: Str, source: Str, listed: [Correction]) -> Report {
  // Each block has the label that it's given last, or else the one that it has with no corrections.
  claim if succeeds {
    named = naming.find(listed, post.blocks(name, source))
    uncorrected = of(name, source).blocks
    named.faults.is_empty()
      and result.blocks.size == uncorrected.size
      and every at, now in result.blocks {
        relabeling.is_obeyed(uncorrected[at], now, named.spans, at)
      }
  }

  claim if succeeds {
    every found in result.blocks { relabeling.is_granted(found, result.cards) }
  }

  plain = post.blocks(name, source)
  named = naming.find(listed, plain)
  guide = Guide(labeling.label_all(plain))
  blocks = relabeling.apply(of_guide(name, guide).blocks, named.spans)
  ends = boundaries.corrected_ends(relabeling.apply(guide.blocks, named.spans), blocks)

  found = assemble(name, blocks, ends, omissions.unsettled(blocks))
  faults = named.faults + relabeling.unshown(found.blocks, found.cards)
  if not faults.is_empty() {
    fail Faults { faults: faults.sorted_by(fault => fault.line.number) }
  }

  found
}

// The blocks that show where each recipe ends, with or without corrections. Links are left out, but
// a walk-through isn't yet, since its steps help to show where its recipe begins. `told` has the
// doubts about the links, and `labeled` has the blocks as they were before.
type Guide { blocks: List<Labeled>, told: List<Doubt>, labeled: ProofOnly<List<Labeled>> }
  claim @blocks.size == @labeled.size
  claim every at, now in @blocks { is_fair_change(@labeled[at], now, @told) }

fn Guide.new(take labeled: List<Labeled>) -> Guide {
  claim result.labeled == old labeled

  spec before = labeled

  var blocks = labeled
  told = link_lists.leave_out(edit blocks)
  Guide { blocks, told, labeled: proof_only(before) }
}

fn of_guide(name: Str, take guide: Guide) -> Report {
  proved require every found in guide.labeled { found.fate is :kept and not found.is_named() }

  // Each block is still there, and none has been made an ingredient, a step or a note.
  claim result.blocks.size == guide.labeled.size
  claim every at, was in guide.labeled {
    result.blocks[at].block == was.block
      and (result.blocks[at].label == was.label or result.blocks[at].label is :story | :caption)
  }

  claim every found in result.blocks {
    not found.is_named() and (found.fate is not :omitted or found.label is :story | :caption)
  }

  // Whatever may be part of a recipe is on a card, or else the author is told.
  claim every was in guide.labeled {
    if may_be_recipe(was) {
      lines_on(result.cards).has((was.label, was.block)) or is_told(was.block, result.doubts)
    }
  }

  var blocks = guide.blocks, told = guide.told
  ends = boundaries.recipe_ends(blocks)
  told.append(walk_throughs.leave_out(edit blocks, ends))

  assemble(name, blocks, ends, told)
}

// `ends` says where each recipe ends, and `told` has the doubts about the omitted blocks.
fn assemble(name: Str, take blocks: List<Labeled>, ends: [Size], take told: List<Doubt>) -> Report {
  proved require ends.size > 0 and ends[ends.size - 1] == blocks.size
  proved require every found in blocks {
    found.fate is :kept
      or (found.fate is :omitted
        and found.label is :story | :caption
        and (found.is_named() or is_told(found.block, told)))
  }

  claim result.blocks.size == (old blocks).size
  claim every at, was in old blocks {
    result.blocks[at] == was or result.blocks[at] == Labeled { ..was, fate: :refused }
  }

  claim every was in old blocks {
    if is_told(was.block, old told) { is_told(was.block, result.doubts) }
  }

  spec sifted = blocks

  var draft = Draft { doubts: told }, start = 0
  for index, end in ends {
    invariant start == if index == 0 { 0 } else { ends[index - 1] }
    invariant every at in 0..start { is_judged(sifted[at], blocks[at], draft.doubts) }
    invariant lines_on(draft.cards) == kept_lines(blocks[..start])
    invariant draft.is_made_of(sifted.map(found => found.block))

    spec done = blocks[..start]
    draft.add(edit blocks[start..end], proof_only(sifted.map(found => found.block)))
    prove blocks[..end] == done + blocks[start..end]
    start = end
  }

  draft.doubts.append(unprinted.doubts(blocks, draft.cards, draft.doubts))
  draft.doubts.append(after_steps.doubts(blocks, draft.cards, draft.doubts))
  draft.doubts.sort_by(doubt => doubt.block.first_line)
  Report {
    name,
    blocks,
    refusal: if draft.cards.is_empty() { draft.last_refusal } else { none },
    cards: draft.cards,
    doubts: draft.doubts,
  }
}

// A stretch that gets no card may still hold the title of the next, so it's kept in `intro`.
type Draft {
  cards: List<Card> = [],
  doubts: List<Doubt>,
  intro: List<Labeled> = [],
  last_refusal: Refusal? = none,
}
  claim every found in @intro { found.label is not :ingredient | :step | :note }

spec fn Draft.is_made_of(self, whole: [Block]) -> Bool {
  (every recipe in @cards { card.is_made_of(recipe, whole) })
    and every found in @intro { whole.has(found.block) }
}

// Whether `now` is `was`, but for being refused, and has any doubt that it needs.
spec fn is_judged(was: Labeled, now: Labeled, told: [Doubt]) -> Bool {
  (now == was or now == Labeled { ..was, fate: :refused })
    and (now.fate is :omitted or not needs_doubt(now) or is_told(now.block, told))
}

// `whole` is all of the post's blocks.
fn Draft.add(edit self, edit stretch: [Labeled], whole: ProofOnly<List<Block>>) {
  proved require every found in stretch {
    found.fate is :kept or (found.fate is :omitted and found.label is :story | :caption)
  }

  // A stretch gets a card if it's convincing, and only then.
  claim @cards.size
    == (old @cards).size + if conviction.refusal(old stretch) is none { 1 } else { 0 }

  claim lines_on(@cards) == lines_on(old @cards) + kept_lines(stretch)
  claim (old @doubts).is_prefix_of(@doubts)
  claim every at, now in stretch { is_judged((old stretch)[at], now, @doubts) }
  claim if (old self).is_made_of(whole)
      and (every found in old stretch { whole.has(found.block) }) {
    @is_made_of(whole)
  }

  // Nothing above a named title goes on its card, and it's no other card's title.
  is_titled = stretch is [first, ..] and first.is_named_as(:title)
  if is_titled { @intro.clear() }

  if conviction.refusal(stretch) is some(refusal) {
    @last_refusal = refusal
    if not is_titled { @intro.append(as_intro(stretch)) }
    @doubts.append(doubts.about_refusal(stretch, refusal))
    for edit found in stretch {
      if found.label.is_recipe() { found.fate = :refused }
    }
  } else {
    var lines = replace(edit @intro, [])
    lines.extend(stretch)
    @cards.push(card.make(lines) catch _ { panic("an intro can't make a recipe less convincing") })
    @doubts.append(doubts.find(stretch))
  }
}

fn as_intro(stretch: [Labeled]) -> List<Labeled> {
  stretch.map(found => Labeled {
    ..found,
    label: if found.label.is_recipe() { :story } else { found.label },
  })
}
