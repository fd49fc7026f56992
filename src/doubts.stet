// Explains the choices that could have gone the other way.
import ./clues { Label }
import ./conviction { Refusal }
import ./doubt { Doubt, is_told }
import ./ingredient
import ./labeling { Labeled }
import ./terms

// One weak clue is worth this many points.
const close_margin = 2

// Whether a block's wording says otherwise than its label, or another label lost by one weak clue
// at most, where that decides what's in the recipe. The author's own label is never one.
pub spec fn is_close_call(found: Labeled) -> Bool {
  is_taken = found.label is :ingredient | :step | :note
  goes_against_wording = found.by_wording != found.label
    and (is_taken or found.by_wording is :ingredient | :step | :note)
  is_narrow = found.margin <= 2
    and found.rival != found.label
    and (is_taken or found.rival is :ingredient | :step)
  (goes_against_wording or is_narrow) and not found.is_named()
}

pub spec fn is_puzzling(found: Labeled) -> Bool {
  line = found.block.text
  found.label is :ingredient
    and (ingredient.split(line).puzzle is not none or terms.may_mark_thousands(line))
}

// A block that was omitted has its doubt already.
pub fn find(blocks: [Labeled]) -> List<Doubt> {
  claim every found in blocks {
    if is_close_call(found) and not found.is_omitted() { is_told(found.block, result) }
  }

  claim every found in blocks {
    if is_puzzling(found) and not found.is_omitted() { is_told(found.block, result) }
  }

  var doubts = List<Doubt>(), explained_until = 0
  for at, found in blocks {
    invariant every i in 0..max(at, explained_until) {
      if is_close_call(blocks[i]) and not blocks[i].is_omitted() {
        is_told(blocks[i].block, doubts)
      }
    }

    invariant every i in 0..max(at, explained_until) {
      if is_puzzling(blocks[i]) and not blocks[i].is_omitted() { is_told(blocks[i].block, doubts) }
    }

    if at < explained_until or found.is_omitted() { continue }
    if not found.is_named()
        and (doubtful_rival(found) else interrupted_label(at, blocks)) is some(rival) {
      explained_until = at + 1 + count_alike(found, blocks[at + 1..], rival)
      items = blocks[at..explained_until].filter(item => not item.is_named())
      doubts.push(Doubt.about_list(items, explain_label(found, rival)))
    }

    if found.label is not :ingredient { continue }
    parts = ingredient.split(found.block.text)
    if parts.puzzle is some(puzzle) {
      doubts.push(Doubt.about_block(found.block, "Read as {parts}. But {puzzle.explanation}."))
    }

    if terms.may_mark_thousands(found.block.text) {
      doubts.push(
        Doubt.about_block(found.block, "Read as {parts}. But its point may mark thousands.")
      )
    }
  }

  doubts
}

// A list that's left out gets one doubt. Returns how many more of its items that reaches over.
fn count_alike(first: Labeled, following: [Labeled], rival: Label) -> Size {
  if first.label is not :story or not first.block.is_list_item() { return 0 }
  following.find_where(next => {
    next.label is not :story
      or next.block.shape != first.block.shape
      or (not next.is_named() and (next.is_omitted() or doubtful_rival(next) != rival))
  }) else following.size
}

// Says why a stretch of a post got no card, if any of it looked like a recipe, and explains the
// close calls before and after that part.
pub fn about_refusal(blocks: [Labeled], refusal: Refusal) -> List<Doubt> {
  claim every found in blocks {
    if found.label is :ingredient | :step | :note
        or (is_close_call(found) and not found.is_omitted()) {
      is_told(found.block, result)
    }
  }

  first = blocks.find_where(found => found.label.is_recipe()) else return find(blocks)
  end = 1 + (blocks.find_last_where(found => found.label.is_recipe()) else first)
  doubt = Doubt.about_run(blocks[first..end], "looks like a recipe, but {refusal.explanation}")
  find(blocks[..first]) + [doubt] + find(blocks[end..])
}

// Returns another label that was plausible, if it would have changed the card's recipe.
fn doubtful_rival(found: Labeled) -> Label? {
  // Nothing that reads like part of a recipe is left out in silence.
  claim if found.by_wording.is_recipe() and not found.label.is_recipe() { result is not none }
  claim if is_close_call(found) { result is not none }

  if matters(found.label, found.by_wording) { return found.by_wording }

  // Any farewell is nearly a note, just for coming last.
  is_farewell =
    (found.label, found.rival) == (:story, :note) and reasons(found, :note, :story).is_empty()
  if found.margin <= close_margin and matters(found.label, found.rival) and not is_farewell {
    return found.rival
  }

  if found.label is :story and found.block.is_list_item() and found.has_amount() {
    :ingredient
  } else {
    none
  }
}

// If this block is an aside in the middle of the ingredients or the steps, returns their label.
fn interrupted_label(at: Size, blocks: [Labeled]) -> Label? {
  if blocks[at].clues.has(:looks_back) { return none }
  before = (try blocks[..at].last_where(found => not found.is_taken_off())).label
  after = (try blocks[at + 1..].first_where(found => not found.is_taken_off())).label
  if blocks[at].label is :story and before.is_recipe() and after is :ingredient | :step {
    after
  } else {
    none
  }
}

fn matters(label: Label, rival: Label) -> Bool {
  label != rival and (label.is_recipe() or rival.is_recipe())
}

fn explain_label(found: Labeled, rival: Label) -> Text {
  var in_favor = reasons(found, found.label, rival)
  if found.by_wording != found.label or in_favor.is_empty() {
    in_favor.push("fits its neighbors better that way")
  }

  verb = if found.label is :story | :caption { "Left out" } else { "Taken" }
  choice = "{verb} as {found.label.noun}, because it {in_prose(in_favor)}."
  against = reasons(found, rival, found.label)
  if against.is_empty() { return "{choice} It could be {rival.noun}." }
  "{choice} It could be {rival.noun}, since it {in_prose(against)}."
}

// Returns the clues that favor `winner` over `loser`.
fn reasons(found: Labeled, winner: Label, loser: Label) -> List<Text> {
  found.clues
    .filter(clue => clue.points(winner) > clue.points(loser))
    .map(clue => Text(clue.reason()))
}

fn in_prose(phrases: [Text]) -> Text {
  if phrases.size < 2 { return phrases.join("") }
  "{phrases[..phrases.size - 1].join(", ")} and {phrases[phrases.size - 1]}"
}
