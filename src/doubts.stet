// Explains the choices that could have gone the other way.
import ./block { Block }
import ./clues { Label }
import ./conviction { Refusal }
import ./ingredient
import ./labeling { Labeled }

pub data Doubt { block: Block, explanation: Text }

// One weak clue is worth this many points.
const close_margin = 2

// A block that was omitted has its doubt already.
pub fn find(blocks: [Labeled]) -> List<Doubt> {
  var doubts = List<Doubt>(), explained_until = 0
  for at, found in blocks {
    if at < explained_until or found.is_omitted() { continue }
    if (doubtful_rival(found) else interrupted_label(at, blocks)) is some(rival) {
      var explanation = explain_label(found, rival)
      alike = count_alike(found, blocks[at + 1..], rival)
      if alike > 0 {
        explanation.add(" The same goes for {alike} more in its list.")
      }

      doubts.push(Doubt { block: found.block, explanation })
      explained_until = at + 1 + alike
    }

    if found.label is not :ingredient { continue }
    parts = ingredient.split(found.block.text)
    if parts.puzzle is some(puzzle) {
      doubts.push(Doubt {
        block: found.block,
        explanation: "Read as {parts}. But {puzzle.explanation}.",
      })
    }
  }

  doubts
}

// A list that's left out gets one doubt. Returns how many more of its items that covers.
fn count_alike(first: Labeled, following: [Labeled], rival: Label) -> Size {
  if first.label is not :story or not first.block.is_list_item() { return 0 }
  following.find_where(next => {
    next.label is not :story
      or next.is_omitted()
      or next.block.shape != first.block.shape
      or doubtful_rival(next) != rival
  }) else following.size
}

// Says why a stretch of a post got no card, if any of it looked like a recipe.
pub fn about_refusal(blocks: [Labeled], refusal: Refusal) -> Doubt? {
  first = try blocks.first_where(found => found.label.is_recipe())
  last = try blocks.last_where(found => found.label.is_recipe())
  stretch = "From here to line {last.block.last_line}"
  Doubt {
    block: first.block,
    explanation: "{stretch} looks like a recipe, but {refusal.explanation}.",
  }
}

// Returns another label that was plausible, if it would have changed the card's recipe.
fn doubtful_rival(found: Labeled) -> Label? {
  // Nothing that reads like part of a recipe is left out in silence.
  claim if found.by_wording.is_recipe() and not found.label.is_recipe() { result is not none }

  if matters(found.label, found.by_wording) { return found.by_wording }

  // Any farewell is nearly a note, just for coming last.
  is_farewell =
    (found.label, found.rival) == (:story, :note) and reasons(found, :note, :story).is_empty()
  if found.margin <= close_margin and matters(found.label, found.rival) and not is_farewell {
    return found.rival
  }

  if found.label is :story and found.block.is_list_item() and found.has_amount() {
    :ingredient
  } else {
    none
  }
}

// If this block is an aside in the middle of the ingredients or the steps, returns their label.
fn interrupted_label(at: Size, blocks: [Labeled]) -> Label? {
  if blocks[at].clues.has(:looks_back) { return none }
  before = (try blocks.get(at - 1)).label
  after = (try blocks.get(at + 1)).label
  if blocks[at].label is :story and before.is_recipe() and after is :ingredient | :step {
    after
  } else {
    none
  }
}

fn matters(label: Label, rival: Label) -> Bool {
  label != rival and (label.is_recipe() or rival.is_recipe())
}

fn explain_label(found: Labeled, rival: Label) -> Text {
  var in_favor = reasons(found, found.label, rival)
  if found.by_wording != found.label or in_favor.is_empty() {
    in_favor.push("fits its neighbors better that way")
  }

  verb = if found.label is :story | :caption { "Left out" } else { "Taken" }
  choice = "{verb} as {found.label.noun}, because it {in_prose(in_favor)}."
  against = reasons(found, rival, found.label)
  if against.is_empty() { return "{choice} It could be {rival.noun}." }
  "{choice} It could be {rival.noun}, since it {in_prose(against)}."
}

// Returns the clues that favor `winner` over `loser`.
fn reasons(found: Labeled, winner: Label, loser: Label) -> List<Text> {
  found.clues
    .filter(clue => clue.points(winner) > clue.points(loser))
    .map(clue => Text(clue.reason()))
}

fn in_prose(phrases: [Text]) -> Text {
  if phrases.size < 2 { return phrases.join("") }
  "{phrases[..phrases.size - 1].join(", ")} and {phrases[phrases.size - 1]}"
}
