// All that was found in one post.
import ./card { Card }
import ./conviction { Refusal }
import ./doubts { Doubt }
import ./headings
import ./labeling { Labeled }
import ./lexicon
import ./post
import ./words

// `refusal` says why there are no cards.
pub data Report {
  name: Text,
  blocks: List<Labeled>,
  cards: List<Card>,
  refusal: Refusal?,
  doubts: List<Doubt>,
} where cards.is_empty() == (refusal is not none)

pub fn of(name: Str, source: Str) -> Report {
  blocks = labeling.label_all(post.blocks(name, source))
  var cards = List<Card>(), found = List<Doubt>(), last_refusal: Refusal? = none, start = 0

  // A stretch that gets no card may still hold the title of the next.
  var since_last_card = List<Labeled>()
  for end in recipe_ends(blocks) {
    stretch = blocks[start..end]
    start = end
    if conviction.refusal(stretch) is some(refusal) {
      last_refusal = refusal
      since_last_card.append(as_intro(stretch))
      if doubts.about_refusal(stretch, refusal) is some(doubt) { found.push(doubt) }
    } else {
      since_last_card.extend(stretch)
      cards.push(card.make(since_last_card) catch _ {
        panic("an intro can't make a recipe less convincing")
      })

      since_last_card.clear()
      found.append(doubts.find(stretch))
    }
  }

  Report {
    name,
    blocks,
    refusal: if cards.is_empty() { last_refusal } else { none },
    cards,
    doubts: found,
  }
}

fn as_intro(stretch: [Labeled]) -> List<Labeled> {
  stretch.map(found => Labeled {
    ..found,
    label: if found.label.is_recipe() { :story } else { found.label },
  })
}

// Cuts a post into a stretch for each recipe, and returns where each one ends.
fn recipe_ends(blocks: [Labeled]) -> List<Size> {
  var ends = List<Size>(), gap_start = 0, follows_steps = false, has_ingredients = false
  for at, found in blocks {
    if not found.label.is_recipe() { continue }
    if found.label is :ingredient
        and follows_steps
        and next_recipe_in(blocks[gap_start..at], has_ingredients) is some(offset) {
      ends.push(gap_start + offset)
    }

    if found.label is :ingredient { has_ingredients = true }
    if found.label is not :note { follows_steps = found.label is :step }
    gap_start = at + 1
  }

  ends + [blocks.size]
}

// `gap` lies between a step and more ingredients. Those are for another recipe if they have a title
// or their own "Ingredients" heading, unless they're for a part of this one, such as its frosting.
// If the step came before any ingredients, as "Preheat the oven" may, only a title will do.
fn next_recipe_in(gap: [Labeled], has_ingredients: Bool) -> Size? {
  var is_titled = false, is_part = false
  for found in gap {
    if found.label is not :heading { continue }
    if headings.names_part(found.block.text) {
      is_part = true
    } else if lexicon.dishes.occurs_in(words.of(found.block.text)) {
      is_titled = true
    }
  }

  is_announced =
    has_ingredients and gap.any(found => headings.section_named(found.block.text) == :ingredients)
  if not is_titled and (is_part or not is_announced) { return none }
  gap.find_where(found => found.label is :heading | :section)
}
