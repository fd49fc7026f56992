// All that was found in one post.
import ./card { Card }
import ./conviction { Refusal }
import ./doubts { Doubt }
import ./labeling { Labeled }
import ./post

// `refusal` says why there are no cards.
pub data Report {
  name: Text,
  blocks: List<Labeled>,
  cards: List<Card>,
  refusal: Refusal?,
  doubts: List<Doubt>,
} where cards.is_empty() == (refusal is not none)

pub fn of(name: Str, source: Str) -> Report {
  blocks = labeling.label_all(post.blocks(name, source))
  found = doubts.find(blocks)
  recipe = card.make(blocks) catch refusal {
    return Report { name, blocks, cards: [], refusal, doubts: found }
  }

  Report { name, blocks, cards: [recipe], refusal: none, doubts: found }
}
