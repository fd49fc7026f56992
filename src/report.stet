// All that was found in one post.
import ./boundaries
import ./card { Card }
import ./conviction { Refusal }
import ./doubt { Doubt }
import ./doubts
import ./labeling { Labeled }
import ./omissions
import ./post

// `refusal` says why there are no cards.
pub data Report {
  name: Text,
  blocks: List<Labeled>,
  cards: List<Card>,
  refusal: Refusal?,
  doubts: List<Doubt>,
} where cards.is_empty() == (refusal is not none)

pub fn of(name: Str, source: Str) -> Report {
  var blocks = labeling.label_all(post.blocks(name, source))
  var found = omissions.leave_out_links(edit blocks)
  ends = boundaries.recipe_ends(blocks)
  found.append(omissions.leave_out_walk_throughs(edit blocks, ends))
  var cards = List<Card>(), last_refusal: Refusal? = none, start = 0

  // A stretch that gets no card may still hold the title of the next.
  var since_last_card = List<Labeled>()
  for end in ends {
    stretch = blocks[start..end]
    start = end
    if conviction.refusal(stretch) is some(refusal) {
      last_refusal = refusal
      since_last_card.append(as_intro(stretch))
      found.append(doubts.about_refusal(stretch, refusal))
    } else {
      since_last_card.extend(stretch)
      cards.push(card.make(since_last_card) catch _ {
        panic("an intro can't make a recipe less convincing")
      })

      since_last_card.clear()
      found.append(doubts.find(stretch))
    }
  }

  found.sort_by(doubt => doubt.block.first_line)
  Report {
    name,
    blocks,
    refusal: if cards.is_empty() { last_refusal } else { none },
    cards,
    doubts: found,
  }
}

fn as_intro(stretch: [Labeled]) -> List<Labeled> {
  stretch.map(found => Labeled {
    ..found,
    label: if found.label.is_recipe() { :story } else { found.label },
  })
}
