// No list of verbs is complete, so the story directly after a card's last step may be one more.
import ./card { Card }
import ./headings
import ./labeling { Labeled }
import ./words

// Whether the block at `at` is a card's last step, or one of the paragraphs of story directly after
// it. Those stop at a colon, at the author's own voice, and at a sidebar, a footer or the comments.
pub spec fn ends_method(blocks: [Labeled], cards: [Card], at: Int) -> Bool {
  if at < 0 or at >= blocks.size { return false }
  found = blocks[at]
  if found.label is :step {
    return any recipe in cards { recipe.last_step() == found.block }
  }

  at > 0
    and ends_method(blocks, cards, at - 1)
    and found.label is :story
    and found.block.shape is :paragraph | :bold | :italic
    and not found.clues.has(:heading_like)
    and not found.block.text.ends_with(":")
    and not is_personal(found.block.text)
    and found.block.aside_depth <= blocks[at - 1].block.aside_depth
    and not opens_comments(found)
}

// Whether a text has the word I, my, we, our or thanks, as "We're off" does and "i.e." doesn't.
fn is_personal(text: Str) -> Bool {
  words.of(text.replace("i.e.", ""))
    .any(word => word.cut('\'').0 is "i" | "my" | "we" | "our" | "thanks")
}

fn opens_comments(found: Labeled) -> Bool {
  text = found.block.text
  found.clues.has(:under_comments)
    or (headings.opens_comments(text) and headings.surely_opens_comments(text))
}
