// No list of verbs is complete, so the story directly after a card's last step may be one more.
import ./card { Card }
import ./comments
import ./doubt { Doubt, is_told }
import ./labeling { Labeled }
import ./words

// Whether the block at `at` is a card's last step, or one of the paragraphs of story directly after
// it. Those stop at a colon, at the author's own voice, and at a sidebar, a footer or the comments.
// They don't stop at a step that a correction made story.
pub spec fn ends_method(blocks: [Labeled], cards: [Card], at: Int) -> Bool {
  if at < 0 or at >= blocks.size { return false }
  found = blocks[at]
  if found.label is :step {
    return any recipe in cards { recipe.last_step() == found.block }
  }

  if at == 0 or not ends_method(blocks, cards, at - 1) or found.label is not :story { return false }
  if found.mark?.printed_as == :step { return true }
  found.block.shape is :paragraph | :bold | :italic
    and not found.clues.has(:heading_like)
    and not found.block.text.ends_with(":")
    and not is_personal(found.block.text)
    and found.block.aside_depth <= blocks[at - 1].block.aside_depth
    and not comments.have_begun(found.block, found.clues)
}

// Returns the doubts that are needed besides those in `told`. A block that wasn't kept has its own.
pub fn doubts(blocks: [Labeled], cards: [Card], told: [Doubt]) -> List<Doubt> {
  claim every at, found in blocks {
    if ends_method(blocks, cards, at) and found.label is :story and found.fate is :kept {
      is_told(found.block, told)
        or is_told(found.block, result)
        or found.clues.has(:looks_back)
        or found.is_named()
    }
  }

  last_steps = Set.of(cards.filter_map(recipe => recipe.last_step()))
  seen = Set.of(told.map(doubt => doubt.block))
  var more = List<Doubt>(), is_at_end = false
  for at, found in blocks {
    invariant if ends_method(blocks, cards, at - 1) { is_at_end }
    invariant every i in 0..at {
      if ends_method(blocks, cards, i) and blocks[i].label is :story and blocks[i].fate is :kept {
        is_told(blocks[i].block, told)
          or is_told(blocks[i].block, more)
          or blocks[i].clues.has(:looks_back)
          or blocks[i].is_named()
      }
    }

    if found.label is :step {
      is_at_end = last_steps.has(found.block)
      continue
    }

    is_at_end = is_at_end and goes_on(blocks[at - 1], found)
    if is_at_end
        and found.fate is :kept
        and not found.is_named()
        and not found.clues.has(:looks_back)
        and not seen.has(found.block) {
      more.push(Doubt.about_block(found.block, explanation))
    }
  }

  more
}

const explanation = "Left out as story. But it follows the last step, and could be one."

fn goes_on(above: Labeled, found: Labeled) -> Bool {
  if found.label is :story and found.mark?.printed_as == :step { return true }
  line = found.block
  is_paragraph = line.shape is :paragraph | :bold | :italic and not found.clues.has(:heading_like)
  is_elsewhere =
    line.aside_depth > above.block.aside_depth or comments.have_begun(found.block, found.clues)
  found.label is :story
    and is_paragraph
    and not (is_elsewhere or line.text.ends_with(":") or is_personal(line.text))
}

// Whether a text has the word I, my, we, our or thanks, as "We're off" does and "i.e." doesn't.
fn is_personal(text: Str) -> Bool {
  words.of(text.replace("i.e.", ""))
    .any(word => word.cut('\'').0 is "i" | "my" | "we" | "our" | "thanks")
}
