// Finds the group names that nothing but their place among the ingredients gives away.
import ./headings
import ./ingredient
import ./labeling { Labeled }
import ./orders
import ./words

const max_name_words = 4

pub fn mark(edit blocks: [Labeled]) {
  claim every at, found in blocks {
    found.block == (old blocks)[at].block
      and found.fate == (old blocks)[at].fate
      and found.mark == (old blocks)[at].mark
  }

  // A list's first line may be "Cooking spray", so it waits for a later name to vouch for it.
  var first_line: Size? = none, is_in_list = false, list_start = 0
  for at in 0..blocks.size {
    if at < list_start { continue }
    if amounts_below(at, blocks) is some(start) and reads_as_name(blocks[at]) {
      list_start = start
      if not is_in_list {
        // A spray is no food, so at the top of a list with no heading it would pass for story.
        if blocks[at].label is :story and words.of(blocks[at].block.text).has("spray") {
          blocks[at].label = :ingredient
        }

        first_line = at
        continue
      }

      make_heading(edit blocks[at])
      if first_line.take() is some(first) { make_heading(edit blocks[first]) }
    } else if blocks[at].label is :ingredient {
      is_in_list = true
    } else if blocks[at].label is :step | :section | :heading {
      is_in_list = false
      first_line = none
    }
  }
}

// Returns where the list begins, if the block at `at` has a blank line above it and an amount
// below. Steps and remarks may come between them, if they're directly below it.
fn amounts_below(at: Size, blocks: [Labeled]) -> Size? {
  if not blocks[at].block.follows_blank { return none }
  below = blocks[at + 1..]
  offset = try below.find_where(
    found => found.block.follows_blank or found.label is not :step | :story | :note
  )
  item = below[offset]
  is_placed = if offset == 0 {
    not item.block.follows_blank
  } else {
    blocks[at].clues.has(:fragment)
  }

  if is_placed and item.label is :ingredient and item.has_amount() { at + 1 + offset } else { none }
}

fn reads_as_name(found: Labeled) -> Bool {
  text = found.block.text
  if found.block.shape is not :paragraph | :italic
      or headings.looks_like_heading(found.block)
      or found.label is :section | :detail
      or found.clues.any(clue => clue is :looks_back | :marked_note | :caption_like)
      or text.words().count() > max_name_words
      or text.has(',') {
    return false
  }

  // "An onion" and "1/0 cup milk" say how much, though no amount is read from them.
  says_how_much = found.has_amount()
    or words.of(text) is ["a" | "an", ..]
    or ingredient.split(text).puzzle is not none

  // "Stir in:" and "Mix well" stay steps, and "Here we go!" stays story.
  is_sentence = found.label is not :ingredient
    and (text.bytes is [.., '.' | '!' | '?' | ':'] or orders.is_unmistakable(text))
  not says_how_much and not is_sentence
}

fn make_heading(edit found: Labeled) {
  found.settle(:heading)
  found.clues.push(:heads_group)
}
