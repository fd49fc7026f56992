// Finds the group names that nothing but their place among the ingredients gives away.
import ./headings
import ./ingredient
import ./labeling { Labeled }
import ./words

const max_name_words = 4

pub fn mark(edit blocks: [Labeled]) {
  claim every at, found in blocks {
    found.block == (old blocks)[at].block
      and found.fate == (old blocks)[at].fate
      and found.mark == (old blocks)[at].mark
  }

  // A list's first line may be "Cooking spray", so it waits for a later name to vouch for it.
  var first_line: Size? = none, is_in_list = false
  for at in 0..blocks.size {
    if heads_amounts(at, blocks) and reads_as_name(blocks[at]) {
      if not is_in_list {
        // A spray is no food, so at the top of a list with no heading it would pass for story.
        if blocks[at].label is :story and words.of(blocks[at].block.text).has("spray") {
          blocks[at].label = :ingredient
        }

        first_line = at
        continue
      }

      make_heading(edit blocks[at])
      if first_line.take() is some(first) { make_heading(edit blocks[first]) }
    } else if blocks[at].label is :ingredient {
      is_in_list = true
    } else if blocks[at].label is :step | :section | :heading {
      is_in_list = false
      first_line = none
    }
  }
}

fn heads_amounts(at: Size, blocks: [Labeled]) -> Bool {
  below = blocks.get(at + 1) else return false
  blocks[at].block.follows_blank
    and not below.block.follows_blank
    and below.label is :ingredient
    and below.has_amount()
}

fn reads_as_name(found: Labeled) -> Bool {
  text = found.block.text
  if found.block.shape is not :paragraph | :italic
      or headings.looks_like_heading(found.block)
      or found.label is :section | :detail
      or found.clues.any(clue => clue is :looks_back | :marked_note | :caption_like)
      or text.words().count() > max_name_words
      or text.has(',') {
    return false
  }

  // "An onion" and "1/0 cup milk" say how much, though no amount is read from them.
  says_how_much = found.has_amount()
    or words.of(text) is ["a" | "an", ..]
    or ingredient.split(text).puzzle is not none

  // "Stir in:" and "Mix well" stay steps, and "Here we go!" stays story.
  is_sentence = found.label is not :ingredient
    and (text.bytes is [.., '.' | '!' | '?' | ':'] or headings.is_order(text))
  not says_how_much and not is_sentence
}

fn make_heading(edit found: Labeled) {
  found.settle(:heading)
  found.clues.push(:heads_group)
}
