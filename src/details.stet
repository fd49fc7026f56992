// Decides which time lines are details, besides those that `times.is_usual_detail` knows. "Milk:
// 110°F" and "Fridge: 3 days" read as "Rise: 2 hours" does, so this goes by each one's first label.
import ./headings
import ./labeling { Labeled }
import ./lexicon
import ./times
import ./words

// Returns their positions.
pub fn find(blocks: [Labeled]) -> List<Size> {
  var found = List<Size>(), has_ingredients = false
  for at, line in blocks {
    if times.name_in(line.block.text) is some(name)
        and line.is_in_body()
        and not line.clues.has(:marked_note)
        and not keeps_label(at, name, blocks, has_ingredients) {
      found.push(at)
    } else if line.label is :ingredient {
      has_ingredients = true
    }
  }

  found
}

// `name` is the words before the colon.
fn keeps_label(at: Size, name: Str, blocks: [Labeled], has_ingredients: Bool) -> Bool {
  line = blocks[at]
  (above, below) = (blocks.get(at - 1)?.label, blocks.get(at + 1)?.label)
  says_time = words.of(name).any(word => word is "oven" | "time" | "times")
  is_food = headings.names_food(name) and not says_time
  is_stage = says_time or (names_stage(name) and not is_food)
  match line.label {
    :story | :caption => false
    :section | :detail => true
    :note => line.clues.has(:advice) or line.clues.has(:under_notes) or not is_stage
    :ingredient => is_food or (not is_stage and (above == :ingredient or line.block.is_list_item()))
    :step => {
      is_sentence = line.block.text.ends_with(".")
        or line.clues.any(clue => clue is :cooking_order | :everyday_order)
      line.block.shape is :numbered
        or (is_sentence and has_ingredients and above != :detail and not says_time)
    }
    :heading => match line.block.shape {
      :heading(1) => true
      :heading(_) => not is_stage or (below == :step and not says_time)
      else => is_food or (below == :ingredient and not is_stage)
    }
  }
}

// Whether a name is for something that's done, as "Second rise" and "Proofing" are.
fn names_stage(name: Str) -> Bool {
  not headings.names_part(name)
    and words.of(name).any(word => lexicon.is_verb(word) or word.ends_with("ing"))
}
