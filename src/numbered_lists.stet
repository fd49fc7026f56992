// Follows a numbered list by its numbers, past the photos, remarks and bullets between its items.
import ./block { Block }
import ./headings

// Returns the positions of each list's items.
pub fn find(blocks: [Block]) -> List<List<Size>> {
  var lists = List<List<Size>>(), last: Size? = none
  for at, item in blocks {
    if item.shape is not :numbered { continue }
    if not (last is some(above) and continues(item, blocks[above], blocks[above + 1..at])) {
      lists.push([])
    }

    lists[lists.size - 1].push(at)
    last = at
  }

  lists
}

// Markdown lets every item be "1.", and an item in HTML may have several paragraphs.
fn continues(item: Block, above: Block, between: [Block]) -> Bool {
  item.number > above.number
    or (item.number == above.number and not between.any(headings.looks_like_heading))
}

// Returns the items of `list` that have a step somewhere above them in it, and another below.
pub fn between_steps(list: [Size], is_step: fn(Size) -> Bool) -> List<Size> {
  first = list.find_where(is_step) else return []
  last = list.find_last_where(is_step) else return []
  if first < last { list[first + 1..last] } else { [] }
}
