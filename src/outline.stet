// Works out which blocks are a recipe's title, its details and the headings of its groups. It deals
// only in positions, so that nothing here can put words on a card.
import ./labeling { Labeled }
import ./list_headings
import ./step_headings
import ./titles

// `group_headings` goes from the first line of each group to its heading.
pub data Outline { title: Size?, details: List<Size>, group_headings: Map<Size, Size> }

pub fn of(blocks: [Labeled]) -> Outline {
  first = blocks.find_where(found => found.label.is_recipe()) else panic("a recipe has lines")
  last = blocks.find_last_where(found => found.label.is_recipe()) else panic("a recipe has lines")
  var group_headings = list_headings.find(blocks)
  step_headings.add(edit group_headings, blocks)
  title = titles.pick(first, blocks, edit group_headings)

  // These come last, since a list whose heading became the title may have one.
  list_headings.add_lead_ins(edit group_headings, blocks)
  Outline { title, details: details_near(first, last, blocks), group_headings }
}

// A yield or a time that's more blocks than this from the recipe is about something else.
const detail_reach = 8

// `first` and `last` are the recipe's first and last lines.
fn details_near(first: Size, last: Size, blocks: [Labeled]) -> List<Size> {
  // A yield at the top of the post is no further off for the walk-through that follows it.
  top = blocks[..first].find_where(found => found.is_omitted()) else first
  var details = List<Size>()
  for at, found in blocks {
    if found.label is :detail and top - detail_reach <= at <= last + detail_reach {
      details.push(at)
    }
  }

  details
}
