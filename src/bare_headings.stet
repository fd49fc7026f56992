// Some authors style their steps as headings. One with nothing under it heads nothing, so it's read
// as the plain step that it is. Where that takes more than its wording to tell, `method` decides.
import ./block { Block }
import ./clues
import ./evidence { Evidence }
import ./headings
import ./orders
import ./times

pub fn demote(edit blocks: [Block]) {
  for at in 0..blocks.size {
    line = blocks[at]
    is_styled = headings.looks_like_heading(line)
    if is_styled and heads_aside_and_list(blocks[at..]) { continue }
    is_bare = is_styled and has_nothing_under(line, blocks[at + 1..])
    is_numbered_order = is_bare and block.has_marker(line.text) and orders.is_possible(line.text)
    is_plain_order = line.shape is :heading(2..=6) | :bold
      and (orders.is_unmistakable(line.text) or orders.says_how_to_cook(line.text))
      and not (blocks.get(at + 1) is some(next) and heads(line, next))
    blocks[at].is_bare = is_bare
    if is_numbered_order or is_plain_order {
      blocks[at].shape = :paragraph
      blocks[at].tidy()
    }
  }
}

// Whether "Make the syrup" has its list below a step or a remark, which may be in bold too.
fn heads_aside_and_list(lines: [Block]) -> Bool {
  [heading, aside, item, ..] = lines else return false
  orders.says_what_to_make(heading.text)
    and not orders.says_what_to_make(aside.text)
    and clues.in_wording(aside).has(:sentence)
    and Evidence(item).is_measured_food()
}

fn has_nothing_under(heading: Block, below: [Block]) -> Bool {
  if heading.is_set_apart() { return false }
  next = below.first_where(line => line.shape is not :caption | :furniture and not is_yield(line))
    else return true
  section = headings.section_named(next.text)
  if section is some(:ingredients | :steps) { return headings.outranks(next, heading) }

  // Bold and capitals are two ways to stress a step, so neither is over the other.
  (section is not none or headings.looks_like_heading(next))
    and not (heading.shape is :heading(_) and headings.outranks(heading, next))
}

// A time may be a step, but "Serves 4" is about the whole recipe.
fn is_yield(line: Block) -> Bool {
  times.is_usual_detail(line.text)
    and not times.is_time_line(line.text)
    and not headings.looks_like_heading(line)
}

// "Slice and Bake Cookies" is a title if its ingredients or one of its parts come next.
fn heads(heading: Block, next: Block) -> Bool {
  not headings.looks_like_heading(next)
    or headings.outranks(heading, next)
    or headings.names_part(next.text)
    or times.is_usual_detail(next.text)
    or times.is_time_line(next.text)
    or headings.section_named(next.text) is some(:ingredients | :steps)
}
