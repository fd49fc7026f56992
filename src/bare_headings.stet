// Some authors style their steps as headings. One with nothing under it heads nothing, so it's read
// as the plain step that it is.
import ./block { Block }
import ./headings

pub fn demote(edit blocks: [Block]) {
  for at in 0..blocks.size {
    if blocks[at].shape is :heading(2..=6) | :bold
        and headings.is_instruction(blocks[at].text)
        and not (blocks.get(at + 1) is some(next) and heads(blocks[at], next)) {
      blocks[at].shape = :paragraph
      blocks[at].tidy()
    }
  }
}

// "Slice and Bake Cookies" is a title if its ingredients or one of its parts come next.
fn heads(heading: Block, next: Block) -> Bool {
  not headings.looks_like_heading(next)
    or headings.outranks(heading, next)
    or headings.names_part(next.text)
    or headings.is_detail(next.text)
    or headings.section_named(next.text) is some(:ingredients | :steps)
}
