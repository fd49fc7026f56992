// Finds where readers' comments begin, by the heading over them. Those that a page's HTML marks are
// furniture already.
import ./amount
import ./block { Block }
import ./clues { Clue }
import ./evidence { Evidence }
import ./words { Vocabulary, skip_phrase }

// How sure a line's wording is to open the comments.
type Opening =
  | blogs_own  // "3 comments on Pie", which no author writes
  | plain      // "Comments" or "Leave a reply"
  | unsure     // "Comments from my kids"

// Makes story of all that follows such a heading, once the recipe has gone by. Under one that's
// unsure, the clue `under_comments` keeps the matter open. `facts` has an item for each block.
pub fn mark(edit facts: [Evidence], blocks: [Block]) {
  var has_recipe = false, is_comment = false, is_sure = false
  for at, block in blocks {
    opening = if is_set_off(facts[at], block) { opening_in(block.text) } else { none }
    is_blogs_own = opening == :blogs_own
    if is_blogs_own or (opening is not none and facts[at].is_heading()) {
      is_comment = has_recipe
      is_sure = is_sure or (has_recipe and opening != :unsure)
    } else if facts[at].is_measured_food() and block.shape is not :heading(1 | 2) {
      has_recipe = true
    }

    if is_comment or is_blogs_own {
      facts[at] = Evidence {
        clues: if is_sure or is_blogs_own { [] } else { [:under_comments] },
        section: none,
        certain: :story,
      }
    }
  }
}

// Whether a block is under an unsure heading, or surely opens the comments. This goes by its words,
// since a plain paragraph that says "Comments" isn't taken for a heading.
pub fn have_begun(line: Block, given: [Clue]) -> Bool {
  given.has(:under_comments) or opening_in(line.text) is some(:blogs_own | :plain)
}

// "3 thoughts on “Bread”" reads as an amount of food, so its clues don't show that it's a heading.
fn is_set_off(known: Evidence, block: Block) -> Bool {
  block.shape is :heading(_) | :bold
    or known.is_heading()
    or (known.is_measured_food() and block.text.ends_with(":"))
    or (block.shape is :paragraph and (block.text.ends_with("”") or block.text.ends_with("\"")))
}

fn opening_in(text: Str) -> Opening? {
  said = words.of(text)
  if is_blog_heading(text, said) { return :blogs_own }
  if said is ["leave", "a", "reply" | "comment"] { return :plain }
  if said is not ["comment" | "comments" | "responses" | "replies", ..] { return none }
  if said.size == 1 or text.bytes is ['0'..='9', ..] { :plain } else { :unsure }
}

const comment_words = Vocabulary("comment comments replies reply response responses")

// Whether a line is "Reader Comments", or counts them, as "One Response to Pie" does. `said` is
// its words.
fn is_blog_heading(text: Str, said: [Text]) -> Bool {
  if said is ["reader" | "readers" | "reader's", "comments"] { return true }
  if not said.any(word => comment_words.has(word) or word is "thought" | "thoughts") {
    return false
  }

  // An author writes "Two comments:", where a blog has "2 comments:".
  if text.ends_with(":")
      and amount.read(text)?.0.is_spelled() == true
      and not text.contains(" to ") {
    return false
  }

  counted = (amount.read(text)?.1 else skip_phrase(text, "no") else return false).trim_start()
  (noun, rest) = counted.cut(' ')
  [name] = words.of(noun) else return false
  ending = rest else ""
  title = skip_phrase(ending, "on")?.trim_start()
    else skip_phrase(ending, "to")?.trim_start()
    else return comment_words.has(name) and words.of(ending) is [] | ["yet"] | ["so", "far"]

  // A post's title doesn't begin in lower case, so "Two comments on the flour" is the author's.
  if name is "thought" | "thoughts" {
    ["“", "\"", "‘", "'", "«", "„"].any(quote => title.starts_with(quote))
  } else {
    comment_words.has(name) and title.bytes is not ['a'..='z', ..]
  }
}
