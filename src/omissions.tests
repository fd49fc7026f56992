import ./corrected_posts { corrected }
import ./drawn_posts { anecdote, paragraphs }
import ./labeling
import ./post
import ./report
import ./summaries { report_of }

// Between two steps, the anecdote is a close call of its own.
pub fn recipe_doubts(found: report.Report) -> List<(Size, Text)> {
  found.doubts
    .filter(doubt => doubt.block.text != anecdote)
    .map(doubt => (doubt.block.first_line, doubt.explanation))
}

pub const two_steps = "Heat the pot.\n\nBrown the carrots.\n\n"
pub const list = "- 6 carrots\n- 4 lb beef\n\n"
pub const method = "Roast the beef and carrots.\n\n"
pub const roast = "## Ingredients\n{list}## Directions\n{method}"

// Shows each card's title and how many steps it has, and then the line of each doubt.
pub fn summary(source: Str) -> Text {
  found = report_of(source)
  shown = found.cards.map(card => {
    "{card.title?.text else "none"} {card.entries.count(entry => entry.label is :step)}"
  })

  (shown + found.doubts.map(doubt => "?{doubt.block.first_line}")).join(", ")
}

table Piece   | text: Str {
  story       | "My aunt was late."
  ingredients | "## Ingredients"
  steps       | "Directions:"
  part        | "For the filling:"
  title       | "**Champ**"
  teaser      | "More ideas:"
  measured    | "- 2 cups flour"
  counted     | "- 3 plums"
  lead_in     | "Stir in:"
  mix         | "Mix the flour and plums."
  tip         | "Tip: it keeps a week."
}

test "in any jumble, a line that reads as the recipe's is on one card, or a doubt covers it" (
  before: List<Piece>,
  after: List<Piece>,
) {
  (opening, ending) = (before.map(piece => Text(piece.text)), after.map(piece => Text(piece.text)))
  source = paragraphs(opening + [Text(roast)] + ending)
  found = report_of(source)
  printed = found.cards.flat_map(card => card.entries.map(entry => entry.block))
  for line in labeling.label_all(post.blocks("a.md", source)) {
    if not line.label.is_recipe() { continue }
    is_told = found.doubts.any(doubt => {
      doubt.explanation.strip_prefix("From here to line ")?.cut(' ').0.to_int() is some(last)
        and doubt.block.first_line <= line.block.first_line <= last
    })

    expect printed.count(block => block == line.block) == if is_told { 0 } else { 1 }
  }
}

// Gives the first and last lines of each doubt about a run.
fn runs_left_out(source: Str, fixes: Str) -> Text {
  corrected(source, fixes).doubts
    .map(
      doubt => "{doubt.block.first_line}-{doubt.explanation.trim_prefix("From here to line ").cut(' ').0}"
    )
    .join(" ")
}

test "a run's doubt stays for the blocks that aren't named" {
  source = "# Sunday\n{two_steps}Serves 4\n\nAdd the beef.\n\n{roast}"
  expect runs_left_out(source, "") == "2-8"
  expect runs_left_out(source, "{each("story", "step")}: Heat...") == "4-8"
  expect runs_left_out(source, "story: Add...") == "2-4"
  expect runs_left_out(source, "story: Brown...") == "2-8"
  expect runs_left_out(source, "step: Brown...") == "2-2 8-8"
  expect runs_left_out(source, "story: Heat...\nthrough: Brown...\nstep: Add...") == ""
}
