// Draws posts that are awkward to lay out, and says what any format has to show of them.
import ./block { Block }
import ./card { Card }
import ./fraction_style { FractionStyle }
import ./report { Report }

pub table Piece | text: Str {
  story         | "My aunt was 3 hours late."
  dish          | "## Fudge & \"Friends\"\n- 2 cups sugar\n- 4 oz chocolate\n\nMelt the sugar."
  part          | "For the filling:"
  detail        | "Serves 4"
  no_food       | "- 4 whole cloves"
  no_amount     | "- Calvados"
  package       | "- ⅓-½ (14.5 oz) can beans"
  long_amount   | "- 1 cup plus 2 tablespoons (135 grams) flour"
  long_food     | "- 2 lb crème fraîche, or any other thick and tangy cream that you can find, well chilled"
  lead_in       | "Stir in:\n- 2 eggs"
  markup        | "Mix the flour &lt;b&gt; | \\\\ &amp;amp; 砂糖."
  long_word     | "Bake as at example.com/a/very/long/address/that/is/wider/than/the/whole/of/any/card/is."
  wrapped       | "Whisk the flour into the milk until there are no lumps at all, and\nsimmer it until thick."
  many_steps    | "1. Stir.\n2. Stir.\n3. Stir.\n4. Stir.\n5. Stir.\n6. Stir.\n7. Stir.\n8. Stir.\n9. Stir."
  notes         | "## Notes"
  tip           | "Tip: it keeps for a week in the fridge, or for three months if you wrap it and freeze it."
  links         | "More ideas:\n- 10 Ways With Eggs\n- 3 Bean Chili"
  fractions     | "- 3/4 cup walnuts, toasted until they smell sweet and then cut into 1/4-inch bits"
  odd_fraction  | "- 1/2 + 1/4 cup milk"
  half_title    | "## 1/2 Hour Fudge\nCook time: 1/2 hour"
  half_part     | "For 1/2 of the filling:"
  half_step     | "Stir in 1/2 cup of the stock."
  half_tip      | "Tip: you can freeze it in 1/2 cup portions."
}

type Pieces = List<Piece> where it.size <= 12

// `words` is any text at all, which ends a step.
pub data Drawn { before: Pieces, after: Pieces, words: Text, has_recipe: Bool }

pub type Posts = List<Drawn> where it.size <= 2

pub fn reports(posts: [Drawn]) -> List<Report> {
  List.filled_by(posts.size, at => {
    drawn = posts[at]
    recipe = if drawn.has_recipe {
      "- 3 leeks\n- 1 l stock\n\nBoil the leeks {drawn.words}"
    } else {
      ""
    }

    report.of("{at}.md", "{paragraphs(drawn.before)}{recipe}\n\n{paragraphs(drawn.after)}")
  })
}

fn paragraphs(pieces: [Piece]) -> Text { pieces.map(piece => "{piece.text}\n\n").join("") }

pub type Role = title | detail | heading | ingredient | step | note

// A card's lines in the order that they're printed. It doesn't use `Card.groups`.
pub fn lines_of(recipe: Card) -> List<(Role, Block)> {
  var lines = List<(Role, Block)>()
  if recipe.title is some(title) { lines.push((:title, title)) }
  for detail in recipe.details { lines.push((:detail, detail)) }
  for role in [Role.ingredient, :step, :note] {
    for entry in recipe.entries {
      if entry.label.name != role.name { continue }
      if entry.heading is some(heading) { lines.push((:heading, heading)) }
      lines.push((role, entry.block))
    }
  }

  lines
}

// The words that a card prints of an ingredient. It knows only the fractions of the pieces above.
pub fn in_style(line: Str, fractions: FractionStyle) -> Text {
  if fractions is :as_typed { return line }
  line.replace("1/2", "½").replace("1/4", "¼").replace("3/4", "¾")
}

pub fn numbers_of(line: Block) -> Text {
  if line.last_line > line.first_line {
    "{line.first_line}-{line.last_line}"
  } else {
    "{line.first_line}"
  }
}
