import ./corrected_posts { corrected }
import ./drawn_posts { Recipe, Style, anecdote, bullets, paragraphs }
import ./labeling
import ./post
import ./report
import ./summaries { cards, report_of }

// What a post may show and say as it cooks, before it gives the recipe.
table Scene | text: Str {
  heat      | "First, heat a pot and add 2 tablespoons of olive oil."
  toss      | "![pot](1.jpg)\n\nNow toss everything until browned."
  aside     | "This was when my son dropped the camera."
  tip       | "Tip: a fork is fine."
  stage     | "### Brown the carrots"
}

test "a card has its recipe's own steps, however the post walks through them" (
  recipes: List<(Recipe, List<Scene>)>,
  style: Style,
) {
  set_time_limit(120s)
  var source = "", expected = List<Text>(), told = List<(Size, Text)>()
  for (drawn, scenes) in recipes.first_items(3) {
    recipe = Recipe { ..drawn, has_sections: true }
    middle = scenes.first_items(4).map(scene => Text(scene.text))
    walk = paragraphs(["Preheat the oven."] + middle + ["Then simmer it all until tender."])
    text = recipe.source(style, walk)
    first = source.count("\n") + text.cut_text(walk).0.count("\n") + 1
    last = first + walk.count("\n")
    told.push(
      (first, "From here to line {last} is left out, because the recipe gives its own steps below.")
    )
    expected.push(recipe.card())
    source.add("{text}\n\n")
  }

  found = report_of(source)
  expect cards(found) == expected
  expect recipe_doubts(found) == told
}

// Between two steps, the anecdote is a close call of its own.
fn recipe_doubts(found: report.Report) -> List<(Size, Text)> {
  found.doubts
    .filter(doubt => doubt.block.text != anecdote)
    .map(doubt => (doubt.block.first_line, doubt.explanation))
}

const two_steps = "Heat the pot.\n\nBrown the carrots.\n\n"
const list = "- 6 carrots\n- 4 lb beef\n\n"
const method = "Roast the beef and carrots.\n\n"
const roast = "## Ingredients\n{list}## Directions\n{method}"

// Shows each card's title and how many steps it has, and then the line of each doubt.
fn summary(source: Str) -> Text {
  found = report_of(source)
  shown = found.cards.map(card => {
    "{card.title?.text else "none"} {card.entries.count(entry => entry.label is :step)}"
  })

  (shown + found.doubts.map(doubt => "?{doubt.block.first_line}")).join(", ")
}

test "a walk-through is left out wherever the title is" {
  expect summary("# Sunday\n{two_steps}## Beef Stew\n{roast}") == "Beef Stew 1, ?2"
  expect summary("# Sunday\n### Brown the carrots\n{two_steps}{roast}") == "Sunday 1, ?3"
  expect summary("# Sunday\n{roast}## Beef\n{two_steps}## The recipe\n{roast}")
    == "Sunday 1, Beef 1, ?10"
}

test "a later recipe's title needn't look like the heading before" {
  source = "**Beef**\n### Brown the carrots\n{roast}**Champ**\n\n{two_steps}{roast}"
  expect cards(report_of(source))[1].starts_with("Champ: 6 carrots;")
}

test "tips don't hide the end of a walk-through" {
  tips = "Tip: a fork is fine.\n\n".repeat(3)
  expect summary("# Sunday\nPreheat the oven.\n\n{tips}Brown the carrots.\n\n{roast}")
    == "Sunday 1, ?2"
}

test "a yield above a long walk-through is kept" {
  found = report_of("Serves 4\n\n{two_steps.repeat(6)}{roast}")
  expect found.cards[0].details.map(detail => detail.text) == ["Serves 4"]
}

test "other steps above the ingredients stay" {
  expect summary("# Sunday\nPreheat the oven.\n{roast}") == "Sunday 2, ?2"
  expect summary("# Sunday\n{two_steps}## Ingredients\n{list}{method}") == "Sunday 3"
  expect summary("# Sunday\n{two_steps}{list}## Directions\n{method}") == "Sunday 3"
  expect summary("# Sunday\n{two_steps}## Ingredients\n{list}## Directions\n") == "Sunday 2"
  expect summary("# Sunday\n{list}{two_steps}## Filling\n{roast}") == "Sunday 3"
  expect summary("# Sunday\n## Base\n{two_steps}## Filling\n{roast}") == "Sunday 3"
  expect summary("# Sunday\n{list}{two_steps}## Beef Stew\n{roast}") == "Sunday 2, Beef Stew 1"
}

table Link  | text: Str {
  ways      | "10 Ways With Eggs"
  pancakes  | "2 Ingredient Banana Pancakes"
  chili     | "Three Bean Chili"
  order     | "Bake Sale Brownies"
  uncounted | "Lemon Bars"
}

table Teaser | text: Str {
  nothing    | ""
  colon      | "More breakfast ideas:"
  dish       | "## More cake ideas"
  sentence   | "## You might enjoy"
}

test "links after a recipe change no card, and are never dropped in silence" (
  recipes: List<(Recipe, Teaser, List<Link>, Bool)>,
  style: Style,
) {
  set_time_limit(120s)
  var source = "", expected = List<Text>(), lists = List<(Size, Size)>()
  for (recipe, teaser, links, signs_off) in recipes.first_items(3) {
    listed = ([Link.ways] + links.first_items(3)).map(link => Text(link.text))
    source.add("{paragraphs([recipe.source(style), teaser.text])}\n\n")
    lists.push((source.count("\n") + 1, source.count("\n") + listed.size))
    source.add("{bullets(listed.join(";"))}\n\n")
    if signs_off { source.add("Enjoy!\n\n") }
    expected.push(recipe.card())
  }

  found = report_of(source)
  expect cards(found) == expected
  for (first, last) in lists {
    expect recipe_doubts(found).filter(((line, _)) => first <= line <= last) == [
      (
        first,
        "From here to line {last} is left out, because it follows the last step and has no units.",
      ),
    ]
  }
}

const fruit = "- 2 bananas\n- 6 strawberries\n\n"

fn ingredient_counts(source: Str) -> List<Int> {
  report_of(source).cards.map(card => card.entries.count(entry => entry.label is :ingredient))
}

test "a list after the last step stays if it has a unit, or is for a part" {
  heading = each("To serve:", "## Topping", "Ingredients for the top:", "Top with:")
  expect ingredient_counts("{roast}{heading}\n{fruit}") == [4]
  expect ingredient_counts("{roast}## Extras\n{fruit}- 1 (14 oz) can peaches") == [5]
  expect ingredient_counts("{two_steps}## Ingredients\n- 6 carrots\n- 2 leeks") == [2]
}

test "a list without units stays if its recipe has steps to come" {
  expect ingredient_counts("{roast}{fruit}Fold in the bananas.") == [4]
  expect ingredient_counts("{roast}**Banana Mash**\n{fruit}**Extras**\n{list}{method}") == [2, 4]
  expect ingredient_counts("Preheat the oven.\n\n{fruit}**Crumble**\n{list}{method}") == [4]
}

test "links are left out above a recipe that has no units either" {
  source =
    "{roast}## More cake ideas\n- 10 Ways With Eggs\n\n## Banana Mash\n{fruit}Mash the bananas."
  expect summary(source) == "none 1, Banana Mash 1, ?9"
}

test "a list of links after a part's list is left out, under one doubt" {
  links = "- Weekend Reading\n- 10 Ways With Eggs\n- Vegan Waffles\n- 3 Bean Chili"
  source = "{roast}To serve:\n{fruit}More ideas:\n{links}"
  expect ingredient_counts(source) == [4]
  expect summary(source) == "none 1, ?13"
}

test "a farewell after links isn't a step for them" {
  expect summary("{roast}More ideas:\n- 10 Ways With Eggs\n- 3 Bean Chili\n\nEnjoy!")
    == "none 1, ?9, ?12"
}

test "a link that reads as a step goes with its list" {
  links = "- 10 Ways With Eggs\n- Bake Sale Brownies\n- 2 Ingredient Banana Pancakes"
  expect summary("{roast}## You might enjoy\n{links}") == "none 1, ?9"
  expect summary("{roast}- 10 Ways With Eggs\n- Bake Sale Brownies") == "none 1, ?8"
}

table Piece   | text: Str {
  story       | "My aunt was late."
  ingredients | "## Ingredients"
  steps       | "Directions:"
  part        | "For the filling:"
  title       | "**Champ**"
  teaser      | "More ideas:"
  measured    | "- 2 cups flour"
  counted     | "- 3 plums"
  lead_in     | "Stir in:"
  mix         | "Mix the flour and plums."
  tip         | "Tip: it keeps a week."
}

test "in any jumble, a line that reads as the recipe's is on one card, or a doubt covers it" (
  before: List<Piece>,
  after: List<Piece>,
) {
  (opening, ending) = (before.map(piece => Text(piece.text)), after.map(piece => Text(piece.text)))
  source = paragraphs(opening + [Text(roast)] + ending)
  found = report_of(source)
  printed = found.cards.flat_map(card => card.entries.map(entry => entry.block))
  for line in labeling.label_all(post.blocks("a.md", source)) {
    if not line.label.is_recipe() { continue }
    is_told = found.doubts.any(doubt => {
      doubt.explanation.strip_prefix("From here to line ")?.cut(' ').0.to_int() is some(last)
        and doubt.block.first_line <= line.block.first_line <= last
    })

    expect printed.count(block => block == line.block) == if is_told { 0 } else { 1 }
  }
}

// Gives the first and last lines of each doubt about a run.
fn runs_left_out(source: Str, fixes: Str) -> Text {
  corrected(source, fixes).doubts
    .map(
      doubt => "{doubt.block.first_line}-{doubt.explanation.trim_prefix("From here to line ").cut(' ').0}"
    )
    .join(" ")
}

test "a run's doubt stays for the blocks that aren't named" {
  source = "# Sunday\n{two_steps}Serves 4\n\nAdd the beef.\n\n{roast}"
  expect runs_left_out(source, "") == "2-8"
  expect runs_left_out(source, "{each("story", "step")}: Heat...") == "4-8"
  expect runs_left_out(source, "story: Add...") == "2-4"
  expect runs_left_out(source, "story: Brown...") == "2-8"
  expect runs_left_out(source, "step: Brown...") == "2-2 8-8"
  expect runs_left_out(source, "story: Heat...\nthrough: Brown...\nstep: Add...") == ""
}
