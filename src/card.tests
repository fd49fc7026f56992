import ./labeling
import ./markdown

fn card_of(source: Str) -> Card { make(labeling.label_all(markdown.blocks(source))) }

fn title_of(source: Str) -> Text { card_of(source).title?.text else "none" }

// Shows each group's heading and how many lines it has.
fn sizes(source: Str, section: Section) -> Text {
  card_of(source)
    .groups(section)
    .map(group => "{group.heading?.text else "-"} {group.lines.size}")
    .join(", ")
}

const dough = "2 cups flour\n1 stick butter\n"
const filling = "6 apples\n1 cup sugar\n1 lemon\n"
const knead = "Knead the flour and butter.\n"
const toss = "Toss the apples in sugar.\n"

test "the title is the recipe's own, or else the post's" {
  expect title_of("# Our week\n**Pastéis**\n{dough}{knead}") == "Pastéis"
  expect title_of("# Our week\n## Apple Pie\nI love it.\nIngredients\n{dough}{knead}")
    == "Apple Pie"
  expect title_of("# Our week\n## Why I love pie\nI just do.\n{dough}{knead}") == "Our week"
  expect title_of("**Pizza Dough**\n{dough}{knead}") == "Pizza Dough"
  expect title_of("{dough}{knead}") == "none"
}

test "ingredients are grouped under their headings" {
  source = "# Pie\n**Dough**\n{dough}**Filling**\n{filling}{knead}{toss}"
  expect title_of(source) == "Pie"
  expect sizes(source, :ingredients) == "Dough 2, Filling 3"
  expect sizes(source, :steps) == "- 2"
}

test "a heading covers the steps too when each part has its own" {
  source = "**Dough**\nIngredients\n{dough}{knead}For the filling:\n{filling}Method\n{toss}"
  expect sizes(source, :ingredients) == "Dough 2, For the filling: 3"
  expect sizes(source, :steps) == "Dough 1, For the filling: 1"
}

test "the last group of ingredients doesn't claim all the steps" {
  source = "{dough}Filling:\n{filling}{knead}{toss}"
  expect sizes(source, :ingredients) == "- 2, Filling: 3"
  expect sizes(source, :steps) == "- 2"
}

test "only the yields and times near the recipe are kept" {
  source = "Total time: 6 hours\n{"We walked on.\n".repeat(9)}Serves 4\n{dough}{knead}"
  expect card_of(source).details.map(detail => detail.text) == ["Serves 4"]
}

test "there's no card without steps" { expect card_of(dough) fails :no_cooking }

fn groups_of(source: Str) -> Text {
  recipe = card_of(source)
  shown = recipe.entries.filter_map(entry => {
    entry.heading.map(heading => "{heading.text} > {entry.block.text}")
  })

  ([Text(recipe.title?.text else "none")] + shown).join("|")
}

const crust = "- 2 cups flour\n- 1 cup butter\n\n"
const apples = "- 3 apples\n- 1 cup sugar\n\n"
const bake = "## Method\nMix the flour and butter."

test "ingredients aren't listed under the heading of another group" {
  expect groups_of(
    "# Pie\nIngredients\n### Crust\n{crust}### Apples\nI like tart ones.\n\n{apples}{bake}"
  ) == "Pie|Crust > 2 cups flour|Apples > 3 apples"
  expect groups_of("# Pie\n## Ingredients (crust)\n{crust}## Ingredients (filling)\n{apples}{bake}")
    == "Pie|Ingredients (crust) > 2 cups flour|Ingredients (filling) > 3 apples"
}

test "a heading for ingredients doesn't take the title's place" {
  heading = each("## Ingredients for the dough", "Ingredients for 12:")
  expect groups_of("## Shortbread\n{heading}\n{crust}{bake}")
    == "Shortbread|{heading.trim_start_chars(ascii_set("# "))} > 2 cups flour"
}

table Naming | pattern: Str {
  heading    | "### @"
  bold       | "**@**"
  bracketed  | "## Ingredients (@)"
  spelled    | "## Ingredients for the @"
}

table Aside | text: Str {
  nothing   | ""
  story     | "My aunt was late."
  photo     | "![](a.jpg)\n\n*Ta-da*"
  yield     | "Makes 2 cups"
}

test "each list is under the heading that the post gave it, whatever comes between them" (
  drawn: List<(Naming, Aside)>,
) {
  var source = "# Pie\n\n## Ingredients\n\n{crust}", expected = "Pie"
  for at, (naming, aside) in drawn.first_items(3) {
    heading = naming.pattern.replace("@", ["Apples", "Syrup", "Topping"][at])
    source.add("{heading}\n\n{aside.text}\n\n{apples}")
    expected.add("|{heading.trim_chars(ascii_set("#* "))} > 3 apples")
  }

  expect groups_of(source + bake) == expected
}
