import server/scenarios
import ./drawn_posts { Recipe, Style, bullets, paragraphs }
import ./main { check_card }
import ./omissions { list, method, recipe_doubts, roast, summary, two_steps }
import ./summaries { cards, report_of }

table Link  | text: Str {
  ways      | "10 Ways With Eggs"
  pancakes  | "2 Ingredient Banana Pancakes"
  chili     | "Three Bean Chili"
  order     | "Bake Sale Brownies"
  uncounted | "Lemon Bars"
}

table Teaser | text: Str {
  nothing    | ""
  colon      | "More breakfast ideas:"
  dish       | "## More cake ideas"
  sentence   | "## You might enjoy"
}

test "links after a recipe change no card, and are never dropped in silence" (
  recipes: List<(Recipe, Teaser, List<Link>, Bool)>,
  style: Style,
) {
  set_time_limit(120s)
  var source = "", expected = List<Text>(), lists = List<(Size, Size)>()
  for (recipe, teaser, links, signs_off) in recipes.first_items(3) {
    listed = ([Link.ways] + links.first_items(3)).map(link => Text(link.text))
    source.add("{paragraphs([recipe.source(style), teaser.text])}\n\n")
    lists.push((source.count("\n") + 1, source.count("\n") + listed.size))
    source.add("{bullets(listed.join(";"))}\n\n")
    if signs_off { source.add("Enjoy!\n\n") }
    expected.push(recipe.card())
  }

  found = report_of(source)
  expect cards(found) == expected
  for (first, last) in lists {
    expect recipe_doubts(found).filter(((line, _)) => first <= line <= last) == [
      (
        first,
        "From here to line {last} is left out, because it follows the last step and has no units.",
      ),
    ]
  }
}

const fruit = "- 2 bananas\n- 6 strawberries\n\n"

fn ingredient_counts(source: Str) -> List<Int> {
  report_of(source).cards.map(card => card.entries.count(entry => entry.label is :ingredient))
}

test "a list after the last step stays if it has a unit, or is for a part" {
  heading = each("To serve:", "## Topping", "Ingredients for the top:", "Top with:")
  expect ingredient_counts("{roast}{heading}\n{fruit}") == [4]
  expect ingredient_counts("{roast}## Extras\n{fruit}- 1 (14 oz) can peaches") == [5]
  expect ingredient_counts("{two_steps}## Ingredients\n- 6 carrots\n- 2 leeks") == [2]
}

test "a list without units stays if its recipe has steps to come" {
  expect ingredient_counts("{roast}{fruit}Fold in the bananas.") == [4]
  expect ingredient_counts("{roast}**Banana Mash**\n{fruit}**Extras**\n{list}{method}") == [2, 4]
  expect ingredient_counts("Preheat the oven.\n\n{fruit}**Crumble**\n{list}{method}") == [4]
}

test "links are left out above a recipe that has no units either" {
  source =
    "{roast}## More cake ideas\n- 10 Ways With Eggs\n\n## Banana Mash\n{fruit}Mash the bananas."
  expect summary(source) == "none 1, Banana Mash 1, ?9"
}

test "a list of links after a part's list is left out, under one doubt" {
  links = "- Weekend Reading\n- 10 Ways With Eggs\n- Vegan Waffles\n- 3 Bean Chili"
  source = "{roast}To serve:\n{fruit}More ideas:\n{links}"
  expect ingredient_counts(source) == [4]
  expect summary(source) == "none 1, ?13"
}

test "a farewell after links isn't a step for them" {
  expect summary("{roast}More ideas:\n- 10 Ways With Eggs\n- 3 Bean Chili\n\nEnjoy!")
    == "none 1, ?9, ?12"
}

test "a link that reads as a step goes with its list" {
  links = "- 10 Ways With Eggs\n- Bake Sale Brownies\n- 2 Ingredient Banana Pancakes"
  expect summary("{roast}## You might enjoy\n{links}") == "none 1, ?9"
  expect summary("{roast}- 10 Ways With Eggs\n- Bake Sale Brownies") == "none 1, ?8"
}

test "links to earlier years are story" with scenarios {
  check_card(
    "babka.md",
    """
      # Babka

      I have wanted to make this since 2007.

      **One year ago:** Apple Slab Pie
      **Two years ago:** Pumpkin Cinnamon Rolls

      **Better Chocolate Babka**

      4 cups flour
      3 large eggs
      4 oz dark chocolate

      Knead the flour and eggs together.

      Fill with the chocolate and bake for 30 minutes.

      """,
    """
      From babka.md
            8 | Better Chocolate Babka
              |
              | INGREDIENTS
           10 |   4 cups  flour
           11 |   3       large eggs
           12 |   4 oz    dark chocolate
              |
              | STEPS
           14 |   1. Knead the flour and eggs together.
           16 |   2. Fill with the chocolate and bake for 30 minutes.

      """,
  )
}

test "links after the last step are left off, with one doubt" with scenarios {
  check_card(
    "pancakes.md",
    """
      # Pancakes

      - 2 cups flour
      - 2 eggs
      - 1 cup milk

      Whisk everything together.

      Fry in butter until golden.

      More breakfast ideas:

      - 10 Ways With Eggs
      - 2 Ingredient Banana Pancakes

      """,
    """
      From pancakes.md
            1 | Pancakes
              |
              | INGREDIENTS
            3 |   2 cups  flour
            4 |   2       eggs
            5 |   1 cup   milk
              |
              | STEPS
            7 |   1. Whisk everything together.
            9 |   2. Fry in butter until golden.

      Doubtful choices
           13 | "10 Ways With Eggs"
              |   From here to line 14 is left out, because it follows the last step
              |   and has no units.

      """,
  )
}
