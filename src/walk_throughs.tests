import server/scenarios
import ./drawn_posts { Recipe, Style, paragraphs }
import ./main { check_card }
import ./omissions { list, method, recipe_doubts, roast, summary, two_steps }
import ./summaries { cards, report_of }

// What a post may show and say as it cooks, before it gives the recipe.
table Scene | text: Str {
  heat      | "First, heat a pot and add 2 tablespoons of olive oil."
  toss      | "![pot](1.jpg)\n\nNow toss everything until browned."
  aside     | "This was when my son dropped the camera."
  tip       | "Tip: a fork is fine."
  stage     | "### Brown the carrots"
}

test "a card has its recipe's own steps, however the post walks through them" (
  recipes: List<(Recipe, List<Scene>)>,
  style: Style,
) {
  set_time_limit(120s)
  var source = "", expected = List<Text>(), told = List<(Size, Text)>()
  for (drawn, scenes) in recipes.first_items(3) {
    recipe = Recipe { ..drawn, has_sections: true }
    middle = scenes.first_items(4).map(scene => Text(scene.text))
    walk = paragraphs(["Preheat the oven."] + middle + ["Then simmer it all until tender."])
    text = recipe.source(style, walk)
    first = source.count("\n") + text.cut_text(walk).0.count("\n") + 1
    last = first + walk.count("\n")
    told.push(
      (first, "From here to line {last} is left out, because the recipe gives its own steps below.")
    )
    expected.push(recipe.card())
    source.add("{text}\n\n")
  }

  found = report_of(source)
  expect cards(found) == expected
  expect recipe_doubts(found) == told
}

test "a walk-through is left out wherever the title is" {
  expect summary("# Sunday\n{two_steps}## Beef Stew\n{roast}") == "Beef Stew 1, ?2"
  expect summary("# Sunday\n### Brown the carrots\n{two_steps}{roast}") == "Sunday 1, ?3"
  expect summary("# Sunday\n{roast}## Beef\n{two_steps}## The recipe\n{roast}")
    == "Sunday 1, Beef 1, ?10"
}

test "a later recipe's title needn't look like the heading before" {
  source = "**Beef**\n### Brown the carrots\n{roast}**Champ**\n\n{two_steps}{roast}"
  expect cards(report_of(source))[1].starts_with("Champ: 6 carrots;")
}

test "tips don't hide the end of a walk-through" {
  tips = "Tip: a fork is fine.\n\n".repeat(3)
  expect summary("# Sunday\nPreheat the oven.\n\n{tips}Brown the carrots.\n\n{roast}")
    == "Sunday 1, ?2"
}

test "a yield above a long walk-through is kept" {
  found = report_of("Serves 4\n\n{two_steps.repeat(6)}{roast}")
  expect found.cards[0].details.map(detail => detail.text) == ["Serves 4"]
}

test "other steps above the ingredients stay" {
  expect summary("# Sunday\nPreheat the oven.\n{roast}") == "Sunday 2, ?2"
  expect summary("# Sunday\n{two_steps}## Ingredients\n{list}{method}") == "Sunday 3"
  expect summary("# Sunday\n{two_steps}{list}## Directions\n{method}") == "Sunday 3"
  expect summary("# Sunday\n{two_steps}## Ingredients\n{list}## Directions\n") == "Sunday 2"
  expect summary("# Sunday\n{list}{two_steps}## Filling\n{roast}") == "Sunday 3"
  expect summary("# Sunday\n## Base\n{two_steps}## Filling\n{roast}") == "Sunday 3"
  expect summary("# Sunday\n{list}{two_steps}## Beef Stew\n{roast}") == "Sunday 2, Beef Stew 1"
}

test "a walk-through is left off, with one doubt" with scenarios {
  check_card(
    "roast.md",
    """
      # Pot Roast

      I used to be afraid of pot roast.

      ![pot](1.jpg)

      First, heat a pot and add 2 tablespoons of olive oil.

      ![carrots](2.jpg)

      Now throw in the carrots and toss them until browned.

      ## Ingredients

      - 2 tbsp olive oil
      - 6 carrots
      - 4 lb beef

      ## Directions

      1. Heat the oil and brown the carrots.
      2. Add the beef and roast for 3 hours.

      """,
    """
      From roast.md
            1 | Pot Roast
              |
              | INGREDIENTS
           15 |   2 tbsp  olive oil
           16 |   6       carrots
           17 |   4 lb    beef
              |
              | STEPS
           21 |   1. Heat the oil and brown the carrots.
           22 |   2. Add the beef and roast for 3 hours.

      Doubtful choices
            7 | "First, heat a pot and add 2 tablespoons of olive oil."
              |   From here to line 11 is left out, because the recipe gives its own
              |   steps below.

      """,
  )
}
