import server/scenarios
import ./drawn_posts { Recipe, Style, paragraphs }
import ./main { check_card }
import ./summaries { cards, report_of, titles }

test "each dish is on a card of its own, whole" (recipes: List<(Recipe, Bool)>, style: Style) {
  var sources = List<Text>(), expected = List<Text>()
  for (recipe, heats_oven) in recipes {
    sources.push(recipe.source(style, if heats_oven { "Preheat the oven." } else { "" }))
    expected.push(recipe.card(if heats_oven { "Preheat the oven.;" } else { "" }))
  }

  expect cards(report_of(paragraphs(sources))) == expected
}

const chicken = "## Roast Chicken\n- 1 chicken\n- 2 tbsp butter\n\nRoast the chicken.\n\n"
const mash = "- 2 lb potatoes\n- 1 cup milk\n\nBoil the potatoes.\n\n"

test "a title is found above its groups" {
  expect titles(report_of("{chicken}## Champ\nSo good.\n\n**For the mash**\n{mash}"))
    == ["Roast Chicken", "Champ"]
  expect titles(report_of("{chicken}**Potatoes**\n**For the mash**\n{mash}"))
    == ["Roast Chicken", "Potatoes"]
}

test "a part, or what follows one, stays on the card" {
  heading = each("## Stuffing", "## Make the mash", "## Why I love it\nI do.\n\n**Stuffing**")
  expect report_of("{chicken}{heading}\n{mash}").cards.size == 1
  expect report_of("{chicken.replace("Roast Chicken", "Filling")}## Champ\n{mash}").cards.size == 1
}

test "a heading without a convincing recipe of its own stays on the card" {
  expect titles(report_of("# Dinner\n{chicken}## Champ\n- 2 lb potatoes\n- 1 cup milk"))
    == ["Dinner"]
  expect titles(
    report_of("# Dinner\n{chicken}## Peas\n- 1 lb peas\n\nBoil the peas.\n\n## Stuffing\n{mash}")
  ) == ["Dinner"]
}

test "an early step doesn't part ingredients from their method" {
  source = "# Pie\n- 1 chicken\n- 2 leeks\n\nPreheat the oven.\n\n## Champ\n{mash}Pile on the chicken and bake."
  expect report_of(source).cards.map(card => card.entries.size) == [7]
}

test "two dishes get a card each" with scenarios {
  check_card(
    "dinner.md",
    """
      # Sunday dinner

      ## Roast Chicken

      - 1 chicken
      - 2 tbsp butter

      Rub the chicken with butter and roast for 1 hour.

      ## Mashed Potatoes

      - 2 lb potatoes
      - 1/2 cup milk

      Boil the potatoes and mash with the milk.

      """,
    """
      From dinner.md
            3 | Roast Chicken
              |
              | INGREDIENTS
            5 |   1       chicken
            6 |   2 tbsp  butter
              |
              | STEPS
            8 |   1. Rub the chicken with butter and roast for 1 hour.

           10 | Mashed Potatoes
              |
              | INGREDIENTS
           12 |   2 lb     potatoes
           13 |   1/2 cup  milk
              |
              | STEPS
           15 |   1. Boil the potatoes and mash with the milk.

      """,
  )
}

test "a dish and its gravy share a card" with scenarios {
  check_card(
    "gravy.md",
    """
      # Sunday Chicken

      ## Roast Chicken

      - 1 chicken
      - 2 tbsp butter

      Rub the chicken with butter and roast for 1 hour.

      ## Gravy

      - 2 tbsp flour
      - 1 cup stock

      Whisk the flour into the stock and simmer.

      """,
    """
      From gravy.md
            1 | Sunday Chicken
              |
              | INGREDIENTS
            3 | Roast Chicken
            5 |   1       chicken
            6 |   2 tbsp  butter
           10 | Gravy
           12 |   2 tbsp  flour
           13 |   1 cup   stock
              |
              | STEPS
            3 | Roast Chicken
            8 |   1. Rub the chicken with butter and roast for 1 hour.
           10 | Gravy
           15 |   2. Whisk the flour into the stock and simmer.

      """,
  )
}
