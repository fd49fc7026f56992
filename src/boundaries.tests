import ./drawn_posts { Recipe, Style, cards, paragraphs }
import ./report

test "each dish is on a card of its own, whole" (recipes: List<(Recipe, Bool)>, style: Style) {
  var sources = List<Text>(), expected = List<Text>()
  for (recipe, heats_oven) in recipes {
    sources.push(recipe.source(style, if heats_oven { "Preheat the oven." } else { "" }))
    expected.push(recipe.card(if heats_oven { "Preheat the oven.;" } else { "" }))
  }

  expect cards(report.of("a.md", paragraphs(sources))) == expected
}
