import ./drawn_posts { Recipe, Style, cards, paragraphs }
import ./report

// What a post may show and say as it cooks, before it gives the recipe.
table Scene | text: Str {
  heat      | "First, heat a pot and add 2 tablespoons of olive oil."
  toss      | "![pot](1.jpg)\n\nNow toss everything until browned."
  aside     | "This was when my son dropped the camera."
  tip       | "Tip: a fork is fine."
  stage     | "### Brown the carrots"
}

test "a card has its recipe's own steps, however the post walks through them" (
  recipes: List<(Recipe, List<Scene>)>,
  style: Style,
) {
  set_time_limit(120s)
  var source = "", expected = List<Text>(), told = List<(Size, Text)>()
  for (drawn, scenes) in recipes.first_items(3) {
    recipe = Recipe { ..drawn, has_sections: true }
    middle = scenes.first_items(4).map(scene => Text(scene.text))
    walk = paragraphs(["Preheat the oven."] + middle + ["Then simmer it all until tender."])
    text = recipe.source(style, walk)
    first = source.count("\n") + text.cut_text(walk).0.count("\n") + 1
    last = first + walk.count("\n")
    told.push(
      (first, "From here to line {last} is left out, because the recipe gives its own steps below.")
    )
    expected.push(recipe.card())
    source.add("{text}\n\n")
  }

  found = report.of("a.md", source)
  expect cards(found) == expected
  expect found.doubts.map(doubt => (doubt.block.first_line, doubt.explanation)) == told
}
