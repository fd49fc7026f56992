fn titles(source: Str) -> List<Text> {
  of("a.md", source).cards.map(recipe => recipe.title?.text else "none")
}

const soup = "## Leek Soup\n3 leeks\n1 l stock\n\nSimmer the leeks in the stock.\n\n"
const butter = "1 cup butter\n2 cups sugar\n\nBeat the butter and sugar.\n"

test "each recipe in a post gets a card" {
  expect titles("{soup}## Fudge\n{butter}") == ["Leek Soup", "Fudge"]
  expect titles("{soup}## Tablet\nIngredients\n{butter}") == ["Leek Soup", "Tablet"]
}

test "a part of a recipe stays on its card" {
  expect titles("{soup}## Topping\nIngredients\n{butter}") == ["Leek Soup"]
  expect titles("{soup}## Sweet butter\n{butter}") == ["Leek Soup"]
}

test "a second recipe that isn't convincing is mentioned" {
  found = of("a.md", "{soup}## Fudge\n1 cup butter\n2 cups sugar")
  expect found.cards.size == 1
  expect found.doubts.map(doubt => doubt.explanation)
    == ["From here to line 9 looks like a recipe, but none of its steps says how to cook anything."]
}
