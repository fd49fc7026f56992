fn parts(text: Str) -> Text {
  separate(Block { text, first_line: 1, last_line: 1, shape: :paragraph })
    .map(found => found.text)
    .join("|")
}

test "a list on one line becomes a block for each item" {
  expect parts("You need: 1,5 kg pears, cored; salt, 2 eggs and 1 fig.")
    == "You need|1,5 kg pears, cored|salt|2 eggs|1 fig"
  expect parts("Dough: 1 and 1/2 cups flour (rye, or corn), and 1 egg")
    == "Dough|1 and 1/2 cups flour (rye, or corn)|1 egg"
  expect parts("Ingredients: 1 can beans, 14 oz") == "Ingredients|1 can beans, 14 oz"
  expect parts("Method: Mix, then bake.") == "Method|Mix, then bake."
}

test "other colons are left alone" {
  text = each(
    "Soy sauce: 2 tbsp",
    "For the glaze: whisk it all.",
    "Note: 2 eggs work",
    "Preparation: 5 min",
  )
  expect parts(text) == text
}
