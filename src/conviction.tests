import ./labeling
import ./markdown

fn verdict(source: Str) -> Refusal? { refusal(labeling.label_all(markdown.blocks(source))) }

test "a short recipe is enough" {
  expect verdict("3 avocados\nSalt\n\nMash the avocado.") is none
  expect verdict("2 oz gin\n1 oz Campari\n\nStir together.") is none
  expect verdict("1 cup flour\n1 egg\nMix well.\nCook on a griddle.") is none
  expect verdict("2 figs\n1 pear\nSteps:\n1. Cut the figs.\n2. Arrange on the pear.") is none
}

test "a post that only resembles a recipe is refused" {
  expect verdict("") == :few_ingredients
  expect verdict("1. Preheat the oven.\n2. Bake the pie.") == :few_ingredients
  expect verdict("You'll need:\n- 2 towels\n- 1 hat\n\nSteps:\n1. Chill.") == :few_ingredients
  expect verdict("2 cups love\n1 cup patience\n\nMix together.") == :no_measured_food
  expect verdict("- 2 lb apples\n- 6 eggs\n- 1 cup rice") == :no_cooking
  expect verdict("- 2 apples\n- 2 l water\n\n1. Put the apples in a bag.") == :no_cooking
  expect verdict("- 2 lb apples\n- 6 eggs\n\n1. Beat the crowds.") == :unrelated_steps
}

test "cooking that's only watched or planned isn't a recipe" {
  expect verdict("- 2 lb kale\n- 6 eggs\n\nThey chop the kale, and fry it.") == :no_cooking
  expect verdict("- 2 lb kale\n- 6 eggs\n\nI'll try to bake the kale.") == :no_cooking
}

test "vacation tips aren't cooking, though they start with its verbs" {
  picnic = "Pack these:\n- 2 bottles water\n- 1 bag peanuts\n- 3 apples\n\n"
  expect verdict("{picnic}Beat the crowds by going early.\nSoak up the sun.") == :unrelated_steps
}

table Tip | text: Str {
  crowds  | "Beat the crowds."
  early   | "Go early to beat the rush."
  sun     | "Soak up the sun."
  views   | "Soak in the views."
  lake    | "Chill out by the lake."
  towels  | "Spread your towels early."
  nap     | "Squeeze in a nap."
  swim    | "Cool off with a swim."
  locals  | "Mix with the locals."
}

test "no number of tips makes a recipe of a list of food, or spoils a real one" (tips: List<Tip>) {
  marker = each("", "- ", "1. ")
  advice = tips.map(tip => "{marker}{tip.text}\n").join("")
  expect verdict("- 1 bag peanuts\n- 3 apples\n\n{advice}") is not none
  expect verdict("- 1 bag peanuts\n- 3 apples\n\n{marker}Beat the apples.\n{advice}") is none
}
