import server/scenarios
import ./corrected_posts { corrected }
import ./labeling
import ./main { check_card }
import ./markdown
import ./summaries { doubted }

fn doubts_in(source: Str) -> List<Text> {
  find(labeling.label_all(markdown.blocks(source)))
    .map(doubt => "{doubt.block.text}: {doubt.explanation}")
}

const recipe = "- 2 cups rice\n- 1 onion\n\n1. Fry the onion.\n2. Stir in the rice."

test "a clear recipe raises no doubts" { expect doubts_in("We were hungry.\n\n{recipe}") == [] }

test "a line that only its neighbors put on the card is explained" {
  expect doubts_in("- Hing\n{recipe}") == [
    "Hing: Taken as an ingredient, because it is only a few words, has a bullet and fits its "
      + "neighbors better that way. It could be story.",
  ]
}

test "a line that looks like an ingredient but is left out is explained" {
  expect doubts_in("Beach bag:\n- Sunscreen\n- 2 lemons\n\n**Rice**\n{recipe}") == [
    "2 lemons: Left out as story, because it is under a heading about travel, is in a list "
      + "about travel and fits its neighbors better that way. It could be an ingredient, since it "
      + "has a count, is only a few words, names a food and has a bullet.",
  ]
}

test "an ambiguous package is explained" {
  expect doubts_in("- 2-14 oz cans beans\n{recipe}") == [
    "2-14 oz cans beans: Read as amount 2; unit can; size 14 ounce; food beans. But its first "
      + "number could be a count, or part of the package's size.",
  ]
}

test "an aside that's cut from the steps is mentioned" {
  [doubt] = doubts_in(recipe.replace("2. ", "\nMy mother was here.\n\n2. "))
    else panic("expected one doubt")
  expect doubt.starts_with("My mother was here.: Left out as story")
}

test "a list that's left out gets one doubt" {
  [doubt] =
    doubts_in("{recipe}\n## Nutrition\n- Sugar: 9 g\n- Salt: 1 g") else panic("expected one doubt")
  expect doubt.ends_with("The same goes for 1 more in its list.")
}

test "a recipe's line is mentioned under any heading for comments but a blog's own" {
  topping = "\n\n- 1 cup cream\n\nWhip the cream."
  expect doubts_in(
    "{recipe}\n## {each("Comments", "3 comments on Rice", "Leave a reply")}{topping}"
  ) == []
  expect doubts_in("{recipe}\n## Comments from my kids{topping}") == [
    "1 cup cream: Left out as story, because it is under a heading for comments and fits its neighbors better that way. It could be an ingredient.",
    "Whip the cream.: Left out as story, because it is under a heading for comments and fits its neighbors better that way. It could be a step.",
  ]
}

// The @ is a number and its unit.
table Place | pattern: Str {
  first     | "@ flour"
  later     | "Flour: @"
  range     | "0.5 to @ flour"
  size      | "2 (@) bags flour"
  only_size | "@ bag flour"
  late_size | "1 bag flour (@)"
  restated  | "8 cups (@) flour"
  remark    | "8 cups flour, or @ if you weigh it"
}

type Whole = Int where 0 <= it <= 999

test "a point is doubted just where it may mark thousands of grams or milliliters" (
  whole: Whole,
  digits: u16,
  place: Place,
  has_space: Bool,
) {
  places = each(2, 3, 4)
  number = "{whole}.{Int(digits).zero_pad(5).last_bytes(places)}"
  (unit, is_small) =
    each(("g", true), ("Grams", true), ("mL", true), ("cc", true), ("kg", false), ("gal", false))
  line = place.pattern.replace("@", "{number}{if has_space { " " } else { "" }}{unit}")
  told = doubts_in("- {line}\n{recipe}").count(doubt => doubt.ends_with("may mark thousands."))
  expect told == if whole > 0 and places == 3 and is_small { 1 } else { 0 }
}

test "a doubt about thousands doesn't take the place of another" {
  expect doubts_in("- 1.000-g bag flour\n{recipe}").map(doubt => doubt.cut_text("But ").1 else "")
    == ["it gives only a size, and doesn't say how many.", "its point may mark thousands."]
}

test "a named block gets no doubt about its label, but keeps one about its amount" {
  source = "- Hing\n- 2-14 oz cans beans\n{recipe}"
  expect doubted(corrected(source, "")) == ["Hing", "2-14 oz cans beans"]
  expect doubted(corrected(source, "{each("ingredient", "story")}: Hing\ningredient: 2-14..."))
    == ["2-14 oz cans beans"]
}

test "a list's doubt goes only when all of it is named" {
  source = "{recipe}\n## Nutrition\n- Sugar: 9 g\n- Salt: 1 g\n- Butter: 2 g"
  (fixes, first) = each(("Sugar...", "Salt: 1 g"), ("Salt...", "Sugar: 9 g"))
  [doubt] = corrected(source, "story: {fixes}").doubts else panic("expected one doubt")
  expect doubt.block.text == first
  expect doubt.explanation.ends_with("The same goes for 1 more in its list.")
  expect doubted(corrected(source, "story: Sugar...\nthrough: Butter...")) == []
}

test "an aside keeps its doubt if the line beside it is taken off" {
  source = recipe.replace("2. ", "\nMy mother was here.\n\n2. ") + "\n3. Simmer the rice."
  expect doubted(corrected(source, "story: Stir in...")) == ["My mother was here."]
  expect doubted(
    corrected("- 1 leek\n{recipe.replace("\n\n", "\n\n**Salt**\n\nMethod\n")}", "story: 1 onion")
  ) == ["Salt"]
}

test "lines that a correction pushes off a card get a doubt" {
  source = "{recipe}\n\n## Fudge\n- 2 cups sugar\n- 4 oz chocolate\n\nMelt the sugar."
  found = corrected(source, "story: 2 cups sugar")
  expect found.cards.size == 1
  expect found.doubts.map(doubt => (doubt.block.first_line, doubt.explanation)) == [
    (
      9,
      "From here to line 11 looks like a recipe, but it doesn't list two convincing ingredients.",
    ),
  ]
}

test "a point that may mark thousands gets a doubt" with scenarios {
  check_card(
    "bread.md",
    """
      # Bread

      - 1.000 g flour
      - 0.125 g saffron
      - 1.125 lb butter

      Knead the flour, saffron and butter.

      Bake for 40 minutes.

      """,
    """
      From bread.md
            1 | Bread
              |
              | INGREDIENTS
            3 |   1.000 g   flour
            4 |   0.125 g   saffron
            5 |   1.125 lb  butter
              |
              | STEPS
            7 |   1. Knead the flour, saffron and butter.
            9 |   2. Bake for 40 minutes.

      Doubtful choices
            3 | "1.000 g flour"
              |   Read as amount 1; unit gram; food flour. But its point may mark
              |   thousands.

      """,
  )
}
