import server/scenarios
import ./main { check_card }
import ./markdown

fn clues_in(source: Str) -> Text {
  in_wording(markdown.blocks(source)[0]).map(clue => clue.name).join(" ")
}

test clues_in {
  "- 2 cups flour"            => "measured fragment names_food bulleted"
  "2 eggs (my aunt used 3)"   => "counted fragment names_food"
  "3 pairs of socks"          => "counted fragment travel"
  "Brown sugar"               => "fragment names_food"
  "Salt to taste."            => "fragment names_food"
  "Brown sugar is best."      => "sentence kitchen_talk"
  "Into a tin, 50 mins."      => "sentence kitchen_talk timing"
  "Brown the onions"          => "sentence cooking_order kitchen_talk"
  "1. In a bowl, whisk well." => "sentence cooking_order kitchen_talk numbered"
  "Then I bake it."           => "sentence everyday_order cooking_verb first_person"
  "Bring cash for the tram."  => "sentence everyday_order travel"
  "Tip: it keeps a week."     => "sentence advice marked_note"
  "![](a.jpg)\n\n*Ta-da*"     => "fragment caption_like"
  "**Filling**"               => "fragment heading_like"
}

test "a tent is for travel unless it covers food" {
  step = each(
    "Tent loosely with foil.",
    "Tent the turkey.",
    "Tent, and wait 10 minutes.",
    "Make a foil tent, and roast.",
  )
  expect clues_in(step).contains("_order") and not clues_in(step).contains("travel")
  expect clues_in(each("- Tent", "- Tent pegs", "Put up the tent in 10 minutes."))
    .contains("travel")
}

test "tenting with foil is a step" with scenarios {
  check_card(
    "chicken.md",
    """
      # Roast Chicken

      - 1 chicken
      - 2 tbsp butter

      Rub the chicken with the butter.

      Roast for 1 hour.

      Tent with foil and rest for 10 minutes.

      Thanks for reading!

      """,
    """
      From chicken.md
            1 | Roast Chicken
              |
              | INGREDIENTS
            3 |   1       chicken
            4 |   2 tbsp  butter
              |
              | STEPS
            6 |   1. Rub the chicken with the butter.
            8 |   2. Roast for 1 hour.
           10 |   3. Tent with foil and rest for 10 minutes.

      """,
  )
}
