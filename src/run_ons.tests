import server/scenarios
import ./main { check_card }

fn pancakes(ingredients: Str) -> Text {
  method = "1. Whisk the flour with the milk and eggs.\n2. Fry for 2 minutes on each side."
  "# Pancakes\n\n## Ingredients\n\n{ingredients}\n\n## Method\n\n{method}\n"
}

test "a group's name doesn't take in the numbered ingredient below it" with scenarios {
  check_card(
    "a.md",
    pancakes(
      "1. 2 cups flour\n2. 1 cup milk\n3. 2 eggs\n\nTo serve with\n4. 2 tbsp honey\n5. 1 cup yogurt"
    ),
    """
      From a.md
            1 | Pancakes
              |
              | INGREDIENTS
            5 |   2 cups  flour
            6 |   1 cup   milk
            7 |   2       eggs
            9 | To serve with
           10 |   2 tbsp  honey
           11 |   1 cup   yogurt
              |
              | STEPS
           15 |   1. Whisk the flour with the milk and eggs.
           16 |   2. Fry for 2 minutes on each side.

      """,
  )
}

test "a number is in turn if the next one is directly below it" with scenarios {
  check_card("a.md", pancakes("2 cups flour\nYogurt to serve with\n2. 1 cup milk\n3. 2 eggs"), """
    From a.md
          1 | Pancakes
            |
            | INGREDIENTS
          5 |   2 cups  flour
          6 |           Yogurt to serve with
          7 |   1 cup   milk
          8 |   2       eggs
            |
            | STEPS
         12 |   1. Whisk the flour with the milk and eggs.
         13 |   2. Fry for 2 minutes on each side.

    """)
}

test "a number is in turn after the one before it, past an unnumbered line" with scenarios {
  check_card(
    "a.txt",
    pancakes("1) 2 cups flour\n2) 1 cup milk\n1 tbsp butter to fry with\n3) 2 eggs"),
    """
      From a.txt
            1 | Pancakes
              |
              | INGREDIENTS
            5 |   2 cups  flour
            6 |   1 cup   milk
            7 |   1 tbsp  butter to fry with
            8 |   2       eggs
              |
              | STEPS
           12 |   1. Whisk the flour with the milk and eggs.
           13 |   2. Fry for 2 minutes on each side.

      """,
  )
}

test "a number is in turn after a bold one" with scenarios {
  check_card(
    "a.md",
    pancakes("**1.** 2 cups flour\n**2.** 1 cup milk to thin it with\n3. 2 eggs"),
    """
      From a.md
            1 | Pancakes
              |
              | INGREDIENTS
            5 |   2 cups  flour
            6 |   1 cup   milk to thin it with
            7 |   2       eggs
              |
              | STEPS
           11 |   1. Whisk the flour with the milk and eggs.
           12 |   2. Fry for 2 minutes on each side.

      """,
  )
}

test "a wrapped number is kept in a list with no numbers" with scenarios {
  check_card(
    "a.md",
    pancakes(
      "1 cup flour\n2 apples, each cut into\n8. 2 of the apple slices go on top\n1 cup milk\n2 eggs"
    ),
    """
      From a.md
            1 | Pancakes
              |
              | INGREDIENTS
            5 |   1 cup  flour
          6-7 |   2      apples, each cut into 8. 2 of the apple slices go on top
            8 |   1 cup  milk
            9 |   2      eggs
              |
              | STEPS
           13 |   1. Whisk the flour with the milk and eggs.
           14 |   2. Fry for 2 minutes on each side.

      """,
  )
}

test "a wrapped number is kept in a numbered list" with scenarios {
  check_card(
    "a.md",
    pancakes("1. 1 cup flour\n2. 1 cup milk\n2 figs, cut into\n12. 2 eggs go in"),
    """
      From a.md
            1 | Pancakes
              |
              | INGREDIENTS
            5 |   1 cup  flour
            6 |   1 cup  milk
          7-8 |   2      figs, cut into 12. 2 eggs go in
              |
              | STEPS
           12 |   1. Whisk the flour with the milk and eggs.
           13 |   2. Fry for 2 minutes on each side.

      """,
  )
}

test "below a numbered line, a number out of turn is still its item's" with scenarios {
  check_card("a.md", pancakes("1. 2 cups flour\n2. 1 cup milk to thin it with\n5. 2 eggs"), """
    From a.md
          1 | Pancakes
            |
            | INGREDIENTS
          5 |   2 cups  flour
          6 |   1 cup   milk to thin it with
          7 |   2       eggs
            |
            | STEPS
         11 |   1. Whisk the flour with the milk and eggs.
         12 |   2. Fry for 2 minutes on each side.

    """)
}
