import server/scenarios
import ./main { check_card }
import ./summaries { texts }

fn pancakes(ingredients: Str) -> Text {
  method = "1. Whisk the flour with the milk and eggs.\n2. Fry for 2 minutes on each side."
  "# Pancakes\n\n## Ingredients\n\n{ingredients}\n\n## Method\n\n{method}\n"
}

test "a group's name doesn't take in the numbered ingredient below it" with scenarios {
  check_card(
    "a.md",
    pancakes(
      "1. 2 cups flour\n2. 1 cup milk\n3. 2 eggs\n\nTo serve with\n4. 2 tbsp honey\n5. 1 cup yogurt"
    ),
    """
      From a.md
            1 | Pancakes
              |
              | INGREDIENTS
            5 |   2 cups  flour
            6 |   1 cup   milk
            7 |   2       eggs
            9 | To serve with
           10 |   2 tbsp  honey
           11 |   1 cup   yogurt
              |
              | STEPS
           15 |   1. Whisk the flour with the milk and eggs.
           16 |   2. Fry for 2 minutes on each side.

      """,
  )
}

test "a number is in turn if the next one is directly below it" with scenarios {
  check_card("a.md", pancakes("2 cups flour\nYogurt to serve with\n2. 1 cup milk\n3. 2 eggs"), """
    From a.md
          1 | Pancakes
            |
            | INGREDIENTS
          5 |   2 cups  flour
          6 |           Yogurt to serve with
          7 |   1 cup   milk
          8 |   2       eggs
            |
            | STEPS
         12 |   1. Whisk the flour with the milk and eggs.
         13 |   2. Fry for 2 minutes on each side.

    """)
}

test "a number is in turn after the one before it, past an unnumbered line" with scenarios {
  check_card(
    "a.txt",
    pancakes("1) 2 cups flour\n2) 1 cup milk\n1 tbsp butter to fry with\n3) 2 eggs"),
    """
      From a.txt
            1 | Pancakes
              |
              | INGREDIENTS
            5 |   2 cups  flour
            6 |   1 cup   milk
            7 |   1 tbsp  butter to fry with
            8 |   2       eggs
              |
              | STEPS
           12 |   1. Whisk the flour with the milk and eggs.
           13 |   2. Fry for 2 minutes on each side.

      """,
  )
}

test "a number is in turn after a bold one" with scenarios {
  check_card(
    "a.md",
    pancakes("**1.** 2 cups flour\n**2.** 1 cup milk to thin it with\n3. 2 eggs"),
    """
      From a.md
            1 | Pancakes
              |
              | INGREDIENTS
            5 |   2 cups  flour
            6 |   1 cup   milk to thin it with
            7 |   2       eggs
              |
              | STEPS
           11 |   1. Whisk the flour with the milk and eggs.
           12 |   2. Fry for 2 minutes on each side.

      """,
  )
}

test "a wrapped number is kept in a list with no numbers" with scenarios {
  check_card(
    "a.md",
    pancakes(
      "1 cup flour\n2 apples, each cut into\n8. 2 of the apple slices go on top\n1 cup milk\n2 eggs"
    ),
    """
      From a.md
            1 | Pancakes
              |
              | INGREDIENTS
            5 |   1 cup  flour
          6-7 |   2      apples, each cut into 8. 2 of the apple slices go on top
            8 |   1 cup  milk
            9 |   2      eggs
              |
              | STEPS
           13 |   1. Whisk the flour with the milk and eggs.
           14 |   2. Fry for 2 minutes on each side.

      """,
  )
}

test "a wrapped number is kept in a numbered list" with scenarios {
  check_card(
    "a.md",
    pancakes("1. 1 cup flour\n2. 1 cup milk\n2 figs, cut into\n12. 2 eggs go in"),
    """
      From a.md
            1 | Pancakes
              |
              | INGREDIENTS
            5 |   1 cup  flour
            6 |   1 cup  milk
          7-8 |   2      figs, cut into 12. 2 eggs go in
              |
              | STEPS
           12 |   1. Whisk the flour with the milk and eggs.
           13 |   2. Fry for 2 minutes on each side.

      """,
  )
}

test "below a numbered line, a number out of turn is still its item's" with scenarios {
  check_card("a.md", pancakes("1. 2 cups flour\n2. 1 cup milk to thin it with\n5. 2 eggs"), """
    From a.md
          1 | Pancakes
            |
            | INGREDIENTS
          5 |   2 cups  flour
          6 |   1 cup   milk to thin it with
          7 |   2       eggs
            |
            | STEPS
         11 |   1. Whisk the flour with the milk and eggs.
         12 |   2. Fry for 2 minutes on each side.

    """)
}

// Each # is an item's number, and each @ is its words.
table Numbering | pattern: Str {
  period        | "#. @"
  bracket       | "#) @"
  bold_period   | "**#.** @"
  bold_bracket  | "__#)__ @"
  bold_digits   | "**#**. @"
  bold_tag      | "<b>#.</b> @"
  bold_item     | "**#. @**"
}

fn Numbering.item(self, number: Int, text: Str) -> Text {
  @pattern.replace("#", "{number}").replace("@", text)
}

// These lines break off, as a wrapped one does.
table Unnumbered | line: Str {
  group_name     | "\nTo serve with"
  measured       | "1 tbsp butter to fry with"
  counted        | "3 figs and"
}

data Item { above: Unnumbered?, numbering: Numbering, breaks_off: Bool }

test "a list that's numbered in turn keeps each line apart, and loses only its numbers" (
  items: List<Item>,
) {
  start = each(1, 8)
  var lines: List<Text> = ["{start}. 2 cups flour"], expected: List<Text> = ["2 cups flour"]
  for at, item in items.first_items(6) {
    if item.above is some(unnumbered) {
      lines.push(unnumbered.line)
      expected.push(unnumbered.line.trim())
    }

    food = if item.breaks_off { "1 cup milk to thin it with" } else { "2 tbsp honey" }
    lines.push(item.numbering.item(start + 1 + at, food))
    expected.push(food)
  }

  edge = each("", "  ", "> ")
  source = lines.join("\n").lines().map(line => "{edge}{line}\n").join("")
  expect texts(markdown.blocks(source)) == expected
}

// Checks that a 12 is dropped if it's an item's number, and otherwise stays with the figs.
fn check_twelve(above: Str, below: Str, is_item: Bool) {
  twelve = each("12.", "12)")
  found = texts(markdown.blocks("{above}\n2 figs, cut into\n{twelve} 2 eggs\n{below}"))
  expect found.filter(text => text.contains("figs") or text.contains("eggs")).join("|")
    == "2 figs, cut into{if is_item { "|" } else { " {twelve} " }}2 eggs"
}

type Near = Int where 10 <= it <= 14

test "only the nearest number above, or the one directly below, puts a number in turn" (
  above: List<(Numbering, Near)>,
  below: (Numbering, Near),
) {
  gap_above = each("", "\n", "1 tsp salt\n", "- 11 plums\n", "11. oz spinach\n")
  gap_below = each("", "\n", "13 plums\n")
  check_twelve(
    above.last_items(3)
      .map(((numbering, number)) => "{numbering.item(number, "1 cup flour")}\n{gap_above}")
      .join("")
      .trim_suffix("\n"),
    "{gap_below}{below.0.item(below.1, "1 cup milk")}",
    is_item: above.last()?.1 == 11 or (gap_below == "" and below.1 == 13),
  )
}

test "a neighbor's number counts though its item is wrapped" {
  numbering = each(Numbering.all)
  butter = "1 cup butter, melted and\ncooled"
  check_twelve(numbering.item(11, butter), "", is_item: true)
  check_twelve("", numbering.item(13, butter), is_item: true)
}

test "of two items on one line, the nearer one's number counts" {
  check_twelve("10. 1 cup flour<br>11. 1 cup milk", "", is_item: true)
  check_twelve("", "13. 1 cup flour<br>14. 1 cup milk", is_item: true)
}

test "a number out of turn is its item's below one that was in turn" {
  expect texts(markdown.blocks("1. 1 fig\nYogurt to serve with\n2. 1 cup milk and\n7. 2 eggs"))
    == ["1 fig", "Yogurt to serve with", "1 cup milk and", "2 eggs"]
}

test "a number in turn stays in a step, and before no amount or no known food" {
  (start, end) = each(
    ("Cut the dough into", "4. 2 eggs go on top."),
    ("2 figs, cut into", "4. Honey"),
    ("2 figs, cut into", "4. 2 go on top"),
  )
  expect texts(markdown.blocks("3. 1 cup flour\n\n{start}\n{end}"))
    == ["1 cup flour", "{start} {end}"]
}
