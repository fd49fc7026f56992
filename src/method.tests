import server/scenarios
import ./drawn_posts { paragraphs }
import ./main { check_card }
import ./summaries { doubted, is_printed, report_of, steps_on }

pub const top = "# Bread\n\n## Ingredients\n\n- 2 cups flour\n- 1 cup water"
pub const mix = "Mix the flour and water."
pub const bake = "Bake until golden."

// By its wording, each of these is something other than a step.
table Item   | text: Str {
  caption    | "Above all, do not open the oven door."
  story      | "My aunt told me to visit the museum while I waited."
  readers    | "Thanks to my readers for this trick."
  ingredient | "2 cups flour"
  note       | "Tip: a fork is fine."
  heading    | "For the crust:"
  section    | "Preparation"
  yield      | "Makes 2 loaves"
  link       | "Two days ago, feed the starter."
}

test "a numbered list keeps every item between two of its steps" (
  items: List<Item>,
  has_heading: Bool,
) {
  steps = [Text(mix)] + items.first_items(2).map(item => Text(item.text)) + [Text(bake)]
  list = each(
    List.filled_by(steps.size, at => "{at + 1}. {steps[at]}").join("\n"),
    steps.map(step => "1. {step}").join("\n\n"),
    "<ol>{steps.map(step => "<li>{step}<figcaption>Ta-da</figcaption>").join("")}</ol>",
  )
  found = report_of(paragraphs([top, if has_heading { "## Method" } else { "" }, list]))
  expect steps_on(found) == steps
}

test "an item isn't a step for being between two lists of steps" {
  source = each(
    "1. Preheat the oven.\n\n1. 2 cups flour\n2. 1 cup water\n\n1. {mix}",
    "<ol><li>Preheat the oven.</ol><ol><li>2 cups flour<li>1 cup water</ol><ol><li>{mix}</ol>",
  )
  expect steps_on(report_of(source)) == ["Preheat the oven.", mix]
}

test "a list may go on in another element" {
  source = "{top}\n\n<ol><li>{mix}<li>{Item.caption.text}</ol><ol start=3><li>{bake}</ol>"
  expect steps_on(report_of(source)) == [mix, Item.caption.text, bake]
}

test "a last item that passes for a caption gets a doubt" {
  expect doubted(report_of("{top}\n\n1. {mix}\n2. {bake}\n3. {Item.caption.text}"))
    == [Item.caption.text]
}

table Timed | text: Str {
  chill     | "Chill: 2 hours, wrapped in plastic."
  bake      | "Bake: 12 minutes at 350."
  degrees   | "Bake: 350 until golden"
  cook      | "Cook time: 5 minutes"
  rise      | "Second rise: about an hour"
  oven      | "Oven: 425°F"
  freezer   | "Freezer: 20 minutes"
}

type Timings = List<Timed> where it.size <= 2

test "a method keeps its steps in order, however many of them read as times" (
  first: Timings,
  middle: Timings,
  last: Timings,
  is_numbered: Bool,
  has_heading: Bool,
) {
  [before, between, after] = [first, middle, last].map(run => run.map(timed => Text(timed.text)))
    else panic("there are three runs")
  inner = [Text(mix)] + between + [Text(bake)]
  steps = if is_numbered { before + inner + after } else { inner }
  lines =
    List.filled_by(steps.size, at => if is_numbered { "{at + 1}. {steps[at]}" } else { steps[at] })
  heading = if has_heading { "## Method" } else { "" }
  found = report_of(paragraphs([Text(top), heading] + lines))
  expect steps_on(found) == steps
  expect found.cards[0].details == []
}

test "a numbered method may be nothing but times" {
  source = "{top}\n\n## Method\n\n1. {Timed.chill.text}\n2. {Timed.bake.text}"
  expect steps_on(report_of(source)) == [Timed.chill.text, Timed.bake.text]
}

test "a yield, a note or a numbered list of times isn't a step" {
  source = each(
    paragraphs([top, mix, "Serves: 4", bake]),
    paragraphs([top, mix, "Note: 2 hours is plenty.", bake]),
    paragraphs(["1. Prep time: 10 minutes\n2. Bake: 40 minutes", top, mix, bake]),
  )
  expect steps_on(report_of(source)) == [mix, bake]
}

test "a time is between two steps even if one of them is printed as a heading" {
  found = report_of(paragraphs([top, mix, "**Shape into a loaf**", Timed.chill.text, bake]))
  expect steps_on(found) == [mix, Timed.chill.text, bake]
  expect is_printed("Shape into a loaf", found)
}

test "a numbered item between two steps is a step" with scenarios {
  check_card(
    "bread.md",
    """
      # Bread

      ## Ingredients

      - 2 cups flour
      - 1 cup water

      ## Method

      1. Mix the flour and water.
      2. Above all, do not open the oven door.
      3. Bake until golden.

      """,
    """
      From bread.md
            1 | Bread
              |
              | INGREDIENTS
            5 |   2 cups  flour
            6 |   1 cup   water
              |
              | STEPS
           10 |   1. Mix the flour and water.
           11 |   2. Above all, do not open the oven door.
           12 |   3. Bake until golden.

      """,
  )
}

test "a numbered step that reads as a time stays in the method" with scenarios {
  check_card(
    "crackers.md",
    """
      # Crackers

      Chill: 2 hours

      ## Ingredients

      - 2 cups flour
      - 1 cup water

      ## Method

      1. Mix the flour and water.
      2. Chill: 2 hours, wrapped in plastic.
      3. Roll out thinly.
      4. Bake: 12 minutes at 350.

      """,
    """
      From crackers.md
            1 | Crackers
            3 | Chill: 2 hours
              |
              | INGREDIENTS
            7 |   2 cups  flour
            8 |   1 cup   water
              |
              | STEPS
           12 |   1. Mix the flour and water.
           13 |   2. Chill: 2 hours, wrapped in plastic.
           14 |   3. Roll out thinly.
           15 |   4. Bake: 12 minutes at 350.

      """,
  )
}

test "a time between two steps is a step" with scenarios {
  check_card(
    "crackers.md",
    """
      # Crackers

      ## Ingredients

      - 2 cups flour
      - 1 cup water

      ## Method

      Mix the flour and water.

      Chill: 2 hours, wrapped in plastic.

      Roll out thinly.

      Bake: 12 minutes at 350.

      Cool on a rack.

      """,
    """
      From crackers.md
            1 | Crackers
              |
              | INGREDIENTS
            5 |   2 cups  flour
            6 |   1 cup   water
              |
              | STEPS
           10 |   1. Mix the flour and water.
           12 |   2. Chill: 2 hours, wrapped in plastic.
           14 |   3. Roll out thinly.
           16 |   4. Bake: 12 minutes at 350.
           18 |   5. Cool on a rack.

      """,
  )
}
