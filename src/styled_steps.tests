import server/scenarios
import ./drawn_posts { paragraphs }
import ./main { check_card }
import ./method { bake, mix, top }
import ./summaries { doubted, is_doubted, is_printed, report_of, steps_on, titles }

// `is_order` is whether its wording alone shows that it's an instruction.
table Step  | is_order: Bool | text: Str {
  cooking   | true           | "Knead the dough"
  one_word  | true           | "Serve"
  adverb    | true           | "Cool completely"
  everyday  | true           | "Let rise for 2 hours"
  counted   | true           | "Add 2 eggs"
  opener    | true           | "Now cover loosely"
  baker     | true           | "Punch down the dough"
  forbidden | true           | "Do not open the door"
  timed     | false          | "40 minutes at 350°F"
  heated    | false          | "Another 10 at 200C"
  unknown   | false          | "Eat warm"
  made_up   | false          | "Zorble onto a plate"
  verbless  | false          | "Into the tin it goes"
  hint      | false          | "A quick stir helps"
  personal  | false          | "Then we let it rest"
}

table Ending | text: Str {
  nothing    | ""
  notes      | "## Notes\n\nIt keeps for a week."
  part       | "**Glaze**\n\n- 1 cup sugar\n- 1 tbsp milk\n\nWhisk the sugar and milk."
  dish       | "## Fudge\n\n- 2 cups sugar\n- 4 oz chocolate\n\nMelt the sugar."
  comments   | "## Comments\n\nLovely!"
  footer     | "<footer>All rights reserved.</footer>"
  story      | "My aunt was late."
  links      | "- 10 Ways With Eggs\n- 3 Bean Chili"
  tip        | "Tip: it keeps a week."
}

type Look = plain | bold | capitals

table Look.words(self, text: Str) -> Text {
  :capitals | _ => text.upper_ascii()
  _         | _ => Text(text)
}

fn Look.source(self, text: Str) -> Text {
  if self is :bold { "**{text}**" } else { @words(text) }
}

type Steps = List<(Step, Look)> where it.size <= 3

// Steps go before, between and after two plain ones, with or without story below the middle ones.
data Method {
  has_heading: Bool,
  first: Steps,
  middle: Steps,
  has_aside: Bool,
  last: Steps,
  ending: Ending,
}

fn Method.source(self, is_styled: Bool) -> Text {
  runs = [@first, @middle, @last].map(steps => {
    paragraphs(
      steps.map(((step, look)) => (if is_styled { look } else { Look.plain }).source(step.text))
    )
  })

  heading = if @has_heading { "## Method" } else { "" }
  aside = if @has_aside { "My son dropped the camera." } else { "" }
  paragraphs([top, heading, runs[0], mix, runs[1], aside, bake, runs[2], @ending.text])
}

test "a step that's put in bold or capitals stays on the card, or gets a doubt" (method: Method) {
  set_time_limit(120s)
  plain = report_of(method.source(is_styled: false))
  styled = report_of(method.source(is_styled: true))
  printed = styled.cards.flat_map(card => card.lines())
  for at, was in plain.blocks {
    line = styled.blocks[at].block
    if was.label is :step and line != was.block {
      expect printed.has(line) or is_doubted(at, styled)
    }
  }
}

test "after a step, each instruction with nothing under it is a step" (steps: Steps) {
  set_time_limit(120s)
  orders = steps.filter(((step, look)) => step.is_order and look is not :plain)
  ending = each(Ending.nothing, :notes, :part, :dish, :comments, :footer)
  lines = paragraphs(orders.map(((step, look)) => look.source(step.text)))
  found = report_of(paragraphs([top, "## Method", mix, bake, lines, ending.text]))
  expect steps_on(found).first_items(2 + orders.size)
    == [Text(mix), Text(bake)] + orders.map(((step, look)) => look.words(step.text))
}

test "so is a heading of any level, less its number" {
  step = each(Step.all.filter(step => step.is_order))
  heading = each("# ", "### ", "### 3. ") + step.text
  expect steps_on(report_of(paragraphs([top, mix, bake, heading]))) == [mix, bake, step.text]
}

test "after a step, a heading with a time or a temperature is on the card, or gets a doubt" {
  text = each("40 minutes at 350°F", "Two hours in the fridge", "At 180C", "Gas mark 4")
  heading = each("**@**", "### @", "# @").replace("@", text)
  above = each("", "My son dropped the camera.")
  found = report_of(paragraphs([top, mix, bake, above, heading, each(Ending.all).text]))
  expect is_printed(text, found) or found.doubts.any(doubt => doubt.block.text == text)
}

test "a title, a part's name or a word to the readers isn't a step for its verb" {
  second = "- 1 cup sugar\n- 2 lemons\n\nBoil the sugar and lemons."
  ending = each(
    "**Drop Biscuits**\n\n**Dry**\n\n{second}",
    "SLICE AND BAKE COOKIES\n\nDOUGH\n\n{second}",
    "**Make the syrup**\n\nIngredients\n\n{second}",
    "**Top Posts**",
    "**Leave a reply**",
    "**Drop me a line**",
    "DON'T MISS A RECIPE",
    "My aunt was late.\n\n**Take care**",
    "## Comments\n\n**Add 2 eggs**",
  )
  found = report_of(paragraphs([top, mix, bake, ending]))
  expect steps_on(found).filter(step => not second.ends_with(step)) == [mix, bake]
}

test "a whole method may be in capitals" {
  steps: List<Text> = ["ADD THE WATER TO THE FLOUR", "LET RISE 2 HOURS", "BAKE UNTIL GOLDEN"]
  source = paragraphs([Text(top), each("", "## Method")] + steps)
  expect steps_on(report_of(source)) == steps
}

test "a bold line that's plainly no step gets no doubt" {
  line = each(
    "Happy baking!",
    "The verdict",
    "Why I love it",
    "Nutrition",
    "Share this:",
    "Print recipe",
    "Serving ideas",
    "A word on flour",
    "Thanks for reading",
  )
  expect doubted(report_of(paragraphs([top, mix, bake, "**{line}**"]))) == []
  expect doubted(report_of(paragraphs(["**Take your time**", "My aunt was late.", top, mix, bake])))
    == []
}

test "a stressed line gets a doubt even if no verb is known, and other lines part it from the steps" {
  (line, source) = each(
    (
      "EAT WARM",
      paragraphs([top, "EAT WARM", "INTO THE TIN IT GOES", "2 HOURS AT 350°F", mix, bake]),
    ),
    ("Zorble it", paragraphs([top, mix, bake, "We rest.", "**Zorble it**", "My aunt was late."])),
    ("THEN WE LET IT REST", paragraphs([top, mix, bake, "THEN WE LET IT REST", Ending.dish.text])),
  )
  expect doubted(report_of(source)).has(line)
}

test "a yield isn't under the bold step above it" {
  found = report_of(paragraphs([top, mix, bake, "**Let rest 10 minutes**", "Serves 4"]))
  expect steps_on(found) == [mix, bake, "Let rest 10 minutes"]
}

const batter = "# Pie\n## Ingredients\n- 2 cups flour\n- 2 eggs\n\n"
const baking = "## Method\nMix the flour and eggs.\n\n"

test "a step that's styled as a heading, with nothing under it, is on the card" {
  style = each("### 2. @", "### @", "**@**")
  ending = ["Chill the dough", "Bake for 20 minutes"].map(step => style.replace("@", step))
  expect steps_on(report_of("{batter}{baking}{ending.join("\n\n")}"))
    == ["Mix the flour and eggs.", "Chill the dough", "Bake for 20 minutes"]
}

test "a recipe's line that passes for a heading, a caption or a time is mentioned" {
  expect doubted(report_of("{batter}**Salt**\n\n**Nutmeg**\n\n{baking}")) == ["Salt", "Nutmeg"]
  expect steps_on(report_of("{batter}{baking}BAKE 20 MINUTES")).last() == "BAKE 20 MINUTES"
  expect doubted(report_of("{batter}{baking}BAKE 20 MINUTES\n\nWe were late."))
    == ["BAKE 20 MINUTES"]
  expect doubted(report_of("{batter}{baking}<figcaption>Bake it.</figcaption>")) == ["Bake it."]
  expect doubted(report_of("{batter}<thead><tr><td>1 cup<td>milk</thead>\n\n{baking}"))
    == ["1 cup milk"]
  expect doubted(report_of("Bake time: 1 hour\n\n{"We were late.\n\n".repeat(9)}{batter}{baking}"))
    == ["Bake time: 1 hour"]
  expect doubted(report_of("{batter}{baking}Note (it keeps for a week)"))
    == ["Note (it keeps for a week)"]
}

test "a title that reads as a step stays the title" {
  recipe = "1 cup butter\n2 cups sugar\n\nBeat the butter and sugar.\n"
  below = each("## Ingredients", "## For the dough", "**Makes 12**", "We were late.")
  expect titles(report_of("## Slice and Bake Cookies\n{below}\n\n{recipe}"))
    == ["Slice and Bake Cookies"]
}

test "bold instructions with nothing under them are steps" with scenarios {
  check_card(
    "bread.md",
    """
      # Bread

      ## Ingredients

      - 2 cups flour
      - 1 cup water

      ## Method

      Mix the flour and water.

      **Let rise for 2 hours**

      **Add 2 eggs**

      **Shape into a loaf**

      Bake for 40 minutes.

      """,
    """
      From bread.md
            1 | Bread
              |
              | INGREDIENTS
            5 |   2 cups  flour
            6 |   1 cup   water
              |
              | STEPS
           10 |   1. Mix the flour and water.
           12 |   2. Let rise for 2 hours
           14 |   3. Add 2 eggs
           16 | Shape into a loaf
           18 |   4. Bake for 40 minutes.

      """,
  )
}
