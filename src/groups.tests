// Tests which heading each group of a card gets.
import server/scenarios
import ./drawn_posts { paragraphs }
import ./main { check_card }
import ./report
import ./summaries { groups, report_of, titles }

// Expects one card, with this title and these groups of ingredients.
fn check_groups(source: Str, title: Str, expected: List<Text>) {
  found = report_of(source)
  expect titles(found) == [title]
  expect groups(found) == expected
}

const crust = "2 cups flour\n1 stick butter\n"
const crust_lines = "2 cups flour, 1 stick butter"
const filling = "6 apples\n1 cup sugar\n1 lemon\n"
const filling_lines = "6 apples, 1 cup sugar, 1 lemon"
const knead = "Knead the flour and butter."
const toss = "Toss the apples in sugar."

test "ingredients are grouped under their headings" {
  source = "# Pie\n**Dough**\n{crust}**Filling**\n{filling}{knead}\n{toss}"
  check_groups(source, "Pie", ["[Dough] {crust_lines}", "[Filling] {filling_lines}"])
  expect groups(report_of(source), :steps) == ["{knead}, {toss}"]
}

test "a heading covers the steps too when each part has its own" {
  found =
    report_of("**Dough**\nIngredients\n{crust}{knead}\nFor the filling:\n{filling}Method\n{toss}")
  expect groups(found) == ["[Dough] {crust_lines}", "[For the filling:] {filling_lines}"]
  expect groups(found, :steps) == ["[Dough] {knead}", "[For the filling:] {toss}"]
}

test "the last group of ingredients doesn't claim all the steps" {
  found = report_of("{crust}Filling:\n{filling}{knead}\n{toss}")
  expect groups(found) == [crust_lines, "[Filling:] {filling_lines}"]
  expect groups(found, :steps) == ["{knead}, {toss}"]
}

const pastry = "- 2 cups flour\n- 1 cup butter\n\n"
const pastry_lines = "2 cups flour, 1 cup butter"
const apples = "- 3 apples\n- 1 cup sugar\n\n"
const apple_lines = "3 apples, 1 cup sugar"

// Puts a method below `lists`, and expects that none of their headings is over its step.
fn check_above_method(lists: Str, title: Str, expected: List<Text>) {
  source = "{lists}## Method\nMix the flour and butter."
  check_groups(source, title, expected)
  expect groups(report_of(source), :steps) == ["Mix the flour and butter."]
}

test "ingredients aren't listed under the heading of another group" {
  check_above_method(
    "# Pie\nIngredients\n### Crust\n{pastry}### Apples\nI like tart ones.\n\n{apples}",
    "Pie",
    ["[Crust] {pastry_lines}", "[Apples] {apple_lines}"],
  )
  check_above_method(
    "# Pie\n## Ingredients (crust)\n{pastry}## Ingredients (filling)\n{apples}",
    "Pie",
    ["[Ingredients (crust)] {pastry_lines}", "[Ingredients (filling)] {apple_lines}"],
  )
}

test "a heading for ingredients doesn't take the title's place" {
  heading = each("## Ingredients for the dough", "Ingredients for 12:")
  check_above_method("## Shortbread\n{heading}\n{pastry}", "Shortbread", [
    "[{heading.trim_prefix("## ")}] {pastry_lines}",
  ])
}

table Naming | pattern: Str {
  heading    | "### @"
  bold       | "**@**"
  bracketed  | "## Ingredients (@)"
  spelled    | "## Ingredients for the @"
}

table Aside | text: Str {
  nothing   | ""
  story     | "My aunt was late."
  photo     | "![](a.jpg)\n\n*Ta-da*"
  yield     | "Makes 2 cups"
}

test "each list is under the heading that the post gave it, whatever comes between them" (
  drawn: List<(Naming, Aside)>,
) {
  var source = "# Pie\n\n## Ingredients\n\n{pastry}", expected: List<Text> = [pastry_lines]
  for at, (naming, aside) in drawn.first_items(3) {
    heading = naming.pattern.replace("@", ["Apples", "Syrup", "Topping"][at])
    source.add("{heading}\n\n{aside.text}\n\n{apples}")
    expected.push("[{heading.trim_chars(ascii_set("#* "))}] {apple_lines}")
  }

  check_above_method(source, "Pie", expected)
}

// `is_part` is whether it's known as a part of a dish, and so never starts a card of its own.
table Name  | is_part: Bool | text: Str {
  glaze     | true          | "Glaze"
  trail_mix | true          | "For the trail mix"
  yeast     | true          | "For the nutritional yeast topping"
  syrup     | false         | "Syrup"
  apples    | false         | "Apples"
  condition | false         | "If you want it sweet"
  question  | false         | "What goes on top"
  order     | false         | "Make the syrup"
}

table Style | pattern: Str {
  heading   | "### @"
  bold      | "**@**"
  colon     | "@:"
}

table Listing | lines: Str {
  measured    | "- 1 cup sugar\n- 1 tbsp milk"
  plain       | "2 tbsp honey\n1 tsp salt"
  counted     | "- 2 lemons\n- 3 eggs"
}

table Between | text: Str {
  nothing     | ""
  step        | "Whisk these until smooth."
  numbered    | "1. Whisk these until smooth."
  bold_step   | "**Whisk these until smooth**"
  remark      | "My kids love this."
  bold_remark | "**My kids love this**"
  pointer     | "You will need these:"
  tip         | "Tip: it keeps a week."
  lead_in     | "Whisk together:"
}

// What's `between` is just above the list if `is_above`, and otherwise just below it.
data Group { name: Name, listing: Listing, between: Between, is_above: Bool }

type Groups = List<Group> where it.size <= 2

fn Group.source(self, heading: Str, style: Style) -> Text {
  lines = [@listing.lines, @between.text].map(text => Text(text))
  paragraphs(
    [style.pattern.replace("@", heading)] + if @is_above { lines.reversed() } else { lines }
  )
}

fn Listing.summary(self) -> Text { @lines.replace("- ", "").replace("\n", ", ") }

const dough = "- 2 cups flour\n- 1 cup water"
const dough_lines = "2 cups flour, 1 cup water"
const method = "Mix the flour and water.\n\nBake until golden."

// Where the steps are that use the first group.
type Layout = with_sections | steps_last | steps_after_first

test "each list is under its own heading, with a step or a remark above it or below it" (
  first: Group,
  second: Group,
  others: Groups,
  layout: Layout,
  style: Style,
) {
  set_time_limit(120s)
  var parts: List<Text> = ["# Buns"], expected = List<Text>(), follows_part = true
  if layout is :with_sections { parts.push("## Ingredients") }
  for at, group in [first, second] + others {
    // After steps, one name that isn't a part's below another is the title of a second dish.
    name = if follows_part or group.name.is_part { group.name } else { Name.glaze }
    follows_part = name.is_part
    parts.push(group.source(name.text, style))
    expected.push("[{name.text}{if style is :colon { ":" } else { "" }}] {group.listing.summary()}")
    if at == 0 and layout is :steps_after_first { parts.push("Stir the sugar into the milk.") }
  }

  if layout is :with_sections { parts.push("## Method") }
  parts.push("Stir the sugar into the milk.\n\nBake until golden.")
  expect groups(report_of(paragraphs(parts))) == expected
}

test "a last group keeps its list, even if that has no units and its only step is above it" {
  name = each(Name.all)
  listing = each(Listing.all)
  group = Group {
    name,
    listing,
    between: each(Between.step, :numbered),
    is_above: each(false, true),
  }

  source = paragraphs(["# Buns", "**Dough**", dough, method, group.source(name.text, :bold)])
  expect groups(report_of(source)) == ["[Dough] {dough_lines}", "[{name.text}] {listing.summary()}"]
}

test "a part's list stays, even if it has no amounts" {
  list = "- Sugar\n- Milk"
  between = each(Between.nothing, :step, :remark, :tip).text
  (upper, lower) = each((between, list), (list, between))
  source = paragraphs(["# Buns", "**Dough**", dough, "**Glaze**", upper, lower, method])
  expect groups(report_of(source)).last() == "[Glaze] Sugar, Milk"
}

test "a plain name heads its list, with a step or a remark between them" {
  name = each("Glaze", "Syrup", "*Syrup*")
  between = each(Between.nothing, :step, :remark).text
  lines = [name, between, Listing.plain.lines].filter(line => line != "").join("\n")
  source = paragraphs(["# Buns", "Sponge\n2 cups flour\n1 cup water", lines, method])
  expect groups(report_of(source)).last() == "[{name.replace("*", "")}] {Listing.plain.summary()}"
}

test "a title or a heading of the story isn't a group's, for being above the first list" {
  story = "We were late.\n\n"
  recipe = "{dough}\n\n**Glaze**\n\n- 1 cup sugar\n- 1 tbsp milk\n\n{method}"
  expected: List<Text> = [dough_lines, "[Glaze] 1 cup sugar, 1 tbsp milk"]
  check_groups("# Sunday\n## Why I love it\n{story}{recipe}", "Sunday", expected)
  check_groups("# Sunday\n## Apple Pie\n{story}{recipe}", "Apple Pie", expected)
  check_groups("# Sunday\n## Our week\n{story.repeat(3)}{recipe}", "Sunday", expected)
  check_groups("# Sunday\n## Champ\nPreheat the oven.\n\n{dough}\n\n{method}", "Champ", [
    dough_lines,
  ])
}

test "a heading over equipment, or over a remark, doesn't name the list after that" {
  (between, heading) = each(
    ("**Equipment**\n- Bowl\n- Whisk\n\nWe were late.", ""),
    ("**Why I like it**\n\nWe were late.", "[Dough] "),
  )
  source = "# Buns\n## Ingredients\n**Dough**\n{between}\n\n{dough}\n\n{method}"
  check_groups(source, "Buns", ["{heading}{dough_lines}"])
}

test "a step that leads into a list names it, unless a group's heading does" {
  extra = "Top with:\n- 1 cup sugar"
  expected: List<Text> = [dough_lines, "[Top with:] 1 cup sugar"]
  check_groups("# Buns\n{dough}\n## Method\n### Baking\n{method}\n\n{extra}", "Buns", expected)
  check_groups("# Buns\n{dough}\n\n**Dough**\n\n{method}\n\n{extra}", "Buns", expected)
  check_groups("**Buns**\n\nStir in:\n{dough}\n\n{method}", "Buns", ["[Stir in:] {dough_lines}"])
}

test "links below a part's steps are still left off" {
  source =
    "# Buns\n{dough}\n## Method\n**Glaze**\n\n{method}\n\n- 10 Ways With Eggs\n- 3 Bean Chili"
  check_groups(source, "Buns", [dough_lines])
}

test "a remark in italics doesn't take a part's place" {
  source = "# Buns\n\n**Dough**\n\n{dough}\n\n**Glaze**\n\n*So good*\n\n{dough}\n\n{method}"
  check_groups(source, "Buns", ["[Dough] {dough_lines}", "[Glaze] {dough_lines}"])
}

// None of these is in the list of parts. By their wording they're foods, story or steps.
table PlainName | text: Str {
  syrup         | "Syrup"
  lemons        | "Candied Lemons"
  sponge        | "Sponge"
  soak          | "The overnight soak"
  crumble       | "Crumble mix"
  longest       | "bits for on top"
}

// This has what goes around and between paragraphs, and between the lines of one.
table Spacing | file: Str | opening: Str | gap: Str                     | line_break: Str {
  text        | "a.txt"   | ""           | "\n\n"                       | "\n"
  markdown    | "a.md"    | ""           | "\n\n"                       | "<br>\n"
  bullets     | "a.md"    | ""           | "\n\n"                       | "\n- "
  paragraphs  | "a.html"  | "<p>"        | "</p><p>"                    | "<br>"
  breaks      | "a.html"  | "<body>"     | "<br>\n<br />"               | "<br>\n"
  divisions   | "a.html"  | "<div>"      | "</div><div><br></div><div>" | "</div><div>"
}

const beat = "Beat the eggs with the flour and bake."

test "a card has the groups that the post was laid out in" (
  first: PlainName?,
  second: PlainName,
  others: List<PlainName>,
  spacing: Spacing,
) {
  // The salt has an amount below it too, but no blank line above.
  items: List<Text> = ["2 cups flour", "Salt", "3 eggs"]
  names: List<PlainName?> = [first, second] + others.first_items(3).map(name => some(name))
  lists = names.map(name => {
    lines = if name is some(given) { [Text(given.text)] + items } else { items }
    lines.join(spacing.line_break)
  })

  gap = spacing.gap
  found = report.of(spacing.file, "{spacing.opening}<h1>Tea</h1>{gap}{lists.join(gap)}{gap}{beat}")
  expect found.cards.size == 1
  expect groups(found)
    == names.map(name => "{name.map(given => "[{given.text}] ") else ""}{items.join(", ")}")
}

const base = "2 cups flour\n3 eggs"
const base_lines = "2 cups flour, 3 eggs"

test "a first line is a name only if a later plain line is" {
  check_groups("# Tea\n\nCooking spray\n{base}\n\n{beat}", "Tea", ["Cooking spray, {base_lines}"])
  check_groups("# Tea\n\nOil\n{base}\n\n**Glaze**\n\nButter\n1 cup sugar\n\n{beat}", "Tea", [
    "Oil, {base_lines}",
    "[Glaze] Butter, 1 cup sugar",
  ])
  check_groups("# Tea\n\nSponge\n{base}\n\nGlaze\n1 cup sugar\n\n{beat}", "Tea", [
    "[Sponge] {base_lines}",
    "[Glaze] 1 cup sugar",
  ])
}

test "any other line among the ingredients stays one" {
  lines = each(
    "Salt\n\n1 cup milk",
    "Salt\nPepper",
    "- Salt\n1 cup milk",
    "Salt, fine\n1 cup milk",
    "Good flaky white sea salt\n1 cup milk",
    "Pinch of salt\n1 cup milk",
    "An onion\n1 cup milk",
    "1/0 cup cream\n1 cup milk",
    "~~1 lime~~\nSalt\n1 cup milk",
  )
  gap = if lines.starts_with("~") { "\n" } else { each("\n", "\n\n") }
  expect groups(report_of("# Tea\n\n{base}{gap}{lines}\n\n{beat}")).size == 1
}

test "in HTML a list is directly below a paragraph, and another paragraph isn't" {
  start = "<p>2 cups flour<br>3 eggs</p><p>Syrup</p>"
  item = each("1 cup sugar", "<p>1 cup sugar</p>")
  found = report.of("a.html", "{start}<ul><li>{item}</li></ul><p>{beat}")
  expect found.cards.size == 1 and groups(found) == [base_lines, "[Syrup] 1 cup sugar"]
  expect groups(report.of("a.html", "{start}<p>1 cup sugar</p><p>{beat}")).size == 1
}

test "plain group names are headings" with scenarios {
  check_card(
    "cake.md",
    """
      # Lemon Cake

      Cake
      2 cups flour
      3 eggs
      Salt

      Syrup
      1/3 cup water
      6 tbsp sugar

      Candied Lemons
      2 lemons
      1 cup sugar

      Beat the eggs with the flour and bake for 30 minutes.

      Simmer the water and sugar, and pour over the cake.

      """,
    """
      From cake.md
            1 | Lemon Cake
              |
              | INGREDIENTS
            3 | Cake
            4 |   2 cups  flour
            5 |   3       eggs
            6 |           Salt
            8 | Syrup
            9 |   1/3 cup  water
           10 |   6 tbsp   sugar
           12 | Candied Lemons
           13 |   2      lemons
           14 |   1 cup  sugar
              |
              | STEPS
           16 |   1. Beat the eggs with the flour and bake for 30 minutes.
           18 |   2. Simmer the water and sugar, and pour over the cake.

      """,
  )
}

test "a group keeps its heading when a step comes before its list" with scenarios {
  check_card(
    "buns.md",
    """
      # Buns

      **Dough**

      - 2 cups flour
      - 1 cup water

      Mix the flour and water.

      Bake until golden.

      **Glaze**

      Whisk these until smooth.

      - 1 cup sugar
      - 1 tbsp milk

      Brush it over the buns.

      """,
    """
      From buns.md
            1 | Buns
              |
              | INGREDIENTS
            3 | Dough
            5 |   2 cups  flour
            6 |   1 cup   water
           12 | Glaze
           16 |   1 cup   sugar
           17 |   1 tbsp  milk
              |
              | STEPS
            3 | Dough
            8 |   1. Mix the flour and water.
           10 |   2. Bake until golden.
           12 | Glaze
           14 |   3. Whisk these until smooth.
           19 |   4. Brush it over the buns.

      """,
  )
}

test "a group keeps its heading, whatever its words" with scenarios {
  check_card(
    "bread.md",
    """
      # Bread

      ## Ingredients

      **Dough**

      - 2 cups flour
      - 1 cup water

      **If you want it sweet**

      My kids love this.

      - 1 cup sugar
      - 1 tbsp milk

      **For the trail mix**

      - 1/2 cup peanuts
      - 1/4 cup raisins

      ## Method

      1. Mix the flour and water.
      2. Bake until golden.

      """,
    """
      From bread.md
            1 | Bread
              |
              | INGREDIENTS
            5 | Dough
            7 |   2 cups  flour
            8 |   1 cup   water
           10 | If you want it sweet
           14 |   1 cup   sugar
           15 |   1 tbsp  milk
           17 | For the trail mix
           19 |   1/2 cup  peanuts
           20 |   1/4 cup  raisins
              |
              | STEPS
           24 |   1. Mix the flour and water.
           25 |   2. Bake until golden.

      """,
  )
}

test "steps that lead into lists head them, and a closing bold time gets a doubt" with scenarios {
  check_card(
    "cake.md",
    """
      # Coffee Cake

      Soak: 2 nights

      Whisk together:

      - 2 cups flour
      - 1 cup sugar

      Stir in:

      - 2 eggs
      - 1 cup milk

      Pour into a pan.

      **40 minutes at 350°F**

      """,
    """
      From cake.md
            1 | Coffee Cake
            3 | Soak: 2 nights
              |
              | INGREDIENTS
            5 | Whisk together
            7 |   2 cups  flour
            8 |   1 cup   sugar
           10 | Stir in
           12 |   2      eggs
           13 |   1 cup  milk
              |
              | STEPS
            5 |   1. Whisk together:
           10 |   2. Stir in:
           15 |   3. Pour into a pan.

      Doubtful choices
           10 | "Stir in:"
              |   Taken as a step, because it gives a cooking instruction, leads into
              |   a list of ingredients and fits its neighbors better that way. It
              |   could be a heading.
           17 | "40 minutes at 350°F"
              |   Left out as a heading. But it could be a step.

      """,
  )
}
