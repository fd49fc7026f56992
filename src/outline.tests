import ./drawn_posts { paragraphs }
import ./report

// `is_part` is whether it's known as a part of a dish, and so never starts a card of its own.
table Name  | is_part: Bool | text: Str {
  glaze     | true          | "Glaze"
  trail_mix | true          | "For the trail mix"
  yeast     | true          | "For the nutritional yeast topping"
  syrup     | false         | "Syrup"
  apples    | false         | "Apples"
  condition | false         | "If you want it sweet"
  question  | false         | "What goes on top"
  order     | false         | "Make the syrup"
}

table Style | pattern: Str {
  heading   | "### @"
  bold      | "**@**"
  colon     | "@:"
}

table Listing | lines: Str {
  measured    | "- 1 cup sugar\n- 1 tbsp milk"
  plain       | "2 tbsp honey\n1 tsp salt"
  counted     | "- 2 lemons\n- 3 eggs"
}

table Between | text: Str {
  nothing     | ""
  step        | "Whisk these until smooth."
  numbered    | "1. Whisk these until smooth."
  bold_step   | "**Whisk these until smooth**"
  remark      | "My kids love this."
  bold_remark | "**My kids love this**"
  pointer     | "You will need these:"
  tip         | "Tip: it keeps a week."
  lead_in     | "Whisk together:"
}

// What's `between` is just above the list if `is_above`, and otherwise just below it.
data Group { name: Name, listing: Listing, between: Between, is_above: Bool }

type Groups = List<Group> where it.size <= 2

fn Group.source(self, heading: Str, style: Style) -> Text {
  lines = [@listing.lines, @between.text].map(text => Text(text))
  paragraphs(
    [style.pattern.replace("@", heading)] + if @is_above { lines.reversed() } else { lines }
  )
}

fn groups_in(source: Str) -> List<Text> {
  report.of("a.md", source).cards.flat_map(card => {
    card.groups(:ingredients).map(group => {
      "{group.heading?.text.trim_suffix(":") else "-"}: {group.lines.map(line => line.text).join("\n")}"
    })
  })
}

const dough = "- 2 cups flour\n- 1 cup water"
const method = "Mix the flour and water.\n\nBake until golden."

// Where the steps are that use the first group.
type Layout = with_sections | steps_last | steps_after_first

test "each list is under its own heading, with a step or a remark above it or below it" (
  first: Group,
  second: Group,
  others: Groups,
  layout: Layout,
  style: Style,
) {
  set_time_limit(120s)
  var parts: List<Text> = ["# Buns"], expected = List<Text>(), follows_part = true
  if layout is :with_sections { parts.push("## Ingredients") }
  for at, group in [first, second] + others {
    // After steps, one name that isn't a part's below another is the title of a second dish.
    name = if follows_part or group.name.is_part { group.name } else { Name.glaze }
    follows_part = name.is_part
    parts.push(group.source(name.text, style))
    expected.push("{name.text}: {group.listing.lines.replace("- ", "")}")
    if at == 0 and layout is :steps_after_first { parts.push("Stir the sugar into the milk.") }
  }

  if layout is :with_sections { parts.push("## Method") }
  parts.push("Stir the sugar into the milk.\n\nBake until golden.")
  expect groups_in(paragraphs(parts)) == expected
}

test "a last group keeps its list, even if that has no units and its only step is above it" {
  name = each(Name.all)
  listing = each(Listing.all)
  group = Group {
    name,
    listing,
    between: each(Between.step, :numbered),
    is_above: each(false, true),
  }

  source = paragraphs(["# Buns", "**Dough**", dough, method, group.source(name.text, :bold)])
  expect groups_in(source).map(found => found.cut(':').0) == ["Dough", name.text]
}

test "a part's list stays, even if it has no amounts" {
  list = "- Sugar\n- Milk"
  between = each(Between.nothing, :step, :remark, :tip).text
  (upper, lower) = each((between, list), (list, between))
  source = paragraphs(["# Buns", "**Dough**", dough, "**Glaze**", upper, lower, method])
  expect groups_in(source).last() == "Glaze: Sugar\nMilk"
}

test "a plain name heads its list, with a step or a remark between them" {
  name = each("Glaze", "Syrup", "*Syrup*")
  between = each(Between.nothing, :step, :remark).text
  lines = [name, between, Listing.plain.lines].filter(line => line != "").join("\n")
  source = paragraphs(["# Buns", "Sponge\n2 cups flour\n1 cup water", lines, method])
  expect groups_in(source).last() == "{name.replace("*", "")}: {Listing.plain.lines}"
}

fn title_and_groups(source: Str) -> Text {
  [card] = report.of("a.md", source).cards else panic("expected one card")
  names = card.groups(:ingredients).map(group => group.heading?.text else "-")
  "{card.title?.text else "none"}: {names.join(", ")}"
}

const glaze = "**Glaze**\n\n- 1 cup sugar\n- 1 tbsp milk"

test "a title or a heading of the story isn't a group's, for being above the first list" {
  story = "We were late.\n\n"
  expect title_and_groups("# Sunday\n## Why I love it\n{story}{dough}\n\n{glaze}\n\n{method}")
    == "Sunday: -, Glaze"
  expect title_and_groups("# Sunday\n## Apple Pie\n{story}{dough}\n\n{glaze}\n\n{method}")
    == "Apple Pie: -, Glaze"
  expect title_and_groups("# Sunday\n## Our week\n{story.repeat(3)}{dough}\n\n{glaze}\n\n{method}")
    == "Sunday: -, Glaze"
  expect title_and_groups("# Sunday\n## Champ\nPreheat the oven.\n\n{dough}\n\n{method}")
    == "Champ: -"
}

test "a heading over equipment, or over a remark, doesn't name the list after that" {
  between =
    each("**Equipment**\n- Bowl\n- Whisk\n\nWe were late.", "**Why I like it**\n\nWe were late.")
  source = "# Buns\n## Ingredients\n**Dough**\n{between}\n\n{dough}\n\n{method}"
  expect title_and_groups(source) == if between.contains("Why") { "Buns: Dough" } else { "Buns: -" }
}

test "a step that leads into a list names it, unless a group's heading does" {
  extra = "Top with:\n- 1 cup sugar"
  expect title_and_groups("# Buns\n{dough}\n## Method\n### Baking\n{method}\n\n{extra}")
    == "Buns: -, Top with:"
  expect title_and_groups("# Buns\n{dough}\n\n**Dough**\n\n{method}\n\n{extra}")
    == "Buns: -, Top with:"
  expect title_and_groups("**Buns**\n\nStir in:\n{dough}\n\n{method}") == "Buns: Stir in:"
}

test "links below a part's steps are still left off" {
  source =
    "# Buns\n{dough}\n## Method\n**Glaze**\n\n{method}\n\n- 10 Ways With Eggs\n- 3 Bean Chili"
  expect title_and_groups(source) == "Buns: -"
}

test "a remark in italics doesn't take a part's place" {
  source = "# Buns\n\n**Dough**\n\n{dough}\n\n**Glaze**\n\n*So good*\n\n{dough}\n\n{method}"
  expect title_and_groups(source) == "Buns: Dough, Glaze"
}
