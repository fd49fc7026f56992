import server/scenarios
import ./corrected_posts { corrected }
import ./drawn_posts { Markup, paragraphs }
import ./main { check_card }
import ./summaries { layout, report_of }

table Name | text: Str {
  rise     | "Rise time"
  baking   | "Baking time"
  oven     | "Oven"
  second   | "Second rise"
  longest  | "Total resting time"
  proofing | "Proofing"
}

table Value | text: Str {
  hours     | "2 hours"
  range     | "35-40 minutes"
  hedged    | "about 1½ hrs, or until doubled"
  spelled   | "an hour"
  night     | "overnight"
  degrees   | "425°F"
  celsius   | "220C (200C fan)"
}

// A heading or a numbered item may keep its label.
type LineMarkup = Markup where it is :plain | :bold | :bold_start | :bullet

// Shows the cards and the doubts by their line numbers alone.
fn by_lines(source: Str) -> Text {
  found = report_of(source)
  cards = found.cards.map(card => {
    lines = card.entries.map(
      entry => (entry.label, entry.block.first_line, entry.heading?.first_line else 0)
    )
    "{card.title?.first_line else 0} {card.details.map(line => line.first_line)} {lines}"
  })

  "{cards} {found.doubts.map(doubt => doubt.block.first_line)}"
}

const story = "We were late.\n\n"
const list = "- 2 cups flour\n- 1 cup water"
const method = "Mix the flour and water.\n\nBake until golden."

test "wherever it is, a time or a temperature fares as a prep time does" (
  name: Name,
  value: Value,
  markup: LineMarkup,
  is_html: Bool,
  place: u8,
  has_sections: Bool,
) {
  parts: List<Text> = if has_sections {
    ["# Bread", story.repeat(9), "## Ingredients", list, "## Method", method, story.repeat(9)]
  } else {
    ["# Bread", story, list, method]
  }

  at = 1 + Int(place) % parts.size
  [usual, drawn] = [("Prep time", "10 minutes"), (name.text, value.text)].map(((left, right)) => {
    line = markup.apply("{left}:", " {right}", is_html)
    paragraphs(parts[..at] + [line] + parts[at..])
  }) else panic("there are two posts")

  expect by_lines(drawn) == by_lines(usual)
}

test "an ingredient, a note, a step, a title or a group's heading stays one" {
  (source, line) = each(
    ("{list}\n- Milk: 110°F\n\n{method}", "i Milk: 110°F"),
    ("{list}\n- Starter: 12 hours old\n\n{method}", "i Starter: 12 hours old"),
    ("{list}\n\n{method}\n\n## Notes\n\nFridge: 3 days", "n Fridge: 3 days"),
    ("{list}\n\n{method}\n\nTip: 10 minutes is enough.", "n Tip: 10 minutes is enough."),
    ("{list}\n\n{method}\n\nCool: 1 hour, on a rack.", "s Cool: 1 hour, on a rack."),
    ("## Colcannon: 30 minutes\n\n{list}\n\n{method}", "Colcannon: 30 minutes: i"),
    ("{list}\n\n**Day 2: 1 hour**\n\n{list}\n\n{method}", "[Day 2: 1 hour] i"),
  )
  found = report_of(source)
  expect layout(found)[0].contains(line) and found.cards[0].details == []
}

test "a part's time isn't a list of one ingredient" {
  found = report_of("# Bread\n\nDough: 2 hours\n\n## Ingredients\n\n{list}\n\n{method}")
  expect found.cards[0].details.map(line => line.text) == ["Dough: 2 hours"]
}

test "a heading that gives a time is printed, or gets a doubt" {
  line = each("Rise time: 2 hours", "Bread: 3 hours", "Day 1: 20 minutes")
  found = report_of("# Bread\n\n### {line}\n\n{story}## Rolls\n\n{list}\n\n{method}")
  expect found.cards[0].lines().any(shown => shown.text == line)
    or found.doubts.any(doubt => doubt.block.text == line)
}

test "corrections override these rules" {
  source = "# Bread\n\nOven: 425°F\n\n{list}\n\n1. Mix the flour.\n2. Chill: 2 hours\n3. Bake.\n\n**Add 2 eggs**"
  found = corrected(source, "story: Oven...\nnote: Chill...\nstory: Add 2 eggs")
  expect found.cards[0].details == [] and found.doubts.is_empty()
  expect layout(found)
    == ["Bread: i 2 cups flour;i 1 cup water;s Mix the flour.;n Chill: 2 hours;s Bake."]
}

test "any time or temperature under the title is on the card" with scenarios {
  check_card(
    "bread.md",
    """
      # Bread

      Posted: 3 days ago

      Prep time: 10 minutes
      Rise time: 2 hours
      Baking time: 35-40 minutes
      Oven: 425°F

      ## Ingredients

      - 2 cups flour
      - 1 cup water

      ## Method

      1. Mix the flour and water.
      2. Bake until golden.

      """,
    """
      From bread.md
            1 | Bread
            5 | Prep time: 10 minutes
            6 | Rise time: 2 hours
            7 | Baking time: 35-40 minutes
            8 | Oven: 425°F
              |
              | INGREDIENTS
           12 |   2 cups  flour
           13 |   1 cup   water
              |
              | STEPS
           17 |   1. Mix the flour and water.
           18 |   2. Bake until golden.

      """,
  )
}
