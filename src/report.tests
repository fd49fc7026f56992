import ./drawn_posts { Markup }
import ./headings
import ./summaries { doubted, report_of, titles }

const soup = "## Leek Soup\n3 leeks\n1 l stock\n\nSimmer the leeks in the stock.\n\n"
const butter = "1 cup butter\n2 cups sugar\n\nBeat the butter and sugar.\n"

test "each recipe in a post gets a card" {
  expect titles(report_of("{soup}## Fudge\n{butter}")) == ["Leek Soup", "Fudge"]
  expect titles(report_of("{soup}## Tablet\nIngredients\n{butter}")) == ["Leek Soup", "Tablet"]
  expect titles(report_of("{soup}## Sweet butter\n{butter}")) == ["Leek Soup", "Sweet butter"]
}

test "a part of a recipe stays on its card" {
  expect titles(report_of("{soup}## Topping\nIngredients\n{butter}")) == ["Leek Soup"]
  expect titles(report_of("{soup}## Butter sauce\n{butter}")) == ["Leek Soup"]
}

test "a second recipe that isn't convincing is mentioned" {
  found = of("a.md", "{soup}## Fudge\n1 cup butter\n2 cups sugar")
  expect found.cards.size == 1
  expect found.doubts.map(doubt => doubt.explanation)
    == ["From here to line 9 looks like a recipe, but none of its steps says how to cook anything."]
}

test "a close call is mentioned even where its stretch gets no card" {
  expect doubted(
    report_of(
      "{soup}## Fudge\n1 cup butter\n2 cups sugar\n\nWe were late.\n\nI was tired.\n\nLet it sit."
    )
  ) == ["1 cup butter", "Let it sit."]
  expect doubted(
    report_of("Beach bag:\n- Sunscreen\n- 2 lemons\n\nPreheat the oven.\n\nBake.\n\n{soup}")
  ) == ["2 lemons", "Preheat the oven."]
}

const samples = embed "../test/posts/"

// Shows each card's title, and then the line numbers of its ingredients, its steps and its notes.
fn layout(name: Str) -> Text {
  (_, bytes) = samples.first_where(sample => sample.0 == name) else panic("there's no such sample")
  found = of(name, bytes.utf8_lossy())
  if found.refusal is some(refusal) { return refusal.name }

  var parts = List<Text>()
  for recipe in found.cards {
    parts.push(recipe.title?.text else "none")
    for section in headings.Section.all {
      groups =
        recipe.groups(section).map(group => group.lines.map(line => "{line.first_line}").join(" "))
      parts.push(groups.join(", "))
    }
  }

  parts.join("|")
}

test "whole posts" {
  expect layout("blogger-chili.html") == "Snow day chili|9 10 11 12 13 14 15 16|17 18 19 20|21"
  expect layout("chatty-bread.md")
    == "on banana bread and breakups|7 8 9 10 11 12 13|15 17 19 21|25"
  expect layout("dal.html") == "Camping Trip Dal|10 11 12, 15 16 17 18|21 25 28|"
  expect layout("coffee-cake.txt") == "GRANDMA'S COFFEE CAKE|6 7, 10 11, 14 15|3 5 9 13 17|"
  expect layout("pasta.md") == "Weeknight Pasta|14 15 16 17 18 19|23 24 25 26 27|31 32"
  expect layout("plugin-cookies.html")
    == "Brown Butter Cookies|20 21 22 23 24 25|28 29, 31 31|33 34"
  expect layout("haul.md") == "no_cooking"
  expect layout("review.md") == "few_ingredients"
}

// The kinds of thing that a post is made of.
table Piece   | text: Str {
  anecdote    | "My aunt was 3 hours late."
  tip         | "Bring 2 tram tickets"
  ingredients | "Ingredients"
  steps       | "Method"
  notes       | "Notes"
  group       | "For the filling:"
  title       | "Plum Cake"
  flour       | "1⅓ cups flour"
  plums       | "2-3 (14 oz) cans plums"
  salt        | "Salt"
  lead_in     | "Stir in:"
  mix         | "Mix the flour and plums."
  advice      | "Tip: it keeps a week."
  serves      | "Serves 4"
}

test "in any jumble of a post, a card's lines are where it says" (
  before: List<(Piece, Markup)>,
  after: List<(Piece, Markup)>,
  is_html: Bool,
) {
  core: List<(Piece, Markup)> = [
    (:ingredients, :bold),
    (:flour, :bullet),
    (:plums, :bullet),
    (:mix, :numbered),
  ]
  pieces = before + core + after
  lines = pieces.map(((piece, style)) => style.apply(piece.text, is_html: is_html))
  found = of(if is_html { "a.html" } else { "a.md" }, lines.join("\n\n"))
  for recipe in found.cards {
    shown = recipe.details
      + recipe.entries.map(entry => entry.block)
      + recipe.entries.filter_map(entry => entry.heading)
    for line in shown + [recipe.title].filter_map(title => title) {
      expect line.first_line % 2 == 1 and line.last_line == line.first_line
      expect line.text == pieces[line.first_line / 2].0.text
    }
  }
}

test "no amount of story changes the recipe" (
  before: List<(Bool, Markup)>,
  after: List<(Bool, Markup)>,
) {
  source = "{ramble(before)}\n\n{soup}{ramble(after)}"
  [recipe] = of("a.md", source).cards else panic("expected one card")
  expect recipe.entries.map(entry => entry.block.text)
    == ["3 leeks", "1 l stock", "Simmer the leeks in the stock."]
}

fn ramble(pieces: [(Bool, Markup)]) -> Text {
  pieces
    .map(
      ((is_tip, style)) => style.apply(if is_tip { Piece.tip.text } else { Piece.anecdote.text })
    )
    .join("\n\n")
}

const scraps =
  "1 2 / ½ - – . , : ( ) [ ] ![ ]( * ** _ \\ < <b> <li> # | oz cans a of é each step Ingredients:"

test "scraps of markup and numbers never cause a panic" (choices: List<(u8, u8)>) {
  options = scraps.words().list()
  gaps = ["", "", " ", " ", "\n"]
  jumble = choices
    .map(((scrap, gap)) => "{options[Int(scrap) % options.size]}{gaps[Int(gap) % gaps.size]}")
    .join("")
  found = of("a.md", "{soup}{jumble}")
  expect found.blocks.all(labeled => labeled.block.text != "")
}

test "a line about how long ago is never on a card or in a doubt" (
  style: Markup,
  place: u8,
  number: u8,
  unit: u8,
) {
  numbers = ["One", "two", "A", "6", "1.5", "Two and a half", "Twenty-one"]
  spans = ["year", "Years", "months", "week", "days", "decade"]
  link = "{numbers[Int(number) % numbers.size]} {spans[Int(unit) % spans.size]} ago: Apple Slab Pie"
  var lines: List<Text> = ["**Soup**", "3 leeks", "1 l stock", "Chop the leeks.", "Simmer them."]
  lines.insert(Int(place) % (lines.size + 1), style.apply(link))

  found = of("a.md", lines.join("\n\n"))
  expect found.cards.map(recipe => (recipe.title?.text, recipe.entries.size)) == [("Soup", 4)]
  expect found.doubts.all(doubt => doubt.block.text != link)
}
