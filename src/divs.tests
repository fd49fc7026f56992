import server/scenarios
import ./main { check_card }
import ./post { blocks }
import ./summaries { texts }

// A bar is where one div may end and the next begin.
table Row    | cells: Str {
  measured   | "2 cups|flour"
  unit_apart | "1 1/2|cups|milk"
  unit_late  | "2|cups flour"
  counted    | "2|eggs"
  range      | "2-3|Apples, peeled and sliced"
  spelled    | "half a|lemon"
  unknown    | "2|naan"
  described  | "3|large|eggs"
  verb_unit  | "1|Slice|bread"
  verb_food  | "1|slice bread"
  verb_first | "1 cup|Cut green beans"
  stopped    | "2|Eggs, at room temperature."
  wordy      | "1|chicken that you have roasted"
  sized      | "2|14 oz cans tomatoes"
  size_late  | "1|can|tomatoes (14 oz)"
  restated   | "1 cup|(120 g) flour"
  whole      | "1 tsp salt"
  unmeasured | "Pepper"
}

// Each @ is a row's cells, or a cell's words.
table Layout | row: Str                  | cell: Str {
  flat       | "@"                       | "<div>@</div>"
  nested     | "<div class=row>@</div>"  | "<div>@</div>"
  spread     | "<div>\n@</div>"          | "<div>\n<span>@</span>\n</div>\n"
  listed     | "<li>@</li>"              | "<div><p>@</p></div>"
  tabled     | "<table><tr>@</table>"    | "<td><div>@</div>"
  spaced     | "<div><div></div>@</div>" | "<div><div>@</div></div><div>&nbsp;</div>"
}

fn Layout.of(self, cells: Str) -> Text {
  "{@row.replace("@", cells.split('|').map(words => @cell.replace("@", words)).join(""))}\n"
}

table Step | text: Str {
  order    | "Whisk the flour, milk and eggs."
  terse    | "Melt butter"
  unit     | "Slice bread"
  lower    | "fry for 3 minutes"
  unknown  | "Invert onto a plate."
  verbless | "Garlic and oil into a pan"
  wordy    | "Onions go in next."
  food     | "Salt generously."
  farewell | "Enjoy"
}

test "however a recipe is laid out in divs, each ingredient and step is one block" (
  rows: List<Row>,
  steps: List<Step>,
  layout: Layout,
) {
  var source = each("<body>", ""), expected = List<Text>()
  for row in rows {
    source.add(layout.of(row.cells))
    expected.push(row.cells.replace("|", " "))
  }

  source.add("<h2>Method</h2>\n")
  for at, step in steps { source.add(layout.of("{at + 1}|{step.text}")) }
  expect texts(blocks("a.html", source))
    == expected + ["Method"] + steps.map(step => Text(step.text))
}

test "an amount isn't joined to what isn't its food" {
  next = each("1 cup milk", "Milk: 1 cup", "Ingredients", "Filling:", "Serves 4", "Stir the milk.")
  expect texts(blocks("a.html", "<div>2 cups</div><div>{next}</div>")) == ["2 cups", next]
  expect texts(blocks("a.html", "<div>2 cups</div><div><h3>Syrup</h3></div>")).size == 2
  expect texts(blocks("a.html", "<div>2 cups</div><div class=caption>Flour</div>")).size == 2
  expect texts(blocks("a.html", "<div>Preparation</div><div>15</div><div>Minutes</div>"))[1]
    == "15 Minutes"
  expect texts(blocks("a.html", "<p>2 cups</p><p>flour</p>")).size == 2
  expect texts(blocks("a.html", "<div>4</div><ul><li>flour</ul>")).size == 2
}

test "an amount that ends its row isn't given to the next row" {
  rows = ["flour|2 cups", "eggs|3", "Whisk the eggs."].map(cells => Layout.nested.of(cells))
  expect texts(blocks("a.html", rows.join("")))
    == ["flour", "2 cups", "eggs", "3", "Whisk the eggs."]
  expect texts(blocks("a.html", "<div><div><div>1</div><div>cup</div></div><div>milk</div></div>"))
    == ["1 cup milk"]
}

test "a count after the steps isn't a step's number" {
  cells = ["1|Mix well.", "2|Stir in:", "3|Eggs"]
  expect texts(blocks("a.html", cells.map(row => Layout.nested.of(row)).join("")))
    == ["Mix well.", "Stir in:", "3 Eggs"]
}

test "an ingredient has the lines of all its divs, and a step only its own" {
  source = "<body><div>2</div>\n<div>eggs</div>\n<div>1</div>\n<p>Boil the eggs."
  expect blocks("a.html", source).map(found => "{found.line_numbers()} {found.shape}")
    == ["1-2 paragraph", "4 numbered"]
}

test "a number out of turn doesn't make a step of story" {
  source = ["1|Boil the eggs.", "12|So good!"].map(cells => Layout.nested.of(cells)).join("")
  expect blocks("a.html", source).map(found => found.shape) == [:numbered, :paragraph]
}

test "an amount and its food in separate divs are one ingredient" with scenarios {
  check_card(
    "rows.html",
    """
      <html><body><h1>Pancakes</h1>
      <h2>Ingredients</h2>
      <div><div>2 cups</div><div>flour</div></div>
      <div><div>1 1/2</div><div>cups</div><div>milk</div></div>
      <div><div>2</div><div>eggs</div></div>
      <h2>Directions</h2>
      <div><div>1</div><div>Whisk the flour, milk and eggs.</div></div>
      <div><div>2</div><div>Fry for 3 minutes.</div></div>
      </body></html>

      """,
    """
      From rows.html
            1 | Pancakes
              |
              | INGREDIENTS
            3 |   2 cups      flour
            4 |   1 1/2 cups  milk
            5 |   2           eggs
              |
              | STEPS
            7 |   1. Whisk the flour, milk and eggs.
            8 |   2. Fry for 3 minutes.

      """,
  )
}
