import server/scenarios
import ./main { check_card }
import ./post { blocks }
import ./summaries { texts }

// What's between the square brackets may be in a button.
table Line   | html: Str {
  timer      | "<p>Bake for [20 minutes], until golden.</p>"
  range      | "<p>Rest for [1&ndash;2&nbsp;hrs].</p>"
  spelled    | "<p>Chill [for half an hour] or [overnight].</p>"
  short      | "<p>Boil for [⏱30s], and fry for [(3:00)].</p>"
  styled     | "<p>Bake. [<svg><title>x</title></svg>Start <b>20</b>-minute timer]</p>"
  minutes    | "<p>Bake for [20] minutes.</p>"
  in_step    | "<p>Add [2 cups flour] and [½ tsp hing].</p>"
  measured   | "<li>[2 cups\nflour]</li>"
  counted    | "<li>[2 large eggs]</li>"
  later      | "<li>[Eggs: 2]</li>"
  package    | "<li>[14 oz can] tomatoes</li>"
  amount     | "<li>[250 g] flour</li>"
  count      | "<li>[2] <i>large</i> eggs</li>"
  food       | "<li>2 cups [flour], sifted</li>"
  unmeasured | "<li>[Salt, to taste]</li>"
  step       | "<li>[Whisk the eggs.]</li>"
}

table Control | words: Str {
  print       | "Print"
  copy_it     | "Copy"
  double      | "2x"
  half        | "½x"
  page        | "2"
  servings    | "4 servings"
  pan         | "9-inch"
  units       | "Cups"
  mode        | "Cook mode"
  cart        | "Add 3 ingredients to cart"
  day         | "Recipe of the day"
  hidden      | "Save<span hidden> 20 minutes</span>"
}

test "a recipe reads the same with its times and foods in buttons, and with controls beside them" (
  drawn: List<(Line, Control?)>,
) {
  var plain = each("<body>", ""), marked = copy plain
  for (line, control) in drawn {
    plain.add("{line.html.replace("[", "").replace("]", "")}\n")
    marked.add(line.html.replace("[", "<button type=button>").replace("]", "</button>"))
    if control is some(shown) { marked.add("<li><button>{shown.words}</button></li>") }
    marked.push('\n')
  }

  expect texts(blocks("a.html", marked)) == texts(blocks("a.html", plain))
}

test "a control stays off a line of the recipe" {
  button = "<button>{each(Control.all).words}</button>"
  expect texts(blocks("a.html", "<ol><li>{button}Melt butter.<li>2 eggs {button}</ol>"))
    == ["Melt butter.", "2 eggs"]
  expect texts(
    blocks("a.html", "<li>2 eggs <button>Buy eggs</button></li><p><button>Chicken</button>")
  ) == ["2 eggs"]
}

test "a button's words don't run into those beside it" {
  expect texts(blocks("a.html", "<p><button>2 cups</button>flour")) == ["2 cups flour"]
  expect texts(blocks("a.html", "<p>1<button>14 oz can</button>")) == ["1 14 oz can"]
  expect texts(blocks("a.html", "<div><button>2 cups flour</button><button>3 eggs</button></div>"))
    == ["2 cups flour", "3 eggs"]
}

test "a button that's never closed ends with the element around it" {
  expect texts(blocks("a.html", "<p><button>Print</p><p>Bake for 20 minutes.</p>"))
    == ["Bake for 20 minutes."]
}

test "a time or an ingredient in a button is on the card" with scenarios {
  check_card(
    "buttons.html",
    """
      <html><body><h1>Pancakes</h1>
      <h2>Ingredients</h2>
      <p><button>1x</button> <button>2x</button> <button>Print</button></p>
      <ul><li><button>2 cups flour</button></li>
      <li>1 cup milk</li>
      <li>2 eggs</li></ul>
      <h2>Directions</h2>
      <p>Whisk the flour, milk and eggs. <button>Copy</button></p>
      <p>Bake for <button>20 minutes</button>, until golden.</p>
      </body></html>

      """,
    """
      From buttons.html
            1 | Pancakes
              |
              | INGREDIENTS
            4 |   2 cups  flour
            5 |   1 cup   milk
            6 |   2       eggs
              |
              | STEPS
            8 |   1. Whisk the flour, milk and eggs.
            9 |   2. Bake for 20 minutes, until golden.

      """,
  )
}
