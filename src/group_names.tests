import ./report

// None of these is in the list of parts. By their wording they're foods, story or steps.
table Name | text: Str {
  syrup    | "Syrup"
  lemons   | "Candied Lemons"
  sponge   | "Sponge"
  soak     | "The overnight soak"
  crumble  | "Crumble mix"
  longest  | "bits for on top"
}

// A layout has what goes around and between paragraphs, and between the lines of one.
table Layout | file: Str | opening: Str | gap: Str                     | line_break: Str {
  text       | "a.txt"   | ""           | "\n\n"                       | "\n"
  markdown   | "a.md"    | ""           | "\n\n"                       | "<br>\n"
  bullets    | "a.md"    | ""           | "\n\n"                       | "\n- "
  paragraphs | "a.html"  | "<p>"        | "</p><p>"                    | "<br>"
  breaks     | "a.html"  | "<body>"     | "<br>\n<br />"               | "<br>\n"
  divisions  | "a.html"  | "<div>"      | "</div><div><br></div><div>" | "</div><div>"
}

fn groups(name: Str, source: Str) -> List<Text> {
  [card] = report.of(name, source).cards else panic("expected one card")
  card.groups(:ingredients).map(group => {
    "{group.heading?.text else "-"}: {group.lines.map(line => line.text).join(", ")}"
  })
}

const method = "Beat the eggs with the flour and bake."

test "a card has the groups that the post was laid out in" (
  first: Name?,
  second: Name,
  others: List<Name>,
  layout: Layout,
) {
  // The salt has an amount below it too, but no blank line above.
  items: List<Text> = ["2 cups flour", "Salt", "3 eggs"]
  names: List<Name?> = [first, second] + others.first_items(3).map(name => some(name))
  lists = names.map(name => {
    lines = if name is some(given) { [Text(given.text)] + items } else { items }
    lines.join(layout.line_break)
  })

  source = "{layout.opening}<h1>Tea</h1>{layout.gap}{lists.join(layout.gap)}{layout.gap}{method}"
  expect groups(layout.file, source)
    == names.map(name => "{name?.text else "-"}: {items.join(", ")}")
}

fn group_count(list: Str) -> Size { groups("a.md", "# Tea\n\n{list}\n\n{method}").size }

const base = "2 cups flour\n3 eggs"

test "a first line is a name only if a later plain line is" {
  expect groups("a.md", "# Tea\n\nCooking spray\n{base}\n\n{method}")
    == ["-: Cooking spray, 2 cups flour, 3 eggs"]
  expect groups("a.md", "# Tea\n\nOil\n{base}\n\n**Glaze**\n\nButter\n1 cup sugar\n\n{method}")
    == ["-: Oil, 2 cups flour, 3 eggs", "Glaze: Butter, 1 cup sugar"]
  expect groups("a.md", "# Tea\n\nSponge\n{base}\n\nGlaze\n1 cup sugar\n\n{method}")
    == ["Sponge: 2 cups flour, 3 eggs", "Glaze: 1 cup sugar"]
}

test "any other line among the ingredients stays one" {
  lines = each(
    "Salt\n\n1 cup milk",
    "Salt\nPepper",
    "- Salt\n1 cup milk",
    "Salt, fine\n1 cup milk",
    "Good flaky white sea salt\n1 cup milk",
    "Pinch of salt\n1 cup milk",
    "An onion\n1 cup milk",
    "1/0 cup cream\n1 cup milk",
    "~~1 lime~~\nSalt\n1 cup milk",
  )
  expect group_count("{base}\n{lines}") == 1
  if not lines.starts_with("~") { expect group_count("{base}\n\n{lines}") == 1 }
}

test "in HTML a list is directly below a paragraph, and another paragraph isn't" {
  start = "<p>2 cups flour<br>3 eggs</p><p>Syrup</p>"
  item = each("1 cup sugar", "<p>1 cup sugar</p>")
  expect groups("a.html", "{start}<ul><li>{item}</li></ul><p>{method}")[1] == "Syrup: 1 cup sugar"
  expect groups("a.html", "{start}<p>1 cup sugar</p><p>{method}").size == 1
}
