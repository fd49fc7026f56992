import ./report

// None of these is in the list of parts. By their wording they're foods, story or steps.
table Name | text: Str {
  syrup    | "Syrup"
  lemons   | "Candied Lemons"
  sponge   | "Sponge"
  soak     | "The overnight soak"
  crumble  | "Crumble mix"
  longest  | "bits for on top"
}

// A layout has what goes around and between paragraphs, and between the lines of one.
table Layout | file: Str | opening: Str | gap: Str                     | line_break: Str {
  text       | "a.txt"   | ""           | "\n\n"                       | "\n"
  markdown   | "a.md"    | ""           | "\n\n"                       | "<br>\n"
  bullets    | "a.md"    | ""           | "\n\n"                       | "\n- "
  paragraphs | "a.html"  | "<p>"        | "</p><p>"                    | "<br>"
  breaks     | "a.html"  | "<body>"     | "<br>\n<br />"               | "<br>\n"
  divisions  | "a.html"  | "<div>"      | "</div><div><br></div><div>" | "</div><div>"
}

fn groups(name: Str, source: Str) -> List<Text> {
  [card] = report.of(name, source).cards else panic("expected one card")
  card.groups(:ingredients).map(group => {
    "{group.heading?.text else "-"}: {group.lines.map(line => line.text).join(", ")}"
  })
}

const method = "Beat the eggs with the flour and bake."

test "a card has the groups that the post was laid out in" (
  first: Name?,
  second: Name,
  others: List<Name>,
  layout: Layout,
) {
  // The salt has an amount below it too, but no blank line above.
  items: List<Text> = ["2 cups flour", "Salt", "3 eggs"]
  names: List<Name?> = [first, second] + others.first_items(3).map(name => some(name))
  lists = names.map(name => {
    lines = if name is some(given) { [Text(given.text)] + items } else { items }
    lines.join(layout.line_break)
  })

  source = "{layout.opening}<h1>Tea</h1>{layout.gap}{lists.join(layout.gap)}{layout.gap}{method}"
  expect groups(layout.file, source)
    == names.map(name => "{name?.text else "-"}: {items.join(", ")}")
}
