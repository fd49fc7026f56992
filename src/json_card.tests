import ./printed_posts { Posts, lines_of, reports }

fn read_line(role: Str, line: json.Node) -> Text {
  "{role} {line.at("first_line").int()}-{line.at("last_line").int()}: {line.at("text").text()}"
}

fn read_card(recipe: json.Node) -> List<Text> {
  var lines = List<Text>()
  if recipe.at("title").has_value() { lines.push(read_line("title", recipe.at("title"))) }
  for detail in recipe.at("details").items() { lines.push(read_line("detail", detail)) }
  for role in ["ingredient", "step", "note"] {
    for group in recipe.at("{role}s").items() {
      if group.at("heading").has_value() { lines.push(read_line("heading", group.at("heading"))) }
      for line in group.at("lines").items() { lines.push(read_line(role, line)) }
    }
  }

  lines
}

fn shown(role: Str, line: Block) -> Text {
  "{role} {line.first_line}-{line.last_line}: {line.text}"
}

test "JSON has every line and every doubt, with its words and line numbers" (posts: Posts) {
  found = reports(posts)
  page = render(found)
  printed = json.parse(page)
  expect printed.root().list(f: post => post.at("post").text()) == found.map(post => post.name)
  for at, post in found {
    written = printed.root().item(at)
    expect written.at("no_card_because").has_value() == post.cards.is_empty()
    expect written.at("cards").list(f: read_card)
      == post.cards.map(recipe => lines_of(recipe).map(((role, line)) => shown(role.name, line)))
    expect written.at("doubts")
        .list(f: doubt => read_line(doubt.at("explanation").text(), doubt.at("line")))
      == post.doubts.map(doubt => shown(doubt.explanation, doubt.block))
  }
}

test "JSON gives both ends of an amount, and a size, as exact fractions" (
  low: u16,
  gap: u16,
  size: u16,
) {
  // No third reduces, so these are printed as they're written.
  (from, to, ounces) =
    ("{3 * Int(low) + 1}/3", "{3 * (Int(low) + gap) + 2}/3", "{3 * Int(size) + 1}/3")
  source = "Ingredients\n- {from} to {to} ({ounces} oz) cans beans\n- 1 onion\n\nFry the onion."
  page = render([report.of("a.md", source)])
  printed = json.parse(page)
  group = printed.root().item(0).at("cards").item(0).at("ingredients").item(0)
  parts = group.at("lines").item(0).at("parts")
  expect parts.at("amount").at("value").text() == from
  expect parts.at("amount").at("up_to").text() == to
  expect parts.at("package_size").at("amount").at("value").text() == ounces
}
