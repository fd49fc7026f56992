fn texts(name: Str, source: Str) -> Text { blocks(name, source).map(found => found.text).join("|") }

test "a line break ends a block, except in a web page" {
  expect texts("a.html", "<p>2\neggs</p>") == "2 eggs"
  expect texts("-", "<p>2\neggs</p>") == "2 eggs"
  expect texts("a.html", "<b>Dough</b>\n2 eggs\n1 fig") == "Dough|2 eggs|1 fig"
  expect texts("a.md", "<p>Hi</p>\r2 eggs\r1 fig") == "Hi|2 eggs|1 fig"
}

test "another encoding is read only if the post names it" {
  expect decode(concat(["<meta charset=windows-1252>", [0xbd]])).ends_with("½")
  expect decode([0xbd]) fails Undecodable {}
  expect decode("\u{feff}½") == "½"
}
