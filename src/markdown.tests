fn outline(source: Str) -> Text {
  blocks(source).map(found => "{found.first_line} {found.shape} {found.text}").join(" | ")
}

test "blocks keep their shapes and their lines" {
  expect outline("---\ntitle: \"Pie\"\n---\n\n## Dough") == "2 page_title Pie | 5 heading(2) Dough"
  expect outline("Pie\r\n===\r\n**Dough:**\r\n_Yum_")
    == "1 heading(1) Pie | 3 bold Dough: | 4 italic Yum"
  expect outline("* 1 egg\n> 2. Bake\n\n***") == "1 bullet 1 egg | 2 numbered Bake"
  expect outline("|Amount|Food|\n|-|-|\n|2 cups|rice|")
    == "1 caption |Amount|Food| | 3 bullet 2 cups rice"
  expect outline("|1 cup|cream|\n|-|-|\n|2|eggs|") == "1 bullet 1 cup cream | 3 bullet 2 eggs"
  expect outline("<!--\n1 egg\n-->\n<b>Dough</b><br>1 fig") == "4 bold Dough | 4 paragraph 1 fig"
}

test "inline marks go, and what only looks like them stays" {
  expect outline("1 [pie crust](/crust), *cold*") == "1 paragraph 1 pie crust, cold"
  expect outline("[![2 eggs](a.jpg)](big.jpg)") == ""
  expect outline("~~2~~ 3 eggs") == "1 paragraph 3 eggs"
  expect outline("2*400g or 4*200g tins") == "1 paragraph 2*400g or 4*200g tins"
  expect outline("Bake <about 5 min> \\*hot\\*") == "1 paragraph Bake <about 5 min> *hot*"
}

test "wrapped lines are joined, and ingredients aren't" {
  wrapped = "Pour the batter into the pan, and bake it in the middle\nof the oven for\n25 minutes."
  expect blocks(wrapped).map(found => found.line_numbers()) == ["1-3"]
  expect outline("- 2 pears, peeled\n  and cored") == "1 bullet 2 pears, peeled and cored"

  long = "Kosher salt and freshly ground black pepper, to taste"
  expect blocks("{long}\n2 eggs\nmilk\n{long}\nbutter").size == 5
}

test "what's dropped takes no other line with it, and leaves the line numbers right" {
  expect outline("![a mug of\ncider](a.jpg)\n\n1 egg") == "4 paragraph 1 egg"
  expect outline("[1]: http://example.com/a/very/long/address/for/the/cider/press\nStir it.")
    == "2 paragraph Stir it."
}
