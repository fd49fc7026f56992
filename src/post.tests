import ./ingredient
import ./summaries { texts }

test "a line break ends a block, except in a web page" {
  expect texts(blocks("a.html", "<p>2\neggs</p>")) == ["2 eggs"]
  expect texts(blocks("-", "<p>2\neggs</p>")) == ["2 eggs"]
  expect texts(blocks("a.html", "<b>Dough</b>\n2 eggs\n1 fig")) == ["Dough", "2 eggs", "1 fig"]
  expect texts(blocks("a.md", "<p>Hi</p>\r2 eggs\r1 fig")) == ["Hi", "2 eggs", "1 fig"]
}

test "another encoding is read only if the post names it" {
  expect decode(concat(["<meta charset=windows-1252>", [0xbd]])).ends_with("½")
  expect decode([0xbd]) fails Undecodable {}
  expect decode("\u{feff}½") == "½"
}

// Pieces of a post. Each @ is a word that a reader sees, and becomes the number of its line.
table Scrap       | markdown: Str                              | html: Str {
  word            | "@"                                        | "@"
  blank           | ""                                         | "<p>"
  sentence        | "@ the onions and the @."                  | "<p>@ the\n@.</p>"
  wrapped         | "@ the onions with the\n@ and the\n@."     | "@<br>\n@<br><br>@"
  long_line       | "@ a line that is long enough for an editor to have wrapped" | "<pre>@\n\n@</pre>"
  bullet          | "- @\n  @"                                 | "<ul><li>@\n<li>@</ul>"
  heading         | "## @"                                     | "<h2\nid=a>@</h2>"
  emphasis        | "**@ and\n@** ~~x or\nx~~ @"               | "<b>@\n@</b> <s>x\nx</s> @"
  photo           | "![a mug of\ncider](a.jpg) @"              | "<img src=a\nalt='x\nx'>@"
  linked_photo    | "[![x of\nx](a.jpg)](b.jpg \"x of\nx\") @" | "<a\nhref=a><img></a>@"
  link            | "[@ of\n@](a.html \"x of\nx\") @"          | "@ &#10; @&NewLine; @"
  link_definition | "[1]: http://example.com/an/address/that/is/as/long/as/a/wrapped/line" | "<script>\nx\n</script>"
  rule            | "------------------------------------------------------------" | "<hr>"
  comment         | "<!-- x of\nx --> @"                       | "<!-- x\nx -->@"
  row             | "| @ | @ |"                                | "<table><tr><td>@\n<td>@</table>"
  run_in          | "Method: @ the\n@."                        | "<p>Method: @\n@</p>"
}

test "every word of a post is in one block, in order, and that block says where" (
  scraps: List<Scrap>,
) {
  is_html = each(false, true)
  pattern = scraps.map(scrap => Text(if is_html { scrap.html } else { scrap.markdown })).join("\n")
  var lines = List<Text>(), expected = List<Int>()
  for at, line in pattern.split('\n').list() {
    lines.push(line.replace("@", "w{at + 1}"))
    expected.grow_by(line.count("@"), at + 1)
  }

  source = lines.join(each("\n", "\r\n", "\r"))
  var seen = List<Int>()
  for found in if is_html { blocks("a.html", "<body>{source}") } else { blocks("a.md", source) } {
    marks = found.text.words().filter_map(word => word.trim_suffix(".").strip_prefix("w")?.to_int())
    seen.extend(marks)
    if marks.is_empty() { continue }
    expect found.first_line <= marks[0] and marks[marks.size - 1] <= found.last_line

    // Nor does it claim lines that it has no words from.
    if found.text.starts_with("w") and found.text.trim_suffix(".").bytes is [.., '0'..='9'] {
      expect (found.first_line, found.last_line) == (marks[0], marks[marks.size - 1])
    }
  }

  expect seen == expected
}

test "what only looks like markup takes no words with it" {
  expect texts(blocks("a.md", "1. Cook until <a few remain.\n2. Serve."))
    == ["Cook until <a few remain.", "Serve."]
  expect texts(blocks("a.md", "1. Stir <!-- well\n2. Serve.")) == ["Stir <!-- well", "Serve."]
  expect texts(blocks("a.html", "<p>Stir <!-- well<p>Serve.")) == ["Stir <!-- well", "Serve."]
  expect texts(blocks("a.md", "[Optional] 1 fig, as [here]: http://a.example"))
    == ["[Optional] 1 fig, as [here]: http://a.example"]
}

test "a number that was wrapped onto the next line isn't a step's number or a bullet" {
  expect texts(blocks("a.txt", "Heat the oven to\n350. Bake it."))
    == ["Heat the oven to 350. Bake it."]
  expect texts(blocks("a.txt", "1. Cut it into\n12. Bake it.")) == ["Cut it into 12. Bake it."]
  expect texts(blocks("a.txt", "Cut it and\ninto\n12. Bake it."))
    == ["Cut it and into 12. Bake it."]
  simmer = "Whisk in the milk, a little at a time, and simmer it for 10"
  expect texts(blocks("a.txt", "{simmer}\n- 15 minutes.")) == ["{simmer} - 15 minutes."]

  expect texts(blocks("a.txt", "1. Find a tin to bake it in and\n2. Grease it.")).size == 2
  expect texts(blocks("a.txt", "- {simmer}\n- 15 figs")).size == 2
}

test "a wrapped number is kept even if an amount of food follows it" {
  expect texts(blocks("a.md", "[So] stir\n350. figs to\n12. 2 figs"))
    == ["[So] stir", "350. figs to 12. 2 figs"]
  expect texts(blocks("a.md", "2 figs, cut into\n12. 2 eggs go in"))
    == ["2 figs, cut into 12. 2 eggs go in"]
  expect texts(blocks("a.md", "1. 1 cup salt and\n3. 2 eggs")) == ["1 cup salt and", "2 eggs"]
}

const prose_words = """
  stir the figs to about for into 2 12. 350. 400) 10 <a <b <i <time < > <!-- [ ] [a] ]: http://a.example
  """.words()
  .map(word => Text(word))

test "a sentence keeps its words, whatever they resemble and wherever it's wrapped" (
  choices: List<(u8, Bool)>,
) {
  var source = "[So] stir", previous = "stir"
  for (choice, wraps) in choices {
    word = prose_words[Int(choice) % prose_words.size]

    // This would close a real tag.
    if word == ">" and source.has('<') { continue }

    // Only after a word that dangles can a small number be told from a step's. At the start of a
    // line, > would be a quote, and [ could begin a link's definition.
    may_wrap = previous is "the" | "to" | "about" | "for" | "into" or word is "350." | "400)"
    source.add("{if wraps and may_wrap and word is not ">" | "[" { "\n" } else { " " }}{word}")
    previous = word
  }

  expect without_markup("a.md", "{source}\n\nServe.").map(found => found.text).join(" ")
    == "{source.replace("\n", " ")} Serve."
}

// Leaves out the blocks that can't go on a card.
fn body(name: Str, source: Str) -> Text {
  blocks(name, source)
    .filter(found => found.shape is not :caption | :furniture)
    .map(found => "{if found.shape is :heading(_) { "# " } else { "" }}{found.text}")
    .join("|")
}

test "a caption, a heading or hidden text doesn't spread to the words beside it" {
  photo = "[caption id=\"a\"]<img src=\"a.jpg\"> The batter[/caption]"
  expect body("a.html", "{photo} Chill it.") == "Chill it."
  expect body("a.html", "Chill it. {photo}") == "Chill it."
  expect body("a.html", "<body><li><span class=comment>optional:</span> 1 fig") == "optional: 1 fig"
  expect body("a.html", "<body><table><thead><tr><th>Food<tbody><tr><td>1 fig") == "1 fig"
  expect body("a.html", "<body><ul><li hidden>Buy now<li>1 fig</ul>") == "1 fig"
  expect body("a.html", "<body><h2>Method</h3>Chill it.") == "# Method|Chill it."
}

// Each @ is a word of the recipe, and each x is one that's set apart from it.
table Apart        | html: Str {
  shortcode_before | "<p>[caption width=\"3\"]<img src=a> x[/caption] @"
  shortcode_after  | "<p>@ [caption width=\"3\"]<img src=a> x[/caption]"
  shortcodes       | "<p>[caption]x[/caption]@[caption]x[/caption]@"
  linked_shortcode | "<p>@[caption]<a href=a><img src=a></a> <b>x</b> x[/caption]@"
  figure           | "<figure><img src=a><figcaption>x</figcaption></figure>@"
  header           | "<table><thead><tr><th>x<th>x<tbody><tr><td>@<td>@</table>"
  hidden_row       | "<table><tr hidden><td>x<tr><td>@<td hidden>x<td>@</table>"
  hidden_item      | "<ul><li>@<li hidden>x<ul><li>x<li>x</ul>x<li>@</ul>"
  comment_item     | "<ul><li class=comment>x<li>@</ul>"
  hidden_paragraph | "<p hidden>x<p>@"
  heading          | "<h2 hidden>x</h3>@"
  menu             | "<nav><ul><li>x</nav>@"
}

test "what's set apart from the recipe ends where a browser ends it" (scraps: List<Apart>) {
  source = scraps.map(scrap => "<div>{scrap.html}</div>").join("\n")
  shown = body("a.html", "<body>{source}")
  expect shown.count("@") == source.count("@") and not shown.has('x')
}

test "a WordPress post keeps its lines even if it has a paragraph's tag or a break" {
  post = "2 eggs\n1 fig\n\nBake it.\n\nWe were late."
  expect texts(blocks("a.html", "<p style=\"text-align: center\">Hi</p>\n{post}"))
    == ["Hi", "2 eggs", "1 fig", "Bake it.", "We were late."]
  expect texts(blocks("a.html", "{post}<br>Bye"))
    == ["2 eggs", "1 fig", "Bake it.", "We were late.", "Bye"]
}

table Tagged | html: Str {
  centered   | "<p style=\"text-align: center\"><img src=a></p>"
  break_tag  | "<br />"
  embedded   | "<div class=a>\n<p><iframe></iframe></p>\n\n</div>"
  bold       | "<strong></strong>"
  more       | "<!--more-->"
}

test "tags with no words change none of a post's blocks" (drawn: List<(Tagged, u8)>) {
  // The first is as WordPress stores a post, and the others are as web pages have it.
  (start, gap) = each(
    ("<b>Dough</b>\n2 eggs\n1 fig\n\nBake it.", "\n\n"),
    ("<p><b>Dough</b><br>2\neggs<br>1 fig</p>\n\n<p>Bake\n\nit.</p>", "\n\n"),
    ("<b>Dough</b><br />\n\n2\neggs<br />\n1 fig<br />\n\nBake it.", "<br />\n\n"),
  )
  var pieces: List<Text> = [start, "Serve."]
  for (tagged, place) in drawn { pieces.insert(Int(place) % (pieces.size + 1), tagged.html) }
  expect texts(blocks("a.html", pieces.join(gap)))
    == ["Dough", "2 eggs", "1 fig", "Bake it.", "Serve."]
}

test "however a mixed number is marked up, it has its value or a doubt" (whole: u8) {
  count = Int(whole) + 1
  slash = each("/", "&frasl;", "&#x2215;")
  share = each("<span>3@4</span>", "<sup>3</sup>@<sub>4</sub>", "<span>3</span>@<span>4</span>")
  [line] = blocks("a.html", "<p><span>{count}</span>{share.replace("@", slash)} cups oats</p>")
    else panic("expected one block")
  found = ingredient.split(line.text)
  expect found.puzzle is not none or "{try found.quantity.amount}" == "{4 * count + 3}/4"
}
