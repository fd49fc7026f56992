import html
import ./printed_posts { Posts, in_style, lines_of, numbers_of, reports }

// Reads a page as a browser would, with "tag: words" for each line. An item of a numbered list has
// its number for a tag, and any other item has the name of its section.
fn read_back(page: Str) -> List<Text> {
  var lines = List<Text>(), tokens = html.tokenizer(page), words = "", section = ""
  var number: Int? = none
  while tokens.next() is some(token) {
    match token {
      :start(tag) => match tag.name {
        "h1" | "h2" | "h3" | "p" | "li" | "footer" => words.clear()
        "ol" => number = tag.get("start")?.to_int() else 1
        "ul" => number = none
        "br" => words.add(" / ")
        else => {}
      }
      :end("h2") => section = words
      :end("li") => {
        lines.push(
          if number is some(step) { "{section} {step}: {words}" } else { "{section}: {words}" }
        )
        number = number.map(step => step + 1)
      }
      :end(name) => if name is "h1" | "h3" | "p" | "footer" { lines.push("{name}: {words}") }
      :text(text) => words.add(text)
      :comment(_) => {}
    }
  }

  lines
}

fn shown_of(recipe: Card, fractions: FractionStyle) -> List<Text> {
  var shown: List<Text> = if recipe.title is none { ["h1: Recipe"] } else { [] }, step = 0
  for (role, line) in lines_of(recipe) {
    if role is :step { step += 1 }
    place: Text = match role {
      :title => "h1"
      :detail => "p"
      :heading => "h3"
      :ingredient => "Ingredients"
      :step => "Steps {step}"
      :note => "Notes"
    }

    words: Text = match role {
      :heading => line.text.trim_suffix(":")
      :ingredient => in_style(line.text, fractions)
      else => line.text
    }

    shown.push("{place}: [{numbers_of(line)}] {words}")
  }

  shown
}

test "an HTML card has every line and every doubt, with its words and line numbers" (posts: Posts) {
  found = reports(posts)
  fractions = each(FractionStyle.all)
  var expected = List<Text>()
  for post in found {
    if post.cards.is_empty() { continue }
    for recipe in post.cards {
      expected.append(shown_of(recipe, fractions))
      expected.push("footer: From {post.name}. The small numbers are its lines.")
    }

    for doubt in post.doubts {
      line = doubt.block
      expected.push("Doubtful choices: [{numbers_of(line)}] {line.text} / {doubt.explanation}")
    }
  }

  expect read_back(render(found, fractions)) == expected
}
