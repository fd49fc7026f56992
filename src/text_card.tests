import ./printed_posts { Posts, in_style, lines_of, numbers_of, reports }

// Reads a page as "numbers|words" for each row, with wrapped rows joined up again.
fn read_back(page: Str) -> List<Text> {
  var rows = List<Text>()
  for line in page.lines() {
    (margin, text) = line.cut_text(" |")
    words = (text else line).words().list().join(" ")
    if words == "" { continue }
    if text is none {
      rows.push(words)
    } else if margin.is_blank() and text is some(indented) and not is_own_word(indented) {
      rows[rows.size - 1].add(" {words}")
    } else {
      rows.push("{margin.trim()}|{words}")
    }
  }

  rows
}

fn is_own_word(text: Str) -> Bool { text is " Recipe" | " INGREDIENTS" | " STEPS" | " NOTES" }

// The quantity has a column of its own, even if no space follows it, as in "1 cup, sifted".
fn in_columns(line: Str) -> Text {
  size = ingredient.split(line).lead.size
  "{line[..size].trim()} {line[size..].trim()}".trim()
}

fn rows_of(recipe: Card, fractions: FractionStyle) -> List<Text> {
  var rows: List<Text> = if recipe.title is none { ["|Recipe"] } else { [] }
  var step = 0, section = ""
  lines = lines_of(recipe)
  for at, (role, line) in lines {
    next_section = match (if role is :heading { lines[at + 1].0 } else { role }) {
      :ingredient => "|INGREDIENTS"
      :step => "|STEPS"
      :note => "|NOTES"
      else => ""
    }

    if next_section != section { rows.push(next_section) }
    section = next_section
    if role is :step { step += 1 }
    words: Text = match role {
      :heading => line.text.trim_suffix(":").trim_end()
      :ingredient => in_style(in_columns(line.text), fractions)
      :step => "{step}. {line.text}"
      :note => "- {line.text}"
      else => line.text
    }

    rows.push("{numbers_of(line)}|{words}")
  }

  rows
}

test "a text card has every line and every doubt, with its words and line numbers" (posts: Posts) {
  found = reports(posts)
  fractions = each(FractionStyle.all)
  var expected = List<Text>()
  for post in found {
    if post.cards.is_empty() { continue }
    expected.push("From {post.name}")
    expected.append(post.cards.flat_map(recipe => rows_of(recipe, fractions)))
    if not post.doubts.is_empty() { expected.push("Doubtful choices") }
    for doubt in post.doubts {
      start = unicode.truncate(doubt.block.text, 66)
      expected.push("{numbers_of(doubt.block)}|\"{start}\" {doubt.explanation}")
    }
  }

  expect read_back(render(found, fractions)) == expected
}

test "a heading loses its colon, and any space before that" {
  found = report.of("a.md", "- 3 leeks\n- 1 l stock\n\nBoil the leeks :\n2 egg\n")
  expect render([found], :as_typed).contains("4 | Boil the leeks\n")
}
