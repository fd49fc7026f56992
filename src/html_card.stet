// Lays out cards as a web page. Each prints on its own sheet, and doubts show only on the screen.
import markup
import ./block { Block }
import ./card { Card }
import ./fraction_style { FractionStyle }
import ./headings { Section }
import ./report { Report }

const style: Html = embed "card_style.html"

pub fn render(reports: [Report], fractions: FractionStyle) -> Text {
  var body = List<Html>(), titles = List<Text>()
  for post in reports {
    for recipe in post.cards {
      body.push(render_card(recipe, post.name, fractions))
      titles.push(recipe.title?.text else "Recipe")
    }

    if not post.cards.is_empty() and not post.doubts.is_empty() { body.push(render_doubts(post)) }
  }

  if body.is_empty() { return "" }

  title: Text = if titles is [only] { only } else { "Recipes" }
  page: Html = """
    <!doctype html>
    <html lang="en">
    <head><meta charset="utf-8"><title>{title}</title>
    {style}</head>
    <body>
    {body}</body>
    </html>

    """
  page.into_text()
}

fn render_card(recipe: Card, post_name: Str, fractions: FractionStyle) -> Html {
  title: Html = if recipe.title is some(line) { traced(line) } else { "Recipe" }
  var body = List<Html>()
  for detail in recipe.details { body.push("<p>{traced(detail)}</p>\n") }
  for section in Section.all { body.append(render_section(recipe, section, fractions)) }

  """
    <article>
    <h1>{title}</h1>
    {body}<footer>From {post_name}. The small numbers are its lines.</footer>
    </article>

    """
}

fn render_section(recipe: Card, section: Section, fractions: FractionStyle) -> List<Html> {
  groups = recipe.groups(section)
  if groups.is_empty() { return [] }

  var body: List<Html> = ["<h2>{section.title}</h2>\n"], number = 1
  for group in groups {
    if group.heading is some(heading) {
      body.push("<h3>{source_of(heading)}{heading.text.trim_suffix(":")}</h3>\n")
    }

    items = group.lines.map(line => render_item(line, section, fractions))
    body.push(
      if section is :steps {
        "<ol start=\"{number}\">\n{items}</ol>\n"
      } else {
        "<ul>\n{items}</ul>\n"
      }
    )
    number += items.size
  }

  body
}

fn render_item(line: Block, section: Section, fractions: FractionStyle) -> Html {
  if section is not :ingredients { return "<li>{traced(line)}</li>\n" }
  parts = fraction_style.columns(line.text, fractions)
  "<li>{source_of(line)}<b>{parts.lead}</b>{parts.rest}</li>\n"
}

fn render_doubts(post: Report) -> Html {
  var items = List<Html>()
  for doubt in post.doubts {
    items.push(
      "<li>{source_of(doubt.block)}<q>{doubt.block.text}</q><br>{doubt.explanation}</li>\n"
    )
  }

  "<aside>\n<h2>Doubtful choices</h2>\n<ul>\n{items}</ul>\n</aside>\n"
}

fn traced(line: Block) -> Html { "{source_of(line)}{line.text}" }

// The brackets keep a line number from running into an amount if the card loses its style.
fn source_of(line: Block) -> Html { "<small>[{line.line_numbers()}] </small>" }
