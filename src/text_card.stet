// Lays out a card as plain text, with the post's line numbers in the margin.
import printf
import unicode
import unicode/wrapping
import ./block { Block }
import ./card { Card }
import ./fraction_style { FractionStyle }
import ./headings { Section }
import ./ingredient
import ./report { Report }

const page_width = 80
const margin_width = 7

// A longer quantity runs into its food, so that it doesn't push all the others across the page.
const max_quantity_width = 24

const max_quote_width = 66

pub fn render(reports: [Report], fractions: FractionStyle) -> Text {
  reports.filter_map(post => render_post(post, fractions)).join("\n")
}

fn render_post(post: Report, fractions: FractionStyle) -> Text? {
  if post.cards.is_empty() { return none }

  var page = source_row(post) + post.cards.map(recipe => render_card(recipe, fractions)).join("\n")
  if not post.doubts.is_empty() { page.add("\nDoubtful choices\n") }
  for doubt in post.doubts {
    page.add(row(doubt.block, "", quote(doubt.block)) + wrapped("", "  ", doubt.explanation))
  }

  page
}

// Shows every block with its label and its clues.
pub fn explain(post: Report) -> Text {
  var page = source_row(post)
  for found in post.blocks {
    page.add(row(found.block, "{found.mark?.role.name else found.label.name}: ", found.block.text))
    if found.label is :ingredient {
      page.add(wrapped("", "  parts: ", "{ingredient.split(found.block.text)}"))
    }

    if found.mark is some(mark) {
      page.add(wrapped("", "  clues: ", "corrected at line {mark.line.number}"))
    } else if not found.clues.is_empty() {
      page.add(wrapped("", "  clues: ", found.clues.map(clue => clue.reason()).join("; ")))
    }
  }

  page
}

fn source_row(post: Report) -> Text { "From {printf.replace_control_chars(post.name)}\n" }

fn quote(source: Block) -> Text { "\"{unicode.truncate(source.text, max_quote_width)}\"" }

fn render_card(recipe: Card, fractions: FractionStyle) -> Text {
  var page = if recipe.title is some(title) {
    row(title, "", title.text)
  } else {
    own_row("Recipe")
  }

  for detail in recipe.details { page.add(row(detail, "", detail.text)) }
  for section in Section.all { page.add(render_section(recipe, section, fractions)) }
  page
}

fn render_section(recipe: Card, section: Section, fractions: FractionStyle) -> Text {
  groups = recipe.groups(section)
  if groups.is_empty() { return "" }

  var page = own_row("") + own_row(section.title.upper_ascii()), step = 0
  for group in groups {
    if group.heading is some(heading) { page.add(row(heading, "", heading.text.trim_suffix(":"))) }
    match section {
      :ingredients => page.add(render_ingredients(group.lines, fractions))
      :steps => for line in group.lines {
        step += 1
        page.add(row(line, "  {step}. ", line.text))
      }
      :notes => for line in group.lines { page.add(row(line, "  - ", line.text)) }
    }
  }

  page
}

// The words stay in the author's order, since a cup of sifted flour isn't a cup of flour, sifted.
fn render_ingredients(lines: [Block], fractions: FractionStyle) -> Text {
  parts = lines.map(line => fraction_style.columns(line.text, fractions))
  var width = 0, page = ""
  for part in parts {
    needed = unicode.display_width(part.lead)
    if needed <= max_quantity_width { width = max(width, needed) }
  }

  for at, part in parts {
    page.add(row(lines[at], "  {unicode.pad_end(part.lead, width)}  ", part.rest))
  }

  page
}

fn row(source: Block, prefix: Str, text: Str) -> Text {
  wrapped(source.line_numbers(), prefix, text)
}

fn wrapped(margin: Str, prefix: Str, text: Str) -> Text {
  indent = min(unicode.display_width(prefix), page_width / 2)
  room = page_width - margin_width - " | ".size - indent
  var page = ""
  for at, line in wrapping.at_spaces(text, F64(room), word => F64(unicode.display_width(word))) {
    page.add(
      if at == 0 { with_margin(margin, prefix + line) } else { own_row(" ".repeat(indent) + line) }
    )
  }

  page
}

// A row with no line number.
fn own_row(text: Str) -> Text { with_margin("", text) }

fn with_margin(margin: Str, text: Str) -> Text {
  "{"{margin.pad_start(margin_width)} | {text}".trim_end()}\n"
}
