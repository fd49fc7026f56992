import server/scenarios { CommandResult, run_command }
import ./drawn_posts { Markup, Recipe, Style, paragraphs }
import ./main { with_files }
import ./report
import ./summaries { cards, report_of }

table Count | text: Str {
  digit     | "1"
  digits    | "1,204"
  one       | "One"
  several   | "three"
  compound  | "Twenty-two"
  no        | "No"
}

// The # is the count, and the @ is the post's title.
table Wording | pattern: Str {
  thought     | "# thought on “@”"
  thoughts    | "# Thoughts on \"@\""
  response    | "# Response to “@”"
  responses   | "# responses to @"
  replies     | "# Replies to ‘@’"
  comments    | "# comments on @"
  bare        | "# Comments"
  readers     | "Reader Comments"
  counted     | "Readers’ comments (#)"
}

table Comment | text: Str {
  name        | "Jane says:"
  step        | "Add 2 cups of sugar and bake for 3 hours."
  bold_step   | "**Add 2 eggs**"
  list        | "- 2 cups sugar\n- 1 cup cream"
  numbered    | "1. Boil the sugar.\n2. Stir in the cream."
  tip         | "Tip: it keeps a week."
  time        | "Prep time: 10 minutes"
}

type Stress = Markup where it is :heading | :subheading | :bold

data Heading { count: Count, wording: Wording, markup: Stress, is_html: Bool, has_long_title: Bool }

fn Heading.source(self, title: Str) -> Text {
  name = if @has_long_title { "The very best {title} that I have ever made" } else { Text(title) }
  count = if @wording is :counted { "12" } else { @count.text }
  @markup.apply(@wording.pattern.replace("#", count).replace("@", name), is_html: @is_html)
}

type Comments = List<Comment> where it.size <= 4

test "a blog's heading for comments, and all under it, change no card and add no doubt" (
  recipe: Recipe,
  style: Style,
  heading: Heading,
  comments: Comments,
) {
  post = recipe.source(style)
  below = comments.map(comment => Text(comment.text))
  before = report_of(post)
  after = report_of(paragraphs([post, heading.source(recipe.dish.title)] + below))
  expect after.cards.map(card => card.lines()) == before.cards.map(card => card.lines())
  expect after.doubts.map(doubt => doubt.block) == before.doubts.map(doubt => doubt.block)
}

test "above the recipe, such a heading hides nothing" (recipe: Recipe, heading: Heading) {
  source = paragraphs(["# Sunday", heading.source("Rice"), recipe.source(:heading)])
  without = paragraphs(["# Sunday", recipe.source(:heading)])
  expect cards(report_of(source)) == cards(report_of(without))

  // This title reads as an amount of food, but the recipe hasn't gone by.
  expect report_of(source.replace("Sunday", "3 Bean Chili")).cards.size == 1
}

test "the author's own thoughts hide nothing" (first: Recipe, second: Recipe) {
  own = each(
    "3 thoughts on sourdough",
    "One thought on Sunday's lunch",
    "Thoughts on “Dinner”",
    "One comment from my aunt",
    "One comment:",
    "Two comments on the flour",
  )
  source = paragraphs([
    first.source(:heading),
    "## {own}",
    "I was slow to like it.",
    second.source(:heading),
  ])
  expect report_of(source).cards.size == 2
}

test "in plain text, a count of replies to a quoted title opens the comments" {
  post = Recipe { dish: :fudge, has_sections: true, has_story: false }.source(:heading)
  source = paragraphs([
    post,
    each("3 thoughts on “Fudge”", "One Response to \"Fudge\""),
    Comment.step.text,
  ])
  expect cards(report.of("a.txt", source)) == cards(report.of("a.txt", post))
}

test opening_in {
  "3 comments on Pie"       => :blogs_own
  "Reader Comments"         => :blogs_own
  "Comments"                => :plain
  "Leave a reply"           => :plain
  "2 comments from readers" => :plain
  "Comments from my kids"   => :unsure
  "Leave to cool"           => none
  "3 eggs"                  => none
}

test "a reader's comment isn't a step" with scenarios {
  thoughts = """
    # Bread

    ## Ingredients

    - 2 cups flour
    - 1 cup water

    ## Method

    1. Mix the flour and water.
    2. Bake until golden.

    ## 3 thoughts on “Bread”

    Jane says:

    Add 2 cups of sugar and bake for 3 hours.

    """
  response = """
    <html><body><h1>Bread</h1>
    <h2>Ingredients</h2>
    <ul><li>2 cups flour</li>
    <li>1 cup water</li></ul>
    <h2>Method</h2>
    <ol><li>Mix the flour and water.</li>
    <li>Bake until golden.</li></ol>
    <h3>One Response to &ldquo;Bread&rdquo;</h3>
    <p>Jane says:</p>
    <p>Add 2 cups of sugar and bake for 3 hours.</p>
    </body></html>

    """
  readers = """
    # Bread

    ## Ingredients

    - 2 cups flour
    - 1 cup water

    ## Method

    1. Mix the flour and water.
    2. Bake until golden.

    ## Reader Comments

    Jane says:

    Add 2 cups of sugar and bake for 3 hours.

    """
  own_thoughts = """
    # Bread

    ## 3 thoughts on sourdough

    I was slow to like it.

    ## Country Bread

    ## Ingredients

    - 2 cups flour
    - 1 cup water

    ## Method

    1. Mix the flour and water.
    2. Bake until golden.

    """
  stdout = """
    From a.md
          1 | Bread
            |
            | INGREDIENTS
          5 |   2 cups  flour
          6 |   1 cup   water
            |
            | STEPS
         10 |   1. Mix the flour and water.
         11 |   2. Bake until golden.

    From b.html
          1 | Bread
            |
            | INGREDIENTS
          3 |   2 cups  flour
          4 |   1 cup   water
            |
            | STEPS
          6 |   1. Mix the flour and water.
          7 |   2. Bake until golden.

    From c.md
          1 | Bread
            |
            | INGREDIENTS
          5 |   2 cups  flour
          6 |   1 cup   water
            |
            | STEPS
         10 |   1. Mix the flour and water.
         11 |   2. Bake until golden.

    From d.md
          7 | Country Bread
            |
            | INGREDIENTS
         11 |   2 cups  flour
         12 |   1 cup   water
            |
            | STEPS
         16 |   1. Mix the flour and water.
         17 |   2. Bake until golden.

    """
  with_files(
    [("a.md", thoughts), ("b.html", response), ("c.md", readers), ("d.md", own_thoughts)],
    () => {
      expect run_command("a.md b.html c.md d.md") == CommandResult { stdout }
    },
  )
}
