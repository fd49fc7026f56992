import server/scenarios
import ./corrected_posts { corrected }
import ./drawn_posts { Recipe, Style }
import ./main { check_card }
import ./report
import ./summaries { doubted }

// Gives the blocks of a web page that got this module's own doubt.
fn possible_last_steps(page: Str) -> List<Text> {
  report.of("a.html", page).doubts
    .filter(doubt => doubt.explanation == explanation)
    .map(doubt => doubt.block.text)
}

test "whatever its verb, a last step is on the card or has one doubt" (
  recipes: List<(Recipe, List<u8>, u8)>,
  style: Style,
) {
  endings = ["onto a plate.", "for the trip.", "as grandma did, i.e. gently.", "for us and enjoy!"]
  var source = "", steps = List<Text>()
  for (recipe, letters, ending) in recipes.first_items(3) {
    verb = "Z" + letters.first_items(5).map(letter => "{Char('a' + letter % 26)}").join("")
    step = "{verb} batch {steps.size + 1} {endings[Int(ending) % endings.size]}"
    source.add("{recipe.source(style)}\n\n{step}\n\n")
    steps.push(step)
  }

  found = report.of("a.md", source)
  for step in steps {
    is_printed = found.cards.any(card => card.entries.any(entry => entry.block.text == step))
    told = found.doubts.count(doubt => doubt.block.text == step)
    expect told == 1 or (is_printed and told == 0)
  }
}

const cake = "<body><ul><li>1 cup flour<li>2 eggs</ul><p>Whisk the eggs.<p>Bake for 30 minutes."
const tin = "Pack in a tin for the trip."
const roads = "The roads will be busy."

test "the doubts stop where the paragraphs of story do" {
  stop = each(
    "<p>A word on the trip:",
    "<p>I can't wait.",
    "<p>We’re off.",
    "<p>MY bags are packed.",
    "<p>So ends our week.",
    "<p>Many thanks!",
    "<h2>The trip</h2>",
    "<p><b>The trip</b>",
    "<ul><li>A map</ul>",
    "<figcaption>The tin</figcaption>",
    "<p>Tip: it keeps a week.",
    "<footer><p>All rights reserved.</footer>",
    "<div class=post-footer>All rights reserved.</div>",
    "<aside><p>Popular this week.</aside>",
    "<div id=sidebar><p>Popular this week.</div>",
    "<p>Comments",
    "<p><b>3 comments</b>",
    "<p><b>Comments from readers</b>",
  )
  expect possible_last_steps("{cake}<p>{tin}{stop}<p>{roads}") == [tin]
}

test "the doubts go on past a photo, italics and a link to an earlier year" {
  between = each("<p><img src=a></p><p>Two days ago: Apple Pie", "<p>One year ago: Apple Pie")
  expect possible_last_steps("{cake}<p><i>{tin}</i>{between}<p>{roads}") == [tin, roads]
}

test "a recipe that's all in an aside gets its doubt" {
  expect possible_last_steps("{cake.replace("<body>", "<body><aside>")}<p>{tin}") == [tin]
}

test "story after an earlier step, or after steps with no card, isn't doubted as a last step" {
  expect possible_last_steps("{cake}<p>{tin}<p>{roads}<p>Slice the cake.<p>Serve with cream.") == []
  expect possible_last_steps("<body><p>Whisk the eggs.<p>Bake for 30 minutes.<p>{tin}") == []
}

const list = "- 1 cup flour\n- 2 eggs\n\n1. Whisk the eggs.\n2. Bake for 30 minutes.\n\n"

test "the doubts follow the corrected last step" {
  source = "{list}{tin}\n\nWe turn it out.\n\n{roads}"
  expect doubted(corrected(source, "")) == [tin]
  expect doubted(corrected(source, "story: Pack...\nstep: We turn...")) == [roads]
  expect doubted(corrected(source, "story: Pack...\nthrough: We turn...")) == []
  expect doubted(corrected(source, "note: Pack...")) == []
}

test "the doubts go on past a block that's named as story" {
  expect doubted(corrected("{list}{tin}\n\n{roads}", "story: Pack...")) == [roads]
  expect doubted(corrected("{list}{tin}", "story: Bake...")) == [tin]
}

test "story after the last step gets a doubt, until the author speaks" with scenarios {
  check_card(
    "cake.md",
    """
      # Cake

      - 1 cup flour
      - 2 eggs

      Whisk the flour and eggs.

      Bake for 30 minutes.

      Pack in a tin for the trip.

      A day in the dark does the rest.

      My aunt is coming on Sunday.

      The roads will be busy.

      """,
    """
      From cake.md
            1 | Cake
              |
              | INGREDIENTS
            3 |   1 cup  flour
            4 |   2      eggs
              |
              | STEPS
            6 |   1. Whisk the flour and eggs.
            8 |   2. Bake for 30 minutes.

      Doubtful choices
           10 | "Pack in a tin for the trip."
              |   Left out as story. But it follows the last step, and could be one.
           12 | "A day in the dark does the rest."
              |   Left out as story. But it follows the last step, and could be one.

      """,
  )
}
