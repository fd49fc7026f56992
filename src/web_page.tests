import server/scenarios
import ./main { check_card }

fn outline(source: Str) -> Text {
  blocks(source).map(found => "{found.first_line} {found.shape} {found.text}").join(" | ")
}

test "blocks keep their shapes and their lines" {
  expect outline("<h2>Pie</h2>\n<p>So\n good.<p>Yes")
    == "1 heading(2) Pie | 2 paragraph So good. | 3 paragraph Yes"
  expect outline("<b>Dough</b>:<br>\n1&frac12;&nbsp;cups") == "1 bold Dough: | 2 paragraph 1½ cups"
  expect outline("<p><b>2</b> eggs</p>") == "1 paragraph 2 eggs"
  expect outline("<span style='font-weight:700'>Method</span>") == "1 bold Method"
  expect outline("<ol><li><p>Mix<ul><li>well</ul><li>Bake</ol>")
    == "1 numbered Mix | 1 bullet well | 1 numbered Bake"
  expect outline("<tr><td>2 cups<td>rice<tr><td>1<td>egg")
    == "1 paragraph 2 cups rice | 1 paragraph 1 egg"
  expect outline("<pre>1 egg\n2 figs</pre>") == "1 paragraph 1 egg | 2 paragraph 2 figs"
  expect outline("<pre>1 egg&#10;2 figs\n3 pears")
    == "1 paragraph 1 egg | 1 paragraph 2 figs | 2 paragraph 3 pears"
  expect outline("<p class='wp-caption-text'>2 eggs<p>Hi") == "1 caption 2 eggs | 1 paragraph Hi"
  expect outline("<div id=comments><ol><li>Add salt</div>Hi")
    == "1 furniture Add salt | 1 paragraph Hi"
  expect outline("<script>\nx\n</script><!--\n--></b>Hi") == "4 paragraph Hi"
  expect outline("a\u{1b}b") == "1 paragraph a b"
}

test "markup doesn't change an amount" {
  expect outline("1<sup>1</sup>/<sub>2</sub> cups") == "1 paragraph 1 1/2 cups"
  expect outline("1<span class=fraction>1/2</span> cups") == "1 paragraph 1 1/2 cups"
  expect outline("<span>1</span><span>2</span> eggs") == "1 paragraph 12 eggs"
  expect outline("<del>2</del>3 eggs") == "1 paragraph 3 eggs"
}

test "a typed marker is removed, and an amount isn't" {
  expect outline("• 2 eggs") == "1 bullet 2 eggs"
  expect outline("1. 5 eggs") == "1 numbered 5 eggs"
  expect outline("2) .5 oz yeast") == "1 numbered .5 oz yeast"
  expect outline("Step 2: Bake") == "1 numbered Bake"
  expect outline("1.5 cups") == "1 paragraph 1.5 cups"
  expect outline("*Or use lard") == "1 paragraph *Or use lard"
}

test "a whole number doesn't run into a fraction that has a typeset slash" {
  expect outline("<span>1</span><span>1&frasl;2</span> cups") == "1 paragraph 1 1\u{2044}2 cups"
}

test "an amount with a stray period isn't a step's number" {
  expect outline("10. oz spinach") == "1 paragraph 10. oz spinach"
  expect outline("2.Tbsp butter") == "1 paragraph 2.Tbsp butter"
}

test "a number is kept before a unit, and removed before a step that starts like one" (number: u8) {
  start = "{Int(number) % 99 + 1}{each(". ", ") ")}"
  unit = each("oz", "Oz.", "lbs", "tsp", "Tbsp.", "cups", "g", "ml", "ounces", "teaspoons")
  expect blocks("{start}{unit} rice")[0].text == "{start}{unit} rice"

  step = each("In a bowl, mix.", "Pound the veal.", "Cup the dough.", "Slice it.", "Count to ten.")
  expect blocks("{start}{step}")[0].text == step
}

test "a block says whether it may be in a sidebar or a footer" {
  (start, end) = each(
    ("<aside>", "</aside>"),
    ("<div class=post-footer>", "</div>"),
    ("<p id=Sidebar1>", "</p>"),
  )
  expect blocks("<div class=has-sidebar>a{start}b{end}c").map(found => found.aside_depth)
    == [1, 2, 1]
}

test "a step's marker goes whole, however many numbers it has" (first: u8, more: u8) {
  low = Int(first) % 49 + 1
  high = low + Int(more) % 49 + 1
  joint = each("-", "–", " - ", " to ", " and ", " & ", ", ", "/", " of ", ".")
  numbers = each("{low}{joint}{high}", "{low}, {high} and {high + 1}", "{low}b")
  marker = "{each("Step", "Steps", "STEP")} {numbers}{each(": ", ". ", ") ", " - ")}"
  step = ["Rest it.", "rest it.", "2 eggs go in.", "In a bowl, mix."][Int(more) % 4]
  expect outline("{marker}{step}") == "1 numbered {step}"
}

test "a marker needs no punctuation, and by itself it's a heading" {
  expect outline(each("Step 2-3 Rest", "Steps 2 and 3 Rest", "Step 2-3:Rest")) == "1 numbered Rest"
  expect outline("Step 2-3 rest") == "1 numbered rest"
  heading = each("Step 2-3", "Steps 2-3:")
  expect outline(heading) == "1 paragraph {heading}"
}

test "a number that begins a step isn't part of its marker" {
  step = each(
    "3 eggs go in.",
    "3 Large eggs go in.",
    "2 T butter goes in.",
    "3-4 minutes later, stir.",
    "2 - 3 minutes later, stir.",
    "10-inch pans are best.",
    "2.5 cups go in.",
    "2:1 syrup goes in.",
    "10. oz spinach goes in.",
    "350: the oven's heat.",
  )
  expect outline("Step 1{each(" - ", ": ", " — ")}{step}") == "1 numbered {step}"
  expect outline("Step 1-2 Tbsp butter") == "1 numbered 2 Tbsp butter"

  remark = each("Steps 2-3 can be done ahead.", "steps 2-3. Then bake.")
  expect outline(remark) == "1 paragraph {remark}"
}

test "a marker for several steps isn't printed" with scenarios {
  check_card(
    "steps.md",
    """
      # Pancakes

      - 2 cups flour
      - 1 cup milk

      Step 1: Whisk the flour and milk.

      Step 2-3: Rest for 10 minutes, and whisk again.

      Steps 4-5: Fry for 3 minutes, and flip.

      """,
    """
      From steps.md
            1 | Pancakes
              |
              | INGREDIENTS
            3 |   2 cups  flour
            4 |   1 cup   milk
              |
              | STEPS
            6 |   1. Whisk the flour and milk.
            8 |   2. Rest for 10 minutes, and whisk again.
           10 |   3. Fry for 3 minutes, and flip.

      """,
  )
}

test "a page's menu, captions, comments and hidden text stay off the card" with scenarios {
  check_card(
    "eggs.html",
    """
      <html><body><nav><ul><li>Home</li><li>12 Egg Recipes</li></ul></nav>
      <h1>Soft Eggs</h1>
      <h2>Ingredients</h2>
      <ul><li>2 eggs</li>
      <li hidden>1 cup cream</li>
      <li>4 cups water</li></ul>
      <figure><img src="a.jpg"><figcaption>Our hens</figcaption></figure>
      <h2>Method</h2>
      <ol><li>Boil the eggs in the water for <button>6m</button>.</li>
      <li>Rinse them for <button>30s</button>. <button>Copy</button></li></ol>
      <div id="comments"><p>Add 1 cup of vinegar and boil for 1 hour.</p></div>
      </body></html>

      """,
    """
      From eggs.html
            2 | Soft Eggs
              |
              | INGREDIENTS
            4 |   2       eggs
            6 |   4 cups  water
              |
              | STEPS
            9 |   1. Boil the eggs in the water for 6m.
           10 |   2. Rinse them for 30s.

      """,
  )
}
