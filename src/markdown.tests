import server/scenarios { CommandResult, run_command }
import ./main { check_card, with_files }
import ./summaries { texts }

fn outline(source: Str) -> Text {
  blocks(source).map(found => "{found.first_line} {found.shape} {found.text}").join(" | ")
}

test "blocks keep their shapes and their lines" {
  expect outline("---\ntitle: \"Pie\"\n---\n\n## Dough") == "2 page_title Pie | 5 heading(2) Dough"
  expect outline("Pie\r\n===\r\n**Dough:**\r\n_Yum_")
    == "1 heading(1) Pie | 3 bold Dough: | 4 italic Yum"
  expect outline("* 1 egg\n> 2. Bake\n\n***") == "1 bullet 1 egg | 2 numbered Bake"
  expect outline("|Amount|Food|\n|-|-|\n|2 cups|rice|")
    == "1 caption |Amount|Food| | 3 bullet 2 cups rice"
  expect outline("|1 cup|cream|\n|-|-|\n|2|eggs|") == "1 bullet 1 cup cream | 3 bullet 2 eggs"
  expect outline("<!--\n1 egg\n-->\n<b>Dough</b><br>1 fig") == "4 bold Dough | 4 paragraph 1 fig"
}

test "inline marks go, and what only looks like them stays" {
  expect outline("1 [pie crust](/crust), *cold*") == "1 paragraph 1 pie crust, cold"
  expect outline("[![2 eggs](a.jpg)](big.jpg)") == ""
  expect outline("~~2~~ 3 eggs") == "1 paragraph 3 eggs"
  expect outline("2*400g or 4*200g tins") == "1 paragraph 2*400g or 4*200g tins"
  expect outline("Bake <about 5 min> \\*hot\\*") == "1 paragraph Bake <about 5 min> *hot*"
}

test "wrapped lines are joined, and ingredients aren't" {
  wrapped = "Pour the batter into the pan, and bake it in the middle\nof the oven for\n25 minutes."
  expect blocks(wrapped).map(found => found.line_numbers()) == ["1-3"]
  expect outline("- 2 pears, peeled\n  and cored") == "1 bullet 2 pears, peeled and cored"

  long = "Kosher salt and freshly ground black pepper, to taste"
  expect blocks("{long}\n2 eggs\nmilk\n{long}\nbutter").size == 5
}

test "what's dropped takes no other line with it, and leaves the line numbers right" {
  expect outline("![a mug of\ncider](a.jpg)\n\n1 egg") == "4 paragraph 1 egg"
  expect outline("[1]: http://example.com/a/very/long/address/for/the/cider/press\nStir it.")
    == "2 paragraph Stir it."
}

// Each @ is a word that a wrapped line often ends in.
table Entry | lines: Str {
  plain     | "2 cups flour"
  spelled   | "Half a lemon"
  hedged    | "About 2 cups stock"
  typeset   | "&frac12; cup milk"
  styled    | "**250g** [red lentils](lentils.html)"
  package   | "14 oz can tomatoes"
  described | "1 cup crisp, tart apples"
  dangling  | "1 tsp salt, or as much as you care @"
  lone_word | "1 onion, chopped as finely as you have the patience\n  @"
  cubes     | "2 lb beef, trimmed and cut into\n1-inch cubes, tossed in flour"
  indented  | "1 cup buttermilk or\n  1 cup milk"
  range     | "2 to\n3 cups water"
}

// These have no amount, so below a line that may go on, they're taken for the rest of it.
table Unmeasured | line: Str {
  known          | "Yogurt to serve @"
  unknown        | "Naan to serve @"
  wordy          | "Whatever you have to finish it @"
  long           | "Kosher salt and freshly ground black pepper, to taste"
}

const endings = "a about an and at for into of or the to until with"

test "a list has the same ingredients together as it has apart" (
  drawn: List<(Unmeasured?, Entry, u8)>,
) {
  var items = List<Text>(), may_go_on = false
  for (above, entry, choice) in drawn.first_items(6) {
    ending = endings.words().list()[Int(choice) % endings.words().count()]
    if above is some(unmeasured) {
      if may_go_on { items.push(Entry.plain.lines) }
      items.push(unmeasured.line.replace("@", ending))
    }

    may_go_on = entry.lines.ends_with("@")
    items.push(entry.lines.replace("@", ending))
  }

  opening = each("1 tbsp ghee", "## Ingredients\n")
  margin = each("", "  ", "> ")
  source = [opening, items.join("\n")].join("\n").lines().map(line => "{margin}{line}\n").join("")
  expect texts(blocks(source))
    == texts(blocks(opening)) + items.flat_map(item => texts(blocks(item.replace("\n", " "))))
}

test "a step, a note or a story stays whole when it's wrapped before an amount of food" {
  above = each("2 cups kale\n", "## Method", "Chop the kale.")
  (start, end) = each(
    ("Fry the onion, then add the salt and", "2 cups water"),
    ("1. In a bowl, whisk flour and", "2 cups water and\n1 tsp salt"),
    ("When butter melts, stir in flour and", "2 cups milk."),
    ("Massage kale with", "1 tbsp oil."),
    ("Massage the kale with", "1 tbsp oil"),
    ("1 cup of the flour goes in with", "2 eggs."),
    ("Note: use oil or", "2 tbsp butter"),
    ("I came home with about", "2 pounds of apples and\n3 lemons."),
  )
  expect texts(blocks("{above}\n{start}\n{end}"))
    == texts(blocks("{above}\n{start} {end.replace("\n", " ")}"))
}

test "a list's last line starts an ingredient though it ends in a period" {
  above = each("Yogurt to serve with", "Kosher salt and freshly ground black pepper, to taste")
  expect texts(blocks("1 tbsp ghee\n{above}\n2 eggs.")) == ["1 tbsp ghee", above, "2 eggs."]
}

test "a few words above an amount are an ingredient after a list, and not after a step" {
  pair = "Naan to serve with\n1 tsp salt"
  expect texts(blocks("2 cups kale\n\n{pair}")).size == 3
  expect texts(
    blocks("{each("## Method", "Chop the kale.")}\n{each(pair, "Best with\n2 figs")}")
  ).size == 2
}

test "a step under a part's name stays whole" {
  step = each("Massage kale with\n1 tbsp oil.", "Massage the kale with\n1 tbsp oil.")
  expect texts(blocks("For the dressing:\n\n{step}")).size == 2
}

test "a line with no amount goes on from one that breaks off" {
  expect texts(blocks("2 lb beef, rubbed with\nDijon mustard"))
    == ["2 lb beef, rubbed with Dijon mustard"]
}

test "an ingredient doesn't run into the next, whatever word it ends in" with scenarios {
  check_card(
    "soup.md",
    """
      # Lentil Soup

      Ingredients:

      1 tbsp ghee
      1 onion, chopped as finely as you have the patience
        for
      250g red lentils
      2 lb beef, trimmed and cut into
      1-inch cubes
      Yogurt to serve with
      1 tsp salt

      Fry the onion and the beef in the ghee, then add the salt and
      2 cups water.

      Add the lentils and simmer for 20 minutes.

      """,
    """
      From soup.md
            1 | Lentil Soup
              |
              | INGREDIENTS
            5 |   1 tbsp  ghee
          6-7 |   1       onion, chopped as finely as you have the patience for
            8 |   250g    red lentils
         9-10 |   2 lb    beef, trimmed and cut into 1-inch cubes
           11 |           Yogurt to serve with
           12 |   1 tsp   salt
              |
              | STEPS
        14-15 |   1. Fry the onion and the beef in the ghee, then add the salt and 2
              |      cups water.
           17 |   2. Add the lentils and simmer for 20 minutes.

      """,
  )
}

test "a plain-text post has its one-line list split and its wrapped step joined" with scenarios {
  input = """
    LEMON RICE

    My aunt made this every summer, and I never tired of it.

    Serves 4

    Ingredients: 1 cup rice, 2 cups water, 1 lemon

    Boil the water, stir in the rice and simmer it gently for
    20 minutes.

    Squeeze the lemon over the rice.

    Tip: it keeps for two days in the fridge.

    """
  stdout = """
    From standard input
          1 | LEMON RICE
          5 | Serves 4
            |
            | INGREDIENTS
          7 |   1 cup   rice
          7 |   2 cups  water
          7 |   1       lemon
            |
            | STEPS
       9-10 |   1. Boil the water, stir in the rice and simmer it gently for 20
            |      minutes.
         12 |   2. Squeeze the lemon over the rice.
            |
            | NOTES
         14 |   - Tip: it keeps for two days in the fridge.

    """
  with_files([], () => {
    expect run_command("-", input: input) == CommandResult { stdout }
  })
}

test "front matter gives the title, and a table's rows are ingredients" with scenarios {
  check_card(
    "dal.md",
    """
      ---
      title: "Red Lentil Dal"
      ---

      ## Ingredients

      | Amount | Food |
      |-|-|
      | 1 cup | red lentils |
      | ~~2~~ 3 cups | water |
      | 1/3 tsp | turmeric |

      ## Method

      1. Rinse the lentils.
      2. Simmer them in the water with the turmeric.

      """,
    """
      From dal.md
            2 | Red Lentil Dal
              |
              | INGREDIENTS
            9 |   1 cup    red lentils
           10 |   3 cups   water
           11 |   1/3 tsp  turmeric
              |
              | STEPS
           15 |   1. Rinse the lentils.
           16 |   2. Simmer them in the water with the turmeric.

      """,
  )
}
