// Runs the command with --neat-fractions.
import server/scenarios { CommandResult, read_file, run_command }
import ./main { with_files }

const walnut_post = """
  # Walnuts

  - 3/4 cup walnuts, toasted until they smell good and cut in 1/4-inch bits
  - 1/2 cup sugar

  Boil the walnuts in the sugar.

  """

test "columns line up, and lines wrap, by the fractions that are printed" with scenarios {
  with_files([("nuts.md", walnut_post)], () => {
    expect run_command("nuts.md").stdout.contains("1/4-inch\n        |            bits\n")
    expect run_command("nuts.md --neat-fractions").stdout.lines()[4..6] == [
      "      3 |   ¾ cup  walnuts, toasted until they smell good and cut in ¼-inch bits",
      "      4 |   ½ cup  sugar",
    ]
  })
}

test "a saved card with neat fractions keeps its name, and holds what's printed" with scenarios {
  (format, extension) = each(("text", "txt"), ("html", "html"), ("json", "json"))
  with_files([("nuts.md", walnut_post)], () => {
    command = "nuts.md -f {format}"
    summary = run_command("{command} -o cards")
    expect run_command("{command} -o cards --neat-fractions") == summary
    printed = run_command("{command} --neat-fractions").stdout
    expect read_file("cards/nuts.card.{extension}") == printed
    expect printed.contains("¾ cup") == (format != "json")
  })
}

const scones = """
  # Scones

  ## Ingredients

  - 2 1/2 cups flour
  - 1-1/2 tsp baking powder
  - 1 and 1/4 cups milk
  - 1 ½ tbsp sugar
  - 1/3 cup butter
  - 2/3 cup raisins
  - 1/8 tsp salt
  - 2 eggs

  ## Directions

  1. Rub the butter into the flour, and stir in the rest.
  2. Bake for 15 minutes.

  """

const card_style: Str = embed "card_style.html"

const rice_pudding = """
  # Rice Pudding

  - 1 1/2 cups milk
  - 1/4 cup rice

  Stir the rice into the milk.

  Simmer for 1/2 hour.

  """

test "mixed numbers are closed up, however they were typed" with scenarios {
  stdout = """
    From scones.md
          1 | Scones
            |
            | INGREDIENTS
          5 |   2½ cups  flour
          6 |   1½ tsp   baking powder
          7 |   1¼ cups  milk
          8 |   1½ tbsp  sugar
          9 |   ⅓ cup    butter
         10 |   ⅔ cup    raisins
         11 |   ⅛ tsp    salt
         12 |   2        eggs
            |
            | STEPS
         16 |   1. Rub the butter into the flour, and stir in the rest.
         17 |   2. Bake for 15 minutes.

    """
  with_files([("scones.md", scones)], () => {
    expect run_command("scones.md --neat-fractions") == CommandResult { stdout }
  })
}

test "without --neat-fractions, fractions stay as typed" with scenarios {
  stdout = """
    From scones.md
          1 | Scones
            |
            | INGREDIENTS
          5 |   2 1/2 cups      flour
          6 |   1-1/2 tsp       baking powder
          7 |   1 and 1/4 cups  milk
          8 |   1 ½ tbsp        sugar
          9 |   1/3 cup         butter
         10 |   2/3 cup         raisins
         11 |   1/8 tsp         salt
         12 |   2               eggs
            |
            | STEPS
         16 |   1. Rub the butter into the flour, and stir in the rest.
         17 |   2. Bake for 15 minutes.

    """
  with_files([("scones.md", scones)], () => {
    expect run_command("scones.md") == CommandResult { stdout }
  })
}

test "neat fractions are for the whole of an ingredient's line, and no other line" with scenarios {
  source = """
    # Beef Stew

    Cook time: 2 1/2 hours

    ## Ingredients

    - 1 3/4 lb beef chuck, cut into 1/2-inch cubes
    - Olive oil: 1 1/2 tbsp
    - 6 tbsp (3/8 cup) flour
    - 7/8 cup beef stock

    ## Directions

    1. Brown the beef in the oil, and stir in the flour.
    2. Add 1/2 cup of the stock and simmer for 2 1/2 hours.

    ## Notes

    - You can freeze it in 1 1/2 cup portions.

    """
  stdout = """
    From stew.md
          1 | Beef Stew
          3 | Cook time: 2 1/2 hours
            |
            | INGREDIENTS
          7 |   1¾ lb           beef chuck, cut into ½-inch cubes
          8 |                   Olive oil: 1½ tbsp
          9 |   6 tbsp (⅜ cup)  flour
         10 |   ⅞ cup           beef stock
            |
            | STEPS
         14 |   1. Brown the beef in the oil, and stir in the flour.
         15 |   2. Add 1/2 cup of the stock and simmer for 2 1/2 hours.
            |
            | NOTES
         19 |   - You can freeze it in 1 1/2 cup portions.

    Doubtful choices
         19 | "You can freeze it in 1 1/2 cup portions."
            |   Taken as a note, because it is under a heading for notes, comes
            |   straight after a section's heading and fits its neighbors better
            |   that way. It could be story.

    """
  with_files([("stew.md", source)], () => {
    expect run_command("stew.md --neat-fractions") == CommandResult { stdout }
  })
}

test "the typographer's slash is neatened, and other amounts aren't" with scenarios {
  source = """
    <h1>Soda Bread</h1>
    <h2>Ingredients</h2>
    <ul>
    <li>3 1&frasl;2 cups flour</li>
    <li>1 &frac34; cups buttermilk</li>
    <li>5/8 tsp baking soda</li>
    <li>1/16 tsp nutmeg</li>
    <li>0.5 oz butter</li>
    <li>half a cup of raisins</li>
    </ul>
    <h2>Directions</h2>
    <p>Stir the buttermilk into the flour and the rest.</p>
    <p>Bake for 40 minutes.</p>

    """
  stdout = """
    From bread.html
          1 | Soda Bread
            |
            | INGREDIENTS
          4 |   3½ cups     flour
          5 |   1¾ cups     buttermilk
          6 |   ⅝ tsp       baking soda
          7 |   1/16 tsp    nutmeg
          8 |   0.5 oz      butter
          9 |   half a cup  of raisins
            |
            | STEPS
         12 |   1. Stir the buttermilk into the flour and the rest.
         13 |   2. Bake for 40 minutes.

    """
  with_files([("bread.html", source)], () => {
    expect run_command("bread.html --neat-fractions") == CommandResult { stdout }
  })
}

test "an HTML card has neat fractions" with scenarios {
  stdout = """
    <!doctype html>
    <html lang="en">
    <head><meta charset="utf-8"><title>Rice Pudding</title>
    {card_style}</head>
    <body>
    <article>
    <h1><small>[1] </small>Rice Pudding</h1>
    <h2>Ingredients</h2>
    <ul>
    <li><small>[3] </small><b>1½ cups</b> milk</li>
    <li><small>[4] </small><b>¼ cup</b> rice</li>
    </ul>
    <h2>Steps</h2>
    <ol start="1">
    <li><small>[6] </small>Stir the rice into the milk.</li>
    <li><small>[8] </small>Simmer for 1/2 hour.</li>
    </ol>
    <footer>From rice.md. The small numbers are its lines.</footer>
    </article>
    </body>
    </html>

    """
  with_files([("rice.md", rice_pudding)], () => {
    expect run_command("rice.md -f html --neat-fractions") == CommandResult { stdout }
  })
}

test "doubts and corrections keep the post's own fractions" with scenarios {
  source = """
    # Rice Pudding

    - 1 1/2 cups milk
    - 1/4 cup rice
    - 1/3 cup honey
    - 1.000 g sugar, or 4 1/2 cups

    Stir the rice into the milk.

    Simmer for 1/2 hour.

    """
  fixes = """
    post: rice.md
    story: 1/3 cup honey

    """
  stdout = """
    From rice.md
          1 | Rice Pudding
            |
            | INGREDIENTS
          3 |   1½ cups  milk
          4 |   ¼ cup    rice
          6 |   1.000 g  sugar, or 4½ cups
            |
            | STEPS
          8 |   1. Stir the rice into the milk.
         10 |   2. Simmer for 1/2 hour.

    Doubtful choices
          6 | "1.000 g sugar, or 4 1/2 cups"
            |   Read as amount 1; unit gram; food sugar; preparation or 4 1/2 cups.
            |   But its point may mark thousands.

    """
  with_files([("rice.md", source), ("fixes.txt", fixes)], () => {
    expect run_command("rice.md -c fixes.txt --neat-fractions") == CommandResult { stdout }
  })
}

test "--neat-fractions changes nothing with --explain" with scenarios {
  stdout = """
    From rice.md
          1 | heading: Rice Pudding
            |   clues: is only a few words; names a food; looks like a heading
          3 | ingredient: 1 1/2 cups milk
            |   parts: amount 3/2; unit cup; food milk
            |   clues: has a quantity with a unit; is only a few words; names a
            |          food; has a bullet
          4 | ingredient: 1/4 cup rice
            |   parts: amount 1/4; unit cup; food rice
            |   clues: has a quantity with a unit; is only a few words; names a
            |          food; has a bullet
          6 | step: Stir the rice into the milk.
            |   clues: reads as a sentence; gives a cooking instruction; mentions
            |          food or the kitchen; mentions a food that was listed
          8 | step: Simmer for 1/2 hour.
            |   clues: reads as a sentence; gives a cooking instruction; gives a
            |          time or a temperature

    """
  with_files([("rice.md", rice_pudding)], () => {
    expect run_command("rice.md --explain --neat-fractions") == CommandResult { stdout }
  })
}

test "--neat-fractions changes nothing in JSON" with scenarios {
  stdout = """
    [
      \{
        "post": "rice.md",
        "cards": [
          \{
            "title": \{
              "text": "Rice Pudding",
              "first_line": 1,
              "last_line": 1
            },
            "details": [],
            "ingredients": [
              \{
                "lines": [
                  \{
                    "text": "1 1/2 cups milk",
                    "first_line": 3,
                    "last_line": 3,
                    "parts": \{
                      "amount": \{
                        "written": "1 1/2",
                        "value": "3/2"
                      },
                      "unit": "cup",
                      "other_measures": [],
                      "food": "milk",
                      "preparation": ""
                    }
                  },
                  \{
                    "text": "1/4 cup rice",
                    "first_line": 4,
                    "last_line": 4,
                    "parts": \{
                      "amount": \{
                        "written": "1/4",
                        "value": "1/4"
                      },
                      "unit": "cup",
                      "other_measures": [],
                      "food": "rice",
                      "preparation": ""
                    }
                  }
                ]
              }
            ],
            "steps": [
              \{
                "lines": [
                  \{
                    "text": "Stir the rice into the milk.",
                    "first_line": 6,
                    "last_line": 6
                  },
                  \{
                    "text": "Simmer for 1/2 hour.",
                    "first_line": 8,
                    "last_line": 8
                  }
                ]
              }
            ],
            "notes": []
          }
        ],
        "doubts": []
      }
    ]

    """
  with_files([("rice.md", rice_pudding)], () => {
    expect run_command("rice.md -f json --neat-fractions") == CommandResult { stdout }
  })
}
