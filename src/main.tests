// These tests run the real main on a simulated machine. They're about its files, formats and exit
// codes. A test of what goes on a card is with the others for that rule, and uses `check_card`.
import json
import server/scenarios { CommandResult, check_all_or_nothing, read_file, run_command, write_file }

pub const toast =
  "# Toast\n\nWe were hungry.\n\n2 slices bread\n½ tbsp butter\n\nToast the bread.\n"

const lisbon: [u8] = embed "../examples/lisbon.txt"

pub const toast_card = """
        1 | Toast
          |
          | INGREDIENTS
        5 |   2 slices  bread
        6 |   ½ tbsp    butter
          |
          | STEPS
        8 |   1. Toast the bread.

  """

pub const sample_posts: [(Str, [u8])] = [("posts/toast.md", toast), ("posts/lisbon.txt", lisbon)]

pub fn with_files(files: [(Str, [u8])], scene: fn()) {
  scenarios.run(main, autostart: false, files: files, scene)
}

// Expects the command to print just this for one post.
pub fn check_card(name: Str, source: Str, printed: Str) {
  with_files([(name, source)], () => {
    expect run_command(name) == CommandResult { stdout: printed }
  })
}

test "a post becomes a card" with scenarios {
  with_files(sample_posts, () => {
    expect run_command("posts/toast.md")
      == CommandResult { stdout: "From posts/toast.md\n{toast_card}" }
    expect run_command("-", input: toast)
      == CommandResult { stdout: "From standard input\n{toast_card}" }
  })
}

const readme: Str = embed "../README.md"
const galette: [u8] = embed "../examples/apple-galette.md"
const roast: [u8] = embed "../examples/roast.md"
const roast_fixes: [u8] = embed "../examples/roast.fixes"

test "the cards in README.md are what its commands print" with scenarios {
  command =
    each("examples/apple-galette.md", "examples/roast.md --corrections examples/roast.fixes")
  examples: [(Str, [u8])] = [
    ("examples/apple-galette.md", galette),
    ("examples/roast.md", roast),
    ("examples/roast.fixes", roast_fixes),
  ]
  with_files(examples, () => {
    ran = run_command(command)
    shown = ran.stdout.lines().map(line => if line == "" { "\n" } else { "    {line}\n" }).join("")
    expect ran.exit_code == 0 and readme.contains("tmp/recipe-card {command}")
    expect readme.contains("\n\n{shown}\n")
  })
}

test "a post with no recipe gets a reason and no card" with scenarios {
  with_files(sample_posts, () => {
    refused = run_command("posts/lisbon.txt")
    expect refused.exit_code == 1 and refused.stdout == ""
    expect refused.stderr.starts_with("recipe-card: posts/lisbon.txt: no card, because ")
  })
}

const plain_toast = """
  # Toast

  - 2 slices bread
  - 1 tbsp butter

  Toast the bread, and spread it with the butter.

  """

test "a packing list gets no card, and doesn't stop the next post" with scenarios {
  trip = """
    # A day at the beach

    What to pack:

    - 2 bottles water
    - 1 bag peanuts
    - 3 apples

    Beat the crowds by going early.

    Soak up the sun.

    """
  stdout = """
    From toast.md
          1 | Toast
            |
            | INGREDIENTS
          3 |   2 slices  bread
          4 |   1 tbsp    butter
            |
            | STEPS
          6 |   1. Toast the bread, and spread it with the butter.

    """
  with_files([("trip.md", trip), ("toast.md", plain_toast)], () => {
    ran = run_command("trip.md toast.md")
    expect ran.exit_code == 1 and ran.stdout == stdout and ran.stderr.contains("trip.md: no card")
  })
}

test "a post that can't be read is reported" with scenarios {
  with_files(sample_posts, () => {
    expect run_command("x")
      == CommandResult { exit_code: 2, stderr: "recipe-card: x: no such file or folder\n" }
  })
}

test "--explain shows each block's label, and each ingredient's parts" with scenarios {
  with_files(sample_posts, () => {
    shown = run_command("--explain posts/toast.md").stdout
    expect shown.contains("3 | story: We were hungry.")
    expect shown.contains("parts: amount 1/2; unit tablespoon; food butter")
    expect run_command("--explain posts/lisbon.txt").stdout.contains("talks of travel")
  })
}

test "--explain is refused with another format" with scenarios {
  with_files([("toast.md", plain_toast)], () => {
    ran = run_command("toast.md --explain --format json")
    expect ran.exit_code == 2 and ran.stdout == "" and ran.stderr.contains("--explain")
  })
}

test "an HTML card shows a post's words, and never runs them" with scenarios {
  with_files(sample_posts, () => {
    page = run_command("-f html -", input: toast.replace("butter", "butter &lt;script&gt;")).stdout
    expect page.contains("<li><small>[6] </small><b>½ tbsp</b> butter &lt;script&gt;</li>")
    expect run_command("-f html posts/lisbon.txt").stdout == ""
  })
}

test "JSON has each ingredient's exact parts" with scenarios {
  with_files(sample_posts, () => {
    input = toast.replace("½ tbsp butter", "⅓-½ (14.5 oz) can beans, drained")
    printed = run_command("-f json -", input: input).stdout
    posts = json.parse(printed)
    line = posts.root().item(0).at("cards").item(0).at("ingredients").item(0).at("lines").item(1)
    parts = line.at("parts")
    expect line.at("first_line").int() == 6
    expect parts.at("amount").at("value").text() == "1/3"
    expect parts.at("amount").at("up_to").text() == "1/2"
    expect parts.at("unit").text() == "can"
    expect parts.at("package_size").at("amount").at("value").text() == "29/2"
    expect parts.at("food").text() == "beans"
    expect parts.at("preparation").text() == "drained"
  })
}

test "printed JSON has each post's cards, or its reason for having none" with scenarios {
  beans = """
    # Beans

    - 2-3 (14.5 oz) cans beans, drained
    - 1/3 cup (80 ml) water

    Simmer the beans in the water.

    """
  week = "# Our week\n\nMy aunt was late again.\n"
  stdout = """
    [
      \{
        "post": "beans.md",
        "cards": [
          \{
            "title": \{
              "text": "Beans",
              "first_line": 1,
              "last_line": 1
            },
            "details": [],
            "ingredients": [
              \{
                "lines": [
                  \{
                    "text": "2-3 (14.5 oz) cans beans, drained",
                    "first_line": 3,
                    "last_line": 3,
                    "parts": \{
                      "amount": \{
                        "written": "2-3",
                        "value": "2",
                        "up_to": "3"
                      },
                      "unit": "can",
                      "package_size": \{
                        "amount": \{
                          "written": "14.5",
                          "value": "29/2"
                        },
                        "unit": "ounce"
                      },
                      "other_measures": [],
                      "food": "beans",
                      "preparation": "drained"
                    }
                  },
                  \{
                    "text": "1/3 cup (80 ml) water",
                    "first_line": 4,
                    "last_line": 4,
                    "parts": \{
                      "amount": \{
                        "written": "1/3",
                        "value": "1/3"
                      },
                      "unit": "cup",
                      "other_measures": [
                        \{
                          "relation": "same_as",
                          "amount": \{
                            "written": "80",
                            "value": "80"
                          },
                          "unit": "milliliter"
                        }
                      ],
                      "food": "water",
                      "preparation": ""
                    }
                  }
                ]
              }
            ],
            "steps": [
              \{
                "lines": [
                  \{
                    "text": "Simmer the beans in the water.",
                    "first_line": 6,
                    "last_line": 6
                  }
                ]
              }
            ],
            "notes": []
          }
        ],
        "doubts": []
      },
      \{
        "post": "week.md",
        "cards": [],
        "no_card_because": "it doesn't list two convincing ingredients",
        "doubts": []
      }
    ]

    """
  with_files([("beans.md", beans), ("week.md", week)], () => {
    ran = run_command("beans.md week.md -f json")
    expect ran.exit_code == 1 and ran.stdout == stdout and ran.stderr.contains("week.md: no card")
  })
}

test "a folder gets a card for each recipe, whatever else is in it" with scenarios {
  with_files(sample_posts, () => {
    write_file("posts/broken.txt", [0xff])
    write_file("posts/photo.jpg", [0xff])
    write_file("posts/toast.txt", toast.replace("butter", "jam"))
    ran = run_command("posts --out cards")
    expect ran.stdout
      == "cards/toast.card.txt: 1 card, 0 doubts\ncards/toast-2.card.txt: 1 card, 0 doubts\n"
    expect ran.exit_code == 2 and ran.stderr.lines().size == 2
    expect read_file("cards/toast.card.txt") == "From posts/toast.md\n{toast_card}"
    expect read_file("cards/lisbon.card.txt") is none
  })
}

test "a saved card is named for its post's path, and holds what the post prints" with scenarios {
  saved = [
    ("posts/2011/toast.md", "cards/2011-toast.card.txt"),
    ("posts/toast.md", "cards/toast.card.txt"),
    ("posts/toast.txt", "cards/toast-2.card.txt"),
  ]
  with_files([("posts/.draft.md", plain_toast)], () => {
    for (name, _) in saved { write_file(name, plain_toast) }
    stdout = saved.map(((_, card)) => "{card}: 1 card, 0 doubts\n").join("")
    expect run_command("posts --out cards") == CommandResult { stdout }
    for (name, card) in saved { expect read_file(card) == run_command(name).stdout }
  })
}

test "cards can sit beside their posts, and are never read as posts" with scenarios {
  with_files(sample_posts, () => {
    write_file("posts/toast.txt", toast)
    first = run_command("posts -o posts")
    expect run_command("posts -o posts") == first
    expect read_file("posts/toast.txt") == toast
    expect run_command("posts/toast.card.txt").exit_code == 2
  })
}

test "a card that can't be saved is reported" with scenarios {
  with_files(sample_posts, () => {
    expect run_command("posts/toast.md -o posts/lisbon.txt").exit_code == 3
  })
}

test "whatever fails, a card is whole or absent" with scenarios {
  with_files(sample_posts, () => check_all_or_nothing("posts/toast.md -o posts"))
}
