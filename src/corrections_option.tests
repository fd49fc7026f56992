// Runs the command with --corrections.
import server/scenarios { CommandResult, read_file, run_command, write_file }
import ./main { sample_posts, toast, toast_card, with_files }

const rice_post = """
  # Rice

  - 1 cup rice
  - 2 cups water

  1. Boil the water and add the rice.
  2. Stir well.
  3. Simmer for 15 minutes.
  4. Stir well.

  """

const warm_toast = """
  # Toast

  - 2 slices bread
  - 1 tbsp butter

  Toast the bread, and spread it with the butter.

  Eat it warm.

  """

test "corrections put lines and a heading on the card" with scenarios {
  chili = """
    # Chili

    ## Ingredients

    1 lb ground beef
    2 (15 oz) cans beans

    Salt and pepper
    1 onion

    ## Directions

    1. Brown the beef with the onion.
    2. Add the beans and simmer for an hour.

    ## Optional extras

    - Sour cream
    - 2 avocados
    - Shredded cheddar

    """
  fixes = """
    # Checked in January

    post: chili.md
    ingredient: Salt and pepper
    heading: Optional extras
    ingredient: Sour cream
    through: Shredded cheddar

    """
  stdout = """
    From chili.md
          1 | Chili
            |
            | INGREDIENTS
          5 |   1 lb            ground beef
          6 |   2 (15 oz) cans  beans
          8 |                   Salt and pepper
          9 |   1               onion
         16 | Optional extras
         18 |      Sour cream
         19 |   2  avocados
         20 |      Shredded cheddar
            |
            | STEPS
         13 |   1. Brown the beef with the onion.
         14 |   2. Add the beans and simmer for an hour.

    """
  with_files([("chili.md", chili), ("fixes.txt", fixes)], () => {
    expect run_command("chili.md --corrections fixes.txt") == CommandResult { stdout }
  })
}

test "a later correction takes a title out of a range of story" with scenarios {
  roast = """
    # Sunday at the Ranch

    I used to be afraid of pot roast.

    First, heat a pot and add 2 tablespoons of olive oil.

    Look at that color!

    Now brown the beef on both sides.

    Perfect Pot Roast

    - 3 lb beef chuck
    - 2 tbsp olive oil
    - 2 cups beef stock

    1. Heat the oil and brown the beef.
    2. Add the stock and simmer for 3 hours.

    """
  fixes = """
    post: ./roast.md
    story: First, heat a pot...
    through: Perfect Pot Roast
    title: Perfect Pot Roast

    """
  stdout = """
    From roast.md
         11 | Perfect Pot Roast
            |
            | INGREDIENTS
         13 |   3 lb    beef chuck
         14 |   2 tbsp  olive oil
         15 |   2 cups  beef stock
            |
            | STEPS
         17 |   1. Heat the oil and brown the beef.
         18 |   2. Add the stock and simmer for 3 hours.

    """
  with_files([("roast.md", roast), ("fixes.txt", fixes)], () => {
    expect run_command("roast.md -c fixes.txt") == CommandResult { stdout }
  })
}

test "corrections in the posts' folder aren't a post, and make short recipes convincing"
    with scenarios {
  drinks = """
    # Margarita

    - 2 oz tequila
    - 3/4 oz lime juice

    Shake with ice and strain into a glass.

    ## Spicy Paloma

    - 2 oz tequila
    - 4 oz grapefruit soda

    Muddle a chili, add the tequila and top with soda.

    """
  last_word = """
    # Last Word

    - 3/4 oz Chartreuse
    - 3/4 oz Luxardo

    Into the coupe they go.

    """
  fixes = """
    post: bar/last-word.md
    ingredient: 3/4 oz Chartreuse
    ingredient: 3/4 oz Luxardo
    step: Into the coupe they go.

    post: bar/drinks.md
    step: Shake with ice…
    title: Spicy Paloma

    """
  stdout = """
    From bar/drinks.md
          1 | Margarita
            |
            | INGREDIENTS
          3 |   2 oz    tequila
          4 |   3/4 oz  lime juice
            |
            | STEPS
          6 |   1. Shake with ice and strain into a glass.

          8 | Spicy Paloma
            |
            | INGREDIENTS
         10 |   2 oz  tequila
         11 |   4 oz  grapefruit soda
            |
            | STEPS
         13 |   1. Muddle a chili, add the tequila and top with soda.

    From bar/last-word.md
          1 | Last Word
            |
            | INGREDIENTS
          3 |   3/4 oz  Chartreuse
          4 |   3/4 oz  Luxardo
            |
            | STEPS
          6 |   1. Into the coupe they go.

    """
  with_files(
    [("bar/drinks.md", drinks), ("bar/last-word.md", last_word), ("bar/fixes.txt", fixes)],
    () => {
      expect run_command("bar -c bar/fixes.txt") == CommandResult { stdout }
    },
  )
}

test "a correction names one of two blocks that are alike" with scenarios {
  cake = """
    # Lemon Cake

    - 2 cups flour
    - 1 cup sugar
    - 3 eggs

    1. Whisk the eggs and sugar, and fold in the flour.
    2. Bake for 40 minutes.

    Syrup

    ## Syrup

    - 1/2 cup sugar
    - 1/3 cup lemon juice

    1. Simmer the sugar and lemon juice for 5 minutes.
    2. Pour it over the cake.

    """
  fixes = """
    post: cake.md
    story 1 of 2: Syrup
    heading 2 of 2: Syrup

    """
  stdout = """
    From cake.md
          1 | Lemon Cake
            |
            | INGREDIENTS
          3 |   2 cups  flour
          4 |   1 cup   sugar
          5 |   3       eggs
         12 | Syrup
         14 |   1/2 cup  sugar
         15 |   1/3 cup  lemon juice
            |
            | STEPS
          7 |   1. Whisk the eggs and sugar, and fold in the flour.
          8 |   2. Bake for 40 minutes.
         12 | Syrup
         17 |   3. Simmer the sugar and lemon juice for 5 minutes.
         18 |   4. Pour it over the cake.

    """
  with_files([("cake.md", cake), ("fixes.txt", fixes)], () => {
    expect run_command("cake.md -c fixes.txt") == CommandResult { stdout }
  })
}

test "corrections settle doubts about labels, and leave the others" with scenarios {
  bread = """
    # Bread

    ## Ingredients

    - 1.000 g flour
    - 2 tsp salt
    - 3 cups water
    - Calvados

    ## Method

    1. Mix the flour, salt and water.
    2. Bake for 40 minutes.

    The loaf is ready when it sings.

    The house smelled good all day.

    That was a good winter.

    """
  fixes = """
    post: bread.md
    ingredient: "1.000 g flour"
    ingredient: "Calvados"
    step: "The loaf is ready…"
    story: The house smelled  good all day.

    """
  stdout = """
    From bread.md
          1 | Bread
            |
            | INGREDIENTS
          5 |   1.000 g  flour
          6 |   2 tsp    salt
          7 |   3 cups   water
          8 |            Calvados
            |
            | STEPS
         12 |   1. Mix the flour, salt and water.
         13 |   2. Bake for 40 minutes.
         15 |   3. The loaf is ready when it sings.

    Doubtful choices
          5 | "1.000 g flour"
            |   Read as amount 1; unit gram; food flour. But its point may mark
            |   thousands.
         19 | "That was a good winter."
            |   Left out as story. But it follows the last step, and could be one.

    """
  with_files([("bread.md", bread), ("fixes.txt", fixes)], () => {
    expect run_command("bread.md -c fixes.txt") == CommandResult { stdout }
  })
}

test "a correction that fits two blocks fails its post, and no other" with scenarios {
  fixes = """
    post: rice.md
    story: Stir well.

    post: toast.md
    note: Eat it warm.

    """
  stdout = """
    From toast.md
          1 | Toast
            |
            | INGREDIENTS
          3 |   2 slices  bread
          4 |   1 tbsp    butter
            |
            | STEPS
          6 |   1. Toast the bread, and spread it with the butter.
            |
            | NOTES
          8 |   - Eat it warm.

    """
  stderr = "recipe-card: rice.md: fixes.txt, line 2: story: Stir well.: 2 blocks fit, and not 1: from the post's line 7 to its line 9\n"
  with_files([("rice.md", rice_post), ("toast.md", warm_toast), ("fixes.txt", fixes)], () => {
    expect run_command("rice.md toast.md -c fixes.txt")
      == CommandResult { exit_code: 2, stdout, stderr }
  })
}

test "--explain shows a correction, and an absent post is mentioned" with scenarios {
  fixes = """
    post: toast.md
    step: Eat it warm.

    post: tosat.md
    story: Toast

    """
  stdout = """
    From toast.md
          1 | heading: Toast
            |   clues: is only a few words; gives a cooking instruction; looks like
            |          a heading
          3 | ingredient: 2 slices bread
            |   parts: amount 2; unit slice; food bread
            |   clues: has a quantity with a unit; is only a few words; names a
            |          food; has a bullet
          4 | ingredient: 1 tbsp butter
            |   parts: amount 1; unit tablespoon; food butter
            |   clues: has a quantity with a unit; is only a few words; names a
            |          food; has a bullet
          6 | step: Toast the bread, and spread it with the butter.
            |   clues: reads as a sentence; gives a cooking instruction; mentions
            |          food or the kitchen; mentions a food that was listed
          8 | step: Eat it warm.
            |   clues: corrected at line 2

    """
  stderr = "recipe-card: fixes.txt: names 1 post that isn't in this run, starting with tosat.md\n"
  with_files([("toast.md", warm_toast), ("fixes.txt", fixes)], () => {
    expect run_command("toast.md --explain -c fixes.txt") == CommandResult { stdout, stderr }
  })
}

test "a malformed line of corrections stops the run" with scenarios {
  fixes = """
    post: toast.md
    stpe: Eat it warm.

    """
  stderr = "recipe-card: fixes.txt, line 2: stpe: Eat it warm.: expected post, ingredient, step, note, story, heading, title or through, and a colon\n"
  with_files([("rice.md", rice_post), ("toast.md", warm_toast), ("fixes.txt", fixes)], () => {
    expect run_command("rice.md toast.md -c fixes.txt") == CommandResult { exit_code: 2, stderr }
  })
}

const toast_fixes = "post: posts/toast.md\nnote: We were hungry.\n"

test "corrections apply to every format, and to standard input" with scenarios {
  with_files(sample_posts, () => {
    write_file("fixes", toast_fixes + "post: standard input\nstory: Toast\n")
    format = each("text", "html", "json")
    printed = run_command("./posts/toast.md - -f {format} -c fixes", input: toast)
    expect printed.exit_code == 0 and printed.stderr == ""
    expect printed.stdout.count("We were hungry.") == 1
    expect printed.stdout.count("Toast") == 3
  })
}

test "a post whose correction fails keeps its earlier card" with scenarios {
  with_files(sample_posts, () => {
    write_file("fixes", toast_fixes)
    expect run_command("posts/toast.md -c fixes -o cards").exit_code == 0
    saved = read_file("cards/toast.card.txt")
    expect saved?.contains("- We were hungry.") == true

    write_file("posts/toast.md", toast.replace("hungry", "starving"))
    write_file("posts/toast.txt", toast)
    expect run_command("posts/toast.md posts/toast.txt -c fixes -o cards") == CommandResult {
      exit_code: 2,
      stdout: "cards/toast-2.card.txt: 1 card, 0 doubts\n",
      stderr: "recipe-card: posts/toast.md: fixes, line 2: note: We were hungry.: no block fits\n",
    }

    expect read_file("cards/toast.card.txt") == saved
    expect run_command("posts/toast.md -c fixes -f json").stdout == "[]\n"
    expect run_command("posts/toast.md -c fixes --explain").stdout == ""
  })
}

test "nothing is printed or saved if the corrections can't be read" with scenarios {
  with_files(sample_posts, () => {
    write_file("twice", "{toast_fixes}post: ./posts/toast.md")
    write_file("latin", [0xe9])
    file = each("missing", "posts", "twice", "latin")
    ran = run_command("posts/toast.md -c {file} {each("-f json", "-o cards", "--explain")}")
    expect ran.exit_code == 2 and ran.stdout == ""
    expect ran.stderr.starts_with("recipe-card: {file}") and ran.stderr.lines().size == 1
    expect read_file("cards/toast.card.txt") is none
  })
}

test "posts that aren't in the run are counted on one line" with scenarios {
  with_files(sample_posts, () => {
    write_file("fixes", "post: z.md\npost: posts/toast.md\npost: toast.md\nstory: Toast")
    expect run_command("posts/toast.md -c fixes") == CommandResult {
      stdout: "From posts/toast.md\n{toast_card}",
      stderr: "recipe-card: fixes: names 2 posts that aren't in this run, starting with z.md\n",
    }
  })
}

test "the corrections aren't read as a post, even if they're given as one" with scenarios {
  with_files(sample_posts, () => {
    write_file("posts/fixes.txt", "# Nothing yet")
    stderr = "recipe-card: posts/fixes.txt: holds the corrections, and isn't read as a post\n"
    expect run_command("posts/fixes.txt posts/toast.md -c ./posts/fixes.txt")
      == CommandResult { stdout: "From posts/toast.md\n{toast_card}", stderr }
    expect run_command("posts/fixes.txt -c posts/fixes.txt")
      == CommandResult { exit_code: 2, stderr }
  })
}

test "a card never replaces the corrections" with scenarios {
  with_files(sample_posts, () => {
    write_file("posts/toast.card.txt", toast_fixes)
    expect run_command("posts/toast.md -o posts -c posts/toast.card.txt") == CommandResult {
      exit_code: 3,
      stderr: "recipe-card: posts/toast.card.txt: holds the corrections, and isn't replaced\n",
    }

    expect read_file("posts/toast.card.txt") == toast_fixes
  })
}
