// These tests run the real main on a simulated machine.
import json
import server/scenarios { CommandResult, check_all_or_nothing, read_file, run_command, write_file }

pub const toast =
  "# Toast\n\nWe were hungry.\n\n2 slices bread\n½ tbsp butter\n\nToast the bread.\n"

const lisbon: [u8] = embed "../examples/lisbon.txt"

pub const toast_card = """
        1 | Toast
          |
          | INGREDIENTS
        5 |   2 slices  bread
        6 |   ½ tbsp    butter
          |
          | STEPS
        8 |   1. Toast the bread.

  """

pub const sample_posts: [(Str, [u8])] = [("posts/toast.md", toast), ("posts/lisbon.txt", lisbon)]

pub fn with_files(files: [(Str, [u8])], scene: fn()) {
  scenarios.run(main, autostart: false, files: files, scene)
}

// Expects the command to print just this for one post.
pub fn check_card(name: Str, source: Str, printed: Str) {
  with_files([(name, source)], () => {
    expect run_command(name) == CommandResult { stdout: printed }
  })
}

test "a post becomes a card" with scenarios {
  with_files(sample_posts, () => {
    expect run_command("posts/toast.md")
      == CommandResult { stdout: "From posts/toast.md\n{toast_card}" }
    expect run_command("-", input: toast)
      == CommandResult { stdout: "From standard input\n{toast_card}" }
  })
}

test "a post with no recipe gets a reason and no card" with scenarios {
  with_files(sample_posts, () => {
    refused = run_command("posts/lisbon.txt")
    expect refused.exit_code == 1 and refused.stdout == ""
    expect refused.stderr.starts_with("recipe-card: posts/lisbon.txt: no card, because ")
  })
}

test "a post that can't be read is reported" with scenarios {
  with_files(sample_posts, () => {
    expect run_command("x")
      == CommandResult { exit_code: 2, stderr: "recipe-card: x: no such file or folder\n" }
  })
}

test "--explain shows each block's label, and each ingredient's parts" with scenarios {
  with_files(sample_posts, () => {
    shown = run_command("--explain posts/toast.md").stdout
    expect shown.contains("3 | story: We were hungry.")
    expect shown.contains("parts: amount 1/2; unit tablespoon; food butter")
    expect run_command("--explain posts/lisbon.txt").stdout.contains("talks of travel")
  })
}

test "an HTML card shows a post's words, and never runs them" with scenarios {
  with_files(sample_posts, () => {
    page = run_command("-f html -", input: toast.replace("butter", "butter &lt;script&gt;")).stdout
    expect page.contains("<li><small>[6] </small><b>½ tbsp</b> butter &lt;script&gt;</li>")
    expect run_command("-f html posts/lisbon.txt").stdout == ""
  })
}

test "JSON has each ingredient's exact parts" with scenarios {
  with_files(sample_posts, () => {
    input = toast.replace("½ tbsp butter", "⅓-½ (14.5 oz) can beans, drained")
    printed = run_command("-f json -", input: input).stdout
    posts = json.parse(printed)
    line = posts.root().item(0).at("cards").item(0).at("ingredients").item(0).at("lines").item(1)
    parts = line.at("parts")
    expect line.at("first_line").int() == 6
    expect parts.at("amount").at("value").text() == "1/3"
    expect parts.at("amount").at("up_to").text() == "1/2"
    expect parts.at("unit").text() == "can"
    expect parts.at("package_size").at("amount").at("value").text() == "29/2"
    expect parts.at("food").text() == "beans"
    expect parts.at("preparation").text() == "drained"
  })
}

test "a folder gets a card for each recipe, whatever else is in it" with scenarios {
  with_files(sample_posts, () => {
    write_file("posts/broken.txt", [0xff])
    write_file("posts/photo.jpg", [0xff])
    write_file("posts/toast.txt", toast.replace("butter", "jam"))
    ran = run_command("posts --out cards")
    expect ran.stdout
      == "cards/toast.card.txt: 1 card, 0 doubts\ncards/toast-2.card.txt: 1 card, 0 doubts\n"
    expect ran.exit_code == 2 and ran.stderr.lines().size == 2
    expect read_file("cards/toast.card.txt") == "From posts/toast.md\n{toast_card}"
    expect read_file("cards/lisbon.card.txt") is none
  })
}

test "cards can sit beside their posts, and are never read as posts" with scenarios {
  with_files(sample_posts, () => {
    write_file("posts/toast.txt", toast)
    first = run_command("posts -o posts")
    expect run_command("posts -o posts") == first
    expect read_file("posts/toast.txt") == toast
    expect run_command("posts/toast.card.txt").exit_code == 2
  })
}

test "a card that can't be saved is reported" with scenarios {
  with_files(sample_posts, () => {
    expect run_command("posts/toast.md -o posts/lisbon.txt").exit_code == 3
  })
}

test "whatever fails, a card is whole or absent" with scenarios {
  with_files(sample_posts, () => check_all_or_nothing("posts/toast.md -o posts"))
}

test "two dishes get a card each" with scenarios {
  check_card(
    "dinner.md",
    """
      # Sunday dinner

      ## Roast Chicken

      - 1 chicken
      - 2 tbsp butter

      Rub the chicken with butter and roast for 1 hour.

      ## Mashed Potatoes

      - 2 lb potatoes
      - 1/2 cup milk

      Boil the potatoes and mash with the milk.

      """,
    """
      From dinner.md
            3 | Roast Chicken
              |
              | INGREDIENTS
            5 |   1       chicken
            6 |   2 tbsp  butter
              |
              | STEPS
            8 |   1. Rub the chicken with butter and roast for 1 hour.

           10 | Mashed Potatoes
              |
              | INGREDIENTS
           12 |   2 lb     potatoes
           13 |   1/2 cup  milk
              |
              | STEPS
           15 |   1. Boil the potatoes and mash with the milk.

      """,
  )
}

test "a dish and its gravy share a card" with scenarios {
  check_card(
    "gravy.md",
    """
      # Sunday Chicken

      ## Roast Chicken

      - 1 chicken
      - 2 tbsp butter

      Rub the chicken with butter and roast for 1 hour.

      ## Gravy

      - 2 tbsp flour
      - 1 cup stock

      Whisk the flour into the stock and simmer.

      """,
    """
      From gravy.md
            1 | Sunday Chicken
              |
              | INGREDIENTS
            3 | Roast Chicken
            5 |   1       chicken
            6 |   2 tbsp  butter
           10 | Gravy
           12 |   2 tbsp  flour
           13 |   1 cup   stock
              |
              | STEPS
            3 | Roast Chicken
            8 |   1. Rub the chicken with butter and roast for 1 hour.
           10 | Gravy
           15 |   2. Whisk the flour into the stock and simmer.

      """,
  )
}

test "a walk-through is left off, with one doubt" with scenarios {
  check_card(
    "roast.md",
    """
      # Pot Roast

      I used to be afraid of pot roast.

      ![pot](1.jpg)

      First, heat a pot and add 2 tablespoons of olive oil.

      ![carrots](2.jpg)

      Now throw in the carrots and toss them until browned.

      ## Ingredients

      - 2 tbsp olive oil
      - 6 carrots
      - 4 lb beef

      ## Directions

      1. Heat the oil and brown the carrots.
      2. Add the beef and roast for 3 hours.

      """,
    """
      From roast.md
            1 | Pot Roast
              |
              | INGREDIENTS
           15 |   2 tbsp  olive oil
           16 |   6       carrots
           17 |   4 lb    beef
              |
              | STEPS
           21 |   1. Heat the oil and brown the carrots.
           22 |   2. Add the beef and roast for 3 hours.

      Doubtful choices
            7 | "First, heat a pot and add 2 tablespoons of olive oil."
              |   From here to line 11 is left out, because the recipe gives its own
              |   steps below.

      """,
  )
}

test "links to earlier years are story" with scenarios {
  check_card(
    "babka.md",
    """
      # Babka

      I have wanted to make this since 2007.

      **One year ago:** Apple Slab Pie
      **Two years ago:** Pumpkin Cinnamon Rolls

      **Better Chocolate Babka**

      4 cups flour
      3 large eggs
      4 oz dark chocolate

      Knead the flour and eggs together.

      Fill with the chocolate and bake for 30 minutes.

      """,
    """
      From babka.md
            8 | Better Chocolate Babka
              |
              | INGREDIENTS
           10 |   4 cups  flour
           11 |   3       large eggs
           12 |   4 oz    dark chocolate
              |
              | STEPS
           14 |   1. Knead the flour and eggs together.
           16 |   2. Fill with the chocolate and bake for 30 minutes.

      """,
  )
}

test "links after the last step are left off, with one doubt" with scenarios {
  check_card(
    "pancakes.md",
    """
      # Pancakes

      - 2 cups flour
      - 2 eggs
      - 1 cup milk

      Whisk everything together.

      Fry in butter until golden.

      More breakfast ideas:

      - 10 Ways With Eggs
      - 2 Ingredient Banana Pancakes

      """,
    """
      From pancakes.md
            1 | Pancakes
              |
              | INGREDIENTS
            3 |   2 cups  flour
            4 |   2       eggs
            5 |   1 cup   milk
              |
              | STEPS
            7 |   1. Whisk everything together.
            9 |   2. Fry in butter until golden.

      Doubtful choices
           13 | "10 Ways With Eggs"
              |   From here to line 14 is left out, because it follows the last step
              |   and has no units.

      """,
  )
}

test "plain group names are headings" with scenarios {
  check_card(
    "cake.md",
    """
      # Lemon Cake

      Cake
      2 cups flour
      3 eggs
      Salt

      Syrup
      1/3 cup water
      6 tbsp sugar

      Candied Lemons
      2 lemons
      1 cup sugar

      Beat the eggs with the flour and bake for 30 minutes.

      Simmer the water and sugar, and pour over the cake.

      """,
    """
      From cake.md
            1 | Lemon Cake
              |
              | INGREDIENTS
            3 | Cake
            4 |   2 cups  flour
            5 |   3       eggs
            6 |           Salt
            8 | Syrup
            9 |   1/3 cup  water
           10 |   6 tbsp   sugar
           12 | Candied Lemons
           13 |   2      lemons
           14 |   1 cup  sugar
              |
              | STEPS
           16 |   1. Beat the eggs with the flour and bake for 30 minutes.
           18 |   2. Simmer the water and sugar, and pour over the cake.

      """,
  )
}

test "amounts in words are read whole" with scenarios {
  check_card(
    "buns.md",
    """
      # Sweet Buns

      - a cup and a half of flour
      - two hundred grams sugar
      - one 1/4 oz packet yeast

      Knead the flour, sugar and yeast together.

      Bake for 20 minutes.

      """,
    """
      From buns.md
            1 | Sweet Buns
              |
              | INGREDIENTS
            3 |   a cup and a half   of flour
            4 |   two hundred grams  sugar
            5 |   one 1/4 oz packet  yeast
              |
              | STEPS
            7 |   1. Knead the flour, sugar and yeast together.
            9 |   2. Bake for 20 minutes.

      """,
  )
}

test "an ingredient doesn't run into the next, whatever word it ends in" with scenarios {
  check_card(
    "soup.md",
    """
      # Lentil Soup

      Ingredients:

      1 tbsp ghee
      1 onion, chopped as finely as you have the patience
        for
      250g red lentils
      2 lb beef, trimmed and cut into
      1-inch cubes
      Yogurt to serve with
      1 tsp salt

      Fry the onion and the beef in the ghee, then add the salt and
      2 cups water.

      Add the lentils and simmer for 20 minutes.

      """,
    """
      From soup.md
            1 | Lentil Soup
              |
              | INGREDIENTS
            5 |   1 tbsp  ghee
          6-7 |   1       onion, chopped as finely as you have the patience for
            8 |   250g    red lentils
         9-10 |   2 lb    beef, trimmed and cut into 1-inch cubes
           11 |           Yogurt to serve with
           12 |   1 tsp   salt
              |
              | STEPS
        14-15 |   1. Fry the onion and the beef in the ghee, then add the salt and 2
              |      cups water.
           17 |   2. Add the lentils and simmer for 20 minutes.

      """,
  )
}

test "tenting with foil is a step" with scenarios {
  check_card(
    "chicken.md",
    """
      # Roast Chicken

      - 1 chicken
      - 2 tbsp butter

      Rub the chicken with the butter.

      Roast for 1 hour.

      Tent with foil and rest for 10 minutes.

      Thanks for reading!

      """,
    """
      From chicken.md
            1 | Roast Chicken
              |
              | INGREDIENTS
            3 |   1       chicken
            4 |   2 tbsp  butter
              |
              | STEPS
            6 |   1. Rub the chicken with the butter.
            8 |   2. Roast for 1 hour.
           10 |   3. Tent with foil and rest for 10 minutes.

      """,
  )
}

test "story after the last step gets a doubt, until the author speaks" with scenarios {
  check_card(
    "cake.md",
    """
      # Cake

      - 1 cup flour
      - 2 eggs

      Whisk the flour and eggs.

      Bake for 30 minutes.

      Pack in a tin for the trip.

      A day in the dark does the rest.

      My aunt is coming on Sunday.

      The roads will be busy.

      """,
    """
      From cake.md
            1 | Cake
              |
              | INGREDIENTS
            3 |   1 cup  flour
            4 |   2      eggs
              |
              | STEPS
            6 |   1. Whisk the flour and eggs.
            8 |   2. Bake for 30 minutes.

      Doubtful choices
           10 | "Pack in a tin for the trip."
              |   Left out as story. But it follows the last step, and could be one.
           12 | "A day in the dark does the rest."
              |   Left out as story. But it follows the last step, and could be one.

      """,
  )
}

test "a time or an ingredient in a button is on the card" with scenarios {
  check_card(
    "buttons.html",
    """
      <html><body><h1>Pancakes</h1>
      <h2>Ingredients</h2>
      <p><button>1x</button> <button>2x</button> <button>Print</button></p>
      <ul><li><button>2 cups flour</button></li>
      <li>1 cup milk</li>
      <li>2 eggs</li></ul>
      <h2>Directions</h2>
      <p>Whisk the flour, milk and eggs. <button>Copy</button></p>
      <p>Bake for <button>20 minutes</button>, until golden.</p>
      </body></html>

      """,
    """
      From buttons.html
            1 | Pancakes
              |
              | INGREDIENTS
            4 |   2 cups  flour
            5 |   1 cup   milk
            6 |   2       eggs
              |
              | STEPS
            8 |   1. Whisk the flour, milk and eggs.
            9 |   2. Bake for 20 minutes, until golden.

      """,
  )
}

test "an amount and its food in separate divs are one ingredient" with scenarios {
  check_card(
    "rows.html",
    """
      <html><body><h1>Pancakes</h1>
      <h2>Ingredients</h2>
      <div><div>2 cups</div><div>flour</div></div>
      <div><div>1 1/2</div><div>cups</div><div>milk</div></div>
      <div><div>2</div><div>eggs</div></div>
      <h2>Directions</h2>
      <div><div>1</div><div>Whisk the flour, milk and eggs.</div></div>
      <div><div>2</div><div>Fry for 3 minutes.</div></div>
      </body></html>

      """,
    """
      From rows.html
            1 | Pancakes
              |
              | INGREDIENTS
            3 |   2 cups      flour
            4 |   1 1/2 cups  milk
            5 |   2           eggs
              |
              | STEPS
            7 |   1. Whisk the flour, milk and eggs.
            8 |   2. Fry for 3 minutes.

      """,
  )
}

test "a marker for several steps isn't printed" with scenarios {
  check_card(
    "steps.md",
    """
      # Pancakes

      - 2 cups flour
      - 1 cup milk

      Step 1: Whisk the flour and milk.

      Step 2-3: Rest for 10 minutes, and whisk again.

      Steps 4-5: Fry for 3 minutes, and flip.

      """,
    """
      From steps.md
            1 | Pancakes
              |
              | INGREDIENTS
            3 |   2 cups  flour
            4 |   1 cup   milk
              |
              | STEPS
            6 |   1. Whisk the flour and milk.
            8 |   2. Rest for 10 minutes, and whisk again.
           10 |   3. Fry for 3 minutes, and flip.

      """,
  )
}

test "a point that may mark thousands gets a doubt" with scenarios {
  check_card(
    "bread.md",
    """
      # Bread

      - 1.000 g flour
      - 0.125 g saffron
      - 1.125 lb butter

      Knead the flour, saffron and butter.

      Bake for 40 minutes.

      """,
    """
      From bread.md
            1 | Bread
              |
              | INGREDIENTS
            3 |   1.000 g   flour
            4 |   0.125 g   saffron
            5 |   1.125 lb  butter
              |
              | STEPS
            7 |   1. Knead the flour, saffron and butter.
            9 |   2. Bake for 40 minutes.

      Doubtful choices
            3 | "1.000 g flour"
              |   Read as amount 1; unit gram; food flour. But its point may mark
              |   thousands.

      """,
  )
}

test "bold instructions with nothing under them are steps" with scenarios {
  check_card(
    "bread.md",
    """
      # Bread

      ## Ingredients

      - 2 cups flour
      - 1 cup water

      ## Method

      Mix the flour and water.

      **Let rise for 2 hours**

      **Add 2 eggs**

      **Shape into a loaf**

      Bake for 40 minutes.

      """,
    """
      From bread.md
            1 | Bread
              |
              | INGREDIENTS
            5 |   2 cups  flour
            6 |   1 cup   water
              |
              | STEPS
           10 |   1. Mix the flour and water.
           12 |   2. Let rise for 2 hours
           14 |   3. Add 2 eggs
           16 | Shape into a loaf
           18 |   4. Bake for 40 minutes.

      """,
  )
}

test "a numbered item between two steps is a step" with scenarios {
  check_card(
    "bread.md",
    """
      # Bread

      ## Ingredients

      - 2 cups flour
      - 1 cup water

      ## Method

      1. Mix the flour and water.
      2. Above all, do not open the oven door.
      3. Bake until golden.

      """,
    """
      From bread.md
            1 | Bread
              |
              | INGREDIENTS
            5 |   2 cups  flour
            6 |   1 cup   water
              |
              | STEPS
           10 |   1. Mix the flour and water.
           11 |   2. Above all, do not open the oven door.
           12 |   3. Bake until golden.

      """,
  )
}

test "a group keeps its heading when a step comes before its list" with scenarios {
  check_card(
    "buns.md",
    """
      # Buns

      **Dough**

      - 2 cups flour
      - 1 cup water

      Mix the flour and water.

      Bake until golden.

      **Glaze**

      Whisk these until smooth.

      - 1 cup sugar
      - 1 tbsp milk

      Brush it over the buns.

      """,
    """
      From buns.md
            1 | Buns
              |
              | INGREDIENTS
            3 | Dough
            5 |   2 cups  flour
            6 |   1 cup   water
           12 | Glaze
           16 |   1 cup   sugar
           17 |   1 tbsp  milk
              |
              | STEPS
            3 | Dough
            8 |   1. Mix the flour and water.
           10 |   2. Bake until golden.
           12 | Glaze
           14 |   3. Whisk these until smooth.
           19 |   4. Brush it over the buns.

      """,
  )
}

test "a group keeps its heading, whatever its words" with scenarios {
  check_card(
    "bread.md",
    """
      # Bread

      ## Ingredients

      **Dough**

      - 2 cups flour
      - 1 cup water

      **If you want it sweet**

      My kids love this.

      - 1 cup sugar
      - 1 tbsp milk

      **For the trail mix**

      - 1/2 cup peanuts
      - 1/4 cup raisins

      ## Method

      1. Mix the flour and water.
      2. Bake until golden.

      """,
    """
      From bread.md
            1 | Bread
              |
              | INGREDIENTS
            5 | Dough
            7 |   2 cups  flour
            8 |   1 cup   water
           10 | If you want it sweet
           14 |   1 cup   sugar
           15 |   1 tbsp  milk
           17 | For the trail mix
           19 |   1/2 cup  peanuts
           20 |   1/4 cup  raisins
              |
              | STEPS
           24 |   1. Mix the flour and water.
           25 |   2. Bake until golden.

      """,
  )
}

test "a reader's comment isn't a step" with scenarios {
  thoughts = """
    # Bread

    ## Ingredients

    - 2 cups flour
    - 1 cup water

    ## Method

    1. Mix the flour and water.
    2. Bake until golden.

    ## 3 thoughts on “Bread”

    Jane says:

    Add 2 cups of sugar and bake for 3 hours.

    """
  response = """
    <html><body><h1>Bread</h1>
    <h2>Ingredients</h2>
    <ul><li>2 cups flour</li>
    <li>1 cup water</li></ul>
    <h2>Method</h2>
    <ol><li>Mix the flour and water.</li>
    <li>Bake until golden.</li></ol>
    <h3>One Response to &ldquo;Bread&rdquo;</h3>
    <p>Jane says:</p>
    <p>Add 2 cups of sugar and bake for 3 hours.</p>
    </body></html>

    """
  readers = """
    # Bread

    ## Ingredients

    - 2 cups flour
    - 1 cup water

    ## Method

    1. Mix the flour and water.
    2. Bake until golden.

    ## Reader Comments

    Jane says:

    Add 2 cups of sugar and bake for 3 hours.

    """
  own_thoughts = """
    # Bread

    ## 3 thoughts on sourdough

    I was slow to like it.

    ## Country Bread

    ## Ingredients

    - 2 cups flour
    - 1 cup water

    ## Method

    1. Mix the flour and water.
    2. Bake until golden.

    """
  stdout = """
    From a.md
          1 | Bread
            |
            | INGREDIENTS
          5 |   2 cups  flour
          6 |   1 cup   water
            |
            | STEPS
         10 |   1. Mix the flour and water.
         11 |   2. Bake until golden.

    From b.html
          1 | Bread
            |
            | INGREDIENTS
          3 |   2 cups  flour
          4 |   1 cup   water
            |
            | STEPS
          6 |   1. Mix the flour and water.
          7 |   2. Bake until golden.

    From c.md
          1 | Bread
            |
            | INGREDIENTS
          5 |   2 cups  flour
          6 |   1 cup   water
            |
            | STEPS
         10 |   1. Mix the flour and water.
         11 |   2. Bake until golden.

    From d.md
          7 | Country Bread
            |
            | INGREDIENTS
         11 |   2 cups  flour
         12 |   1 cup   water
            |
            | STEPS
         16 |   1. Mix the flour and water.
         17 |   2. Bake until golden.

    """
  with_files(
    [("a.md", thoughts), ("b.html", response), ("c.md", readers), ("d.md", own_thoughts)],
    () => {
      expect run_command("a.md b.html c.md d.md") == CommandResult { stdout }
    },
  )
}

test "a numbered step that reads as a time stays in the method" with scenarios {
  check_card(
    "crackers.md",
    """
      # Crackers

      Chill: 2 hours

      ## Ingredients

      - 2 cups flour
      - 1 cup water

      ## Method

      1. Mix the flour and water.
      2. Chill: 2 hours, wrapped in plastic.
      3. Roll out thinly.
      4. Bake: 12 minutes at 350.

      """,
    """
      From crackers.md
            1 | Crackers
            3 | Chill: 2 hours
              |
              | INGREDIENTS
            7 |   2 cups  flour
            8 |   1 cup   water
              |
              | STEPS
           12 |   1. Mix the flour and water.
           13 |   2. Chill: 2 hours, wrapped in plastic.
           14 |   3. Roll out thinly.
           15 |   4. Bake: 12 minutes at 350.

      """,
  )
}

test "a time between two steps is a step" with scenarios {
  check_card(
    "crackers.md",
    """
      # Crackers

      ## Ingredients

      - 2 cups flour
      - 1 cup water

      ## Method

      Mix the flour and water.

      Chill: 2 hours, wrapped in plastic.

      Roll out thinly.

      Bake: 12 minutes at 350.

      Cool on a rack.

      """,
    """
      From crackers.md
            1 | Crackers
              |
              | INGREDIENTS
            5 |   2 cups  flour
            6 |   1 cup   water
              |
              | STEPS
           10 |   1. Mix the flour and water.
           12 |   2. Chill: 2 hours, wrapped in plastic.
           14 |   3. Roll out thinly.
           16 |   4. Bake: 12 minutes at 350.
           18 |   5. Cool on a rack.

      """,
  )
}

test "any time or temperature under the title is on the card" with scenarios {
  check_card(
    "bread.md",
    """
      # Bread

      Posted: 3 days ago

      Prep time: 10 minutes
      Rise time: 2 hours
      Baking time: 35-40 minutes
      Oven: 425°F

      ## Ingredients

      - 2 cups flour
      - 1 cup water

      ## Method

      1. Mix the flour and water.
      2. Bake until golden.

      """,
    """
      From bread.md
            1 | Bread
            5 | Prep time: 10 minutes
            6 | Rise time: 2 hours
            7 | Baking time: 35-40 minutes
            8 | Oven: 425°F
              |
              | INGREDIENTS
           12 |   2 cups  flour
           13 |   1 cup   water
              |
              | STEPS
           17 |   1. Mix the flour and water.
           18 |   2. Bake until golden.

      """,
  )
}

const plain_toast = """
  # Toast

  - 2 slices bread
  - 1 tbsp butter

  Toast the bread, and spread it with the butter.

  """

test "a plain-text post has its one-line list split and its wrapped step joined" with scenarios {
  input = """
    LEMON RICE

    My aunt made this every summer, and I never tired of it.

    Serves 4

    Ingredients: 1 cup rice, 2 cups water, 1 lemon

    Boil the water, stir in the rice and simmer it gently for
    20 minutes.

    Squeeze the lemon over the rice.

    Tip: it keeps for two days in the fridge.

    """
  stdout = """
    From standard input
          1 | LEMON RICE
          5 | Serves 4
            |
            | INGREDIENTS
          7 |   1 cup   rice
          7 |   2 cups  water
          7 |   1       lemon
            |
            | STEPS
       9-10 |   1. Boil the water, stir in the rice and simmer it gently for 20
            |      minutes.
         12 |   2. Squeeze the lemon over the rice.
            |
            | NOTES
         14 |   - Tip: it keeps for two days in the fridge.

    """
  with_files([], () => {
    expect run_command("-", input: input) == CommandResult { stdout }
  })
}

test "a packing list gets no card, and doesn't stop the next post" with scenarios {
  trip = """
    # A day at the beach

    What to pack:

    - 2 bottles water
    - 1 bag peanuts
    - 3 apples

    Beat the crowds by going early.

    Soak up the sun.

    """
  stdout = """
    From toast.md
          1 | Toast
            |
            | INGREDIENTS
          3 |   2 slices  bread
          4 |   1 tbsp    butter
            |
            | STEPS
          6 |   1. Toast the bread, and spread it with the butter.

    """
  with_files([("trip.md", trip), ("toast.md", plain_toast)], () => {
    ran = run_command("trip.md toast.md")
    expect ran.exit_code == 1 and ran.stdout == stdout and ran.stderr.contains("trip.md: no card")
  })
}

test "a saved card is named for its post's path, and holds what the post prints" with scenarios {
  saved = [
    ("posts/2011/toast.md", "cards/2011-toast.card.txt"),
    ("posts/toast.md", "cards/toast.card.txt"),
    ("posts/toast.txt", "cards/toast-2.card.txt"),
  ]
  with_files([("posts/.draft.md", plain_toast)], () => {
    for (name, _) in saved { write_file(name, plain_toast) }
    stdout = saved.map(((_, card)) => "{card}: 1 card, 0 doubts\n").join("")
    expect run_command("posts --out cards") == CommandResult { stdout }
    for (name, card) in saved { expect read_file(card) == run_command(name).stdout }
  })
}

test "--explain is refused with another format" with scenarios {
  with_files([("toast.md", plain_toast)], () => {
    ran = run_command("toast.md --explain --format json")
    expect ran.exit_code == 2 and ran.stdout == "" and ran.stderr.contains("--explain")
  })
}

test "printed JSON has each post's cards, or its reason for having none" with scenarios {
  beans = """
    # Beans

    - 2-3 (14.5 oz) cans beans, drained
    - 1/3 cup (80 ml) water

    Simmer the beans in the water.

    """
  week = "# Our week\n\nMy aunt was late again.\n"
  stdout = """
    [
      \{
        "post": "beans.md",
        "cards": [
          \{
            "title": \{
              "text": "Beans",
              "first_line": 1,
              "last_line": 1
            },
            "details": [],
            "ingredients": [
              \{
                "lines": [
                  \{
                    "text": "2-3 (14.5 oz) cans beans, drained",
                    "first_line": 3,
                    "last_line": 3,
                    "parts": \{
                      "amount": \{
                        "written": "2-3",
                        "value": "2",
                        "up_to": "3"
                      },
                      "unit": "can",
                      "package_size": \{
                        "amount": \{
                          "written": "14.5",
                          "value": "29/2"
                        },
                        "unit": "ounce"
                      },
                      "other_measures": [],
                      "food": "beans",
                      "preparation": "drained"
                    }
                  },
                  \{
                    "text": "1/3 cup (80 ml) water",
                    "first_line": 4,
                    "last_line": 4,
                    "parts": \{
                      "amount": \{
                        "written": "1/3",
                        "value": "1/3"
                      },
                      "unit": "cup",
                      "other_measures": [
                        \{
                          "relation": "same_as",
                          "amount": \{
                            "written": "80",
                            "value": "80"
                          },
                          "unit": "milliliter"
                        }
                      ],
                      "food": "water",
                      "preparation": ""
                    }
                  }
                ]
              }
            ],
            "steps": [
              \{
                "lines": [
                  \{
                    "text": "Simmer the beans in the water.",
                    "first_line": 6,
                    "last_line": 6
                  }
                ]
              }
            ],
            "notes": []
          }
        ],
        "doubts": []
      },
      \{
        "post": "week.md",
        "cards": [],
        "no_card_because": "it doesn't list two convincing ingredients",
        "doubts": []
      }
    ]

    """
  with_files([("beans.md", beans), ("week.md", week)], () => {
    ran = run_command("beans.md week.md -f json")
    expect ran.exit_code == 1 and ran.stdout == stdout and ran.stderr.contains("week.md: no card")
  })
}

test "front matter gives the title, and a table's rows are ingredients" with scenarios {
  check_card(
    "dal.md",
    """
      ---
      title: "Red Lentil Dal"
      ---

      ## Ingredients

      | Amount | Food |
      |-|-|
      | 1 cup | red lentils |
      | ~~2~~ 3 cups | water |
      | 1/3 tsp | turmeric |

      ## Method

      1. Rinse the lentils.
      2. Simmer them in the water with the turmeric.

      """,
    """
      From dal.md
            2 | Red Lentil Dal
              |
              | INGREDIENTS
            9 |   1 cup    red lentils
           10 |   3 cups   water
           11 |   1/3 tsp  turmeric
              |
              | STEPS
           15 |   1. Rinse the lentils.
           16 |   2. Simmer them in the water with the turmeric.

      """,
  )
}

test "a page's menu, captions, comments and hidden text stay off the card" with scenarios {
  check_card(
    "eggs.html",
    """
      <html><body><nav><ul><li>Home</li><li>12 Egg Recipes</li></ul></nav>
      <h1>Soft Eggs</h1>
      <h2>Ingredients</h2>
      <ul><li>2 eggs</li>
      <li hidden>1 cup cream</li>
      <li>4 cups water</li></ul>
      <figure><img src="a.jpg"><figcaption>Our hens</figcaption></figure>
      <h2>Method</h2>
      <ol><li>Boil the eggs in the water for <button>6m</button>.</li>
      <li>Rinse them for <button>30s</button>. <button>Copy</button></li></ol>
      <div id="comments"><p>Add 1 cup of vinegar and boil for 1 hour.</p></div>
      </body></html>

      """,
    """
      From eggs.html
            2 | Soft Eggs
              |
              | INGREDIENTS
            4 |   2       eggs
            6 |   4 cups  water
              |
              | STEPS
            9 |   1. Boil the eggs in the water for 6m.
           10 |   2. Rinse them for 30s.

      """,
  )
}

test "steps that lead into lists head them, and a closing bold time gets a doubt" with scenarios {
  check_card(
    "cake.md",
    """
      # Coffee Cake

      Soak: 2 nights

      Whisk together:

      - 2 cups flour
      - 1 cup sugar

      Stir in:

      - 2 eggs
      - 1 cup milk

      Pour into a pan.

      **40 minutes at 350°F**

      """,
    """
      From cake.md
            1 | Coffee Cake
            3 | Soak: 2 nights
              |
              | INGREDIENTS
            5 | Whisk together
            7 |   2 cups  flour
            8 |   1 cup   sugar
           10 | Stir in
           12 |   2      eggs
           13 |   1 cup  milk
              |
              | STEPS
            5 |   1. Whisk together:
           10 |   2. Stir in:
           15 |   3. Pour into a pan.

      Doubtful choices
           10 | "Stir in:"
              |   Taken as a step, because it gives a cooking instruction, leads into
              |   a list of ingredients and fits its neighbors better that way. It
              |   could be a heading.
           17 | "40 minutes at 350°F"
              |   Left out as a heading. But it could be a step.

      """,
  )
}
