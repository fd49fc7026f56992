import ./markdown

// Each line of `script` is a label, a bar, and a block that should get that label.
fn check_labels(script: Str) {
  lines = script.lines()
  source = lines.map(line => line.cut_text("| ").1 else panic("a line has no bar")).join("\n\n")
  labeled = label_all(markdown.blocks(source))
  expect labeled.size == lines.size
  for at, line in lines {
    expect (labeled[at].block.text, labeled[at].label.name)
      == (labeled[at].block.text, line.cut(' ').0)
  }
}

test "a recipe is found without any headings" {
  check_labels("""
    story      | My grandmother made this every Sunday, and I ate 3 bowls.
    ingredient | 2 cups rice
    ingredient | Asafoetida
    ingredient | 1 onion, sliced
    step       | Fry the onion in a pan.
    step       | Give it ten minutes.
    step       | Stir in the rice.
    note       | Leftovers can be stored in the fridge.
    story      | Thanks for reading!
    """)
}

test "the same words take their label from their neighbors" {
  check_labels("""
    heading    | **What to bring to the beach**
    story      | - Sunscreen
    story      | - 2 lemons
    story      | - 3 towels
    heading    | **Lemonade**
    ingredient | - 1 cup sugar
    ingredient | - 2 lemons
    ingredient | - Ice
    step       | Stir everything together.
    """)
}

test "captions and asides don't end a recipe" {
  check_labels("""
    detail     | Serves 2
    section    | You'll need:
    heading    | For the batter
    ingredient | - 2 eggs
    caption    | ![](eggs.jpg) *2 eggs from our hens*
    ingredient | - Brown sugar
    section    | METHOD
    step       | 1. Beat the eggs.
    story      | This was when my son dropped the camera.
    note       | Tip: a fork is fine.
    step       | 2. Wait.
    step       | 3. Bake for 20 minutes, as my mother did.
    section    | ## Notes
    note       | - Serve it cold in summer.
    """)
}

test "travel tips after a recipe are neither steps nor notes" {
  check_labels("""
    ingredient | - 2 eggs
    ingredient | - 1 cup milk
    step       | 1. Whisk the eggs and milk.
    section    | **Tips**
    story      | 1. Take the tram early.
    story      | 2. Leave time for lunch.
    story      | 3. Cover your shoulders in the cathedral.
    """)
}

test "lists of other things aren't ingredients, and readers' ideas aren't steps" {
  check_labels("""
    story      | - Chicken
    story      | - Beef
    story      | - Chocolate
    story      | It was a cold day.
    heading    | Banana Bread
    ingredient | 3 bananas
    step       | Stir in:
    ingredient | 2 cups flour
    heading    | Topping
    ingredient | 1 tbsp sugar
    step       | Into a tin, 50 mins.
    heading    | ## Nutrition
    story      | - Sugar: 14 g
    story      | - Salt: 1 g
    story      | ## 3 comments
    story      | Stir in some rum, and bake it longer.
    """)
}

test "an ingredient in capitals isn't a heading if its whole list is in capitals" {
  labeled = label_all(markdown.blocks("2 CUPS FLOUR\nSALT\n1 CUP MILK\nNUTMEG\n\nMIX THE FLOUR."))
  expect labeled.map(found => found.label.name).join(" ")
    == "ingredient ingredient ingredient ingredient step"
}

table Item | text: Str {
  measured | "1 cup milk"
  counted  | "2 eggs"
  bare     | "Salt"
  pair     | "Oil and vinegar"
  group    | "Filling:\n1 cup sugar"
}

test "a list has the same labels when all of it is in capitals or bold" (items: List<Item>) {
  list = "2 cups flour\n{items.map(item => "{item.text}\n").join("")}"
  styled = each(list.upper_ascii(), list.lines().map(line => "**{line}**\n").join(""))
  labels = [list, styled].map(source => {
    label_all(markdown.blocks("{source}\nMix the flour.")).map(found => found.label)
  })

  expect labels[1] == labels[0]
}
