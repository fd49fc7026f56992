// Shows a line's two columns in the neat style.
fn neat(line: Str) -> Text {
  printed = columns(line, :neat)
  "{printed.lead}|{printed.rest}"
}

test neat {
  "1/2 cup milk"                   => "½ cup| milk"
  "2\u{2044}3 cup milk"            => "⅔ cup| milk"
  "¾ cup milk"                     => "¾ cup| milk"
  "1/4-1/2 tsp salt"               => "¼-½ tsp| salt"
  "1/3rd cup milk"                 => "⅓rd cup| milk"
  "120ml/1/2 cup milk"             => "120ml/½ cup| milk"
  "6 tbsp (3/8 cup) flour"         => "6 tbsp (⅜ cup)| flour"
  "1 leek, cut in 1/2-inch slices" => "1| leek, cut in ½-inch slices"
  "Crème fraîche.....1/4 cup."     => "|Crème fraîche.....¼ cup."
  ""                               => "|"
}

test "each of the nine fractions gets its own character, with either slash" {
  line = "1/2, 1/3, 2/3, 1/4, 3/4, 1/8, 3/8, 5/8, 7/8".replace("/", each("/", "\u{2044}"))
  expect neat("Cups {line}") == "|Cups ½, ⅓, ⅔, ¼, ¾, ⅛, ⅜, ⅝, ⅞"
}

test "other fractions, decimals, words and parts of longer numbers stay as typed" {
  number = each(
    "1/16",
    "2/4",
    "1/5",
    "⅕",
    "0.5",
    "half a",
    "11/2",
    "1/25",
    "21/32",
    "01/2",
    "3/4/2011",
    "5/1/2",
    "1/2.5",
    "0.1/2",
    "1/2,5",
    "1/2\u{2044}3",
    "1/2²",
    "1 / 2",
    "1\u{2215}2",
    "¹\u{2044}₂",
  )
  line = each("{number} cup milk", "Milk: {number} cup", "1 cup milk, or {number}")
  expect columns(line, :neat) == columns(line, :as_typed)
}

test "a mixed number is closed up, wherever it is in the line" {
  joint = each(" ", "-", " and ", " AND ", "-and-", " & ", "+", "–", "\u{2011}")
  number = "12{joint}{each("1/2", "1\u{2044}2", "½")}"
  expect neat("{number} cups milk") == "12½ cups| milk"
  expect neat("Olive oil: {number} tbsp") == "|Olive oil: 12½ tbsp"
  expect neat("350g/{number} cups rice") == "350g/12½ cups| rice"
  expect neat("1 loaf, cut into {number}-inch pieces") == "1 loaf|, cut into 12½-inch pieces"
}

test "a range keeps both ends" {
  expect neat("1-1 1/2 cups milk") == "1-1½ cups| milk"
  expect neat("1 1/2-2 cups milk") == "1½-2 cups| milk"
  expect neat("1/2-1-1/2 cups milk") == "½-1½ cups| milk"
  expect neat("1-1/2 to 1-3/4 cups milk") == "1½ to 1¾ cups| milk"
  expect neat("1 1/4-1/2 cups milk") == "1¼-½ cups| milk"
  expect neat("1 or 1/2 cup milk") == "1 or ½ cup| milk"
  expect neat("0-1/2 cup milk") == "0-½ cup| milk"
  expect neat("0.25-1/2 cup milk") == "0.25-½ cup| milk"
  expect neat(".25-1/2 cup milk") == ".25-½ cup| milk"
  expect neat("1 / 4-1/2 cup milk") == "1 / 4-½ cup| milk"
}

test "only a whole number in digits is closed up, and only with one of the nine" {
  expect neat("1 1/16 cups milk") == "1 1/16 cups| milk"
  expect neat("1 ⅕ cups milk") == "1 ⅕ cups| milk"
  expect neat("1 and a half cups milk") == "1 and a half cups| milk"
  expect neat("one and 1/2 cups milk") == "one and ½ cups| milk"
  expect neat("1 cup and 1/2 tbsp milk") == "1 cup and ½ tbsp| milk"
  expect neat("1 plus 1/2 lb beef") == "1 plus ½ lb| beef"
  expect neat("Flour 00 1/2 cup") == "|Flour 00 ½ cup"
}

test "the number that ends a name isn't closed up" {
  expect neat("V8 1/2 cup") == "|V8 ½ cup"
  expect neat("Pimm's No. 1 - 1/2 cup") == "|Pimm's No. 1 - ½ cup"
  expect neat("1 - 1/2 cups milk") == "1½ cups| milk"
  expect neat("Milk: 1 - 1/2 cups") == "|Milk: 1½ cups"
  expect neat("Milk...1 1/2 cups") == "|Milk...1½ cups"
  expect neat("Pastry, 9x13 1/2 inches") == "|Pastry, 9x13½ inches"
}

test "a count stays apart from its package's size" {
  expect neat("2 1/2 lb bags spinach") == "2 ½ lb bags| spinach"
  expect neat("2-1/2 lb bags spinach") == "2-½ lb bags| spinach"
  expect neat("2 ½ lb bags spinach") == "2 ½ lb bags| spinach"
  expect neat("2 1/2-inch slices ginger") == "2 ½-inch slices| ginger"
  expect neat("One 1/4 oz packet yeast") == "One ¼ oz packet| yeast"
  expect neat("1 (1/4 oz) packet yeast") == "1 (¼ oz) packet| yeast"
  expect neat("Spinach for two, 2 1/2 lb bags") == "|Spinach for two, 2 ½ lb bags"
  expect neat("1 lb spinach (2 1/2 lb bags)") == "1 lb| spinach (2 ½ lb bags)"
}

test "a size that's a mixed number is closed up" {
  expect neat("10 3/4 oz can soup") == "10¾ oz can| soup"
  expect neat("14 1/2 oz cans tomatoes") == "14½ oz cans| tomatoes"
  expect neat("2 2 1/2 lb bags potatoes") == "2 2½ lb bags| potatoes"
  expect neat("2 (3 1/2 oz) packages pudding") == "2 (3½ oz) packages| pudding"
  expect neat("2 1/2 lb bags kale, in 2 1/2 cups water") == "2 ½ lb bags| kale, in 2½ cups water"
}
