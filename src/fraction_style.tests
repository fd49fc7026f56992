import ./fraction { Fraction }

// Shows a line's two columns in the neat style.
fn neat(line: Str) -> Text {
  printed = columns(line, :neat)
  "{printed.lead}|{printed.rest}"
}

test neat {
  "1/2 cup milk"                   => "½ cup| milk"
  "2\u{2044}3 cup milk"            => "⅔ cup| milk"
  "¾ cup milk"                     => "¾ cup| milk"
  "1/4-1/2 tsp salt"               => "¼-½ tsp| salt"
  "1/3rd cup milk"                 => "⅓rd cup| milk"
  "120ml/1/2 cup milk"             => "120ml/½ cup| milk"
  "6 tbsp (3/8 cup) flour"         => "6 tbsp (⅜ cup)| flour"
  "1 leek, cut in 1/2-inch slices" => "1| leek, cut in ½-inch slices"
  "Crème fraîche.....1/4 cup."     => "|Crème fraîche.....¼ cup."
  ""                               => "|"
}

test "each of the nine fractions gets its own character, with either slash" {
  line = "1/2, 1/3, 2/3, 1/4, 3/4, 1/8, 3/8, 5/8, 7/8".replace("/", each("/", "\u{2044}"))
  expect neat("Cups {line}") == "|Cups ½, ⅓, ⅔, ¼, ¾, ⅛, ⅜, ⅝, ⅞"
}

test "other fractions, decimals, words and parts of longer numbers stay as typed" {
  number = each(
    "1/16",
    "2/4",
    "1/5",
    "⅕",
    "0.5",
    "half a",
    "11/2",
    "1/25",
    "21/32",
    "01/2",
    "3/4/2011",
    "5/1/2",
    "1/2.5",
    "0.1/2",
    "1/2,5",
    "1/2\u{2044}3",
    "1/2²",
    "1 / 2",
    "1\u{2215}2",
    "¹\u{2044}₂",
  )
  line = each("{number} cup milk", "Milk: {number} cup", "1 cup milk, or {number}")
  expect columns(line, :neat) == columns(line, :as_typed)
}

test "a mixed number is closed up, wherever it is in the line" {
  joint = each(" ", "-", " and ", " AND ", "-and-", " & ", "+", "–", "\u{2011}")
  number = "12{joint}{each("1/2", "1\u{2044}2", "½")}"
  expect neat("{number} cups milk") == "12½ cups| milk"
  expect neat("Olive oil: {number} tbsp") == "|Olive oil: 12½ tbsp"
  expect neat("350g/{number} cups rice") == "350g/12½ cups| rice"
  expect neat("1 loaf, cut into {number}-inch pieces") == "1 loaf|, cut into 12½-inch pieces"
}

test "a range keeps both ends" {
  expect neat("1-1 1/2 cups milk") == "1-1½ cups| milk"
  expect neat("1 1/2-2 cups milk") == "1½-2 cups| milk"
  expect neat("1/2-1-1/2 cups milk") == "½-1½ cups| milk"
  expect neat("1-1/2 to 1-3/4 cups milk") == "1½ to 1¾ cups| milk"
  expect neat("1 1/4-1/2 cups milk") == "1¼-½ cups| milk"
  expect neat("1 or 1/2 cup milk") == "1 or ½ cup| milk"
  expect neat("0-1/2 cup milk") == "0-½ cup| milk"
  expect neat("0.25-1/2 cup milk") == "0.25-½ cup| milk"
  expect neat(".25-1/2 cup milk") == ".25-½ cup| milk"
  expect neat("1 / 4-1/2 cup milk") == "1 / 4-½ cup| milk"
}

test "only a whole number in digits is closed up, and only with one of the nine" {
  expect neat("1 1/16 cups milk") == "1 1/16 cups| milk"
  expect neat("1 ⅕ cups milk") == "1 ⅕ cups| milk"
  expect neat("1 and a half cups milk") == "1 and a half cups| milk"
  expect neat("one and 1/2 cups milk") == "one and ½ cups| milk"
  expect neat("1 cup and 1/2 tbsp milk") == "1 cup and ½ tbsp| milk"
  expect neat("1 plus 1/2 lb beef") == "1 plus ½ lb| beef"
  expect neat("Flour 00 1/2 cup") == "|Flour 00 ½ cup"
}

test "the number that ends a name isn't closed up" {
  expect neat("V8 1/2 cup") == "|V8 ½ cup"
  expect neat("Pimm's No. 1 - 1/2 cup") == "|Pimm's No. 1 - ½ cup"
  expect neat("1 - 1/2 cups milk") == "1½ cups| milk"
  expect neat("Milk: 1 - 1/2 cups") == "|Milk: 1½ cups"
  expect neat("Milk...1 1/2 cups") == "|Milk...1½ cups"
  expect neat("Pastry, 9x13 1/2 inches") == "|Pastry, 9x13½ inches"
}

test "a count stays apart from its package's size" {
  expect neat("2 1/2 lb bags spinach") == "2 ½ lb bags| spinach"
  expect neat("2-1/2 lb bags spinach") == "2-½ lb bags| spinach"
  expect neat("2 ½ lb bags spinach") == "2 ½ lb bags| spinach"
  expect neat("2 1/2-inch slices ginger") == "2 ½-inch slices| ginger"
  expect neat("One 1/4 oz packet yeast") == "One ¼ oz packet| yeast"
  expect neat("1 (1/4 oz) packet yeast") == "1 (¼ oz) packet| yeast"
  expect neat("Spinach for two, 2 1/2 lb bags") == "|Spinach for two, 2 ½ lb bags"
  expect neat("1 lb spinach (2 1/2 lb bags)") == "1 lb| spinach (2 ½ lb bags)"
}

test "a number that may count a plural food stays apart from its size" {
  expect neat("4 1/2-inch-thick pork chops") == "|4 ½-inch-thick pork chops"
  expect neat("4 1/2-pound lobsters") == "4 ½-pound| lobsters"
  expect neat("4-1/2-pound lobsters") == "4½-pound| lobsters"
  expect neat("1 1/2-inch-thick pork chops") == "|1½-inch-thick pork chops"
  expect neat("3 1/2-pound boneless roast") == "3½-pound| boneless roast"
  expect neat("14 1/2-ounce can tomatoes") == "14½-ounce can| tomatoes"
  expect neat("2 1/2 lb potatoes") == "2½ lb| potatoes"
}

test "cloves are only counted if they're garlic" {
  expect neat("2 1/2 tsp whole cloves") == "2½ tsp whole cloves|"
  expect neat("2 1/2 oz cloves garlic") == "2 ½ oz cloves| garlic"
}

test "a size that's a mixed number is closed up" {
  expect neat("10 3/4 oz can soup") == "10¾ oz can| soup"
  expect neat("14 1/2 oz cans tomatoes") == "14½ oz cans| tomatoes"
  expect neat("2 2 1/2 lb bags potatoes") == "2 2½ lb bags| potatoes"
  expect neat("2 (3 1/2 oz) packages pudding") == "2 (3½ oz) packages| pudding"
  expect neat("2 1/2 lb bags kale, in 2 1/2 cups water") == "2 ½ lb bags| kale, in 2½ cups water"
}

fn neat_line(line: Str) -> Text {
  printed = columns(line, :neat)
  printed.lead + printed.rest
}

table Numeral | typed: Str {
  zero        | "0"
  one         | "1"
  two         | "2"
  fourteen    | "14"
  decimal     | "1.5"
  point       | ".25"
  word        | "two"
  half        | "1/2"
  quarters    | "3\u{2044}4"
  third       | "⅓"
  sixteenth   | "1/16"
  improper    | "11/2"
}

table Gap | typed: Str {
  space   | " "
  hyphen  | "-"
  dash    | " – "
  joined  | " and "
  up_to   | " to "
  times   | " x "
  bracket | " ("
}

table Ending | typed: Str {
  bare       | ""
  cups       | " cups"
  bag        | " lb bag"
  bags       | " lb bags"
  cans       | " oz) cans"
  packets    | "-ounce packets"
  metric     | " lb (225 g) bags"
  slices     | "-inch slices"
}

type MoreNumerals = List<(Gap, Numeral)> where it.size <= 3

// The value of each number or range, from left to right.
fn amounts_in(line: Str) -> List<Text> {
  var found = List<Text>(), rest = line
  while rest != "" {
    if amount.read(rest) is some((number, after)) {
      found.push("{number}")
      rest = after
    } else {
      _ = rest.next_char()
    }
  }

  found
}

// The values that a line is read as, without their spelling.
fn values_in(line: Str) -> Text {
  parts = ingredient.split(line)
  Ingredient { ..parts, food: "", preparation: "" }.text()
}

// To a cook, "2½ lb bags" has one number. The reader may find two, but never does in "2+½".
fn as_a_cook_reads(printed: Str) -> Text {
  var spelled = ""
  for character in printed.chars {
    if character is '½' | '¾' | '⅓' and spelled.bytes is [.., '0'..='9'] { spelled.add("+") }
    spelled.push_char(character)
  }

  spelled
}

test "a neat line is read as the same amount and the same size" (
  first: Numeral,
  more: MoreNumerals,
) {
  numbers = first.typed + more.map(((gap, numeral)) => gap.typed + numeral.typed).join("")
  for ending in Ending.all {
    for line in ["{numbers}{ending.typed} kale", "Kale: {numbers}{ending.typed}"] {
      printed = neat_line(line)
      expect amounts_in(printed) == amounts_in(line)

      // With a word fewer before "bag", the reader may suspect a misspelled unit, and give up.
      is_unread = ending is :bag and ingredient.split(printed).quantity == quantity.Quantity {}
      if not is_unread {
        expect values_in(as_a_cook_reads(printed)) == values_in(line)
      }
    }
  }
}

test "no digit runs into a fraction unless they're one amount" (whole: u8, ending: Ending) {
  line = "{whole}{each(" ", "-")}1/2{ending.typed} kale"
  read = ingredient.split(line).quantity
  is_count = read.amount?.low == Fraction.whole(whole)
  expect neat_line(line).starts_with("{whole}½") == (whole > 0 and not is_count)
}

// What's left of a line once its fractions are spelled out, and anything like a joint is dropped.
fn without_joints(line: Str) -> Text {
  plain = unicode.nfkd(line).lower_ascii().replace("\u{2044}", "/").replace("and", "")
  unicode
    .split_where(plain, mark => mark.is_space() or mark is '-' | '\u{2010}' | '–' | '&' | '+')
    .join("")
}

test "whatever is around them, no digit or word is lost" (pieces: List<(Text, Gap, Numeral)>) {
  line = pieces.map(((words, gap, numeral)) => words + gap.typed + numeral.typed).join("")
  expect without_joints(neat_line(line)) == without_joints(line)
}
