import server/scenarios
import ./main { check_card }

// Shows the amount, unit, package size, food and preparation.
fn parts(line: Str) -> Text {
  found = split(line)
  count = found.quantity.amount.map(value => "{value}") else ""
  package = found.quantity.package.map(size => "{size}") else ""
  "{count}|{found.quantity.unit?.name else ""}|{package}|{found.food}|{found.preparation}"
}

test parts {
  "2½ cups all-purpose flour, sifted"        => "5/2|cup||all-purpose flour|sifted"
  "2-3 large eggs at room temperature"       => "2 to 3|||large eggs|at room temperature"
  "1 cup finely chopped walnuts (optional)"  => "1|cup||walnuts|finely chopped, optional"
  "1 onion finely chopped"                   => "1|||onion|finely chopped"
  "2 tbsp fresh chopped basil"               => "2|tablespoon||fresh chopped basil|"
  "1 cup (packed) brown sugar"               => "1|cup||brown sugar|packed"
  "1 cup (120 g) of flour"                   => "1|cup||flour|"
  "1 lb boneless, skinless thighs, cubed"    => "1|pound||boneless, skinless thighs|cubed"
  "3 very ripe figs if you have them"        => "3|||very ripe figs|if you have them"
  "1 lb ground beef"                         => "1|pound||ground beef|"
  "Freshly ground pepper, to taste"          => "|||pepper|Freshly ground, to taste"
  "2 (14.5 oz) cans diced tomatoes, drained" => "2|can|29/2 ounce|diced tomatoes|drained"
  "1 can, 15 oz, beans"                      => "1|can|15 ounce|beans|"
  "2 cans beans (15 oz)"                     => "2|can|15 ounce|beans|15 oz"
  "4 salmon fillets, 6 oz each"              => "4||6 ounce|salmon fillets|6 oz each"
  "2 potatoes, 1-inch dice"                  => "2|||potatoes|1-inch dice"
  "4 cloves garlic, minced"                  => "4|clove||garlic|minced"
  "4 whole cloves, crushed"                  => "4|||whole cloves|crushed"
  "Butter: 100g, melted"                     => "100|gram||Butter|melted"
  "Beans (14 oz can), rinsed"                => "|can|14 ounce|Beans|rinsed"
  "Rye flour 1.5 kg"                         => "3/2|kilogram||Rye flour|"
  "Juice of 1 lemon"                         => "1|||lemon|Juice"
  "1 #10 can peaches"                        => "1|||#10 can peaches|"
  ""                                         => "||||"
}

fn puzzle_of(line: Str) -> Puzzle? { split(line).puzzle }

test puzzle_of {
  "1 1/2 cups 2% milk"             => none
  "2-14 oz cans beans"             => :count_or_size
  "14 oz can beans"                => :no_count
  "11/2 cups milk"                 => :improper_fraction
  "2-8 oz cream cheese"            => :wide_range
  "14.5 can beans"                 => :stray_number
  "a cup or two of milk"           => :stray_number
  "one onion and a half"           => :stray_number
  "2-3 cups and a half of milk"    => :stray_number
  "1.5 thousand grams rice"        => :stray_number
  "two fifths cup milk"            => :stray_number
  "1 cup half and half"            => none
  "1 cup Thousand Island dressing" => none
  "14 oz-size can beans"           => :stray_number
  "Flour: one and 1/2 cups"        => :stray_number
  "Milk: one or 2 cups"            => :stray_number
  "1/0 cup milk"                   => :stray_number
  "2 (14.5) cans beans"            => :stray_number
}

table Start | text: Str {
  bare      | ""
  count     | "3 "
  range     | "1/2 to 3/4 cup "
  twice     | "1 cup (120 g) "
  cans      | "2 (14-oz.) cans of "
}

test "a line splits into the parts that it was made from" {
  start = each(Start.all).text
  food = each("pears", "extra-virgin olive oil", "crème fraîche", "cream of tartar")
  preparation = each("drained", "peeled and cut into 1-inch cubes", "for serving")
  found = split("{start}{food}{each(", ", " ", " – ")}{preparation}")
  expect (found.food, found.preparation) == (food, preparation)
}

test "any line can be put back together" (start: Start, text: Text) {
  line = "{start.text}{text}"
  found = split(line)
  expect found.lead + found.rest == line
}

const ones = """
  - one two three four five six seven eight nine ten eleven twelve thirteen fourteen fifteen sixteen
  seventeen eighteen nineteen
  """.words()
  .map(word => Text(word))

const tens =
  "- - twenty thirty forty fifty sixty seventy eighty ninety".words().map(word => Text(word))

type Spellable = Int where 1 <= it < 1_000_000

// `hyphen` goes in "twenty-four", and `joint` after "hundred" and "thousand".
fn spell(number: Int, hyphen: Str, joint: Str) -> Text {
  if number < 20 { return ones[number] }
  if number < 100 {
    return tens[number / 10] + if number % 10 == 0 { "" } else { "{hyphen}{ones[number % 10]}" }
  }

  (scale, name) = if number < 1000 { (100, "hundred") } else { (1000, "thousand") }
  start = "{spell(number / scale, hyphen, joint)} {name}"
  rest = number % scale
  if rest == 0 {
    start
  } else {
    "{start}{if rest < 100 { joint } else { " " }}{spell(rest, hyphen, joint)}"
  }
}

table Share     | words: Str       | digits: Str {
  half          | "a half"         | "1/2"
  third         | "a third"        | "1/3"
  quarter       | "a quarter"      | "1/4"
  most          | "three quarters" | "3/4"
  three_eighths | "three eighths"  | "3/8"
}

test "an amount means the same in words as in digits" (number: Spellable, share: Share) {
  said = spell(number, each("-", " "), each(" and ", " "))
  for (in_words, in_digits) in [
    ("{said} grams sugar", "{number} grams sugar"),
    ("{said} eggs", "{number} eggs"),
    ("{said} and {share.words} cups flour", "{number} {share.digits} cups flour"),
    ("{said} cups and {share.words} of flour", "{number} {share.digits} cups flour"),
    ("{said} {share.digits} oz packets yeast", "{number} ({share.digits} oz) packets yeast"),
  ] {
    expect (in_words, parts(in_words), puzzle_of(in_words)) == (in_words, parts(in_digits), none)
  }
}

const scraps = "a one two twenty hundred thousand and & or half 1/2 2 400 - ( ) oz g cups can of"

test "in any jumble of number words, an amount is a piece of the line" (choices: List<u8>) {
  options = scraps.words().list()
  line = choices.map(choice => options[Int(choice) % options.size]).join(" ")
  expect line.contains(split(line).quantity.amount?.written else "")
}

test "two numbers that are one amount aren't a count and a size" {
  expect parts("2 or 1 1/2 cups flour") == "3/2 to 2|cup||flour|"
  expect parts(
    each("2--3 cups flour", "2 -- 3 cups flour", "2 up to 3 cups flour", "2\u{2012}3 cups flour")
  ) == "2 to 3|cup||flour|"
  expect parts("three-quarter cup sugar") == "3/4|cup||sugar|"
  expect parts("two-third cup sugar") == "2/3|cup||sugar|"
}

test "two numbers that may be one amount get a doubt" {
  line = each(
    "1/2 + 1/4 cup sugar",
    "1 plus 1/2 lb beef",
    "2 (or 3) lb beef",
    "2 to about 3 lb beef",
    "three quarter cup sugar",
    "1. 5 cups milk",
    "1, 2 or 3 eggs",
  )
  expect puzzle_of(line) is not none
}

test "a size in a rare or misspelled unit isn't a count" {
  expect parts("330 cc can beer") == "|can|330 milliliter|beer|"
  expect parts("2 ltr bottle cola") == "|bottle|2 liter|cola|"
  expect parts("5# bag potatoes") == "|bag|5 pound|potatoes|"

  line = each("14 once can beans", "14 oz-size can beans", "15.5 net wt. oz can beans")
  expect split(line).quantity.amount is none and puzzle_of(line) == :stray_number
}

type PackageSize = Int where 5 <= it <= 2000

test "whatever its unit is spelled as, a package's size isn't counted in silence" (
  size: PackageSize,
  letters: List<u8>,
) {
  unit = "z" + letters.first_items(5).map(letter => "{Char('a' + letter % 26)}").join("")
  package = each("can", "jar", "bottle", "pkg", "bag")
  one = split("{size}{each(" ", "", "-")}{unit}{each(" ", ". ")}{package} beans")
  expect one.quantity.amount is none and one.puzzle is not none
  expect split("{size} {unit} {package}s beans").puzzle is not none
}

test "a count stays one, whatever describes its packages" {
  line = each("6 chocolate bars", "6 large cans beans", "6 eggs in a box", "6 tea bags")
  expect parts(line).starts_with("6|") and puzzle_of(line) is none
  expect parts("1 Snickers bar") == "1|||Snickers bar|"
}

test "a number in a food's name, a grade or a temperature isn't the amount" {
  expect parts("five spice powder, 1 tsp") == "1|teaspoon||five spice powder|"
  line = each("7 grain bread", "16/20 count shrimp", "80/20 ground beef", "Water, 110 F")
  expect split(line).quantity.amount is none
}

table Named | food: Str {
  spice     | "five spice powder"
  digits    | "5 spice powder"
  grain     | "7 grain bread"
  shrimp    | "21/25 shrimp"
  beef      | "90/10 ground beef"
  milk      | "2% milk"
  flour     | "00 flour"
}

test "a food with a number in its name has the amount that was given, or none" (cups: Spellable) {
  food = each(Named.all).food
  expect split(food).quantity.amount is none
  expect parts("{cups} cups {food}") == "{cups}|cup||{food}|"
  later = split("{food}, {cups} cups").quantity.amount
  expect later is none or later?.written == "{cups}"
}

test "a missing space is suspected with a typeset slash too" {
  expect puzzle_of("13\u{2044}4 cups oats") == :improper_fraction
}

test "a size's closing bracket isn't a preparation" {
  expect parts("Beans, 2 cans (15 oz)") == "2|can|15 ounce|Beans|"
}

test "a line has the same parts with its quantity after the food" {
  said = each("2 cups", "1/2 to 3/4 cup", "1 cup (120 g)", "2 cans (15 oz)", "2 (14-oz.) cans")
  ending = each("", ", rinsed")
  expect parts("beans{each(", ", ": ", " - ")}{said}{ending}") == parts("{said} beans{ending}")
}

test "a decimal size isn't a count and a smaller size" {
  expect parts("2.500 g bags sugar") == "|bag|5/2 gram|sugar|"
}

test "a size with a point is never split at it" (whole: u8, places: u8) {
  size = "{whole}.{places} {each("oz", "lb", "g", "l")}"
  found = split("{size} {each("bag", "bags", "packets", "cans")} beans").quantity
  expect found.amount is none and found.package?.amount == split("{size} beans").quantity.amount
}

test "amounts in words are read whole" with scenarios {
  check_card(
    "buns.md",
    """
      # Sweet Buns

      - a cup and a half of flour
      - two hundred grams sugar
      - one 1/4 oz packet yeast

      Knead the flour, sugar and yeast together.

      Bake for 20 minutes.

      """,
    """
      From buns.md
            1 | Sweet Buns
              |
              | INGREDIENTS
            3 |   a cup and a half   of flour
            4 |   two hundred grams  sugar
            5 |   one 1/4 oz packet  yeast
              |
              | STEPS
            7 |   1. Knead the flour, sugar and yeast together.
            9 |   2. Bake for 20 minutes.

      """,
  )
}
