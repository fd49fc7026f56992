fn summary(text: Str) -> Text {
  reading = read(text) else return "none"
  Quantity { amount: count, unit, package } = reading.quantity
  var parts: List<Text> = [count.map(value => "{value}") else "-", unit?.name else "-"]
  if package is some(size) { parts.push("of {size}") }
  for extra in reading.extras { parts.push("{extra.link.name} {extra.measure}") }
  if reading.is_ambiguous { parts.push("?") }
  parts.join(" ")
}

test summary {
  "3 eggs"                             => "3 -"
  "14 oz tomatoes"                     => "14 ounce"
  "14 oz canned tomatoes"              => "14 ounce"
  "14 oz can tomatoes"                 => "- can of 14 ounce"
  "a 14-ounce can of tomatoes"         => "1 can of 14 ounce"
  "Can of tomatoes"                    => "- can"
  "two 14.5-oz. cans tomatoes"         => "2 can of 29/2 ounce"
  "1 large can (28 oz/794 g) tomatoes" => "1 can of 28 ounce same_as 794 gram"
  "1/2 of a 15 oz can pumpkin"         => "1/2 can of 15 ounce"
  "1 (1/4-ounce) envelope yeast"       => "1 packet of 1/4 ounce"
  "2 10 3/4 oz cans soup"              => "2 can of 43/4 ounce"
  "1-2 (14 oz) cans beans"             => "1 to 2 can of 14 ounce"
  "12-8 oz jars"                       => "12 jar of 8 ounce"
  "2-14 oz cans beans"                 => "2 can of 14 ounce ?"
  "1 - 14 oz can beans"                => "1 can of 14 ounce ?"
  "14-16 oz can beans"                 => "- can of 14 to 16 ounce ?"
  "2 1/2 lb bags spinach"              => "2 bag of 1/2 pound ?"
  "1 1/2 - 14 oz cans beans"           => "3/2 can of 14 ounce ?"
  "2-14 1/2 oz cans beans"             => "2 can of 29/2 ounce ?"
  "2–14 oz cans beans"                 => "2 can of 14 ounce ?"
  "2 1/4 oz packets yeast"             => "2 packet of 1/4 ounce ?"
  "14 1/2 oz cans beans"               => "- can of 29/2 ounce ?"
  "twenty-eight ounce cans beans"      => "- can of 28 ounce"
  "2/ 3 lb bags spinach"               => "- bag of 2/3 pound"
  "10 3/4 oz can soup"                 => "- can of 43/4 ounce ?"
  "1 (3- to 4-pound) chicken"          => "1 - of 3 to 4 pound"
  "400 g (14 oz) can beans"            => "- can of 400 gram same_as 14 ounce"
  "1 (1 lb 4 oz) can beans"            => "1 can of 1 pound plus 4 ounce"
  "1 lg. can (28 oz) beans"            => "1 can of 28 ounce"
  "one fourteen-ounce can beans"       => "1 can of 14 ounce"
  "14-oz-can beans"                    => "- can of 14 ounce"
  "14 (ounce) can beans"               => "- can of 14 ounce"
  "2 14, oz cans beans"                => "2 can of 14 ounce"
  "14 floz can beans"                  => "- can of 14 fluid_ounce"
  "14 fluid oz can beans"              => "- can of 14 fluid_ounce"
  "3–pound chicken"                    => "- - of 3 pound"
  "2 (c. 200 g) apples"                => "2 -"
  "14.5 can beans"                     => "none"
  "1 tsp each salt and pepper"         => "1 teaspoon"
  "3-pound chicken"                    => "- - of 3 pound"
  "2\" piece ginger"                   => "- piece of 2 inch"
  "12 pack tortillas"                  => "- - of 12 count"
  "2 sticks (1 cup) butter"            => "2 stick same_as 1 cup"
  "2 slices (1 oz each) ham"           => "2 slice of 1 ounce"
  "2 cans (28 oz total) beans"         => "2 can in_total 28 ounce"
  "1 lb 2 oz flour"                    => "1 pound plus 2 ounce"
  "1 cup minus 1 tbsp milk"            => "1 cup minus 1 tablespoon"
  "1 tsp to 1 tbsp chili"              => "1 teaspoon up_to 1 tablespoon"
  "a 1/2 cup sugar"                    => "1/2 cup"
  "a cup and a half of flour"          => "3/2 cup"
  "two pounds and a quarter"           => "9/4 pound"
  "1 can and a half (14 oz) beans"     => "3/2 can of 14 ounce"
  "200 g (1 cup and a half) flour"     => "200 gram same_as 3/2 cup"
  "1 cup and a half tablespoon milk"   => "1 cup plus 1/2 tablespoon"
  "2 cups and half a lemon"            => "2 cup"
  "a hundred gram bar"                 => "1 bar of 100 gram"
  "one 1/4 oz packet yeast"            => "1 packet of 1/4 ounce"
  "one or two 1/4 oz packets yeast"    => "1 to 2 packet of 1/4 ounce"
  "one 3/4- to 1-pound steak"          => "1 - of 3/4 to 1 pound"
  "two 1/2 lb steaks"                  => "2 - of 1/2 pound ?"
  "one 1/2 cups flour"                 => "3/2 cup"
  "a pinch of salt"                    => "1 pinch"
  "a few sprigs of thyme"              => "- sprig"
  "Can you believe it?"                => "none"
  "Slice the pears"                    => "none"
}

test "a package size is never the count, however it's written" (cans: u8, ounces: u16) {
  count = Int(cans) + 1
  size = Int(ounces) + 1
  weight = "{size}{each(" oz", "oz.", "-ounce", " Ounces", "–ounce", " – oz", "\u{2011}oz")}"
  for line in [
    "{count} ({weight}) cans beans",
    "{count} {weight} cans beans",
    "{count} x {weight} tins of beans",
    "{count}×{weight} cans beans",
    "({count}) {weight} cans beans",
    "{count}, {weight} cans beans",
    "{count} cans ({weight}) beans",
    "{count} cans ({weight} each) beans",
  ] {
    expect summary(line) == "{count} can of {size} ounce"
  }

  expect summary("{weight} can beans") == "- can of {size} ounce"
}

// Shows the line from each hidden count on.
fn from_hidden_counts(line: Str) -> Text {
  hidden_counts(line).keys().map(at => Text(line[at..])).join("|")
}

test from_hidden_counts {
  "2 1/2 lb bags"                        => "2 1/2 lb bags"
  "Épinards: 2-½ lb (225 g) bags"        => "2-½ lb (225 g) bags"
  "1 lb (2 1/2 lb bags) spinach"         => "2 1/2 lb bags) spinach"
  "kale, 3 1/4 lb bags or 2 3/8 lb tubs" => "3 1/4 lb bags or 2 3/8 lb tubs|2 3/8 lb tubs"
  "2 1/2 lb spinach"                     => ""
  "2 1/2 lb bag"                         => ""
  "14 1/2 oz cans"                       => ""
  "2 small (3 1/2 oz) packages"          => ""
  "potatoes (two 2 1/2 lb bags)"         => ""
  "cut into 2 1/2-inch pieces"           => ""
  ""                                     => ""
}
