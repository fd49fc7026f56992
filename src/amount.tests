// Shows the value that was read, and then the text that's left.
fn reading(text: Str) -> Text {
  (amount, rest) = read(text) else return "no amount"
  "{amount}|{rest}"
}

test reading {
  "2 eggs"                     => "2| eggs"
  "1/3 cup"                    => "1/3| cup"
  "0.33 cup"                   => "33/100| cup"
  ".5 oz"                      => "1/2| oz"
  "1,5 kg"                     => "3/2| kg"
  "0,125 l"                    => "1/8| l"
  "1,250g"                     => "1250|g"
  "1 1/2 cups"                 => "3/2| cups"
  "1-1/2 cups"                 => "3/2| cups"
  "2 and 1/4 tsp"              => "9/4| tsp"
  "1⅔ cups"                    => "5/3| cups"
  "1 ¹\u{2044}₁₆ oz"           => "17/16| oz"
  "One and a half cups"        => "3/2| cups"
  "twenty-four figs"           => "24| figs"
  "twenty four figs"           => "24| figs"
  "twenty four-ounce cans"     => "20| four-ounce cans"
  "a hundred grams"            => "100| grams"
  "2 hundred grams"            => "200| grams"
  "two to three hundred grams" => "200 to 300| grams"
  "fifty to a hundred grams"   => "50 to 100| grams"
  "1 Thousand Island dressing" => "1| Thousand Island dressing"
  "one-and-a-half cups"        => "3/2| cups"
  "one & a half cups"          => "3/2| cups"
  "1/3rd cup"                  => "1/3| cup"
  "two-thirds cup"             => "2/3| cup"
  "2 half chickens"            => "2| half chickens"
  "2-3 pears"                  => "2 to 3| pears"
  "2 OR 3 pears"               => "2 to 3| pears"
  "2 oranges"                  => "2| oranges"
  "¼–½ tsp"                    => "1/4 to 1/2| tsp"
  "1-1 1/2 cups"               => "1 to 3/2| cups"
  "1-1/2 to 1-3/4 cups"        => "3/2 to 7/4| cups"
  "3- to 4-pound"              => "3 to 4|-pound"
  "1/2 to 1/3 cup"             => "1/3 to 1/2| cup"
  "1/4-1/8 tsp"                => "1/8 to 1/4| tsp"
  "1\u{2011}1/2 cups"          => "3/2| cups"
  "½² cup"                     => "no amount"
  "12-8 oz"                    => "12|-8 oz"
  "half-and-half"              => "no amount"
  "tender herbs"               => "no amount"
  "00 flour"                   => "no amount"
  "1/0 cup"                    => "no amount"
  "3/4/2011"                   => "no amount"
  "0.33333333333333333333 cup" => "no amount"
  "99999999999999999999 eggs"  => "no amount"
  ""                           => "no amount"
}

test "a mixed number keeps its value and its spelling" (whole: u16, share: u8, gap: u8) {
  above = Int(share) + 1
  below = above + gap + 1
  written = "{whole}{each(" ", "-", " and ")}{above}/{below}"
  line = "{written} cups"
  (amount, _) = try read(line)
  expect amount.written == written and amount.high is none
  expect amount.low.numerator * below == (whole * below + above) * amount.low.denominator
}

test "a decimal keeps every place" (whole: u16, places: u16) {
  line = "{whole}.{Int(places).zero_pad(5)} kg"
  (amount, _) = try read(line)
  expect amount.low.numerator * 100_000 == (Int(whole) * 100_000 + places) * amount.low.denominator
}

test "a range keeps both ends" (low: u16, gap: u16) {
  high = Int(low) + gap + 1
  expect reading("{low}{each("-", "\u{2011}", " – ", " to ")}{high} figs")
    == "{low} to {high}| figs"
  expect reading("{high} to {low} figs") == "{low} to {high}| figs"
}
