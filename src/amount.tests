// Shows the value that was read, and then the text that's left.
fn reading(text: Str) -> Text {
  (amount, rest) = read(text) else return "no amount"
  "{amount}|{rest}"
}

test reading {
  "2 eggs"                     => "2| eggs"
  "1/3 cup"                    => "1/3| cup"
  "0.33 cup"                   => "33/100| cup"
  ".5 oz"                      => "1/2| oz"
  "1,5 kg"                     => "3/2| kg"
  "0,125 l"                    => "1/8| l"
  "1,250g"                     => "1250|g"
  "1 1/2 cups"                 => "3/2| cups"
  "1-1/2 cups"                 => "3/2| cups"
  "2 and 1/4 tsp"              => "9/4| tsp"
  "1⅔ cups"                    => "5/3| cups"
  "1 ¹\u{2044}₁₆ oz"           => "17/16| oz"
  "One and a half cups"        => "3/2| cups"
  "twenty-four figs"           => "24| figs"
  "twenty four figs"           => "24| figs"
  "twenty four-ounce cans"     => "20| four-ounce cans"
  "a hundred grams"            => "100| grams"
  "2 hundred grams"            => "200| grams"
  "two to three hundred grams" => "200 to 300| grams"
  "fifty to a hundred grams"   => "50 to 100| grams"
  "1 Thousand Island dressing" => "1| Thousand Island dressing"
  "one-and-a-half cups"        => "3/2| cups"
  "one & a half cups"          => "3/2| cups"
  "1/3rd cup"                  => "1/3| cup"
  "two-thirds cup"             => "2/3| cup"
  "2 half chickens"            => "2| half chickens"
  "2-3 pears"                  => "2 to 3| pears"
  "2 OR 3 pears"               => "2 to 3| pears"
  "2 oranges"                  => "2| oranges"
  "¼–½ tsp"                    => "1/4 to 1/2| tsp"
  "1-1 1/2 cups"               => "1 to 3/2| cups"
  "1-1/2 to 1-3/4 cups"        => "3/2 to 7/4| cups"
  "3- to 4-pound"              => "3 to 4|-pound"
  "1/2 to 1/3 cup"             => "1/3 to 1/2| cup"
  "1/4-1/8 tsp"                => "1/8 to 1/4| tsp"
  "1\u{2011}1/2 cups"          => "3/2| cups"
  "½² cup"                     => "no amount"
  "12-8 oz"                    => "12|-8 oz"
  "half-and-half"              => "no amount"
  "tender herbs"               => "no amount"
  "00 flour"                   => "no amount"
  "1/0 cup"                    => "no amount"
  "3/4/2011"                   => "no amount"
  "0.33333333333333333333 cup" => "no amount"
  "99999999999999999999 eggs"  => "no amount"
  ""                           => "no amount"
}

test "a mixed number keeps its value and its spelling" (whole: u16, share: u8, gap: u8) {
  above = Int(share) + 1
  below = above + gap + 1
  written = "{whole}{each(" ", "-", " and ")}{above}/{below}"
  line = "{written} cups"
  (amount, _) = try read(line)
  expect amount.written == written and amount.high is none
  expect amount.low.numerator * below == (whole * below + above) * amount.low.denominator
}

test "a decimal keeps every place" (whole: u16, places: u16) {
  line = "{whole}.{Int(places).zero_pad(5)} kg"
  (amount, _) = try read(line)
  expect amount.low.numerator * 100_000 == (Int(whole) * 100_000 + places) * amount.low.denominator
}

test "a range keeps both ends" (low: u16, gap: u16) {
  high = Int(low) + gap + 1
  expect reading("{low}{each("-", "\u{2011}", " – ", " to ")}{high} figs")
    == "{low} to {high}| figs"
  expect reading("{high} to {low} figs") == "{low} to {high}| figs"
}

// The ways to write a number, with a whole part of 1 to 999 and some eighths.
type Form = fraction | mixed | hyphenated | typeset | decimal | decimal_comma | thousands
type Whole = Int where 1 <= it <= 999
type Eighths = Int where 1 <= it <= 7

// Returns the number as it's written, and its value in eighths.
fn write(form: Form, whole: Whole, eighths: Eighths) -> (Text, Int) {
  total = 8 * whole + eighths
  match form {
    :fraction => ("{total}/8", total)
    :mixed => ("{whole} {eighths}/8", total)
    :hyphenated => ("{whole}-{eighths}/8", total)
    :typeset => ("{whole}{["⅛", "¼", "⅜", "½", "⅝", "¾", "⅞"][eighths - 1]}", total)
    :decimal => ("{whole}.{125 * eighths}", total)
    :decimal_comma => ("{whole},{125 * eighths}0", total)
    :thousands => ("{whole},00{eighths}", 8 * (1000 * whole + eighths))
  }
}

fn is_eighths(number: Fraction, eighths: Int) -> Bool {
  8 * number.numerator == eighths * number.denominator
}

test "both ends of a range are exact, however each is written" (
  first: (Form, Whole, Eighths),
  second: (Form, Whole, Eighths),
) {
  ends =
    [write(first.0, first.1, first.2), write(second.0, second.1, second.2)].sorted_by(end => end.1)
  (single, _) = try read(ends[0].0)
  expect single.written == ends[0].0 and is_eighths(single.low, ends[0].1) and single.high is none
  if ends[0].1 == ends[1].1 { return }

  for joint in ["-", " - ", "–", "—", " to ", " or ", "-to-", "~"] {
    written = "{ends[0].0}{joint}{ends[1].0}"
    line = "{written} cups"
    (range, _) = try read(line)
    expect range.written == written
    expect is_eighths(range.low, ends[0].1) and is_eighths(try range.high, ends[1].1)
  }
}

test "every fraction that has a character of its own is exact" {
  expect "½ ⅓ ⅔ ¼ ¾ ⅕ ⅖ ⅗ ⅘ ⅙ ⅚ ⅐ ⅛ ⅜ ⅝ ⅞ ⅑ ⅒".words().map(reading).join("")
    == "1/2|1/3|2/3|1/4|3/4|1/5|2/5|3/5|4/5|1/6|5/6|1/7|1/8|3/8|5/8|7/8|1/9|1/10|"
}

test "every fraction in words is exact" {
  spelled = """
    half,a half,one half,a third,one third,two thirds,quarter,a quarter,one quarter,one fourth
    three quarters,three fourths,an eighth,one eighth,three eighths,five eighths,seven eighths
    """
  expect spelled.replace("\n", ",").split(',').map(reading).join("")
    == "1/2|1/2|1/2|1/3|1/3|2/3|1/4|1/4|1/4|1/4|3/4|3/4|1/8|1/8|3/8|5/8|7/8|"
}
