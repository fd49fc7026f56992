// Shows a line's two columns in the neat style.
fn neat(line: Str) -> Text {
  printed = columns(line, :neat)
  "{printed.lead}|{printed.rest}"
}

test neat {
  "1/2 cup milk"                   => "½ cup| milk"
  "2\u{2044}3 cup milk"            => "⅔ cup| milk"
  "¾ cup milk"                     => "¾ cup| milk"
  "1/4-1/2 tsp salt"               => "¼-½ tsp| salt"
  "1/3rd cup milk"                 => "⅓rd cup| milk"
  "120ml/1/2 cup milk"             => "120ml/½ cup| milk"
  "6 tbsp (3/8 cup) flour"         => "6 tbsp (⅜ cup)| flour"
  "1 leek, cut in 1/2-inch slices" => "1| leek, cut in ½-inch slices"
  "Crème fraîche.....1/4 cup."     => "|Crème fraîche.....¼ cup."
  ""                               => "|"
}

test "each of the nine fractions gets its own character, with either slash" {
  line = "1/2, 1/3, 2/3, 1/4, 3/4, 1/8, 3/8, 5/8, 7/8".replace("/", each("/", "\u{2044}"))
  expect neat("Cups {line}") == "|Cups ½, ⅓, ⅔, ¼, ¾, ⅛, ⅜, ⅝, ⅞"
}

test "other fractions, decimals, words and parts of longer numbers stay as typed" {
  number = each(
    "1/16",
    "2/4",
    "1/5",
    "⅕",
    "0.5",
    "half a",
    "11/2",
    "1/25",
    "21/32",
    "01/2",
    "3/4/2011",
    "5/1/2",
    "1/2.5",
    "0.1/2",
    "1/2,5",
    "1/2\u{2044}3",
    "1/2²",
    "1 / 2",
    "1\u{2215}2",
    "¹\u{2044}₂",
  )
  line = each("{number} cup milk", "Milk: {number} cup", "1 cup milk, or {number}")
  expect columns(line, :neat) == columns(line, :as_typed)
}
