// Names the tests that a line passes.
fn passed_by(text: Str) -> Text {
  answers = [
    ("unmistakable", is_unmistakable(text)),
    ("how_to_cook", says_how_to_cook(text)),
    ("not_food", starts_with_verb_not_food(words.of(text))),
    ("possible", is_possible(text)),
  ]
  answers.filter(answer => answer.1).map(answer => answer.0).join(" ")
}

test passed_by {
  "Brown the onions"       => "unmistakable not_food possible"
  "Make the syrup"         => "unmistakable possible"
  "Bake for 20 minutes"    => "how_to_cook not_food possible"
  "Slice and Bake Cookies" => "how_to_cook not_food possible"
  "Add 2 eggs"             => "not_food possible"
  "Drop Biscuits"          => "not_food possible"
  "Now cover loosely"      => "possible"
  "Never peek"             => "possible"
  "Serve"                  => "possible"
  "Roast Chicken"          => ""
  "Brown sugar"            => ""
  "Squeeze of lime"        => ""
}
