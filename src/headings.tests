import ./markdown

test section_named {
  "INGREDIENTS"                 => :ingredients
  "Here’s what you’ll need:"    => :ingredients
  "ingredients (for one loaf)"  => :ingredients
  "What you do"                 => :steps
  "How to make it"              => :steps
  "A few tips"                  => :notes
  "Tips for visiting Lisbon"    => none
  "What you need for the beach" => none
  ""                            => none
}

fn is_heading(source: Str) -> Bool { looks_like_heading(markdown.blocks(source)[0]) }

test is_heading {
  "**Dough**"           => true
  "Filling:"            => true
  "APPLE PIE"           => true
  "For the glaze"       => true
  "To serve:"           => true
  "Whisk together:"     => false
  "**2 cups flour**"    => false
  "**Do not overmix.**" => false
  "2 EGGS"              => false
}

test names_part {
  "For the apples:"       => true
  "The Lemon Glaze"       => true
  "Lemon Cake with Glaze" => false
}
