// Builds posts whose right cards are known, from dishes that a test draws.

// Only "Fudge" is in the list of dishes, and only "Avocado Salsa" has no units.
pub table Dish | title: Str        | ingredients: Str                | steps: Str {
  chicken      | "Roast Chicken"   | "1 chicken;2 tbsp butter"       | "Brush the chicken with butter.;Roast for 1 hour."
  potatoes     | "Mashed Potatoes" | "2 lb potatoes;1/2 cup milk"    | "Boil the potatoes.;Mash with the milk."
  colcannon    | "Colcannon"       | "1 cabbage;1 cup cream;2 leeks" | "Simmer the cabbage and leeks in the cream."
  fudge        | "Fudge"           | "2 cups sugar;4 oz chocolate"   | "Melt the sugar and chocolate.;Chill for 2 hours."
  salsa        | "Avocado Salsa"   | "3 avocados;1 lime"             | "Mash the avocados with the lime."
}

// The @ is a line's first words, and the $ is any that follow them.
pub table Markup | markdown: Str | html: Str {
  plain          | "@$"          | "<p>@$</p>"
  bold           | "**@$**"      | "<b>@$</b><br>"
  bold_start     | "**@**$"      | "<b>@</b>$<br>"
  bullet         | "- @$"        | "<ul><li>@$</ul>"
  numbered       | "1. @$"       | "<ol><li>@$</li></ol>"
  heading        | "## @$"       | "<h2>@$</h2>"
  subheading     | "### @$"      | "<h3>@$</h3>"
}

pub fn Markup.apply(self, start: Str, rest: Str = "", is_html: Bool = false) -> Text {
  (if is_html { @html } else { @markdown }).replace("$", rest).replace("@", start)
}

// How a dish's title is marked up.
pub type Style = Markup where it is :heading | :bold

pub const anecdote = "My aunt was 3 hours late."

pub data Recipe { dish: Dish, has_sections: Bool, has_story: Bool }

// `preamble` goes between the title and the ingredients.
pub fn Recipe.source(self, style: Style, preamble: Str = "") -> Text {
  paragraphs([
    style.apply(@dish.title),
    if @has_story { anecdote } else { "" },
    preamble,
    if @has_sections { "Ingredients:" } else { "" },
    bullets(@dish.ingredients),
    if @has_sections { "Directions:" } else { "" },
    @dish.steps.replace(";", "\n\n"),
  ])
}

// What `summaries.cards` should show for this recipe. `first_steps` come before its ingredients.
pub fn Recipe.card(self, first_steps: Str = "") -> Text {
  "{@dish.title}: {first_steps}{@dish.ingredients};{@dish.steps}"
}

pub fn paragraphs(texts: [Text]) -> Text { texts.filter(text => text != "").join("\n\n") }

pub fn bullets(items: Str) -> Text { items.split(';').map(item => "- {item}").join("\n") }
