fn outline(text: Str) -> Text {
  read(text)
    .map(term => {
      link = if term.link is :adjacent { "" } else { "{term.link.name} " }
      match term.value {
        :number(number) => "{link}{number}"
        :measure(measure) => "{link}{measure}"
        :size(measure) => "{link}size {measure}"
        :unit(unit) => "{link}{unit.name}"
      }
    })
    .join("; ")
}

test outline {
  "3 eggs"                      => "3"
  "about 2 heaping Tbsp. sugar" => "2 tablespoon"
  "1 T butter"                  => "1 tablespoon"
  "1 t salt"                    => "1 teaspoon"
  "2 T-bone steaks"             => "2"
  "half a cup of milk"          => "1/2 cup"
  "8 fl. oz. cream"             => "8 fluid_ounce"
  "200g/7oz flour"              => "200 gram; same_as 7 ounce"
  "1 cup plus 2 tbsp flour"     => "1 cup; plus 2 tablespoon"
  "2 x 400g tins tomatoes"      => "2; 400 gram; can"
  "3-pound chicken"             => "size 3 pound"
  "6-pack lager"                => "size 6 count"
  "2 cans (28 oz total) beans"  => "2 can; in_total 28 ounce"
  "4 cloves garlic"             => "4 clove"
  "4 whole cloves"              => "4 clove"
  "180C"                        => ""
  "2% milk"                     => ""
  "5-spice powder"              => ""
  "1 cup 2% milk"               => "1 cup"
}
