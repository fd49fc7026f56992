// Writes reports as JSON. Numbers in amounts are text such as "1/3", so that no reader rounds them.
import json { Json }
import ./amount { Amount }
import ./block { Block }
import ./card { Card, Group }
import ./headings { Section }
import ./ingredient
import ./report { Report }
import ./terms { Measure }

data PostJson is Json {
  post: Text,
  cards: List<CardJson>,
  no_card_because: Text?,
  doubts: List<DoubtJson>,
}

data CardJson {
  title: LineJson?,
  details: List<LineJson>,
  ingredients: List<GroupJson>,
  steps: List<GroupJson>,
  notes: List<GroupJson>,
}

data GroupJson { heading: LineJson?, lines: List<LineJson> }
data LineJson { text: Text, first_line: Int, last_line: Int, parts: PartsJson? = none }
data DoubtJson { line: LineJson, explanation: Text }

data PartsJson {
  amount: AmountJson?,
  unit: Text?,
  package_size: MeasureJson?,
  other_measures: List<MeasureJson>,
  food: Text,
  preparation: Text,
}

data AmountJson { written: Text, value: Text, up_to: Text? }
data MeasureJson { relation: Text? = none, amount: AmountJson, unit: Text }

pub fn render(reports: [Report]) -> Text { "{json.pretty(json.encode(reports.map(of_post)))}\n" }

spec fn shows(shown: LineJson, line: Block) -> Bool {
  shown.text == line.text
    and shown.first_line == line.first_line
    and shown.last_line == line.last_line
}

spec fn shows_any(shown: LineJson?, line: Block?) -> Bool {
  if line is some(block) { shown is some(written) and shows(written, block) } else { shown is none }
}

spec fn shows_all(shown: [LineJson], lines: [Block]) -> Bool {
  shown.size == lines.size and every at, line in lines { shows(shown[at], line) }
}

spec fn shows_groups(shown: [GroupJson], groups: [Group]) -> Bool {
  shown.size == groups.size and every at, group in groups {
    shows_any(shown[at].heading, group.heading) and shows_all(shown[at].lines, group.lines)
  }
}

spec fn shows_card(shown: CardJson, recipe: Card) -> Bool {
  shows_any(shown.title, recipe.title)
    and shows_all(shown.details, recipe.details)
    and shows_groups(shown.ingredients, recipe.groups(:ingredients))
    and shows_groups(shown.steps, recipe.groups(:steps))
    and shows_groups(shown.notes, recipe.groups(:notes))
}

fn of_post(post: Report) -> PostJson {
  // Every line of every card is there, with its own words and line numbers, and so is every doubt.
  claim result.cards.size == post.cards.size and result.doubts.size == post.doubts.size
  claim every at, recipe in post.cards { shows_card(result.cards[at], recipe) }
  claim every at, doubt in post.doubts {
    shows(result.doubts[at].line, doubt.block)
      and result.doubts[at].explanation == doubt.explanation
  }

  PostJson {
    post: post.name,
    cards: post.cards.map(of_card),
    no_card_because: post.refusal?.explanation,
    doubts: post.doubts.map(doubt => DoubtJson {
      line: of_line(doubt.block),
      explanation: doubt.explanation,
    }),
  }
}

fn of_card(recipe: Card) -> CardJson {
  claim shows_card(result, recipe)

  CardJson {
    title: recipe.title.map(of_line),
    details: recipe.details.map(of_line),
    ingredients: of_section(recipe, :ingredients),
    steps: of_section(recipe, :steps),
    notes: of_section(recipe, :notes),
  }
}

fn of_section(recipe: Card, section: Section) -> List<GroupJson> {
  claim shows_groups(result, recipe.groups(section))

  recipe.groups(section).map(group => GroupJson {
    heading: group.heading.map(of_line),
    lines: if section is :ingredients {
      group.lines.map(of_ingredient)
    } else {
      group.lines.map(of_line)
    },
  })
}

fn of_line(line: Block) -> LineJson {
  LineJson { text: line.text, first_line: line.first_line, last_line: line.last_line }
}

fn of_ingredient(line: Block) -> LineJson {
  claim shows(result, line)

  found = ingredient.split(line.text)
  parts = PartsJson {
    amount: found.quantity.amount.map(of_amount),
    unit: found.quantity.unit?.name,
    package_size: found.quantity.package.map(of_measure),
    other_measures: found.extras.map(extra => MeasureJson {
      ..of_measure(extra.measure),
      relation: extra.link.name,
    }),
    food: found.food,
    preparation: found.preparation,
  }

  LineJson { ..of_line(line), parts }
}

fn of_amount(number: Amount) -> AmountJson {
  AmountJson {
    written: number.written,
    value: "{number.low}",
    up_to: number.high.map(high => "{high}"),
  }
}

fn of_measure(measure: Measure) -> MeasureJson {
  MeasureJson { amount: of_amount(measure.amount), unit: measure.unit.name }
}
