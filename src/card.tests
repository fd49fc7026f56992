import ./labeling
import ./markdown

fn card_of(source: Str) -> Card { make(labeling.label_all(markdown.blocks(source))) }

fn title_of(source: Str) -> Text { card_of(source).title?.text else "none" }

const dough = "2 cups flour\n1 stick butter\n"
const knead = "Knead the flour and butter.\n"

test "the title is the recipe's own, or else the post's" {
  expect title_of("# Our week\n**Pastéis**\n{dough}{knead}") == "Pastéis"
  expect title_of("# Our week\n## Apple Pie\nI love it.\nIngredients\n{dough}{knead}")
    == "Apple Pie"
  expect title_of("# Our week\n## Why I love pie\nI just do.\n{dough}{knead}") == "Our week"
  expect title_of("**Pizza Dough**\n{dough}{knead}") == "Pizza Dough"
  expect title_of("{dough}{knead}") == "none"
}

test "only the yields and times near the recipe are kept" {
  source = "Total time: 6 hours\n{"We walked on.\n".repeat(9)}Serves 4\n{dough}{knead}"
  expect card_of(source).details.map(detail => detail.text) == ["Serves 4"]
}

test "there's no card without steps" { expect card_of(dough) fails :no_cooking }
