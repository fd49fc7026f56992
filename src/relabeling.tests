import ./corrected_posts { corrected, faults }
import ./report
import ./summaries { is_doubted, layout, report_of }
import ./text_card

const rice =
  "# Rice\n\n- 1 cup rice\n- 2 cups water\n\n1. Boil the water.\n2. Stir in the rice.\n\n"

const rice_card = "Rice: i 1 cup rice;i 2 cups water;s Boil the water.;s Stir in the rice."

test "a block goes on the card as what it's named, or stays off" {
  source = "{rice}We were late.\n\nI was tired."
  label = each("ingredient", "step", "note")
  expect layout(corrected(source, "{label}: We were late."))
    == ["{rice_card};{label[..1]} We were late."]
  expect layout(corrected(source, "story: Boil..."))
    == [rice_card.replace("s Boil the water.;", "")]
}

test "the later of two corrections wins" {
  source = "{rice}We were late.\n\nI was tired."
  all = "note: We were...\nthrough: I was..."
  expect layout(corrected(source, "{all}\nstory: We were...")) == ["{rice_card};n I was tired."]
  expect layout(corrected(source, "story: We were...\n{all}"))
    == ["{rice_card};n We were late.;n I was tired."]
}

const links = "More ideas:\n- 10 Ways With Eggs\n- 3 Bean Chili\n- 2 Ingredient Pancakes"

test "a link goes on the card without the rest of its list" {
  expect layout(corrected(rice + links, "ingredient: 3 Bean Chili"))
    == ["{rice_card};i 3 Bean Chili"]
}

const walk = "Heat the pot.\n\nBrown the carrots.\n\nAdd the beef.\n\n"

const roast =
  "## Ingredients\n- 6 carrots\n- 4 lb beef\n\n## Directions\nRoast the beef and carrots."

const roast_lines = "i 6 carrots;i 4 lb beef;s Roast the beef and carrots."

test "a walk-through's step goes on the card without the others" {
  expect layout(corrected("# Sunday\n{walk}{roast}", "step: Brown..."))
    == ["Sunday: s Brown the carrots.;{roast_lines}"]
}

test "a walk-through stays off even if the steps below it are taken off" {
  found = corrected("# Sunday\n{walk}{roast}", "story: Roast the...")
  expect found.cards.is_empty() and found.refusal == :no_cooking
}

const drink = "- 3/4 oz Chartreuse\n- Luxardo\n\nInto the coupe they go."

test "named ingredients and one named step are convincing, but a card needs two and one" {
  both = "ingredient: 3/4 oz...\nthrough: Luxardo"
  expect layout(corrected(drink, "{both}\nstep: Into..."))
    == ["none: i 3/4 oz Chartreuse;i Luxardo;s Into the coupe they go."]

  unshown = "no card would show the post's line"
  because = "as it isn't in a convincing recipe"
  expect faults(drink, "{both}\nstory: Into...") == ["2: {unshown} 1, {because}"]
  expect faults(drink, "ingredient: Luxardo\nstory: 3/4 oz...\nstep: Into...")
    == ["2: {unshown} 2, {because}", "4: {unshown} 4, {because}"]
}

test "every correction that fails is given, in the file's order" {
  expect faults(drink, "note: Into...\nstory: Luxardo\nstep: Shake.").map(fault => fault[..10])
    == ["2: no card", "4: no bloc"]
}

test "a correction is the only clue that's shown" {
  shown = text_card.explain(corrected(rice, "story: Boil...\ningredient: 1 cup...\nthrough: 2..."))
  expect shown.contains("story: Boil the water.\n        |   clues: corrected at line 2\n      7 |")
  expect shown.contains("food water\n        |   clues: corrected at line 3\n      6 |")
}

const syrup = "- 1 cup sugar\n- 2 lemons\n\nBoil the sugar and lemons.\n\n"

test "a named heading is a group's, and starts no card, whatever it says" {
  name = each("Syrup", "Fudge", "Ingredients", "Our trip to the airport", "We made this too.")
  source = "{rice}{each("", "# ", "## ", "- ")}{name}\n\n{each("", "My aunt was late.\n\n")}{syrup}"
  over_steps = if name == "Ingredients" { "" } else { "[{name}] " }
  expect layout(corrected(source, "heading: {name}\ningredient: 1 cup sugar\nthrough: 2 lemons"))
    == ["{rice_card};[{name}] i 1 cup sugar;i 2 lemons;{over_steps}s Boil the sugar and lemons."]
}

test "neither a named heading nor story is a title" {
  source = "{each("", "# ", "## ")}Lemon Syrup\n\n{syrup}"
  expect layout(corrected(source, "heading: Lemon..."))[0]
    .starts_with("none: [Lemon Syrup] i 1 cup")
  expect layout(corrected(source, "story: Lemon..."))[0].starts_with("none: i 1 cup")
}

test "a list keeps its heading or its title when its first lines are taken off" {
  fixes = "story: 1 leek\nthrough: 2 eggs"
  first = "# Sunday\n**Champ**\n- 1 leek\n- 2 eggs\n"
  expect layout(corrected(first + syrup, fixes))[0].starts_with("Champ: i 1 cup sugar")
  expect layout(corrected("{first}- 1 lime\n\n**Topping**\n{syrup}", fixes))[0]
    .starts_with("Sunday: [Champ] i 1 lime;[Topping] i 1 cup sugar")
  expect layout(
    corrected("# Sunday\n## Champ\n{walk}{syrup}", "story: Heat...\nthrough: Add...")
  )[0].starts_with("Sunday: i 1 cup sugar")
}

test "a heading that's named as story starts no card" {
  expect corrected("{rice}## Ingredients\n{syrup}", "story: Ingredients").cards.size == 1
}

test "a named heading is over notes only if it has nothing else" {
  tip = "Tip: it keeps a week."
  expect layout(corrected("{rice}Later\n\n{tip}", "heading: Later"))
    == ["{rice_card};[Later] n {tip}"]
  expect layout(corrected("{rice}Later\n\n{tip}\n\n{syrup}", "heading: Later"))[0]
    .starts_with("{rice_card};n {tip};[Later] i 1 cup sugar")
}

test "a step that leads into a list heads only ingredients" {
  source = "{rice}Stir in:\n- 2 tbsp butter"
  expect layout(corrected(source, "step: Stir in:"))
    == ["{rice_card};s Stir in:;[Stir in:] i 2 tbsp butter"]
  expect layout(corrected(source, "step: 2 tbsp butter"))
    == ["{rice_card};s Stir in:;s 2 tbsp butter"]
}

test "a heading that heads nothing is a fault" {
  expect faults("{rice}Later\n\n{each("", "## Topping\n{syrup}")}", "heading: Later")
    == ["2: no card would show the post's line 9, as it heads no line of a convincing recipe"]

  twins = "{rice}<h2>Syrup</h2><h2>Syrup</h2>\n\n{syrup}"
  expect faults(twins, "heading 1 of 2: Syrup\nheading 2 of 2: Syrup").map(fault => fault[..2])
    == ["2:"]
}

test "a title starts a card, and later recipes keep their own" {
  source = "{rice}**Gravy**\n\n{syrup}## Fudge\n{syrup}"
  lines = "i 1 cup sugar;i 2 lemons;s Boil the sugar and lemons."
  expect layout(corrected(source, "title: Gravy"))
    == [rice_card, "Gravy: {lines}", "Fudge: {lines}"]
}

test "nothing above a title goes on its card" {
  found = corrected("# Sunday\nServes 4\n\n{walk}We call it this.\n\n{syrup}", "title: We call...")
  expect layout(found)
    == ["We call it this.: i 1 cup sugar;i 2 lemons;s Boil the sugar and lemons."]
  expect found.cards[0].details == []
  expect found.doubts.map(doubt => doubt.block.text) == ["Serves 4", "Heat the pot."]
  expect faults("{walk}Syrup\n\n{syrup}", "step: Heat...\ntitle: Syrup").map(fault => fault[..10])
    == ["2: no card"]
}

test "under a named title, the only heading is a group's" {
  expect layout(corrected("My Pie\n\n## Dough\n{syrup}", "title: My Pie"))[0]
    .starts_with("My Pie: [Dough] i 1 cup sugar")
}

test "a title with no recipe of its own is a fault, and isn't lent to the next" {
  expect faults("{rice}The end", "title: The end").size == 1
  expect faults("Tea\n\n- 2 cups water\n\nBoil the water.\n\n## Fudge\n{syrup}", "title: Tea").size
    == 1
  expect faults("Sunday\n\nSyrup\n\n{syrup}", "title: Sunday\ntitle: Syrup").size == 1
}

test "a line that's named above a recipe's heading goes on its card, which keeps its title" {
  source = "# Sunday\n{walk}## Beef Stew\n{roast}"
  label = each("step", "note")
  expect layout(corrected(source, "{label}: Brown..."))
    == ["Beef Stew: {label[..1]} Brown the carrots.;{roast_lines}"]
  expect layout(corrected(source, "title: Sunday")) == ["Sunday: {roast_lines}"]
}

test "a named step doesn't bring the unnamed ones of its stretch onto the next card" {
  source = "# Sunday\n{walk}## Beef Stew\n{syrup}"
  expect faults(source, "step: Brown...").map(fault => fault[..10]) == ["2: no card"]
  expect layout(corrected(source, "story: Heat...\nthrough: Add...\nstep: Brown..."))[0]
    .starts_with("Beef Stew: s Brown the carrots.;i 1 cup sugar")
  expect layout(corrected(source, "title: Sunday"))[0].starts_with("Sunday: s Heat the pot.")
}

test "a post with no blocks gets no card" { expect corrected("", "").cards.is_empty() }

table Piece   | text: Str {
  story       | "My aunt was late."
  remark      | "The roads will be busy."
  ingredients | "## Ingredients"
  steps       | "Directions:"
  part        | "For the filling:"
  dish        | "## Beef Stew"
  title       | "**Champ**"
  detail      | "Serves 4"
  measured    | "- 2 cups flour"
  unknown     | "- Calvados"
  lead_in     | "Stir in:"
  mix         | "Mix the flour and plums."
  tip         | "Tip: it keeps a week."
  short       | "- 1 cup sugar\n- 2 lemons\n\nBoil the sugar and lemons."
  walked      | "Heat the pot.\n\nBrown the carrots."
  full        | "## Ingredients\n- 6 carrots\n- 4 lb beef\n\n## Directions\nRoast the beef and carrots."
  linked      | "More ideas:\n- 10 Ways With Eggs\n- 3 Bean Chili"
}

type Pieces = List<Piece> where it.size <= 6
data Jumble { before: Pieces, after: Pieces }

fn Jumble.source(self) -> Text {
  (@before + [Piece.full] + @after).map(piece => Text(piece.text)).join("\n\n")
}

// The line of corrections that names the block at `at`.
fn line_for(start: Str, at: Size, blocks: [Labeled]) -> Text {
  text = blocks[at].block.text
  rank = blocks[..=at].count(found => found.block.text == text)
  "{start} {rank} of {blocks.count(found => found.block.text == text)}: {text}\n"
}

type Fixes = List<(Role, u8, u8?)> where it.size <= 3

test "in any jumble, corrections are obeyed on just their blocks, or else they're blamed" (
  jumble: Jumble,
  fixes: Fixes,
) {
  set_time_limit(120s)
  source = jumble.source()
  before = report_of(source)
  var file = "", asked = List.filled_by(before.blocks.size, _ => List<(Role, Size)>())
  for (role, place, reach) in fixes {
    first = Int(place) % asked.size
    last = if role is :title { first } else { min(first + Int(reach else 0) % 4, asked.size - 1) }
    for at in first..=last { asked[at].push((role, file.count("\n") + 2)) }
    file.add(line_for(role.name, first, before.blocks))
    if last > first { file.add(line_for("through", last, before.blocks)) }
  }

  after = corrected(source, file) catch e {
    expect e.faults.all(fault => {
      fault.reason.starts_with("no card would show")
        and asked.any(
          all => all.last() is some((role, line)) and role != :story and line == fault.line.number
        )
    })

    return
  }

  entries = after.cards.flat_map(card => card.entries)
  for at, was in before.blocks {
    line = was.block
    printed_as = entries.filter(entry => entry.block == line).map(entry => entry.label)
    some((role, _)) = asked[at].last() else {
      expect after.blocks[at].label == was.label
      expect printed_as == [] or printed_as == [was.label]
      if was.label.is_recipe() or was.is_omitted() {
        expect printed_as != [] or is_doubted(at, after)
      }

      continue
    }

    expect not after.doubts.any(doubt => doubt.block == line)
    titled = after.cards.filter(card => card.title == line)
    expect titled.size == if role is :title { 1 } else { 0 }
    expect titled.all(card => card.lines().all(other => other.first_line >= line.first_line))
    match role {
      :story => expect not after.cards.any(card => card.lines().has(line))
      :title => expect not entries.any(entry => entry.heading == line)
      :heading => expect entries.any(entry => entry.heading == line)
      :ingredient | :step | :note => expect printed_as == [role.label]
    }
  }
}

test "with nothing to correct, a post's report is the same" (jumble: Jumble) {
  set_time_limit(120s)
  (before, after) = (report_of(jumble.source()), corrected(jumble.source(), ""))
  expect after.blocks == before.blocks
  expect text_card.render([after], :as_typed) == text_card.render([before], :as_typed)
}

// Whether a block has a doubt, or is one of the "2 more in its list" that an earlier doubt speaks
// of.
fn is_covered(at: Size, found: report.Report) -> Bool {
  is_doubted(at, found) or found.doubts.any(doubt => {
    doubt.explanation.cut_text("The same goes for ").1?.cut(' ').0.to_int() is some(more)
      and found.blocks[..at].find_where(line => line.block == doubt.block) is some(first)
      and found.blocks[first + 1..=at].count(line => not line.is_named()) <= more
  })
}

test "confirming a line of story costs no other block its doubt, and adds none" (
  jumble: Jumble,
  place: u8,
) {
  set_time_limit(120s)
  before = report_of(jumble.source())
  chosen = Int(place) % before.blocks.size
  if before.blocks[chosen].label is not :story { return }
  after = corrected(jumble.source(), line_for("story", chosen, before.blocks))
  expect after.cards.map(card => card.entries) == before.cards.map(card => card.entries)
  for at, found in before.blocks {
    if at != chosen and found.label is not :detail {
      expect is_covered(at, after) == is_covered(at, before)
    }
  }
}
