# Reviews

Bugs 1, 2, 3, 9 and 10 have been fixed since these were written.

## 2027-01-08, of d7cd5ff

Tried on the built program: about 250 odd ingredient lines, with and without `--neat-fractions`; about 50 handwritten posts in Markdown, HTML and text; 10,000 jumbled posts and 2,500 files of random corrections; clashing card names, links, saving into the posts' folder, a file cut short, UTF-16, a full disk and piping a card back in; 8 MB of inline photo, and 20,000 comments. Nothing panicked or took over 2 s. `--neat-fractions` had only the small fault in bug 8.

Unless it says otherwise, each input is a change to this post, and the run exits with 0.

    # Bread

    ## Ingredients

    - 2 cups flour
    - 1 cup water

    ## Method

    1. Mix the flour and water.
    2. Bake until golden.

### Bugs, worst first

**1. Steps in bold or capitals vanish, with no doubt.** Under Method, as five paragraphs: `Mix the flour and water.`, `**Let rise for 2 hours**`, `**Add 2 eggs**`, `**Shape into a loaf**`, `Bake for 40 minutes.`
- Right: five steps. NOTES.md says that a bold line that gives an instruction, and has nothing under it, is a step. At the least, rule 6 asks for a doubt.
- Got: two steps, and "Shape into a loaf" as a heading. The rise and the eggs are nowhere, and there's no doubt, though `--explain` says that "Add 2 eggs" "gives an instruction".
- Also lost with no doubt: `LET RISE 2 HOURS` above `DO NOT PUNCH DOWN`, and a closing `**40 minutes at 350°F**` or `# Chill for 2 hours`. So is a plain numbered step, `2. Above all, do not open the oven door.`, between two others.

**2. Times and the oven's temperature vanish, with no doubt.** Under the title, four lines: `Prep time: 10 minutes`, `Rise time: 2 hours`, `Baking time: 40 minutes`, `Oven: 425°F`.
- Right: all four on the card, or under a doubt (rule 5). README.md said so of "every yield and time".
- Got: only the prep time, and no doubt. The card says "Bake until golden", with no time and no temperature.

**3. Numbered steps are moved out of the method.** The steps are `1. Mix the flour and water.`, `2. Chill: 2 hours, wrapped in plastic.`, `3. Roll out thinly.`, `4. Bake: 12 minutes at 350.`, `5. Cool on a rack.`
- Right: five steps in order. NOTES.md says that a card keeps the post's order.
- Got: the method is mix, roll out, cool, numbered 1 to 3. The chilling and the baking are under the title, above the ingredients. There's no doubt.

**4. Ingredients side by side in a table become one.** The list is a table with the header `| Wet | Dry |` and the rows `| 1 cup butter, softened | 2 cups flour |` and `| 2 eggs | Salt |`.
- Right: four ingredients, since README.md says that each has its own line, or else a doubt.
- Got: "1 cup butter, softened 2 cups flour" and "2 eggs Salt", with no doubt. HTML does the same. There, `<td>…<br>Eggs, 2</td><td>1/2 tsp salt<br>…</td>` gives "Eggs, 2 1/2 tsp salt", an amount that the post doesn't have (rule 1).

**5. A shrimp's grade is added to its count.** The ingredient `12 16/20 shrimp`, with `--format json` or `--explain`.
- Right: 12. NOTES.md says that the numbers of "16/20 shrimp" aren't amounts, and rules 1 and 2 apply.
- Got: the amount 64/5, with no doubt. `24 21/25 shrimp` is 621/25, and `6 10/20 scallops` is 13/2. The printed card's words are right.

**6. Ingredients under "You'll also need" are left off.** After the list, `**You'll also need:**` and the bullets `2 eggs`, `Butter` and `Calvados`.
- Right: all three on the card (rule 5), and a doubt for any that isn't (rule 6).
- Got: none is on the card. A doubt says that they're under a heading for equipment, nutrition or links, and covers the first two. Calvados gets none.

**7. Two ordinary posts get no card.** Each exits with 1, and gives a reason that isn't so.
- The list is a baker's table, with the header `| Ingredient | Weight | Baker's % |` and the rows `| Bread flour | 500 g | 100% |`, `| Water | 350 g | 70% |` and `| Salt | 10 g | 2% |`. Right: a card, as these are known foods with amounts. Got: "none of its ingredients is a known food with an amount".
- An HTML post starts `<h1>3 Bean Chili</h1><p><b>12 Comments</b></p>`, and a plain recipe follows. Right: a card, which the same post gets if its title is "Bean Chili". Got: "it doesn't list two convincing ingredients".

**8. Small ones.**
- With `--neat-fractions`, `about 1 - 1/2 cups milk` is printed as "about 1 - ½ cups", though it's read as 3/2. NOTES.md says that "1 - 1/2" is "1½". `1 to 1 - 1/2 cups` stays apart too.
- A file of corrections whose lines end in a bare CR, and whose first line is a `#` comment, is ignored without a word, against rule 8. Posts may have such line ends.

### For the owner to decide

README.md or NOTES.md allows each of these, but it could hurt. None gets a doubt.

- **New step numbers break the post's references.** "Cake" has steps 1 and 2, and "Assembly" starts again at 1 and ends with "3. Repeat steps 1 and 2 twice more." The card numbers them 1 to 5, so it says to mix and bake twice more.
- **The author's own `**Comments:**` hides all that follows.** "Brush with 1 tbsp butter while hot." below it is lost, and so is a whole second recipe with its own title and headings.
- **`--neat-fractions` can change a line's meaning.** `4 - 1/2 inch thick pork chops` becomes "4½ inch thick pork chops", `2 - 1/2 lb steaks` becomes "2½ lb steaks", and `1 1/2 cups sugar, divided (1 + 1/2)` becomes "divided (1½)". Without the option these print as typed, though JSON has the first two as 9/2 inch and 5/2 pound.
- **A step in italics under a photo is lost** if its verb isn't a cooking verb, as in `*Let it rise for an hour.*`. So is a recipe's own note in a `<footer>`.
- **Saving one post can replace another's card.** After `posts --out cards`, `posts/2011/pie.md --out cards` writes pie.card.txt, which was the card of posts/pie.html, and leaves 2011-pie.card.txt stale.

## 2027-01-08, of a7fe376

The code is the same, so the bugs above stand, and aren't repeated. This review looked where that one didn't: titles, groups and their headings, alternative methods, notes, readers' comments, recipe plugins' markup, footnotes, older charsets, and amounts that follow the food. Tried on the built program: about 130 handwritten posts, 150 ingredient lines and 13 handwritten files of corrections; a book of 2,000 recipes in one post, 50,000 unclosed tags, and a folder of 3,000 posts saved twice. Nothing panicked, no one post took over 2 s, and the charsets were read rightly.

Each input is a change to the Bread post above. Unless it says otherwise, the run exits with 0 and **there's no doubt**.

### Bugs, worst first

**9. A reader's comment is printed as a step.** After the method: `## 3 thoughts on “Bread”`, `Jane says:` and `Add 2 cups of sugar and bake for 3 hours.` That heading is WordPress's usual one.
- Right: the card without them, as it is under `## 2 Responses to “Bread”`. NOTES.md says that readers' comments stay off the card, and so does rule 5.
- Got: step 3 is "Add 2 cups of sugar and bake for 3 hours.", and "3 thoughts on “Bread”" is an ingredient. The step is also printed under `## One Response to “Bread”` and `## Reader Comments`. HTML does the same, where no class marks the comments.

**10. A group loses its heading, so its ingredients join the group above.** The list is under `**Dough**`. After it come `**Glaze**`, `Whisk these until smooth.` and the bullets `1 cup sugar` and `1 tbsp milk`.
- Right: a Dough of two ingredients and a Glaze of two. SPEC.md asks for such groups.
- Got: all four under "Dough", and all three steps under "Glaze". A cook puts the sugar and milk in the dough.
- They also join the dough under `**If you want it sweet**` with the remark `My kids love this.`, and under `**For the trail mix**` with no remark. Those headings are nowhere on the card.

**11. Alternatives are printed as one recipe.** Under Method are `### Slow cooker`, `My mother did it this way.`, `1. Mix the flour and water.` and `2. Cook on low for 8 hours.` Then come `### Oven`, `1. Mix the flour and water.` and `2. Bake for 1 hour.`
- Right: both headings on the card (rule 5).
- Got: "Slow cooker" is gone. The card says to cook on low for 8 hours, in no named pot, and then goes on to "Oven".
- The upper of two headings is lost too. With `### In the oven` and `### Or in a slow cooker`, each above a `**Dough**` and its steps, the card says to bake for 1 hour, mix again and cook for 8.
- Among ingredients, take `### Regular` and `### Gluten-free`, each above a `**Dry**` list and a `**Wet**` list. The card is titled "Regular", and lists Dry, Wet, Dry, Wet, with no "Gluten-free". The correction `heading: Gluten-free` can't mend it, and fails with exit code 2.
- `## Ingredients - 8"` and `## Ingredients - 10"`, each above its own list, give one list with 2 cups of flour and then 4, and neither tin's size.

**12. One ordinary word costs a recipe its card.** Add the step `3. Serve with jacket potatoes.` or `3. Top with trail mix.`
- Right: a card, as with "baked potatoes". The ingredients and steps are convincing as NOTES.md defines them.
- Got: exit code 1, and "none of its steps says how to cook anything", of a post that says to mix and to bake. A plain four-step recipe for jacket potatoes gets the same.
- As a post's second dish, "Potatoes" with the steps `Rub the potatoes with oil.` and `Bake until the jackets are crisp.` is merged into the first dish's card. The only doubt is whether that step is story.
- A post of `## Nutritional Yeast Popcorn`, three measured foods and two cooking steps exits with 1: "it doesn't list two convincing ingredients".

**13. The card gets the wrong title.** The post is `# Banana Bread`, and `**Jump to Recipe**` is between that and `## Ingredients`.
- Right: "Banana Bread", or else a doubt (rule 5).
- Got: a card titled "Jump to Recipe", with the dish's name nowhere on it. So too `PRINT RECIPE`, `**Adapted from Smitten Kitchen**`, and a heading in the story with a paragraph under it, such as `## Choosing Bananas` or `## Our Favorite Pizza in Rome`.

**14. An amount is deleted.** In a list with no bullets, between `2 cups flour` and `1 tsp salt`: `1. cup water`, `1. pound butter`, `2. c. oats` and `3. tablespoon sugar`.
- Right: the amounts stay (rule 1). NOTES.md says that a number isn't a step's if a unit follows, as in "10. oz".
- Got: "cup water", "pound butter", "c. oats" and "tablespoon sugar".

**15. A size is taken for the amount, or the amount is lost,** in JSON and `--explain`. The printed card's words are right. Rules 1 and 2 ask for the count and the size, or a doubt.

| Line | Right | Got |
|-|-|-|
| `Salmon fillets (6 oz), 4` | 4 of 6 oz | 6 ounces, with the preparation "4" |
| `Tomatoes (400g) x 2` | 2 of 400 g | 400 grams, with the preparation "x 2" |
| `400g x 2 tins tomatoes` | 2 cans of 400 g | 400 grams, the same as 2 cans |
| `Tomatoes (14 oz), 2 cans` | 2 cans of 14 oz | 14 ounces, the same as 2 cans |
| `9 x 13 inch sheet pastry` | no count | 9 sheets of 13 inches |
| `Shrimp (21-25), 1 lb` | 1 pound | 21 to 25, of 1 pound each |
| `Chocolate (70%), 200 g` | 200 grams | no amount |
| `10X sugar`, `1000 Island dressing` | no amount | 10 of "X sugar", 1000 of "Island dressing" |

**16. A note vanishes from the middle of the Notes.** Under `## Notes`, three bullets: `It keeps for a week.`, `Several readers said it was too salty, so I now use half the salt.` and `You can substitute rye.`
- Right: three notes, or a doubt (rule 5).
- Got: the first and the third. The author's change to the salt is nowhere.

**17. Small ones.**
- Struck-out and hidden Markdown is printed as steps, though NOTES.md says that it isn't read. `~~Add the salt.` above `Stir well.~~`, as one paragraph between two steps, gives two steps. A closing comment, `[//]: # (Bake at 500 for 2 hours)`, gives one.
- `**Cook Time**` above `40 minutes` prints "Cook Time" with no time, and has a doubt that "40 minutes" could be an ingredient. In neighboring `<div>`s, "40 mins" and a yield's "2 loaves" are printed as ingredients, with doubts. Right: the time and the yield under the title.
- A raised digit runs into a step's numbers. `Bake at 180<sup>0</sup>C for 20<sup>1</sup> minutes.`, with a degree sign and a footnote's mark, is printed as "Bake at 180 0C for 20 1 minutes."

### For the owner to decide

README.md or NOTES.md allows each of these, but it could hurt. None gets a doubt.

- **A table's header takes the unit with it.** Under `| Ingredient | Grams |`, the rows `| Flour | 500 |` and `| Eggs | 100 |` are printed as "Flour 500" and "Eggs 100". Two tables headed "Dough" and "Filling", by a header row or a `<caption>`, become one list with neither name.
- **`4-8 oz steaks` is 4 to 8 ounces in JSON,** though it may well be four steaks.
- **A yield or a time just above a second dish's title goes on the first dish's card.** A soup that says "Serves 2" is then printed with "Serves 12" as well, and the cake below has no yield.
