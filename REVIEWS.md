# Reviews

## 2027-01-08, of d7cd5ff

Tried on the built program: about 250 odd ingredient lines, with and without `--neat-fractions`; about 50 handwritten posts in Markdown, HTML and text; 10,000 jumbled posts and 2,500 files of random corrections; clashing card names, links, saving into the posts' folder, a file cut short, UTF-16, a full disk and piping a card back in; 8 MB of inline photo, and 20,000 comments. Nothing panicked or took over 2 s. `--neat-fractions` had only the small fault in bug 8.

Unless it says otherwise, each input is a change to this post, and the run exits with 0.

    # Bread

    ## Ingredients

    - 2 cups flour
    - 1 cup water

    ## Method

    1. Mix the flour and water.
    2. Bake until golden.

### Bugs, worst first

**1. Steps in bold or capitals vanish, with no doubt.** Under Method, as five paragraphs: `Mix the flour and water.`, `**Let rise for 2 hours**`, `**Add 2 eggs**`, `**Shape into a loaf**`, `Bake for 40 minutes.`
- Right: five steps. NOTES.md says that a bold line that gives an instruction, and has nothing under it, is a step. At the least, rule 6 asks for a doubt.
- Got: two steps, and "Shape into a loaf" as a heading. The rise and the eggs are nowhere, and there's no doubt, though `--explain` says that "Add 2 eggs" "gives an instruction".
- Also lost with no doubt: `LET RISE 2 HOURS` above `DO NOT PUNCH DOWN`, and a closing `**40 minutes at 350°F**` or `# Chill for 2 hours`. So is a plain numbered step, `2. Above all, do not open the oven door.`, between two others.

**2. Times and the oven's temperature vanish, with no doubt.** Under the title, four lines: `Prep time: 10 minutes`, `Rise time: 2 hours`, `Baking time: 40 minutes`, `Oven: 425°F`.
- Right: all four on the card, or under a doubt (rule 5). README.md said so of "every yield and time".
- Got: only the prep time, and no doubt. The card says "Bake until golden", with no time and no temperature.

**3. Numbered steps are moved out of the method.** The steps are `1. Mix the flour and water.`, `2. Chill: 2 hours, wrapped in plastic.`, `3. Roll out thinly.`, `4. Bake: 12 minutes at 350.`, `5. Cool on a rack.`
- Right: five steps in order. NOTES.md says that a card keeps the post's order.
- Got: the method is mix, roll out, cool, numbered 1 to 3. The chilling and the baking are under the title, above the ingredients. There's no doubt.

**4. Ingredients side by side in a table become one.** The list is a table with the header `| Wet | Dry |` and the rows `| 1 cup butter, softened | 2 cups flour |` and `| 2 eggs | Salt |`.
- Right: four ingredients, since README.md says that each has its own line, or else a doubt.
- Got: "1 cup butter, softened 2 cups flour" and "2 eggs Salt", with no doubt. HTML does the same. There, `<td>…<br>Eggs, 2</td><td>1/2 tsp salt<br>…</td>` gives "Eggs, 2 1/2 tsp salt", an amount that the post doesn't have (rule 1).

**5. A shrimp's grade is added to its count.** The ingredient `12 16/20 shrimp`, with `--format json` or `--explain`.
- Right: 12. NOTES.md says that the numbers of "16/20 shrimp" aren't amounts, and rules 1 and 2 apply.
- Got: the amount 64/5, with no doubt. `24 21/25 shrimp` is 621/25, and `6 10/20 scallops` is 13/2. The printed card's words are right.

**6. Ingredients under "You'll also need" are left off.** After the list, `**You'll also need:**` and the bullets `2 eggs`, `Butter` and `Calvados`.
- Right: all three on the card (rule 5), and a doubt for any that isn't (rule 6).
- Got: none is on the card. A doubt says that they're under a heading for equipment, nutrition or links, and covers the first two. Calvados gets none.

**7. Two ordinary posts get no card.** Each exits with 1, and gives a reason that isn't so.
- The list is a baker's table, with the header `| Ingredient | Weight | Baker's % |` and the rows `| Bread flour | 500 g | 100% |`, `| Water | 350 g | 70% |` and `| Salt | 10 g | 2% |`. Right: a card, as these are known foods with amounts. Got: "none of its ingredients is a known food with an amount".
- An HTML post starts `<h1>3 Bean Chili</h1><p><b>12 Comments</b></p>`, and a plain recipe follows. Right: a card, which the same post gets if its title is "Bean Chili". Got: "it doesn't list two convincing ingredients".

**8. Small ones.**
- With `--neat-fractions`, `about 1 - 1/2 cups milk` is printed as "about 1 - ½ cups", though it's read as 3/2. NOTES.md says that "1 - 1/2" is "1½". `1 to 1 - 1/2 cups` stays apart too.
- A file of corrections whose lines end in a bare CR, and whose first line is a `#` comment, is ignored without a word, against rule 8. Posts may have such line ends.

### For the owner to decide

README.md or NOTES.md allows each of these, but it could hurt. None gets a doubt.

- **New step numbers break the post's references.** "Cake" has steps 1 and 2, and "Assembly" starts again at 1 and ends with "3. Repeat steps 1 and 2 twice more." The card numbers them 1 to 5, so it says to mix and bake twice more.
- **The author's own `**Comments:**` hides all that follows.** "Brush with 1 tbsp butter while hot." below it is lost, and so is a whole second recipe with its own title and headings.
- **`--neat-fractions` can change a line's meaning.** `4 - 1/2 inch thick pork chops` becomes "4½ inch thick pork chops", `2 - 1/2 lb steaks` becomes "2½ lb steaks", and `1 1/2 cups sugar, divided (1 + 1/2)` becomes "divided (1½)". Without the option these print as typed, though JSON has the first two as 9/2 inch and 5/2 pound.
- **A step in italics under a photo is lost** if its verb isn't a cooking verb, as in `*Let it rise for an hour.*`. So is a recipe's own note in a `<footer>`.
- **Saving one post can replace another's card.** After `posts --out cards`, `posts/2011/pie.md --out cards` writes pie.card.txt, which was the card of posts/pie.html, and leaves 2011-pie.card.txt stale.
