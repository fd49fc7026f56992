# Notes

## Open questions

Both are about a number that's out of turn. In each, the rule under "Reading a post" suggests another answer, but only answers for numbers in turn were to change.

- Should a line with a bold number count as numbered there? `**2.** 1 cup milk to thin it with` takes in "5. 2 eggs", as it wouldn't with a plain "2.".
- Should the 12 be kept where "1. 1 cup flour and" runs on into "2 figs, cut into", above "12. 2 eggs go in"? It's taken to be below the numbered line, and is dropped.

## Rules that must always hold

The program falls short of some of these today. README.md gives those cases as limits.

1. An amount is exactly what I wrote. A third never becomes 0.33, and a range keeps both ends.
2. A package's size is never taken for a count. A 14-ounce can isn't 14 cans.
3. Every line on a card comes from my post, and says where.
4. A post without convincing ingredients and steps gets no card. An ingredient that I name in a correction counts as a known food with an amount, and one step that I name is convincing.
5. My whole recipe is on the card, once, and nothing else is. Where that was a close call, I'm told why.
6. Whenever a step or an ingredient may have been left off, I'm told. So a step that I put in bold or capitals stays on the card, or gets a doubt.
7. My posts are never changed, and nor is my file of corrections.
8. Each correction is obeyed on exactly the blocks that it names, or I'm told. It never relabels another block.
9. Within a dish, moving a step or a remark from just below a group's list to just above it never changes the groups of ingredients. Whether two lists are two dishes goes by where their steps are.

## Other rules

These are the rules that neither SPEC.md nor README.md gives.

### Files
- A post has to be in UTF-8, or name its charset in a byte order mark or a meta tag.
- A folder is searched at every depth for .html, .htm, .md, .markdown and .txt files, apart from hidden ones. A file with ".card." in its name is never read as a post.
- Nothing outside a folder is looked at. So any link that leads out of it is reported as a linked subfolder is, unless its name is a picture's or the like.
- With `--out`, 2011/pie.md becomes 2011-pie.card.txt, .html or .json, and a name that two posts share gets a number. An earlier card of that name is replaced, and none is ever removed.

### Reading a post
- HTML with no `<body>` is read as WordPress shows it, with each line break kept, if it has no `<p>` or `<br>`, or if only a blank line parts two of its paragraphs.
- What follows a `<!--` that's never closed is read as text.
- A Markdown table's header row is left off, unless one of its cells begins with an amount.
- A button is also read if it holds the number of a time or an amount, as the 20 of "20 minutes" is. So is one with a known food or a cooking instruction that an item of a list would be without, as "Salt" is.
- In `<div>`s, a food with an amount of its own isn't joined to the amount before it, and an amount at the end of a row isn't joined to the next row. A whole number alone in a `<div>` before a step is that step's number, and isn't printed.
- A step that breaks off at a word such as "and" or "with" stays whole, even above an amount of food. So do "cut into" above "1-inch cubes", and an amount that wraps, as "2 to" above "3 cups water" does.
- A number and a period at the start of a line are a step's number. They aren't if the number is over 99, if a plural or a short unit follows as in "10. oz", or if the line above breaks off at a word such as "to" and the number isn't the next in the list.
- Below an unnumbered line that breaks off, an ingredient's number is its item's if it's in turn, and otherwise the lines are joined. It's in turn if it's one more than that of the nearest numbered line above, or one less than that of the line directly below. Those numbers count in bold too, and with "." or ")". This takes an amount and a known food after the number.
- Below a numbered or bulleted line, an ingredient's number is its item's even out of turn.
- All of a marker such as "Step 2-3:", "Steps 4 and 5." or "Step 2 of 5:" goes. The 3 of "Step 2 - 3 eggs go in" stays.

### What goes on a card
- Convincing steps have a cooking verb twice, or once if they also mention an ingredient or "everything". Two plain instructions about the ingredients will do under a heading for steps.
- A card keeps each line's own words and order, less markup, bullets and step numbers. Its own words are the section titles, new step numbers, the post's file name, and "Recipe" if there's no title.
- Captions, lists of equipment or nutrition, and tips that come before the recipe stay off the card. So does a yield or a time that's too far from the recipe.
- A food in capitals or bold is an ingredient, and not a heading, if the ingredient directly above is styled the same.
- A heading or a bold line such as "Bake for 20 minutes" or "Chill the dough", with nothing under it, is read as a plain line even outside a method. A caption or a yield doesn't count as something under a heading.
- A numbered list goes on past photos, paragraphs and bullets for as long as its numbers don't fall. A numbered "For the glaze:" between two steps is a step that heads its list.
- Tips and subheadings between a walk-through's first and last steps are left off with it. A walk-through stays on the card if the steps below aren't convincing.
- "A year ago" and "a year and a half ago" begin with a number, as "one year ago" does. Such a line doesn't stop the doubts after a last step, but "I'm" and "we'll" stop them as "I" and "we" do.
- Under a heading for comments that isn't plainly a blog's own, such as "Comments from my kids", the lines are left off, and those that read as a recipe's get doubts.

### Lists after the last step
- A list with no units stays if only steps part it from a part's heading, or one step from any other heading, unless it's all in title case. A heading speaks only for the first list under it, so a second list after "Topping" may be left off as links.
- In a list of links, a bullet in title case such as "Bake Sale Brownies" is a link too, and not a step. A farewell after the list, such as "Enjoy!", is story, with a doubt.

### Groups and dishes
- A step or a remark in bold, capitals or italics, between a group's heading and its list, isn't that list's heading. "Make the syrup" is a name, and not a step.
- A section's heading with a remark in brackets, as "Ingredients (filling)" has, is printed as a group's heading.
- An order or a sentence such as "Stir in:" is never a plain group name, and nor is a line that begins with "a" or "an". An HTML list or table is directly below the paragraph before it.
- Ingredients after steps start another card, convincing or not, if they have a known dish's title, or their own "Ingredients" heading and no part's name. Under any other heading, they stay with earlier ingredients that have no convincing steps yet, if the later steps use those.
- A step or a note between a second dish's title and its ingredients goes on that dish's card, if the title names a food, is styled like the heading of the ingredients before, or has an "Ingredients" heading below it.

### Amounts and sizes
- "1-1/2" is one and a half, "1,5" is a decimal, and "1,500" is fifteen hundred. "T" is a tablespoon and "t" a teaspoon.
- A range may be written high end first, with "to" or "or" or between two fractions, so "1/2-1/3 cup" is 1/3 to 1/2. "12-8 oz" is a count and a size.
- "Two to three hundred" is 200 to 300. "Twenty four figs" are 24, and "twenty four-ounce cans" are 20.
- "One 1/2 cups" is a cup and a half, and "three-quarter cup" is 3/4. "Two 1/2 lb steaks" and "three quarter cup" are each read as a count and a size, with a doubt.
- "14 oz can" has a size and no amount, and "a 14 oz can" has an amount of 1.
- "2-14 oz cans" is read as two packages, and "14-16 oz can" and "10 3/4 oz can" as sizes. So is "14 1/2 oz cans", since only a packet or a package holds less than an ounce, and so is a decimal such as that of "2.5 lb bags". Each gets a doubt.
- The unit of a size may be set off by any dash, or by punctuation if a package follows, as in "14 (ounce) can". Before plural packages, a number over four with no known unit is the count, with a doubt, as in "14 once cans" and "6 empty jars".
- A number that can't be read exactly, as in "1/0 cup", "14.5 can", "14 once can" or "Flour: one and 1/2 cups", stays as written, with no amount and a doubt.
- A number that begins "five spice", "7 grain", "16/20 shrimp", "80/20 beef" or "110 F" isn't an amount.

### Corrections
- The words before the colon are in lower case. A `through:` has to follow a correction, and one that follows a title or another `through:` is a malformed line. So is "4 of 3".
- A name's quotes may be straight or curly. A block fits if it does on any reading, so "Wait..." fits both "Wait..." and "Wait for it". A bare "..." isn't a beginning.
- A correction has to fit its blocks even if later ones wholly override it.
- "Corrected at line 2" gives the line of the label, and not of its `through:`.
- A heading that I name is never a title. It heads notes only if no ingredient or step comes before the next heading. If it heads nothing, no card would show it.
- Under a title that I name, the heading over the ingredients is a group's, and later recipes get their own cards.
- A doubt about a run that's left out starts and ends at blocks that I haven't named, and is cut in two where I put one on the card.
- A line that I take off a card doesn't end the doubts about the blocks beside it, or those after the last step. Nor does the rest of its list lose its heading.
- If the file of corrections is given as a post, as `posts/*` may do, it's passed over with a line on standard error. If it's the only post, the exit code is 2. A card that would replace it isn't saved, and the exit code is 3.

### Neat fractions
- `--neat-fractions` leaves a fraction that's part of a longer number, as in "1/25" and "3/4/2011". It also leaves one with spaces around its slash, with another kind of slash or in raised digits. Letters after a fraction stay, so "1/3rd" is "⅓rd".
- It closes up "1 & 1/2" and "1 + 1/2" too, and "1 - 1/2" where that begins the ingredient's amount.
- It doesn't join a fraction to a number in words, a decimal, another fraction, a zero or the end of a name. So "1/4-1/2" is "¼-½", "0-1/2" is "0-½", and the numbers of "V8 1/2 cup" and "Pimm's No. 1 - 1/2 cup" stay apart.
- A count stays apart from a package's size wherever they are in the line, as in "1 lb spinach (2 ½ lb bags)". A line's first number also stays apart from a hyphenated size if it's over one and the food is plural, so "3½-pound roast" and "2½ tsp cloves" are closed up. A length is closed up, as in "cut into 2½-inch pieces", unless it's read as the line's own count and size, as in "2 ½-inch slices ginger".
