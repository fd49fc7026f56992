# Notes

## Open questions
- Does rule 10 hold between dishes too? "Sponge" and "Syrup", each with its list and then its only step, are two dishes with a card each, as README.md says. Move either step above its list, and they're two groups on one card. Each list keeps its name either way, so it's left at that.

## Rules that must always hold
1. An amount is exactly what I wrote. A third never becomes 0.33, and a range keeps both ends.
2. A package's size is never taken for a count. A 14-ounce can isn't 14 cans.
3. Every line on a card comes from my post, and says where.
4. A post without convincing ingredients and steps gets no card. An ingredient that I name in a correction counts as a known food with an amount, and one step that I name is convincing.
5. My whole recipe is on the card, once, and nothing else is. Where that was a close call, I'm told why.
6. Whenever a step or an ingredient may have been left off, I'm told.
7. My posts are never changed, and nor is my file of corrections.
8. Each correction is obeyed on exactly the blocks that it names, or I'm told. It never relabels another block.
9. A step that I put in bold or capitals stays on the card, or gets a doubt.
10. Moving a step or a remark from just below a group's list to just above it never changes the groups of ingredients.

## Other rules
- Convincing ingredients are at least two lines that have a unit or name a known food, with one that's a known food with an amount.
- Convincing steps have a cooking verb twice, or once if they also mention an ingredient or "everything". Two plain instructions about the ingredients will do under a heading for steps. Cooking that's only watched or planned doesn't count, and figures of speech such as "beat the crowds" and "soak up the sun" aren't enough by themselves.
- A card keeps each line's own words and order, less markup, bullets and step numbers, though `--neat-fractions` restyles its ingredients' fractions. Its own words are the section titles, new step numbers, the post's file name, and "Recipe" if there's no title.
- Struck-out and hidden text isn't read, but what follows a `<!--` that's never closed is. Captions, menus, readers' comments, equipment and nutrition lists stay off the card, and so do tips that come before the recipe.
- A button's words are read if they hold a length of time or an amount of food, so "Print", "Copy" and "2x" stay off. They're also read if they're the number of one, as the 20 of "20 minutes" is, or a known food or a cooking instruction that an item of a list would be without, as "Salt" is.
- A food in capitals or bold is an ingredient, and not a heading, if the ingredient directly above is styled the same.
- A heading or a bold line such as "Bake for 20 minutes" or "Chill the dough", with nothing under it, is read as a plain line wherever it is. A caption or a yield doesn't count as something under a heading.
- A step or a remark in bold, capitals or italics, between a group's heading and its list, isn't that list's heading. "Make the syrup" is a name, and not a step.
- A numbered list goes on past photos, paragraphs and bullets for as long as its numbers don't fall. A numbered "For the glaze:" between two steps is a step, and still heads its list.
- A list with no units after the last step stays if only steps part it from a part's heading, or one step from any other heading, unless it's all in title case.
- A section's heading with a remark in brackets, as "Ingredients (filling)" has, is printed as a group's heading.
- A yield or a time that's too far from the recipe to go on its card gets a doubt.
- Everything under a heading for comments is left off. Lines there that read as a recipe's get doubts, unless the heading is plainly a blog's own, as "Comments", "3 comments on Pie" and "Leave a reply" are. Above the first ingredient, such a heading hides nothing.
- A number at the start of a line is a step's unless it's over 99, a unit follows as in "10. oz", or the line above breaks off at a word such as "to" and the number isn't the next in the list.
- Among ingredients, a line that begins with an amount and names a known food starts a new ingredient, whatever word ends the line above, unless it's indented further than that ingredient's first line. A wrapped step stays whole, and so do "cut into" above "1-inch cubes" and an amount that wraps, as "2 to" above "3 cups water" does.
- Neighboring `<div>`s that hold only an amount, perhaps its unit, and then a food with no amount of its own are one ingredient. A whole number alone in a `<div>` before a step is that step's number, and isn't printed. An amount at the end of a row isn't joined to the next row.
- All of a marker such as "Step 2-3:", "Steps 4 and 5." or "Step 2 of 5:" goes. The 3 of "Step 2 - 3 eggs go in" stays.
- A Markdown table's header row is left off, unless one of its cells begins with an amount.
- Each paragraph of story directly after a card's last step gets a doubt, if it has none yet. That stops before the first that ends in a colon or has the word I, my, we, our or thanks, and before anything that isn't a paragraph of story. "I'm" and "we'll" have those words. A "Two days ago" line is passed over, and doesn't stop it.
- A close call gets its doubt wherever it is in the post, even in a stretch that gets no card.
- Tips and subheadings between a walk-through's first and last steps are left off with it. A walk-through stays on the card if the steps below aren't convincing.
- "A year ago" and "a year and a half ago" begin with a number, as "one year ago" does.
- In a list of links after the last step, a bullet in title case such as "Bake Sale Brownies" is a link too, and not a step. A farewell after the list, such as "Enjoy!", is story, with a doubt.
- A heading speaks only for the first list under it, so a second list after "Topping" may be left off as links.
- An order or a sentence such as "Stir in:" is never a plain group name, and nor is a line that begins with "a" or "an". An HTML list or table is directly below the paragraph before it.
- Ingredients after steps always start another card if they have a known dish's title, or their own "Ingredients" heading and no part's name. README.md has the rule for other headings.
- A step or a note between a second dish's title and its ingredients goes on that dish's card, if the title names a food, is styled like the heading of the ingredients before, or has an "Ingredients" heading below it.
- Ingredients with no convincing steps yet stay on the card of the later steps that use them, even across a heading.
- "14 oz can" has a size and no amount, and "a 14 oz can" has an amount of 1.
- The unit of a size may be set off by any dash, or by punctuation if a package follows, as in "14 (ounce) can". If it still isn't read, as in "14 once can", the line has no amount, and a doubt. Before plural packages, as in "14 once cans" and "6 empty jars", a number over four is the count, with a doubt.
- "2-14 oz cans" and "2 1/2 lb bags" are read as two packages, and "14-16 oz can" and "10 3/4 oz can" as sizes. So is "14 1/2 oz cans", since only a packet or a package holds less than an ounce, and so is a decimal such as that of "2.5 lb bags". Each gets a doubt.
- "1-1/2" is one and a half, "1,5" is a decimal, and "1,500" is fifteen hundred. "T" is a tablespoon and "t" a teaspoon.
- Where a point and exactly three digits come before grams or milliliters, and the number doesn't begin with 0, it's read as a decimal, with a doubt. So "1.000 g" is one gram.
- "One 1/2 cups" is a cup and a half. "Two 1/2 lb steaks" are two of 1/2 lb, with a doubt.
- A range may be written high end first, with "to" or "or" or between two fractions, so "1/2-1/3 cup" is 1/3 to 1/2. "12-8 oz" is a count and a size.
- With no package named, two numbers that may be one amount, as in "1/2 + 1/4 cup" and "three quarter cup", are read as a count and a size, with a doubt. "Three-quarter cup" is 3/4.
- "Two to three hundred" is 200 to 300. "Twenty four figs" are 24, and "twenty four-ounce cans" are 20.
- A number that can't be read exactly, as in "1/0 cup", "14.5 can" or "Flour: one and 1/2 cups", stays as written, with no amount and a doubt.
- HTML with no `<body>` is read as WordPress shows it, with each line break kept, if it has no `<p>` or `<br>`, or if only a blank line parts two of its paragraphs.
- The numbers in "five spice", "7 grain", "16/20 shrimp", "80/20 beef" and "110 F" aren't amounts.
- A post has to be in UTF-8, or name its charset in a byte order mark or a meta tag.
- A folder is searched at every depth for .html, .htm, .md, .markdown and .txt files, apart from hidden ones.
- A linked subfolder isn't followed. It's named on standard error, which doesn't change the exit code. Nothing outside the folder is looked at, so any link that leads out is named, unless its name is a picture's or the like.
- With `--out`, 2011/pie.md becomes 2011-pie.card.txt, .html or .json, and a name that two posts share gets a number. An earlier card of that name is replaced, and none is ever removed. A file with ".card." in its name is never read as a post.
- Printed JSON lists a post that got no card too, with the reason.
- In a file of corrections, the words before the colon are in lower case. A `through:` has to follow a correction, and one that follows a title or another `through:` is a malformed line. So is "4 of 3".
- A name is compared with all of its spaces taken out, and its quotes may be straight or curly. A block fits if it does on any reading, so "Wait..." fits both "Wait..." and "Wait for it". A bare "..." isn't a beginning.
- "Corrected at line 2" gives the line of the label, and not of its `through:`.
- A correction that later ones wholly override still has to fit its blocks.
- A heading that I name is never a title. It heads notes only if no ingredient or step comes before the next heading. If it heads nothing, no card would show it.
- Under a title that I name, the heading over the ingredients is a group's. Later recipes below it still get their own cards.
- A doubt about a run that's left out starts and ends at blocks that I haven't named, and is cut in two where I put one on the card.
- A line that I take off a card doesn't end the doubts about the blocks beside it, or those after the last step. Nor does the rest of its list lose its heading.
- If the file of corrections is given as a post, as `posts/*` may do, it's passed over with a line on standard error. If it's the only post, the exit code is 2. A card that would replace it isn't saved, and the exit code is 3.
- `--neat-fractions` leaves a fraction that's part of a longer number, as in "11/2", "1/25" and "3/4/2011". It also leaves one with spaces around its slash, with another kind of slash or in raised digits. Letters after a fraction stay, so "1/3rd" is "⅓rd".
- It closes up a mixed number with any joint that an amount may have, so "1 & 1/2", "1 + 1/2" and "1 - 1/2" are "1½" too.
- It doesn't join a fraction to a number in words, a decimal, another fraction, a zero or the end of a name. So "1/4-1/2" is "¼-½", "0-1/2" is "0-½", and the numbers of "V8 1/2 cup" and "Pimm's No. 1 - 1/2 cup" stay apart.
- A count stays apart from a package's size wherever they are in the line, as in "1 lb spinach (2 ½ lb bags)". A length is closed up, as in "cut into 2½-inch pieces", unless it's read as the line's own count and size, as in "2 ½-inch slices ginger".
- A line's first number also stays apart from a hyphenated size if it's over one and the food is plural, as in "4 ½-pound lobsters". "3½-pound roast" and "2½ tsp cloves" are closed up.
