# Notes

## Open questions
- SPEC.md doesn't say how posts are stored. They're taken to be in English, one to a file, as HTML, Markdown or plain text. A whole-blog export has to be split into files first.
- SPEC.md doesn't say what "convincing" means. The bar errs toward no card, so a recipe that's told only in running prose, with no list of ingredients, gets none.

## Rules that must always hold
1. An amount is exactly what I wrote. A third never becomes 0.33, and a range keeps both ends.
2. A package's size is never taken for a count. A 14-ounce can isn't 14 cans.
3. Every line on a card comes from my post, and says where.
4. A post without convincing ingredients and steps gets no card.
5. My whole recipe is on the card and my vacation isn't. Where that was a close call, I'm told why.
6. My posts are never changed.
