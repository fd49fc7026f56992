#!/bin/sh
# Runs the built program, $PROGRAM, on a whole blog and on one huge post.
set -e

recipe='We were late again.

## Leek Soup
3 leeks
1 (32 oz) carton stock

Simmer the leeks in the stock.
'

mkdir posts
for number in $(seq 500); do
  echo "$recipe" > "posts/$number.md"
done
"$PROGRAM" posts --format html --out cards > saved
[ "$(ls cards | wc -l)" -eq 500 ]

for _ in $(seq 20); do cat posts/*; done > huge.md
"$PROGRAM" huge.md > printed
[ "$(grep -c INGREDIENTS printed)" -eq 10000 ]

# Long runs of links, and one endless amount, take no more than their share of time.
{
  echo "$recipe"
  for _ in $(seq 20000); do printf 'More ideas:\n- 10 Ways With Eggs\n\n'; done
  printf '## Fudge\n- 2 eggs\n- '
  for _ in $(seq 50000); do printf '1 cup and a half '; done
  printf 'sugar\n\nBoil the sugar.\n'
} > links.md
timeout 30 "$PROGRAM" links.md > printed
[ "$(grep -c INGREDIENTS printed)" -eq 2 ]
[ "$(grep -c 'is left out' printed)" -eq 20000 ]

# Nor do endless run-on lines, buttons, divs or story after the last step.
{
  echo "$recipe"
  yes 'The roads will be busy.' | head -n 20000
  printf '\n## Rice Pudding\n'
  yes '1 cup rice and' | head -n 20000
  yes '<div>2 cups</div><div>milk</div>' | head -n 20000
  printf '\nBoil the rice'
  yes ' for <button>20 minutes</button><button>2x</button>' | head -n 20000 | tr -d '\n'
} > rows.md
timeout 60 "$PROGRAM" rows.md > printed
[ "$(grep -c 'Left out as story' printed)" -eq 20000 ]
[ "$(grep -c '1 cup  *rice and$' printed)" -eq 20000 ]
[ "$(grep -c '2 cups  milk$' printed)" -eq 20000 ]
[ "$(grep -o minutes printed | wc -l)" -eq 20000 ]

# Nor do corrections, for every post of a blog, for every recipe of a post, or over a long run.
for number in $(seq 500); do
  printf 'post: posts/%s.md\nnote: We were late...\n' "$number"
done > fixes
timeout 30 "$PROGRAM" posts -c fixes > printed
[ "$(grep -c -- '- We were late' printed)" -eq 500 ]

for _ in $(seq 4); do cat posts/*; done > long.md
{
  echo 'post: long.md'
  seq -f 'title %g of 2000: We were late...' 2000
  seq -f 'heading %g of 2000: Leek Soup' 2000
  printf 'post: links.md\nstory 1 of 20000: 10 Ways...\nthrough 19999 of 20000: 10 Ways...\n'
} > fixes
timeout 60 "$PROGRAM" long.md links.md -c fixes > printed
[ "$(grep -c '| We were late' printed)" -eq 2000 ]
[ "$(grep -c 'is left out' printed)" -eq 1 ]

# Nor do neat fractions, in endless lines of them.
{
  printf '## Fudge\n- 2 eggs\n'
  for piece in '1 1/2 ' '2 1/2 lb bags, ' 'kale 1 1/2 ' '½/' 'a '; do
    printf -- '- 1 cup sugar '
    yes "$piece" | head -n 50000 | tr -d '\n'
    echo
  done
  printf '\nBoil the sugar.\n'
} > fractions.md
printf 'post: fractions.md\ningredient: 2 eggs\nthrough: 1 cup sugar a a...\n' > fixes
timeout 60 "$PROGRAM" fractions.md -c fixes -f html --neat-fractions > printed
[ "$(grep -o '1½' printed | wc -l)" -eq 100000 ]
[ "$(grep -o '2 ½ lb' printed | wc -l)" -eq 50000 ]

# Nor does an endless method, or a group's heading far above its list.
{
  printf '## Fudge\n- 2 eggs\n- 1 cup sugar\n\nBoil the sugar.\n\n'
  yes '**Add 2 eggs**' | head -n 20000 | sed G
  printf 'Stir well.\n\n'
  yes 'Rise time: 2 hours' | head -n 20000 | sed G
  printf '1. Stir well.\n'
  yes '1. Above all, be patient.' | head -n 20000
  printf '1. Stir well.\n\n**Glaze**\n\n'
  yes 'My kids love this.' | head -n 20000 | sed G
  printf -- '- 1 cup sugar\n\nPour it on.\n\n## 20000 thoughts on "Fudge"\n\n'
  yes 'Add 2 cups of rum.' | head -n 20000 | sed G
} > method.md
timeout 60 "$PROGRAM" method.md > printed
[ "$(grep -c '\. Add 2 eggs$' printed)" -eq 19999 ]
[ "$(grep -c '\. Rise time: 2 hours$' printed)" -eq 20000 ]
[ "$(grep -c '\. Above all' printed)" -eq 20000 ]
[ "$(grep -c '| Glaze$' printed)" -eq 2 ]
[ "$(grep -c rum printed)" -eq 0 ]

# Nor does looking for the numbered line above, however far up it is or however often it's needed.
{
  echo '1. We were late again.'
  yes 'The roads will be busy.' | head -n 20000
  printf '\n## Rice Pudding\n'
  for _ in $(seq 10000); do printf '3 cups rice and\n2. 1 cup milk\n3 figs, cut into\n12. 2 eggs\n'; done
  printf '\nBoil the rice.\n'
} > numbers.md
timeout 60 "$PROGRAM" numbers.md > printed
[ "$(grep -c '1 cup  *milk$' printed)" -eq 10000 ]
[ "$(grep -c 'rice and$' printed)" -eq 1 ]
[ "$(grep -c 'cut into 12. 2 eggs$' printed)" -eq 10000 ]
