#!/bin/sh
# Runs the built program, $PROGRAM, on a whole blog and on one huge post.
set -e

recipe='We were late again.

## Leek Soup
3 leeks
1 (32 oz) carton stock

Simmer the leeks in the stock.
'

mkdir posts
for number in $(seq 500); do
  echo "$recipe" > "posts/$number.md"
done
"$PROGRAM" posts --format html --out cards > saved
[ "$(ls cards | wc -l)" -eq 500 ]

for _ in $(seq 20); do cat posts/*; done > huge.md
"$PROGRAM" huge.md > printed
[ "$(grep -c INGREDIENTS printed)" -eq 10000 ]
