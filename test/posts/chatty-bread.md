# on banana bread and breakups

so. it has been a week.

ingredients (makes one loaf)

three very ripe bananas, the blacker the better
half a cup of melted butter
175g/6oz caster sugar
1 egg
1 tsp bicarb
1 and 1/2 cups plain flour
a handful of walnuts if you have them

oven on to 180C.

mash bananas w/ the butter.

sugar and egg go in next, then the bicarb and flour.

into a tin, 50-60 mins.

eat standing up at the counter.

it keeps for about four days wrapped in foil.

next week: soup, probably.
