---
title: "The weekend we got lost in Normandy"
---

Three years ago we took the wrong train out of Paris, and ended up in an
orchard with 2 suitcases and no map.

![](orchard.jpg)
*6 apples, still on the tree*

**If you go**

- Bring cash for the market
- 2 pairs of socks, at least
- 1 bottle of water
- Take the early ferry

The farmer's wife fed us this, and I have made it every fall since.

**Apple Galette**

Serves 6-8

**Dough**

1¼ cups (160 g) flour
1 stick cold butter, cubed
3-4 tbsp ice water

FOR THE FILLING:

* 4 to 5 apples, peeled and sliced
* 1/3 cup packed brown sugar
* 2 (4-ounce) jars applesauce
* Calvados

1. Rub the butter into the flour, stir in the water, and chill the dough
   for 1 hour.
2. Roll it out, spread on the applesauce, and top with the apples and sugar.

This was when the dog ate my first attempt.

3. Fold in the edges and bake at 400°F for 40-45 minutes.

Leftovers can be stored in the fridge for 3 days.

Thanks for reading, and tag me on Instagram!
