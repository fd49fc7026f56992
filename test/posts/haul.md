# CSA week 4

In the box this week:

- 2 lbs potatoes
- 1 bunch kale
- 6 eggs

I think I'll roast the potatoes, and maybe I will try to bake the kale into chips.
