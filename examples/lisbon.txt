A picnic in Lisbon

We ate so well on this trip that I never cooked once.

What you'll need:
- 2 bottles of water
- 3 oranges
- 1 tram ticket

What to do:
1. Take the tram to the castle.
2. Beat the crowds by going early.
3. Watch the sunset.
