# Eating our way through Rome

What we ordered:

- 2 plates of pasta
- 1 bottle of wine
- 3 scoops of pistachio gelato

They toss the pasta in a wheel of cheese at your table, and serve it with pepper.

## Tips
1. Book ahead.
2. Bring cash.
