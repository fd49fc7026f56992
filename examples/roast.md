# Sunday at the Ranch

First, heat a pot and add 2 tablespoons of olive oil.

Now brown the beef on both sides.

Our Sunday best

- 3 lb beef chuck
- 2 cups beef stock

1. Brown the beef.
2. Add the stock and simmer for 3 hours.

Off to the table with it.
