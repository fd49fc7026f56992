GRANDMA'S COFFEE CAKE

Preheat oven to 350.

Cream together:
1/2 c. shortening
1 c. sugar

Add:
2 eggs
1 c. sour cream

Sift and stir in:
2 c. flour
1 t. soda

Bake 40 min. in a 9x13 pan.
