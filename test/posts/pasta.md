# Five things

**Packing list**
1. 2 t-shirts
2. 1 (3 oz) bottle of shampoo
3. 2 bags of almonds

Now, dinner.

### Weeknight Pasta

**Ingredients**

1. Spaghetti - 400g
2. Olive oil
3. Tomatoes, 2 x 400g tins
4. Garlic (3 cloves)
5. Parmesan, grated, as much as you like
6. Optional: a few basil leaves, which I never have.

**Instructions**

- Bring a large pot of water to a boil
- Add 2 tbsp salt
- 2 minutes before the pasta is done, scoop out 1 cup of water
- Garlic and oil into a pan
- Toss everything with the tomatoes

**Notes**

- Penne is fine too.
- My mother used 2 anchovies as well.

**Tips for Naples**

- Eat pizza standing up
- Mix with the locals
