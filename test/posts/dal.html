I first had this on a trip to Jaipur.

[caption id="a" width="300"]<img src="x.jpg" /> Dal, bubbling away[/caption]

<strong>Camping Trip Dal</strong>
<em>Adapted from Madhur Jaffrey</em>
<em>serves four</em>

<em>for the dal</em>
1 cup toor dal
3 cups water
1/2 tsp haldi

<em>tadka</em>
2 tbsp ghee
curry leaves
1-inch piece ginger, grated
hing

<strong>Step 1</strong>
Wash the dal, and boil it with the haldi
until soft.

<strong>Step 2</strong>
In a small pan heat the ghee.

<strong>Step 3</strong>
When the leaves crackle, tip it all over the dal. My kids fight over this part.

Do you have a favorite dal? Let me know!
