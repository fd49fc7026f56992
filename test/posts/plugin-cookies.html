<body><nav><ul><li>Cookies<li>Bread</ul></nav>
<h1>The Best Brown Butter Cookies</h1>
<p>These are chewy, nutty and done in 30 minutes.</p>
<h2>Why you'll love these cookies</h2>
<ul><li>No mixer needed</li><li>Puddles of chocolate</li><li>Freezer friendly</li></ul>
<h2>Ingredients</h2>
<ul><li><strong>Butter:</strong> I use unsalted, so that I can control the salt.</li>
<li><strong>Brown sugar</strong> – this is what makes them chewy.</li>
<li><strong>Flour.</strong> All-purpose is fine.</li></ul>
<h2>How to make brown butter cookies</h2>
<p>First, brown the butter. Then whisk in the sugar, and bake!</p>
<figure><img src=a.jpg><figcaption>Whisk until glossy.</figcaption></figure>
<div class="recipe"><h2>Brown Butter Cookies</h2>
<div>Chewy in the middle and crisp at the edges.</div>
<div><span>Prep Time</span> <span>15 mins</span></div>
<div>Servings: 24 cookies</div>
<div>Calories: 180 kcal</div>
<h3>Equipment</h3><ul><li>2 baking sheets</li><li>1 (9-inch) skillet</li></ul>
<h3>Ingredients</h3>
<ul><li><span>▢ </span><span>1</span> <span>cup</span> <span>(227g) unsalted butter</span></li>
<li>1<sup>1</sup>/<sub>2</sub> cups brown sugar</li>
<li>2 large eggs + 1 yolk</li>
<li>2¼ cups flour</li>
<li>One 12-ounce bag chocolate chips</li>
<li>Flaky salt, for sprinkling</li></ul>
<h3>Instructions</h3>
<h4>Make the dough</h4>
<ol><li>Melt the butter until it smells nutty.</li>
<li>Whisk in the sugar and eggs, then fold in the flour and chips.</li></ol>
<h4>Bake</h4>
<ol><li>Bake at 350°F for 10–12 minutes.</li><li>They will look underdone.</li></ol>
<h3>Notes</h3>
<p>The dough freezes for 3 months.</p>
<p>Dark brown sugar gives a deeper flavor.</p>
<h3>Nutrition</h3><ul><li>Sugar: 14 g</li><li>Fat: 9 g</li><li>Protein: 2 g</li></ul></div>
<h2>More cookie recipes</h2><ul><li>Peanut Butter Cookies</li><li>3 Ingredient Banana Cookies</li><li>Lemon Bars</li></ul>
<div id="comments"><p>I used 1 cup of oil instead.</p></div></body>
