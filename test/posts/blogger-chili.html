<html><head><title>Mama Eats: Snow day chili</title></head><body>
<h1>Mama Eats</h1><ul><li><a href=/>Home</a><li>Chicken<li>Beef<li>Chocolate</ul>
<h2 class=date-header>Tuesday, January 12, 2010</h2>
<h3>Snow day chili</h3>
<div>School was canceled AGAIN.<br /><br />Things that got us through:<br />3 movies<br />2 cups of coffee<br />1 very long nap<br /><br />
Anyway. Chili! It is the only thing everyone will eat.<br /><br />
<table><tr><td><img src=a.jpg></td></tr><tr><td class="tr-caption">2 bowls, 0 leftovers</td></tr></table>
<span style="font-weight: bold;">Here's what you need:</span><br />
1 1/2 lbs. ground beef<br />
1 lg. onion, chopped<br />
2-15 oz. cans kidney beans, drained<br />
1 can (28 oz.) crushed tomatoes<br />
2 T. chili powder (I use more!)<br />
a pinch of cinnamon<br />
salt &amp; pepper to taste.<br />
Fritos<br /><br />
Brown beef and onion in a big pot. Drain.<br /><br />
Dump in everything else.<br /><br />
I usually let it go for 2-3 hours on low, stirring when I remember.<br /><br />
Serve over Fritos.<br /><br />
*You can use turkey, but don't tell my husband.<br /><br />
Stay warm, friends!</div>
<div>Posted by Mama at 9:14 PM</div>
<h4>3 comments:</h4>
<p>Jen said...</p><p>Add a bottle of beer and simmer longer. So good!</p>
<h2>Labels</h2><ul><li>beans (4)<li>beef (12)<li>chocolate (31)<li>rice (2)</ul>
</body></html>
