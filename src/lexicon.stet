// The words that give away what a block is about.
import ./words { Vocabulary }

pub const foods = Vocabulary.with_plurals("""
  allspice almond anchovy anise apple applesauce apricot artichoke arugula asparagus aubergine
  avocado bacon baguette banana barley basil bay bean beef beer beet berry biscuit blackberry
  blueberry bourbon bran brandy bread breadcrumb brisket broccoli broth bulgur butter buttermilk
  cabbage caper caramel cardamom carrot cashew cauliflower cayenne celery chard cheddar cheese
  cherry chicken chickpea chile chili chilli chive chocolate chorizo cider cilantro cinnamon clam
  clove cocoa coconut cod coffee coriander corn cornflour cornmeal cornstarch courgette couscous
  crab cracker cranberry cream crumb cucumber cumin currant curry dal date dill duck egg eggplant
  espresso extract fennel feta fig fillet fish flour fruit garlic gelatin ghee gin ginger grape
  grapefruit ham hazelnut herb honey ice jalapeno jalapeño jam juice kale ketchup kimchi lamb lard
  leek lemon lemongrass lentil lettuce lime liqueur macaroni mango maple margarine marshmallow
  masala mascarpone mayo mayonnaise meat melon milk mint mirin miso molasses mozzarella mushroom
  mussel mustard noodle nut nutmeg oat oil okra olive onion orange oregano pancetta paneer panko
  paprika parmesan parsley parsnip pasta pastry pea peach peanut pear pecan pecorino pepper
  peppercorn pesto pickle pineapple pistachio plum polenta pomegranate pork potato powder prawn
  prosciutto pumpkin quinoa radish raisin raspberry rhubarb rice ricotta rosemary rum saffron sage
  salmon salsa salt sardine sauce sausage scallion scallop seasoning seed semolina sesame shallot
  sherry shortening shrimp soda soy spaghetti spice spinach sprinkle sprout squash starch steak
  stock strawberry sugar syrup tahini tamarind tarragon tea tequila thyme tofu tomato tortilla trout
  tuna turkey turmeric turnip vanilla veal vegetable vermouth vinegar vodka walnut water watermelon
  whiskey wine yam yeast yoghurt yogurt yolk zest zucchini
  """)

pub const dishes = Vocabulary.with_plurals("""
  bar brownie bun burger cake casserole cheesecake chowder cobbler cookie crisp crumble cupcake dip
  dumpling fudge galette granola guacamole hummus lasagna lemonade loaf meatball muffin pancake pie
  pizza pudding quiche risotto roll salad sandwich scone smoothie soup stew taco tart waffle
  """)

pub const parts_of_dishes = Vocabulary.with_plurals("""
  assembly base batter brine buttercream coating crust custard dough dressing drizzle filling
  frosting ganache garnish glaze gravy icing layer marinade meringue pastry rub sauce streusel
  stuffing topping vinaigrette
  """)

pub const cooking_verbs = Vocabulary("""
  bake baste beat blanch blend blitz boil braise broil brown brush caramelize chill chop coat
  combine cook cool crack cream crimp crumble crush deglaze dice dissolve drain dredge drizzle dust
  flip fold frost fry garnish grate grease grill grind heat knead ladle marinate mash melt microwave
  mince mix muddle peel poach pour preheat pulse puree purée refrigerate rinse roast saute sauté
  scatter scoop scrape sear season serve shred sift simmer slice soak soften spoon sprinkle squeeze
  shake spread steam steep stir strain toast toss whip whisk
  """)

// These cooking verbs are as common outside the kitchen.
pub const idiom_verbs =
  Vocabulary("beat blend brush chill cool crack dust mix scoop shake soak spread squeeze toss")

// These start steps, but they start other advice too.
pub const everyday_verbs = Vocabulary("""
  add allow arrange assemble break bring chuck continue cover cut dip discard divide drop dump fill
  finish flatten form freeze halve lay layer leave let line lower pat place prepare press prick
  process put reduce remove repeat rest return roll rub set shape stuff taste tent throw tip
  top transfer trim turn warm wash wrap
  """)

// These are too common, or too rare, to count as clues. But a line that's styled as a heading and
// begins with one gives an instruction.
pub const other_verbs = Vocabulary("""
  braid check core deflate ferment give invert keep make move plait proof prove punch push rise
  score sit stand stretch take test tuck twist unmold unmould use wait
  """)

// Whether a word is one of the verbs that count as clues to a step.
pub fn is_step_verb(word: Str) -> Bool { cooking_verbs.has(word) or everyday_verbs.has(word) }

pub fn is_verb(word: Str) -> Bool { is_step_verb(word) or other_verbs.has(word) }

pub const kitchen_words = Vocabulary.with_plurals("""
  batter blender boil bowl bubbling dough foil fridge golden griddle heat lid mixer
  mixture oven pan parchment pot processor rack refrigerator saucepan skillet smooth spatula tender
  thickened tin tray wok
  """)

pub const timing_words =
  Vocabulary("degrees hour hours hr hrs min mins minute minutes oven seconds")

pub const time_units = Vocabulary.with_plurals(
  "century day decade fortnight hour hr min minute mo month second week wk year yr"
)

pub const advice_words = Vocabulary("""
  ahead airtight alternatively doubles freezer freezes instead keeps leftover leftovers omit reheat
  reheats store stored substitute substituted swap swapped vegan works
  """)

pub const first_person = Vocabulary("i i'd i'll i'm i've me my our us we we'd we're we've")

pub const memories = Vocabulary("""
  ago asked ate aunt boyfriend came childhood dad daughter father grandma grandmother had he her his
  husband kids loved mom mother neighbor remember said she sister son story told took was weekend
  went were wife year years yesterday
  """)

pub const plans = Vocabulary("i'll planning someday tomorrow we'll")

pub const travel_words = Vocabulary.with_plurals("""
  adapter airport backpack beach bus camera cash castle cathedral charger euro ferry flight hike
  hiking hostel hotel jacket luggage map museum passport sandal shampoo shirt shoe sock souvenir
  suitcase sunglasses sunscreen sunset swimsuit taxi tent ticket tour tourist trail train tram
  travel trip vacation visit
  """)

pub const blog_talk = Vocabulary("""
  affiliate blog comment comments copyright facebook filed hope instagram newsletter pinterest post
  posted readers reading sponsored subscribe tag tagged tags thanks twitter xo xoxo
  """)

// A food's name has none of these, and few sentences go without them.
pub const sentence_words = Vocabulary("""
  are but had has have i is it it's my that the they this was we were when will you
  """)
