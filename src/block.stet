// A post is a list of blocks: its paragraphs, headings, list items and captions, without markup.
import unicode
import ./amount
import ./lexicon
import ./units
import ./words { Vocabulary, skip_phrase }

// How a block looks. `bold` and `italic` mean that all of it is. `page_title` is a title that isn't
// part of the text, and `furniture` is what surrounds a post, such as menus and readers' comments.
pub type Shape =
  | paragraph
  | bold
  | italic
  | heading(u8)
  | bullet
  | numbered
  | caption
  | page_title
  | furniture

// Lines are those of the post's file, counted from 1.
pub data Block {
  text: Text,
  first_line: Size,
  last_line: Size,
  shape: Shape,
  follows_photo: Bool = false,
  follows_blank: Bool = false,  // whether a reader sees a blank line above it
  aside_depth: Size = 0,        // how many elements around it may be sidebars or footers
  number: Int = 0,              // in its list, if it's numbered
  is_bare: Bool = false,        // whether it was styled as a heading, with nothing under it
}

pub fn Block.is_list_item(self) -> Bool { @shape is :bullet | :numbered }

// Whether its markup shows that a block isn't part of the post's own text.
pub fn Block.is_set_apart(self) -> Bool { @shape is :caption | :furniture | :page_title }

pub fn Block.line_numbers(self) -> Text {
  if @first_line == @last_line { "{@first_line}" } else { "{@first_line}-{@last_line}" }
}

// Evens out the spaces, and turns a bullet or a step's number that was typed by hand into a shape.
pub fn Block.tidy(edit self) {
  visible = unicode.split_where(@text, unicode.is_default_ignorable).join("")
  @text = unicode
    .split_where(visible, character => character.is_space() or character.is_unsafe_to_print())
    .filter(word => word != "")
    .join(" ")
  if @is_set_apart() or @shape is :heading(_) { return }

  if @text.starts_with("[caption") or @text.ends_with("[/caption]") {
    @shape = :caption
  } else if after_bullet(@text) is some(rest) {
    @text = Text(rest)
    @shape = :bullet
  } else if after_number(@text) is some(rest) {
    @number = first_number(@text)
    @text = Text(rest)
    @shape = :numbered
  }
}

pub fn has_marker(text: Str) -> Bool { (after_bullet(text) else after_number(text)) is not none }

fn after_bullet(text: Str) -> Str? {
  var rest = text
  match try rest.next_char() {
    '-' | '–' | '—' | '•' | '·' | '▢' | '☐' | '◦' | '▪' | '●' | '✓' | '✔' | '♥' | '★' => {}
    '*' | '+' if rest.bytes is [' ' | '0'..='9', ..] => {}  // Before a word, a star is a footnote.
    else => return none
  }

  rest.trim_start().trim_prefix("[ ] ")
}

// The 350 of "350. Bake it" is the end of the sentence before.
const max_step_digits = 2

fn after_number(text: Str) -> Str? {
  if after_step_numbers(text) is some(next) {
    rest = after_punctuation(next)
    return if rest == "" { none } else { rest }  // "Step 2" alone is a heading.
  }

  next = try after_digits(text.trim_start())
  if next.bytes is not ['.' | ')', ' ' | ')' | 'A'..='Z', ..] { return none }
  rest = after_punctuation(next)
  if starts_with_unit(rest) { none } else { rest }
}

fn first_number(marker: Str) -> Int {
  from_digits = unicode.split_prefix_where(marker, character => not character.is_digit()).1
  digits = unicode.split_prefix_where(from_digits, character => character.is_digit()).0
  digits.to_int() else panic("a step's marker has a small number")
}

fn after_digits(text: Str) -> Str? {
  (digits, rest) = unicode.split_prefix_where(text, character => character.is_digit())
  if digits == "" or digits.size > max_step_digits { none } else { rest }
}

fn after_punctuation(text: Str) -> Str {
  unicode.split_prefix_where(text.trim_prefix("."), character => {
    character is ')' | ':' | ' ' | '-' | '–' | '—'
  }).1
}

// Returns what follows "Step 2", "Step 2b", "Step 2-3" or "Steps 2, 3 and 4".
fn after_step_numbers(text: Str) -> Str? {
  if skip_phrase(text, "step") is some(numbers) {
    next = try after_digits(numbers.trim_start())
    return after_more_numbers(next) else next
  }

  // In lower case, it may be the end of "repeat steps 2-3", wrapped onto the next line.
  if not text.starts_with("S") { return none }
  after_more_numbers(try after_digits((try skip_phrase(text, "steps")).trim_start()))
}

const number_joints: List<Text> = [
  "-", "–", "—", "to", "through", "and", ", and", ",", "&", "+", "/", "of",
]

// `text` follows a marker's first number. The 3 of "Step 2 - 3 eggs go in" isn't another.
fn after_more_numbers(text: Str) -> Str? {
  if text.bytes is ['a'..='z', ..] and ends_marker(text[1..]) { return text[1..] }

  has_spaced_dash = [" -", " –", " —"].any(dash => text.starts_with(dash))
  var rest = text, end: Str? = none
  loop {
    number = if rest.starts_with(".") { rest[1..] } else { after_joint(rest) else return end }
    rest = after_digits(number) else return end
    is_last = if has_spaced_dash {
      ends_marker(rest) and amount.read(number)?.0.high is none
    } else {
      ends_marker(rest) or (rest.starts_with(" ") and starts_sentence(rest[1..]))
    }

    if is_last { end = rest }
  }
}

fn after_joint(text: Str) -> Str? {
  from text

  for joint in number_joints {
    rest = (text.trim_start().strip_prefix(joint) else continue).trim_start()
    if rest.bytes is ['0'..='9', ..] { return rest }
  }

  none
}

// Whether punctuation ends a marker here, as it doesn't in "2.5", "10-inch" or "10. oz".
fn ends_marker(text: Str) -> Bool {
  rest = after_punctuation(text)
  marks = text[..text.size - rest.size]
  rest == ""
    or (marks.trim() != ""
      and (marks.ends_with(" ") or rest[0] is 'A'..='Z')
      and not starts_with_unit(rest))
}

// Whether a text begins with a verb, or with a capital that isn't a unit's or a food's.
fn starts_sentence(text: Str) -> Bool {
  [first, ..] = words.of(text.cut(' ').0) else return false
  lexicon.is_step_verb(first)
    or (text[0] is 'A'..='Z'
      and not lexicon.foods.has(first)
      and (first == "in" or units.read(text) is none))
}

// Unlike "pound" and "cup", these make no sense without a number, so the 10 of "10. oz" is kept.
const bare_units = Vocabulary("""
  cups g grams kg lb lbs ml ounces oz pounds tablespoons tbsp teaspoons tsp
  """)

fn starts_with_unit(text: Str) -> Bool {
  bare_units.has(text.cut(' ').0.trim_suffix(".").lower_ascii())
}
