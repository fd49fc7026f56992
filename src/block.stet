// A post is a list of blocks: its paragraphs, headings, list items and captions, without markup.
import unicode
import ./amount { skip_phrase }
import ./words { Vocabulary }

// How a block looks. `bold` and `italic` mean that all of it is. `page_title` is a title that isn't
// part of the text, and `furniture` is what surrounds a post, such as menus and readers' comments.
pub type Shape =
  | paragraph
  | bold
  | italic
  | heading(u8)
  | bullet
  | numbered
  | caption
  | page_title
  | furniture

// Lines are those of the post's file, counted from 1.
pub data Block {
  text: Text,
  first_line: Size,
  last_line: Size,
  shape: Shape,
  follows_photo: Bool = false,
  follows_blank: Bool = false,  // whether a reader sees a blank line above it
  aside_depth: Size = 0,        // how many elements around it may be sidebars or footers
}

pub fn Block.is_list_item(self) -> Bool { @shape is :bullet | :numbered }

pub fn Block.line_numbers(self) -> Text {
  if @first_line == @last_line { "{@first_line}" } else { "{@first_line}-{@last_line}" }
}

// Evens out the spaces, and turns a bullet or a step's number that was typed by hand into a shape.
pub fn Block.tidy(edit self) {
  visible = unicode.split_where(@text, unicode.is_default_ignorable).join("")
  @text = unicode
    .split_where(visible, character => character.is_space() or character.is_unsafe_to_print())
    .filter(word => word != "")
    .join(" ")
  if @shape is :caption | :page_title | :furniture | :heading(_) { return }

  if @text.starts_with("[caption") or @text.ends_with("[/caption]") {
    @shape = :caption
  } else if after_bullet(@text) is some(rest) {
    @text = Text(rest)
    @shape = :bullet
  } else if after_number(@text) is some(rest) {
    @text = Text(rest)
    @shape = :numbered
  }
}

pub fn has_marker(text: Str) -> Bool { (after_bullet(text) else after_number(text)) is not none }

fn after_bullet(text: Str) -> Str? {
  var rest = text
  match try rest.next_char() {
    '-' | '–' | '—' | '•' | '·' | '▢' | '☐' | '◦' | '▪' | '●' | '✓' | '✔' | '♥' | '★' => {}
    '*' | '+' if rest.bytes is [' ' | '0'..='9', ..] => {}  // Before a word, a star is a footnote.
    else => return none
  }

  rest.trim_start().trim_prefix("[ ] ")
}

// The 350 of "350. Bake it" is the end of the sentence before.
const max_step_digits = 2

fn after_number(text: Str) -> Str? {
  after_step = skip_phrase(text, "step")
  (digits, next) = unicode.split_prefix_where(
    (after_step else text).trim_start(),
    character => character.is_digit(),
  )
  if digits == "" or digits.size > max_step_digits { return none }
  if after_step is none and next.bytes is not ['.' | ')', ' ' | ')' | 'A'..='Z', ..] { return none }

  (_, rest) = unicode.split_prefix_where(next.trim_prefix("."), character => {
    character is ')' | ':' | ' ' | '-' | '–' | '—'
  })

  if after_step is none and starts_with_unit(rest) { return none }
  if rest == "" and after_step is not none { none } else { rest }  // "Step 2" alone is a heading.
}

// Unlike "pound" and "cup", these make no sense without a number, so the 10 of "10. oz" is kept.
const bare_units = Vocabulary("""
  cups g grams kg lb lbs ml ounces oz pounds tablespoons tbsp teaspoons tsp
  """)

fn starts_with_unit(text: Str) -> Bool {
  bare_units.has(text.cut(' ').0.trim_suffix(".").lower_ascii())
}
