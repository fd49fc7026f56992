// Reads HTML into blocks. Old posts are badly nested, so it builds no tree.
import html { Tag }
import unicode
import html/appearance
import ./amount
import ./block { Block, Shape }
import ./buttons { Button, Role }
import ./divs { Cell }
import ./words { Vocabulary }

const block_tags = Vocabulary("""
  address article aside blockquote body caption center dd details div dl dt fieldset figcaption
  figure footer form h1 h2 h3 h4 h5 h6 header hr html li main nav ol p pre section summary table
  thead title tr ul
  """)

// Text that's struck out is left out too, since it's usually an amount that was corrected.
const unread_tags =
  Vocabulary("del iframe noscript s script select strike style svg template textarea")

const furniture_names = Vocabulary("""
  comment comments comment-list commentlist comments-area respond sidebar related-posts sharedaddy
  """)

const other_tags = Vocabulary("""
  a abbr b big br button cite code em font head i img input ins label link mark meta picture small
  source span strong sub sup tbody td th time u video
  """)

pub fn is_tag(name: Str) -> Bool {
  block_tags.has(name) or unread_tags.has(name) or other_tags.has(name)
}

// Whether nothing but a blank line parts two paragraphs, which a browser would run together.
pub fn has_bare_paragraphs(source: Str) -> Bool {
  var depth = 0, run = ""
  for token in html.tokenizer(source) {
    (name, step) = match token {
      :start(tag) => (tag.name, if html.is_void(tag.name) or tag.is_self_closing { 0 } else { 1 })
      :end(closed) => (closed, -1)
      :text(text) => {
        if depth == 0 { run.add(text) }
        continue
      }
      :comment(_) => continue
    }

    if name is "br" | "button" or block_tags.has(name) or unread_tags.has(name) {
      if has_blank_line(run) { return true }
      run = ""
      depth = max(depth + step, 0)
    }
  }

  has_blank_line(run)
}

fn has_blank_line(text: Str) -> Bool { text.trim().lines().any(line => line.is_blank()) }

// What the enclosing elements say about a piece of text.
data Context {
  shape: Shape = :paragraph,
  item_shape: Shape = :bullet,
  item_number: Int = 0,  // of the latest item of the nearest list
  is_bold: Bool = false,
  is_italic: Bool = false,
  is_unread: Bool = false,
  aside_depth: Size = 0,
  keeps_lines: Bool = false,
  button: Size? = none,   // which of the page's buttons it's in
  first_block: Size = 0,  // the position of the first block in the nearest element
  part: Text = "",        // the nearest enclosing tag of a list or a table
}

const part_tags = Vocabulary("li ol table tbody td tfoot th thead tr ul")
const heading_tags: List<Text> = ["h1", "h2", "h3", "h4", "h5", "h6"]

// HTML lets these end tags be left out.
table ends_part(tag: Str, part: Str) -> Bool {
  "li"               | "li"                 => true
  "td" or "th"       | "td" or "th"         => true
  "tr"               | "td" or "th" or "tr" => true
  "tbody" or "tfoot" | "td" or "th" or "tr" or "thead" or "tbody" => true
  _                  | _                    => false
}

fn Context.inside(self, tag: Tag) -> Context {
  style = appearance.read_style(tag.get("style") else "", tag.get("hidden"))
  Context {
    shape: if @shape is :furniture { :furniture } else { @shape_of(tag) },
    item_shape: match tag.name {
      "ol" => :numbered
      "ul" => :bullet
      else => @item_shape
    },
    item_number: if tag.name is "ol" | "ul" { first_number(tag) - 1 } else { @item_number },
    is_bold: style.is_bold else (@is_bold or tag.name is "b" | "strong" | "u" | "dt"),
    is_italic: style.is_italic else (@is_italic or tag.name is "i" | "em"),
    is_unread: @is_unread
      or unread_tags.has(tag.name)
      or style.is_struck
      or style.is_displayed == false,
    aside_depth: @aside_depth + if may_be_aside(tag) { 1 } else { 0 },
    keeps_lines: @keeps_lines or tag.name == "pre",
    button: @button,
    part: if part_tags.has(tag.name) { tag.name } else { @part },
  }
}

fn first_number(list: Tag) -> Int { u16.of(list.get("start")?.to_int() else 1) else 1 }

fn names_of(tag: Tag) -> Text {
  "{tag.get("class") else ""} {tag.get("id") else ""}".lower_ascii()
}

// Unlike furniture, such an element is still read, since it may hold a tip or the whole recipe.
fn may_be_aside(tag: Tag) -> Bool {
  names = names_of(tag)
  tag.name == "aside"
    or (tag.name is not "html" | "body" and (names.contains("sidebar") or names.contains("footer")))
}

fn Context.shape_of(self, tag: Tag) -> Shape {
  names = names_of(tag)
  if tag.name is not "html" | "body" and names.words().any(name => furniture_names.has(name)) {
    return :furniture
  }

  if names.words().any(name => name.ends_with("caption") or name.ends_with("caption-text")) {
    return :caption
  }

  if tag.name.bytes is ['h', level] and level is '1'..='6' { return :heading(level - '0') }

  match tag.name {
    "nav" | "footer" => :furniture
    "figcaption" | "caption" | "thead" => :caption
    "title" => :page_title
    "li" => @item_shape
    else => @shape
  }
}

type Reader {
  cells: List<Cell> = [],
  current: Block? = none,
  open: List<(Text, Context)> = [],
  open_counts: Map<Text, Int> = Map(),  // With these, a stray end tag needs no search.
  follows_photo: Bool = false,
  follows_blank: Bool = true,
  is_line_empty: Bool = true,  // A photo or struck text fills a line, though it makes no block.
  is_raised: Bool = false,
  buttons: List<Button> = [],
  roles: List<Role>,  // of the buttons, once they're known
  line_has_button: Bool = false,
  button_read: Size? = none,  // the one that the last words to be read were in
}

// A button is judged by all of its words, so a page is read again if any are needed.
pub fn blocks(source: Str) -> List<Block> {
  reader = read(source, roles: [])
  roles = reader.buttons.map(button => button.role())
  if roles.all(role => role is :control) { return divs.join(reader.cells) }
  divs.join(read(source, roles).cells)
}

fn read(source: Str, roles: [Role]) -> Reader {
  var reader = Reader { roles }, page = html.tokenizer(source), line = 1
  loop {
    start = page.position
    token = page.next() else break
    written = source.bytes[start..page.position]
    breaks = written.count(byte => byte == '\n')
    match token {
      :start(tag) => reader.start(tag)

      // Any heading's end tag ends any heading.
      :end(name) if heading_tags.has(name) => for heading in heading_tags { reader.end(heading) }
      :end(name) => reader.end(name)
      :text(text) if text.count("\n") > breaks => reader.add_escaped(written.utf8_lossy(), line)
      :text(text) => for index, piece in text.split('\n').list() {
        if index > 0 { reader.pass_line_break() }
        reader.add(piece, line + index)
      }
      :comment(_) => {}
    }

    line += breaks
  }

  reader.finish_block()
  reader
}

fn Reader.context(self) -> Context {
  if @open.last() is some((_, context)) { context } else { Context {} }
}

fn Reader.start(edit self, tag: Tag) {
  if block_tags.has(tag.name) { @end("p") }
  while ends_part(tag.name, @context().part) { @end(@context().part) }
  match tag.name {
    "br" => @break_line(is_hard: @context().shape is not :heading(_) | :numbered)
    "td" | "th" => @break_line(is_hard: false)
    "p" => @mark_paragraph()
    "li" | "tr" => @follows_blank = false  // A list is directly below the paragraph before it.
    "img" => {
      @follows_photo = true
      @is_line_empty = false
    }
    "sup" | "sub" | "small" => @is_raised = true
    else => {}
  }

  if html.is_void(tag.name) or tag.is_self_closing { return }
  if tag.name == "li" and not @open.is_empty() { @open[@open.size - 1].1.item_number += 1 }
  var context = Context { ..@context().inside(tag), first_block: @cells.size }
  if tag.name == "button" { context.button = @start_button(context.shape) }
  @open.push((tag.name, context))
  @open_counts.increment(tag.name)
}

// This is enough to tell whether a line has only a quantity so far.
const max_lead_bytes = 64

fn Reader.start_button(edit self, shape: Shape) -> Size {
  text = if @current is some(current) { current.text.first_bytes(max_lead_bytes) } else { "" }
  @buttons.push(Button { before: Block { text, first_line: 0, last_line: 0, shape } })
  @line_has_button = true
  @buttons.size - 1
}

// Collects the words in and after a button, and returns whether they're to be read.
fn Reader.note_button(edit self, button: Size?, text: Str) -> Bool {
  at = button else {
    if @line_has_button { @buttons[@buttons.size - 1].after.add(text) }
    return true
  }

  @buttons[at].words.add(" {text}")
  @roles.get(at) is some(:part_of_line | :whole_ingredient)
}

// A button is a box, so a reader sees its words apart from those beside it.
fn Reader.pass_edge_of_button(edit self, button: Size?, text: Str) {
  left = replace(edit @button_read, button)
  if button == left { return }
  if left is not none and button is some(at) and @roles[at] is :whole_ingredient { @finish_block() }
  if @current?.text.bytes is some([.., last]) and is_in_word(last) and is_in_word(text[0]) {
    @break_line(is_hard: false)
  }
}

fn is_in_word(byte: u8) -> Bool { byte.is_letter() or byte.is_digit() }

fn Reader.end(edit self, name: Str) {
  if block_tags.has(name) { @finish_block() }
  if @open_counts.get(name) is none | some(0) { return }
  if name == "p" { @mark_paragraph() }
  while @open.pop() is some((closed, context)) {
    @open_counts.get_or_insert(closed, 0) -= 1
    @mark_end(closed, context.first_block)
    if closed == name { return }
  }
}

// Notes that an element, which began at `first_block`, ends with the last block.
fn Reader.mark_end(edit self, name: Str, first_block: Size) {
  if @current is not none or first_block >= @cells.size { return }
  last = @cells.size - 1
  @cells[last].row_start = first_block
  if name == "div" and first_block == last { @cells[last].fills_div = true }
}

fn Reader.mark_paragraph(edit self) {
  if @context().shape is not :bullet | :numbered { @follows_blank = true }
}

fn Reader.break_line(edit self, is_hard: Bool) {
  if is_hard and @is_line_empty { @follows_blank = true }
  if is_hard { @finish_block() } else if edit @current is some(current) { current.text.push(' ') }
}

fn Reader.pass_line_break(edit self) { @break_line(is_hard: @context().keeps_lines) }

// A line break that's written as &#10; doesn't start a line of the file.
fn Reader.add_escaped(edit self, written: Str, first_line: Size) {
  for offset, line in written.split('\n').list() {
    text = html.unescape(line)
    for index, piece in text.split('\n').list() {
      if offset > 0 or index > 0 { @pass_line_break() }
      @add(piece, first_line + offset)
    }
  }
}

fn Reader.add(edit self, text: Str, line: Size) {
  context = @context()
  is_blank = unicode.trim(text) == ""
  if not is_blank { @is_line_empty = false }
  if context.is_unread or text == "" or not @note_button(context.button, text) { return }
  if is_blank { return @break_line(is_hard: false) }
  @pass_edge_of_button(context.button, text)

  shape: Shape = match context.shape {
    :paragraph if context.is_bold => :bold
    :paragraph if context.is_italic => :italic
    else => context.shape
  }

  if @current?.shape == :caption and shape is not :caption { @finish_block() }

  is_raised = replace(edit @is_raised, false)
  follows_photo = replace(edit @follows_photo, false)
  follows_blank = replace(edit @follows_blank, false)
  edit current = @current else {
    @current = Block {
      text,
      first_line: line,
      last_line: line,
      shape,
      follows_photo,
      follows_blank,
      aside_depth: context.aside_depth,
      number: context.item_number,
    }

    return
  }

  // Without a space, 1<sup>1</sup>/<sub>2</sub> would be eleven halves.
  is_share = starts_with_fraction(text) or (is_raised and text.bytes[0].is_digit())
  if is_share and current.text.bytes is [.., '0'..='9'] { current.text.push(' ') }

  if current.shape is :bold | :italic and shape != current.shape and text.trim() != ":" {
    current.shape = :paragraph
  }

  // An ingredient's remark may be in a <span class="comment">.
  if current.shape is :furniture { current.shape = shape }

  current.text.add(text)
  current.last_line = line
}

fn starts_with_fraction(text: Str) -> Bool {
  var rest = text
  rest.next_char() is some('1'..='9') and rest.next_char() is some(next) and amount.is_slash(next)
}

fn Reader.finish_block(edit self) {
  @is_line_empty = true
  @line_has_button = false
  var finished = @current.take() else return
  finished.tidy()
  if finished.text != "" {
    @cells.push(Cell { block: finished, row_start: @cells.size })
  }
}
