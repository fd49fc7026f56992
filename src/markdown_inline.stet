// Turns the Markdown inside one block into HTML: its emphasis, links, photos and escapes.
import unicode
import ./web_page

table Emphasis      | mark: Str | opening: Str | closing: Str {
  both              | "***"     | "<b><i>"     | "</i></b>"
  bold              | "**"      | "<b>"        | "</b>"
  bold_underscores  | "__"      | "<b>"        | "</b>"
  struck            | "~~"      | "<s>"        | "</s>"
  italic            | "*"       | "<i>"        | "</i>"
  italic_underscore | "_"       | "<i>"        | "</i>"
}

// A mark goes into `pieces` as it was typed, and becomes a tag only when its partner is found.
// `open` says where the marks that are still waiting are.
type Converter { pieces: List<Text> = [], open: Map<Text, Size> = Map() }

pub fn to_html(text: Str) -> Text {
  var converter = Converter {}, rest = text
  while rest != "" {
    (plain, marked) = unicode.split_prefix_where(rest, character => {
      character is not '*' | '_' | '~' | '!' | '[' | ']' | '\\' | '<' | '`'
    })

    if plain != "" { converter.pieces.push(plain) }
    if marked == "" { break }
    rest = marked[converter.convert_mark(marked)..]
  }

  converter.pieces.join("")
}

// Converts the mark that `text` starts with, and returns how many bytes that took.
fn Converter.convert_mark(edit self, text: Str) -> Size {
  if Emphasis.all.first_where(emphasis => text.starts_with(emphasis.mark)) is some(emphasis) {
    @emphasize(emphasis, next: text.get(emphasis.mark.size) else ' ')
    return emphasis.mark.size
  }

  if @close_link(text) is some(size) { return size }
  match text.bytes {
    ['\\', escaped, ..] if escaped is '!'..='/' | ':'..='@' | '['..='`' | '{'..='~' => {
      @pieces.push("&#{escaped};")
      return 2
    }
    ['\\'] | ['`', ..] => {}
    ['<', ..] if not starts_tag(text) => @pieces.push("&lt;")
    ['[', ..] => {
      @open["["] = @pieces.size
      @pieces.push("[")
    }
    else => @pieces.push(text[..1])
  }

  1
}

fn Converter.emphasize(edit self, emphasis: Emphasis, next: u8) {
  previous: u8 = @pieces.last()?.bytes.last() else ' '
  if not previous.is_space() and @open.swap_remove(emphasis.mark) is some(opener) {
    @pieces[opener] = emphasis.opening
    @pieces.push(emphasis.closing)
    return
  }

  // The star in 2*400g opens nothing, or it could become 2400g.
  if not next.is_space() and not previous.is_letter() and not previous.is_digit() {
    @open[emphasis.mark] = @pieces.size
  }

  @pieces.push(emphasis.mark)
}

// Keeps a link's words but not its address, and keeps neither of a photo's.
fn Converter.close_link(edit self, text: Str) -> Size? {
  closer: u8 = match text.bytes {
    [']', '(', ..] => ')'
    [']', '[', ..] => ']'
    else => return none
  }

  size = 2 + try text.bytes[2..].find_where(byte => byte == closer or byte is '[' | ']')
  if text[size] != closer { return none }

  // A photo inside a link has used up the opening bracket.
  opener = @open.swap_remove("[") else {
    if @pieces.last() != "<img>" { return none }
    @keep_lines(text[..size])
    return size + 1
  }

  @keep_lines(text[..size])
  @pieces[opener] = ""
  if @pieces.get(opener - 1) == "!" {
    start = if @pieces.get(opener - 2) == "[" { opener - 2 } else { opener - 1 }
    @keep_lines(@pieces.split_off(start).join(""))
    @pieces.push("<img>")
    @open.retain((_, at) => at < start)
  }

  size + 1
}

// Keeps the line breaks of text that's dropped, or every later line would get the wrong number.
fn Converter.keep_lines(edit self, dropped: Str) {
  if dropped.has('\n') { @pieces.push("<!--{"\n".repeat(dropped.count("\n"))}-->") }
}

fn starts_tag(text: Str) -> Bool {
  (name, _) = unicode.split_prefix_where(text[1..].trim_prefix("/"), character => {
    character is 'a'..='z' | 'A'..='Z' | '0'..='9'
  })

  // A tag ends or has an attribute, as "<a few minutes" doesn't.
  is_complete = text[1..].find_in(ascii_set("<>=")) is some(at) and text[1 + at] != '<'
  text.starts_with("<!--")
    or (is_complete and (text.starts_with("<!") or web_page.is_tag(name.lower_ascii())))
}
