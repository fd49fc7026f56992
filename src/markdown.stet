// Reads Markdown or plain text into blocks. Such posts often have some HTML in them too, so the
// text is turned into HTML, line for line, and read as that.
import unicode
import ./amount
import ./block { Block }
import ./lexicon
import ./markdown_inline
import ./run_ons
import ./web_page
import ./words { Vocabulary }

// An editor doesn't wrap a line that's shorter than this.
const min_wrapped_bytes = 50

const dangling_words = Vocabulary("a about an and at for into of or the to until with")

pub fn blocks(source: Str) -> List<Block> {
  lines = source.lines()
  start = front_matter_size(lines)
  var page = lines[..start].map(line => "{front_matter_title(line)}\n").join(""), at = start
  while at < lines.size {
    end = end_of_block(lines, at)
    page.add(to_html(run_ons.with_breaks(lines, at, end), next: lines.get(end) else ""))
    page.push('\n')
    at = end
  }

  web_page.blocks(page)
}

fn front_matter_size(lines: [Str]) -> Size {
  ["---", first, ..] = lines else return 0
  if not first.has(':') { return 0 }
  (lines[1..].find("---") else return 0) + 2
}

fn front_matter_title(line: Str) -> Text {
  title = line.strip_prefix("title:") else return ""
  "<title>{title.trim_chars(ascii_set(" \"'"))}</title>"
}

pub fn unquoted(line: Str) -> Str {
  var rest = line.trim()
  while rest.bytes is ['>'] | ['>', ' ' | '>', ..] { rest = rest[1..].trim_start() }
  rest
}

fn is_rule(line: Str) -> Bool {
  line.size >= 3 and line.trim_chars(ascii_set("-=*_`~|: ")) == ""
}

fn is_link_definition(text: Str) -> Bool {
  text.starts_with("[") and text.cut('\n').0.cut(']').1 is some(rest) and rest.starts_with(": http")
}

fn to_html(text: Str, next: Str) -> Text {
  if is_rule(text) or is_link_definition(text) { return "" }

  title = text.trim_start_chars("#")
  level = text.size - title.size
  if 1 <= level <= 6 and (title.starts_with(" ") or level > 1) {
    return "<h{level}>{markdown_inline.to_html(title.trim_end_chars("#"))}</h{level}>"
  }

  converted = markdown_inline.to_html(text)
  if is_rule(next) and next.has('|') and not has_amount_cell(text) {
    return "<thead>{converted}</thead>"
  }

  if text.starts_with("|") { return "<li>{converted.replace("|", " ")}</li>" }
  if is_rule(next)
      and not starts_block(text)
      and not ends_sentence(text)
      and amount.read(text) is none {
    if next.starts_with("=") { return "<h1>{converted}</h1>" }
    if next.starts_with("-") { return "<h2>{converted}</h2>" }
  }

  // A second break would make a blank line.
  has_break =
    converted.cut_last('<').1 is some(tag) and tag.lower_ascii() is "br>" | "br/>" | "br />"
  if has_break { converted } else { "{converted}<br>" }
}

// A table has to have a header, so its first ingredient often stands in for one.
fn has_amount_cell(row: Str) -> Bool {
  row.split('|').any(cell => amount.read(cell.trim()) is not none)
}

// Cooks put each ingredient on a line of its own, so unlike in Markdown, a line break ends a block
// unless the line looks wrapped.
fn end_of_block(lines: [Str], start: Size) -> Size {
  first = unquoted(lines[start])
  if first.bytes is [] | ['#' | '|', ..] or is_rule(first) or is_link_definition(first) {
    return start + 1
  }

  var end = start + 1
  while end < lines.size {
    (previous, line) = (unquoted(lines[end - 1]), unquoted(lines[end]))
    if is_false_marker(line, previous, first) {
      end += 1
      continue
    }

    if line == "" or starts_block(line) or is_link_definition(line) { break }
    is_indented = starts_block(first) and indent(lines[end]) > indent(lines[start])
    is_in_tag = previous.ends_with("\"") and line.contains("=\"")
    if not is_in_tag and not is_wrapped(previous, line, is_indented) { break }
    end += 1
  }

  end
}

// Wrapping may put the "12." of "cut it into 12.", or the "- 15" of "10 - 15 minutes", where a
// step's number or a bullet would be. `first` is the block's first line.
fn is_false_marker(line: Str, previous: Str, first: Str) -> Bool {
  if not block.has_marker(line) { return false }
  if leading_number(line) is some(number) {
    return dangles(previous) and number != 1 and number - 1 != leading_number(first)
  }

  previous.bytes is [.., '0'..='9']
    and line.bytes is ['-', ' ', '0'..='9', ..]
    and words.of(line) is [span, ..]
    and lexicon.time_units.has(span)
}

fn leading_number(line: Str) -> Int? { line[..line.skip(0, ascii_set("0123456789"))].to_int() }

fn is_wrapped(previous: Str, line: Str, is_indented: Bool) -> Bool {
  if dangles(previous) or (line.starts_with("until ") and not ends_sentence(previous)) {
    return true
  }

  is_prose = ends_sentence(line) or line.contains(". ") and line.size >= min_wrapped_bytes
  if amount.read(line) is not none and not is_prose { return false }
  if is_indented { return true }
  if amount.read(previous) is not none
      and not previous.contains(" the ")
      and not previous.contains("minutes") {
    return false
  }

  previous.size >= min_wrapped_bytes
    and not ends_sentence(previous)
    and previous.bytes is not [.., '*' | '>']
    and not previous.starts_with("![")
    and (is_prose or dangles(line) or line.size >= min_wrapped_bytes)
}

fn dangles(line: Str) -> Bool { dangling_words.has(line.cut_last(' ').1 else line) }

fn indent(line: Str) -> Int { line.size - line.trim_start().size }

fn starts_block(line: Str) -> Bool {
  block.has_marker(line) or is_rule(line) or line.bytes is ['#' | '|' | '<', ..] | ['!', '[', ..]
}

pub fn ends_sentence(line: Str) -> Bool {
  bare = unicode.trim_where(line, character => character is '*' | '_' | ')' | '"' | '”')
  bare.bytes is [.., '.' | '!' | '?' | ':']
}
