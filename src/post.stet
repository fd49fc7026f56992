// Decides how to read a post's file.
import extra/mime
import ./block { Block }
import ./markdown
import ./run_ins
import ./styled_steps
import ./web_page

pub type Syntax = html | text

pub fn syntax_by_name(name: Str) -> Syntax? {
  match (try name.cut_last('.').1).lower_ascii() {
    "html" | "htm" => :html
    "md" | "markdown" | "txt" => :text
    else => none
  }
}

pub data Undecodable {}

// A guess at the encoding could turn ½ into another character, so none is made.
pub fn decode(bytes: [u8]) -> Text {
  // An export often keeps the old page's charset label after converting it to UTF-8.
  if bytes.utf8() is some(text) { return text.trim_prefix("\u{feff}") }
  mime.decode_web_page_strict(bytes, "") catch _ { fail Undecodable {} }
}

pub fn blocks(name: Str, source: Str) -> List<Block> {
  var found = without_markup(name, source).flat_map(run_ins.separate)
  styled_steps.unstyle_by_wording(edit found)
  found
}

fn without_markup(name: Str, source: Str) -> List<Block> {
  text = with_caption_tags(without_open_comments(source.replace("\r\n", "\n").replace("\r", "\n")))
  if is_web_page(name, text) { web_page.blocks(text) } else { markdown.blocks(text) }
}

// A comment that's never closed would hide the rest of the post, so it's read as text.
fn without_open_comments(source: Str) -> Text {
  tail = source.cut_last_text("-->").1 else source
  "{source[..source.size - tail.size]}{tail.replace("<!--", "&lt;!--")}"
}

// WordPress's [caption] often shares a line with a step. As a tag, it makes a block of its own.
fn with_caption_tags(source: Str) -> Text {
  var page = "", rest = source
  while rest.cut_text("[/caption]") is (piece, some(after)) {
    if piece.cut_last_text("[caption") is (before, some(inside))
        and inside.cut(']') is (attributes, some(caption)) {
      page.add("{before}<figcaption>{"\n".repeat(attributes.count("\n"))}{caption}</figcaption>")
    } else {
      page.add("{piece}[/caption]")
    }

    rest = after
  }

  page + rest
}

// WordPress stores a post with tags for lists and bold text but few or none for paragraphs, so it's
// read as text, where a line break counts.
fn is_web_page(name: Str, source: Str) -> Bool {
  syntax: Syntax = syntax_by_name(name)
    else if source.trim_start().starts_with("<") { :html } else { :text }
  lower = source.lower_ascii()
  has_breaks = ["<p>", "</p>", "<br"].any(tag => lower.contains(tag))
  syntax is :html
    and (lower.contains("<body") or (has_breaks and not web_page.has_bare_paragraphs(source)))
}
