// Finds the blocks of a post that its corrections name.
import unicode
import ./block { Block }
import ./corrections { Correction, Fault, Line, Name, Role }

// A correction names the blocks from `first` to `last`, inclusive.
pub data Span { role: Role, line: Line, first: Size, last: Size } where first <= last

// Each correction gives either a span or some faults.
pub data Found { spans: List<Span> = [], faults: List<Fault> = [] }

// Whether a name is for the block at `at`. `keys` has each block's text, without its spacing.
spec fn picks(name: Name, keys: [Text], at: Size) -> Bool {
  ways = readings(name.words)
  at < keys.size
    and fits(ways, keys[at])
    and keys[..at].count(key => fits(ways, key)) == name.rank - 1
    and keys.count(key => fits(ways, key)) == name.count
}

spec fn is_span_of(span: Span, correction: Correction, keys: [Text]) -> Bool {
  span.role == correction.role
    and span.line == correction.first.line
    and picks(correction.first, keys, span.first)
    and if correction.last is some(name) {
      picks(name, keys, span.last)
    } else {
      span.last == span.first
    }
}

pub fn find(listed: [Correction], blocks: [Block]) -> Found {
  find_among(listed, blocks.map(block => without_spacing(block.text)), blocks)
}

fn find_among(listed: [Correction], keys: [Text], blocks: [Block]) -> Found {
  claim if result.faults.is_empty() {
    result.spans.size == listed.size
      and every at, span in result.spans { is_span_of(span, listed[at], keys) }
  }

  var found = Found {}
  for index, correction in listed {
    invariant if found.faults.is_empty() {
      found.spans.size == index
        and every at, span in found.spans { is_span_of(span, listed[at], keys) }
    }

    line = correction.first.line
    first = locate(correction.first, keys)
    if first is none {
      found.faults.push(Fault { line, reason: misfit(correction.first, keys, blocks) })
    }

    last = if correction.last is some(name) { locate(name, keys) } else { first }
    if first is some(start) and last is some(end) and start <= end {
      found.spans.push(Span { role: correction.role, line, first: start, last: end })
    } else if correction.last is some(name) and (last is none or first is not none) {
      reason: Text = if last is none { misfit(name, keys, blocks) } else { "it runs backwards" }
      context = "It extends line {line.number}, {line.text}"
      found.faults.push(Fault { line: name.line, reason: "{reason}. {context}" })
    }
  }

  found
}

fn locate(name: Name, keys: [Text]) -> Size? {
  claim if result is some(at) { picks(name, keys, at) }
  claim if result is none {
    keys.count(key => fits(readings(name.words), key)) != name.count
  }

  positions = fitting(readings(name.words), keys)
  if positions.size == name.count { positions[name.rank - 1] } else { none }
}

fn fitting(ways: [Reading], keys: [Text]) -> List<Size> {
  claim result.size == keys.count(key => fits(ways, key))
  claim every rank, at in result {
    at < keys.size and fits(ways, keys[at]) and keys[..at].count(key => fits(ways, key)) == rank
  }

  var positions = List<Size>()
  for at, key in keys {
    if fits(ways, key) { positions.push(at) }
  }

  positions
}

fn misfit(name: Name, keys: [Text], blocks: [Block]) -> Text {
  match fitting(readings(name.words), keys) {
    [] => "no block fits"
    [only] => "1 block fits, and not {name.count}: the post's line {blocks[only].first_line}"
    all => {
      (top, bottom) = (blocks[all[0]].first_line, blocks[all[all.size - 1]].first_line)
      "{all.size} blocks fit, and not {name.count}: from the post's line {top} to its line {bottom}"
    }
  }
}

data Reading { key: Text, is_beginning: Bool }

// A block may have quotes or an ellipsis of its own, so a name can be read in several ways.
fn readings(words: Str) -> List<Reading> {
  var forms: List<Text> = [without_spacing(words)]
  if inside_quotes(forms[0]) is some(inside) { forms.push(Text(inside)) }

  var ways = List<Reading>()
  for form in forms {
    ways.push(Reading { key: form, is_beginning: false })
    if (form.strip_suffix("...") else form.strip_suffix("…")) is some(start) and start != "" {
      ways.push(Reading { key: start, is_beginning: true })
    }
  }

  ways
}

fn fits(ways: [Reading], key: Str) -> Bool {
  ways.any(way => if way.is_beginning { key.starts_with(way.key) } else { key == way.key })
}

// A page of cards quotes its doubts with curly ones.
fn inside_quotes(text: Str) -> Str? {
  rest = try (text.strip_prefix("\"") else text.strip_prefix("“"))
  rest.strip_suffix("\"") else rest.strip_suffix("”")
}

fn without_spacing(text: Str) -> Text {
  unicode
    .split_where(text, character => character.is_space() or unicode.is_default_ignorable(character))
    .join("")
}
