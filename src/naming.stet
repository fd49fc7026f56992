// Finds the blocks of a post that its corrections name.
import unicode
import ./block { Block }
import ./corrections { Correction, Fault, Line, Name, Role }

// A correction names the blocks from `first` to `last`, inclusive.
pub data Span { role: Role, line: Line, first: Size, last: Size } where first <= last

// Each correction gives a span, or else adds to `faults`.
pub fn spans(listed: [Correction], blocks: [Block], edit faults: List<Fault>) -> List<Span> {
  claim every correction in listed {
    faults.size > (old faults).size or any span in result {
      span.line == correction.first.line and span.role == correction.role
    }
  }

  keys = blocks.map(block => without_spacing(block.text))
  var found = List<Span>()
  for correction in listed {
    line = correction.first.line
    first = locate(correction.first, keys)
    if first is none {
      faults.push(Fault { line, reason: misfit(correction.first, keys, blocks) })
    }

    var last = first
    if correction.last is some(name) {
      last = locate(name, keys)
      context = "It extends line {line.number}, {line.text}"
      if last is none {
        faults.push(Fault { line: name.line, reason: "{misfit(name, keys, blocks)}. {context}" })
      } else if first is some(start) and last is some(end) and end < start {
        faults.push(Fault { line: name.line, reason: "it runs backwards. {context}" })
      }
    }

    if first is some(start) and last is some(end) and start <= end {
      found.push(Span { role: correction.role, line, first: start, last: end })
    }
  }

  found
}

// `keys` has each block's text, without its spacing.
fn locate(name: Name, keys: [Text]) -> Size? {
  claim (result is not none) == (keys.count(key => fits(readings(name.words), key)) == name.count)
  claim if result is some(at) {
    at < keys.size
      and fits(readings(name.words), keys[at])
      and keys[..at].count(key => fits(readings(name.words), key)) == name.rank - 1
  }

  positions = fitting(readings(name.words), keys)
  if positions.size == name.count { positions[name.rank - 1] } else { none }
}

fn fitting(ways: [Reading], keys: [Text]) -> List<Size> {
  var positions = List<Size>()
  for at, key in keys {
    if fits(ways, key) { positions.push(at) }
  }

  positions
}

fn misfit(name: Name, keys: [Text], blocks: [Block]) -> Text {
  match fitting(readings(name.words), keys) {
    [] => "no block fits"
    [only] => "1 block fits, and not {name.count}: the post's line {blocks[only].first_line}"
    all => {
      (top, bottom) = (blocks[all[0]].first_line, blocks[all[all.size - 1]].first_line)
      "{all.size} blocks fit, and not {name.count}: from the post's line {top} to its line {bottom}"
    }
  }
}

data Reading { key: Text, is_beginning: Bool }

// A block may have quotes or an ellipsis of its own, so a name can be read in several ways.
fn readings(words: Str) -> List<Reading> {
  var forms: List<Text> = [without_spacing(words)]
  if inside_quotes(forms[0]) is some(inside) { forms.push(Text(inside)) }

  var ways = List<Reading>()
  for form in forms {
    ways.push(Reading { key: form, is_beginning: false })
    if (form.strip_suffix("...") else form.strip_suffix("…")) is some(start) and start != "" {
      ways.push(Reading { key: start, is_beginning: true })
    }
  }

  ways
}

fn fits(ways: [Reading], key: Str) -> Bool {
  ways.any(way => if way.is_beginning { key.starts_with(way.key) } else { key == way.key })
}

// A page of cards quotes its doubts with curly ones.
fn inside_quotes(text: Str) -> Str? {
  rest = try (text.strip_prefix("\"") else text.strip_prefix("“"))
  rest.strip_suffix("\"") else rest.strip_suffix("”")
}

fn without_spacing(text: Str) -> Text {
  unicode
    .split_where(text, character => character.is_space() or unicode.is_default_ignorable(character))
    .join("")
}
