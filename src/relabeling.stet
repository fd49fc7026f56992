// Gives the blocks that the author named their labels, and checks that the cards obey.
import ./card { Card }
import ./corrections { Fault, Role }
import ./labeling { Labeled, Mark }
import ./naming { Span }

// Whether the block at `at` has the label of the last span that covers it, or else its own.
pub spec fn is_obeyed(was: Labeled, now: Labeled, spans: [Span], at: Int) -> Bool {
  now.block == was.block and match spans.last_where(span => span.first <= at <= span.last) {
    some(span) => now.label == span.role.label
      and now.mark is some(mark)
      and mark.role == span.role
      and mark.line == span.line
    none => now.label == was.label and now.mark == was.mark
  }
}

// Whether a block that the author asked for is on a card.
pub spec fn is_granted(found: Labeled, cards: [Card]) -> Bool {
  match found.mark?.role {
    some(:ingredient | :step | :note) => found.fate is :kept
    some(:heading | :title) => any recipe in cards { card.shows(recipe, found.block) }
    some(:story) | none => true
  }
}

// Any block that was refused is kept for now, since its stretch may get a card after all.
pub fn apply(blocks: [Labeled], spans: [Span]) -> List<Labeled> {
  claim result.size == blocks.size
  claim every at, now in result { is_obeyed(blocks[at], now, spans, at) }
  claim every at, now in result {
    now.fate is :kept
      or (now.fate is :omitted
        and blocks[at].is_omitted()
        and (now.label == blocks[at].label or now.label is :story))
  }

  List.filled_by(blocks.size, at => {
    relabel(blocks[at], spans.last_where(span => span.first <= at <= span.last))
  })
}

fn relabel(was: Labeled, naming: Span?) -> Labeled {
  span = naming else return Labeled { ..was, fate: if was.is_omitted() { :omitted } else { :kept } }
  printed_as = if was.label.is_recipe() and was.fate is :kept { some(was.label) } else { none }
  Labeled {
    ..was,
    label: span.role.label,
    fate: if was.is_omitted() and span.role is :story { :omitted } else { :kept },
    mark: Mark { role: span.role, line: span.line, printed_as },
  }
}

// Returns a fault for each correction that asks for a line that no card shows.
pub fn unshown(blocks: [Labeled], cards: [Card]) -> List<Fault> {
  claim if result.is_empty() {
    every found in blocks { is_granted(found, cards) }
  }

  // Two blocks on one line of a post may be alike in all but their marks.
  printed =
    Set.of(cards.flat_map(recipe => recipe.named_headings.map(found => (found.block, found.mark))))
  var faults = List<Fault>(), blamed = Set<Size>()
  prove every pair in printed {
    any recipe in cards { card.shows(recipe, pair.0) }
  }

  for at, found in blocks {
    invariant if faults.is_empty() {
      blamed.is_empty() and every earlier in blocks[..at] { is_granted(earlier, cards) }
    }

    mark = found.mark else continue
    is_shown = match mark.role {
      :story => continue
      :ingredient | :step | :note => found.fate is :kept
      :heading | :title => printed.has((found.block, found.mark))
    }

    if not is_shown and blamed.add(mark.line.number) {
      reason = "no card would show the post's line {found.block.first_line}"
      faults.push(Fault { line: mark.line, reason: "{reason}, as {hindrance(mark.role)}" })
    }
  }

  faults
}

table hindrance(role: Role) -> Str {
  :heading => "it heads no line of a convincing recipe"
  else     => "it isn't in a convincing recipe"
}
