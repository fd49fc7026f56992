// Gives the blocks that the author named their labels, and checks that the cards obey.
import ./card { Card }
import ./corrections { Fault, Role }
import ./labeling { Labeled, Mark }
import ./naming { Span }

// Any block that was refused is kept for now, since its stretch may get a card after all.
pub fn apply(blocks: [Labeled], spans: [Span]) -> List<Labeled> {
  List.filled_by(blocks.size, at => {
    relabel(blocks[at], spans.last_where(span => span.first <= at <= span.last))
  })
}

fn relabel(was: Labeled, naming: Span?) -> Labeled {
  span = naming else return Labeled { ..was, fate: if was.is_omitted() { :omitted } else { :kept } }
  printed_as = if was.label.is_recipe() and was.fate is :kept { some(was.label) } else { none }
  Labeled {
    ..was,
    label: span.role.label,
    fate: if was.is_omitted() and span.role is :story { :omitted } else { :kept },
    mark: Mark { role: span.role, line: span.line, printed_as },
  }
}

// Returns a fault for each correction that asks for a line that no card shows.
pub fn unshown(blocks: [Labeled], cards: [Card]) -> List<Fault> {
  // Two blocks on one line of a post may be alike in all but their marks.
  printed =
    Set.of(cards.flat_map(recipe => recipe.named_headings.map(found => (found.block, found.mark))))
  var faults = List<Fault>(), blamed = Set<Size>()
  for found in blocks {
    mark = found.mark else continue
    is_shown = match mark.role {
      :story => continue
      :ingredient | :step | :note => found.fate is :kept
      :heading | :title => printed.has((found.block, found.mark))
    }

    if not is_shown and blamed.add(mark.line.number) {
      reason = "no card would show the post's line {found.block.first_line}"
      faults.push(Fault { line: mark.line, reason: "{reason}, as {hindrance(mark.role)}" })
    }
  }

  faults
}

table hindrance(role: Role) -> Str {
  :heading => "it heads no line of a convincing recipe"
  else     => "it isn't in a convincing recipe"
}
