// Sums up a post's blocks, cards and doubts in a few words, for tests to compare.
import ./block { Block }
import ./headings { Section }
import ./report { Report }

pub fn report_of(source: Str) -> Report { report.of("a.md", source) }

pub fn texts(blocks: [Block]) -> List<Text> { blocks.map(found => found.text) }

pub fn titles(found: Report) -> List<Text> { found.cards.map(card => card.title?.text else "none") }

pub fn doubted(found: Report) -> List<Text> { found.doubts.map(doubt => doubt.block.text) }

// Gives the lines of each group in a section, after any [heading].
pub fn groups(found: Report, section: Section = :ingredients) -> List<Text> {
  found.cards.flat_map(card => card.groups(section)).map(group => {
    heading = group.heading.map(line => "[{line.text}] ") else ""
    "{heading}{texts(group.lines).join(", ")}"
  })
}

// Gives each card's title, and then each line's label by its first letter, under any [heading].
pub fn layout(found: Report) -> List<Text> {
  found.cards.map(card => {
    lines = card.entries.map(entry => {
      heading = entry.heading.map(line => "[{line.text}] ") else ""
      "{heading}{entry.label.name[..1]} {entry.block.text}"
    })

    "{card.title?.text else "none"}: {lines.join(";")}"
  })
}

pub fn cards(found: Report) -> List<Text> {
  found.cards.map(card => {
    "{card.title?.text else "none"}: {card.entries.map(entry => entry.block.text).join(";")}"
  })
}

// Whether a card prints a line with these words, in any of its places.
pub fn is_printed(text: Str, found: Report) -> Bool {
  found.cards.any(card => card.lines().any(line => line.text == text))
}

pub fn steps_on(found: Report) -> List<Text> {
  found.cards.flat_map(card => {
    card.entries.filter(entry => entry.label is :step).map(entry => entry.block.text)
  })
}

// Goes by a doubt's words, as the author would.
pub fn is_doubted(at: Size, found: Report) -> Bool {
  line = found.blocks[at].block
  found.doubts.any(doubt => {
    last = doubt.explanation.strip_prefix("From here to line ")?.cut(' ').0.to_int()
    doubt.block == line or (last is some(end) and doubt.block.first_line <= line.first_line <= end)
  })
}
