// Shows what a post comes to with some corrections, whose first line is line 2 of their file.
import ./corrections
import ./report { Report }

pub fn corrected(source: Str, fixes: Str) -> Report {
  report.corrected("a.md", source, corrections.parse("post: a.md\n{fixes}").values()[0])
}

// Gives each card's title, and then each line's label by its first letter, under any [heading].
pub fn layout(found: Report) -> List<Text> {
  found.cards.map(card => {
    lines = card.entries.map(entry => {
      heading = entry.heading.map(line => "[{line.text}] ") else ""
      "{heading}{entry.label.name[..1]} {entry.block.text}"
    })

    "{card.title?.text else "none"}: {lines.join(";")}"
  })
}

pub fn faults(source: Str, fixes: Str) -> List<Text> {
  _ = corrected(source, fixes) catch e {
    return e.faults.map(fault => "{fault.line.number}: {fault.reason}")
  }

  []
}

pub fn doubted(source: Str, fixes: Str) -> List<Text> {
  corrected(source, fixes).doubts.map(doubt => doubt.block.text)
}
