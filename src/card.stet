// A recipe card. Only `make` can build one, so its claims hold for every card.
import ./block { Block }
import ./clues { Label }
import ./conviction
import ./headings { Section }
import ./labeling { Labeled }
import ./outline

// An ingredient, a step or a note. The first one of a group has the group's heading.
pub data Entry { label: Label, block: Block, heading: Block? }

pub type Card {
  pub readonly title: Block?,
  pub readonly details: List<Block>,
  pub readonly entries: List<Entry>,
  pub readonly named_headings: List<Labeled>,  // those that it prints, of the ones the author named
}
  claim every found in @named_headings { shows(self, found.block) }

spec fn is_from(line: Block, blocks: [Labeled]) -> Bool {
  any found in blocks { found.block == line }
}

// Whether every line on a card is one of `post`'s blocks.
pub spec fn is_made_of(recipe: Card, post: [Block]) -> Bool {
  (if recipe.title is some(title) { post.has(title) })
    and (every detail in recipe.details { post.has(detail) })
    and every entry in recipe.entries {
      post.has(entry.block) and if entry.heading is some(heading) { post.has(heading) }
    }
}

// Whether a card prints `line`, in any of its places.
pub spec fn shows(recipe: Card, line: Block) -> Bool {
  recipe.title == line
    or recipe.details.has(line)
    or any entry in recipe.entries { entry.block == line or entry.heading == line }
}

// Returns every block that the card prints.
pub fn Card.lines(self) -> List<Block> {
  claim every line in result { shows(self, line) }

  var lines = @details + @entries.map(entry => entry.block)
  lines.append(@entries.filter_map(entry => entry.heading))
  if @title is some(title) { lines.push(title) }
  lines
}

pub fn Card.last_step(self) -> Block? {
  claim every at, entry in @entries {
    if entry.label is :step and (every later in @entries[at + 1..] { later.label is not :step }) {
      result == entry.block
    }
  }

  @entries.last_where(entry => entry.label is :step)?.block
}

pub fn make(blocks: [Labeled]) -> Card {
  claim succeeds == (conviction.refusal(blocks) is none)

  // Whatever counts as convincing, no card is without ingredients or without steps.
  claim if succeeds {
    result.entries.count(entry => entry.label is :ingredient) >= 2
      and result.entries.count(entry => entry.label is :step) >= 1
  }

  // Each line is a block of the post, with its own words and line numbers.
  claim if succeeds and result.title is some(title) { is_from(title, blocks) }
  claim if succeeds {
    every detail in result.details { is_from(detail, blocks) }
  }

  claim if succeeds {
    every entry in result.entries {
      is_from(entry.block, blocks)
        and if entry.heading is some(heading) { is_from(heading, blocks) }
    }
  }

  // No ingredient, step or note is lost, repeated or moved, and nothing else is passed off as one.
  claim if succeeds {
    result.entries.map(entry => (entry.label, entry.block))
      == blocks
        .filter(found => found.label is :ingredient | :step | :note)
        .map(found => (found.label, found.block))
  }

  if conviction.refusal(blocks) is some(refusal) { fail refusal }

  plan = outline.of(blocks)
  var named_headings = List<Labeled>()
  entries = entries_of(blocks, plan.group_headings, edit named_headings)
  if plan.title is some(at) and blocks[at].is_named() { named_headings.push(blocks[at]) }
  Card {
    title: plan.title.map(position => blocks[position].block),
    details: plan.details.map(position => blocks[position].block),
    entries,
    named_headings,
  }
}

// Fills `named` with the entries' headings that the author named.
fn entries_of(
  blocks: [Labeled],
  group_headings: Map<Size, Size>,
  edit named: List<Labeled>,
) -> List<Entry> {
  proved require named.is_empty()

  claim every found in named {
    any entry in result { entry.heading == found.block }
  }

  claim result.count(entry => entry.label is :ingredient)
    == blocks.count(found => found.label is :ingredient)
  claim result.count(entry => entry.label is :step) == blocks.count(found => found.label is :step)
  claim result.map(entry => (entry.label, entry.block))
    == blocks
      .filter(found => found.label is :ingredient | :step | :note)
      .map(found => (found.label, found.block))
  claim every entry in result {
    is_from(entry.block, blocks) and if entry.heading is some(heading) { is_from(heading, blocks) }
  }

  var entries = List<Entry>()
  for at, found in blocks {
    invariant every earlier in named {
      any entry in entries { entry.heading == earlier.block }
    }

    if not found.label.is_recipe() { continue }
    above = group_headings.get(at)
    if above is some(position) and blocks[position].is_named() { named.push(blocks[position]) }
    heading = above.map(position => blocks[position].block)
    entries.push(Entry { label: found.label, block: found.block, heading })
  }

  entries
}

pub data Group { heading: Block?, lines: List<Block> }

table label_in(section: Section) -> Label {
  :ingredients => :ingredient
  :steps       => :step
  :notes       => :note
}

// The lines that belong in one section of a card, in order, each after any heading that it has.
// A heading is marked true.
pub spec fn Card.rows(self, section: Section) -> [(Bool, Block)] { rows_of(@entries, section) }

spec fn rows_of(entries: [Entry], section: Section) -> [(Bool, Block)] {
  entries.flat_map(entry => {
    belongs =
      (section, entry.label) is (:ingredients, :ingredient) | (:steps, :step) | (:notes, :note)
    if belongs { heading_row(entry.heading) + [(false, entry.block)] } else { [] }
  })
}

pub spec fn Group.rows(self) -> [(Bool, Block)] {
  heading_row(@heading) + @lines.map(line => (false, line))
}

spec fn heading_row(heading: Block?) -> [(Bool, Block)] {
  if heading is some(line) { [(true, line)] } else { [] }
}

// Every format prints a section from these.
pub fn Card.groups(self, section: Section) -> List<Group> {
  claim result.flat_map(group => group.rows()) == @rows(section)

  var groups = List<Group>()
  for at, entry in @entries {
    invariant groups.flat_map(group => group.rows()) == rows_of(@entries[..at], section)

    if entry.label != label_in(section) { continue }
    if entry.heading is not none or groups.is_empty() {
      groups.push(Group { heading: entry.heading, lines: [] })
    }

    groups[groups.size - 1].lines.push(entry.block)
  }

  groups
}
