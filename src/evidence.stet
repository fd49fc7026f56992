// Adds up what's known about one block.
import ./block { Block }
import ./clues { Clue, Label }
import ./headings { Section }
import ./times

// No clues add up to this many points.
pub const ruled_out = -1000

// What's known about a block before the zones are chosen. `certain` is a label that's beyond doubt.
pub data Evidence { clues: List<Clue>, section: Section?, certain: Label? }

pub fn Evidence.new(block: Block) -> Evidence {
  if block.is_set_apart() {
    certain: Label = match block.shape {
      :caption => :caption
      :page_title => :heading
      else => :story
    }

    return Evidence { clues: [], section: none, certain }
  }

  if clues.looks_back(block.text) {
    return Evidence { clues: [:looks_back], section: none, certain: :story }
  }

  section = headings.section_named(block.text)
  if section is not none { return Evidence { clues: [], section, certain: :section } }
  if times.is_usual_detail(block.text) { return Evidence { clues: [], section, certain: :detail } }
  Evidence { clues: clues.in_wording(block), section, certain: none }
}

pub fn Evidence.is_heading(self) -> Bool { @section is not none or @clues.has(:heading_like) }

pub fn Evidence.points(self, label: Label) -> Int {
  if @certain is some(certain) {
    return if label == certain { 0 } else { ruled_out }
  }

  is_possible = match label {
    :section | :detail => false
    :heading => @clues.has(:heading_like)
    :caption => @clues.has(:under_photo) or @clues.has(:caption_like)
    :story | :ingredient | :step | :note => true
  }

  if is_possible { @clues.sum(clue => clue.points(label)) } else { ruled_out }
}

pub fn Evidence.has_amount(self) -> Bool { @clues.has(:measured) or @clues.has(:counted) }

// Whether any of a block's clauses was found to give an order.
pub fn Evidence.has_order_clue(self) -> Bool {
  @clues.has(:cooking_order) or @clues.has(:everyday_order)
}

// Whether a block names a known food, and has an amount or a unit.
pub fn Evidence.is_measured_food(self) -> Bool { @has_amount() and @clues.has(:names_food) }
