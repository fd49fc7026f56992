// Labels each block from its wording and its neighbors.
//
// A block's clues give points to each label. So does the zone of the post that it's in, and since
// changing zones costs points, a block that says little goes along with those around it.
import ./best_path { Offer, Zone, zone_count }
import ./block { Block }
import ./clues { Clue, Label }
import ./headings { Section }

// `rival` is the next best label, and `margin` is how many points it lost by. `by_wording` is the
// label that the block would get if it had no neighbors.
pub data Labeled {
  block: Block,
  label: Label,
  clues: List<Clue>,
  rival: Label,
  margin: Int,
  by_wording: Label,
}

// No clues add up to this many points.
const ruled_out = -1000

table points_in_zone(label: Label, zone: Zone) -> Int {
  :story                                      | :intro or :interlude   => 2
  :story                                      | :ingredients           => -3
  :story                                      | :steps or :notes       => -2
  :ingredient                                 | :ingredients           => 0
  :ingredient                                 | _                      => ruled_out
  :step                                       | :steps                 => 0
  :step                                       | :ingredients           => -5
  :step                                       | _                      => ruled_out
  :note                                       | :notes                 => 0
  :note                                       | :ingredients or :steps => -3
  :note                                       | _                      => ruled_out
  :caption or :section or :heading or :detail | _                      => 0
}

// What's known about a block before the zones are chosen. `certain` is a label that's beyond doubt.
data Evidence { clues: List<Clue>, section: Section?, certain: Label? }

fn Evidence.new(block: Block) -> Evidence {
  if block.shape is :caption | :furniture | :page_title {
    certain: Label = match block.shape {
      :caption => :caption
      :page_title => :heading
      else => :story
    }

    return Evidence { clues: [], section: none, certain }
  }

  section = headings.section_named(block.text)
  if section is not none { return Evidence { clues: [], section, certain: :section } }
  if headings.is_detail(block.text) { return Evidence { clues: [], section, certain: :detail } }
  Evidence { clues: clues.in_wording(block), section, certain: none }
}

fn Evidence.is_heading(self) -> Bool { @section is not none or @clues.has(:heading_like) }

fn Evidence.points(self, label: Label) -> Int {
  if @certain is some(certain) {
    return if label == certain { 0 } else { ruled_out }
  }

  is_possible = match label {
    :section | :detail => false
    :heading => @clues.has(:heading_like)
    :caption => @clues.has(:under_photo) or @clues.has(:caption_like)
    :story | :ingredient | :step | :note => true
  }

  if is_possible { @clues.sum(clue => clue.points(label)) } else { ruled_out }
}

fn Evidence.points_in(self, label: Label, zone: Zone) -> Int {
  @points(label) + points_in_zone(label, zone)
}

fn best_label(points: fn(Label) -> Int) -> Label {
  Label.all.max_by(points) else panic("there are labels")
}

pub fn label_all(blocks: [Block]) -> List<Labeled> {
  var evidence = blocks.map(block => Evidence(block))
  by_wording = evidence.map(known => {
    best_label(label => if label is :story {
      known.points_in(label, :intro)
    } else {
      known.points(label)
    })
  })

  add_heading_clues(edit evidence, blocks)
  choices = best_path.choose(List.filled_by(blocks.size, at => offer_at(at, blocks, evidence)))

  List.filled_by(blocks.size, at => {
    (label, rival, margin) = decide(evidence[at], choices[at])
    Labeled {
      block: blocks[at],
      label,
      clues: evidence[at].clues,
      rival,
      margin,
      by_wording: by_wording[at],
    }
  })
}

// Returns the label, its rival and the margin between them.
fn decide(known: Evidence, choice: best_path.Choice) -> (Label, Label, Int) {
  label = best_label(other => known.points_in(other, choice.zone))
  var rival = label, margin = Int.max_value()
  for zone in Zone.all {
    best = known.points_in(best_label(other => known.points_in(other, zone)), zone)
    for other in Label.all {
      loss = choice.loss[Int(zone)] + best - known.points_in(other, zone)
      if other != label and loss < margin {
        rival = other
        margin = loss
      }
    }
  }

  (label, rival, margin)
}

// A heading speaks for the blocks under it. If they're a list, that's only until the list ends.
fn add_heading_clues(edit evidence: [Evidence], blocks: [Block]) {
  var current: Clue? = none, has_list = false
  for at, block in blocks {
    edit known = evidence[at]
    if known.is_heading() {
      has_list = false
      current = match known.section {
        some(:ingredients) => :under_ingredients
        some(:steps) => :under_steps
        some(:notes) => :under_notes
        none if known.clues.has(:travel) => :under_travel
        none if current != :under_travel and headings.names_part(block.text) => current
        none => none
      }
    } else if known.certain is none {
      if current is some(clue) and (block.is_list_item() or not has_list) { known.clues.push(clue) }
      if block.is_list_item() { has_list = true }
    }
  }
}

table cost_of_change(from: Zone, to: Zone) -> Int {
  _                    | :intro                 => -ruled_out
  :intro               | :notes or :interlude   => -ruled_out
  :intro or :interlude | :steps                 => 6
  :intro or :interlude | :ingredients or :notes => 4
  :ingredients         | :steps                 => 1
  :steps or :notes     | :interlude             => 1
  :steps               | :notes                 => 2
  _                    | _                      => 3
}

// This keeps the items of a list together, and a heading with what's under it.
const cost_of_parting = 8

fn offer_at(at: Size, blocks: [Block], evidence: [Evidence]) -> Offer {
  known = evidence[at]
  continues_list = at > 0 and blocks[at].is_list_item() and blocks[at].shape == blocks[at - 1].shape
  is_tied =
    not known.is_heading() and (continues_list or (at > 0 and evidence[at - 1].is_heading()))

  var offer = Offer { stay: [0; zone_count], enter: [[0; zone_count]; zone_count] }
  for to in Zone.all {
    offer.stay[Int(to)] = known.points_in(best_label(label => known.points_in(label, to)), to)
    is_announced = (known.section, to) is (some(:ingredients), :ingredients)
      | (some(:steps), :steps)
      | (some(:notes), :notes)
    for from in Zone.all {
      if from == to or (is_announced and (from, to) != (:intro, :notes)) { continue }
      offer.enter[Int(from)][Int(to)] = -cost_of_change(from, to)
        - if is_tied { cost_of_parting } else { 0 }
    }
  }

  offer
}
