// Labels each block from its wording and its neighbors.
//
// A block's clues give points to each label. So does the zone of the post that it's in, and since
// changing zones costs points, a block that says little goes along with those around it.
import ./asides
import ./best_path { Offer, Zone, zone_count }
import ./block { Block }
import ./clues { Clue, Label }
import ./corrections { Line, Role }
import ./details
import ./evidence { Evidence, ruled_out }
import ./group_names
import ./headings { Section }
import ./method
import ./neighbors
import ./styled_steps

// A block is `omitted` if it's left out for its place in the post, after it was labeled. An
// ingredient, a step or a note is `refused` if its stretch of the post gets no card.
pub type Fate = kept | omitted | refused

// What the author said that a block is, and at which line of the corrections. `printed_as` is its
// label without them, if that made it an ingredient, a step or a note on a card.
pub data Mark { role: Role, line: Line, printed_as: Label? }

// `rival` is the next best label, and `margin` is how many points it lost by. `by_wording` is the
// label that the block would get if it had no neighbors. A `mark` changes neither those nor
// `clues`. `may_be_step` is for a block that may have been taken for a heading or a caption only
// for its style.
pub data Labeled {
  block: Block,
  label: Label,
  clues: List<Clue>,
  rival: Label,
  margin: Int,
  by_wording: Label,
  may_be_step: Bool = false,
  fate: Fate = :kept,
  mark: Mark? = none,
}

pub fn Labeled.has_amount(self) -> Bool { @clues.has(:measured) or @clues.has(:counted) }

pub fn Labeled.sounds_like_story(self) -> Bool { @clues.any(clue => clue.points(:story) > 0) }

pub fn Labeled.opens(self, section: Section) -> Bool {
  @label is :section and headings.section_named(@block.text) == section
}

pub fn Labeled.is_omitted(self) -> Bool { @fate is :omitted }

pub fn Labeled.is_named(self) -> Bool { @mark is not none }

pub fn Labeled.is_named_as(self, role: Role) -> Bool { @mark?.role == role }

// Whether a block is the post's own text, and not a caption, a menu or a reader's comment.
pub fn Labeled.is_in_body(self) -> Bool {
  not @block.is_set_apart()
    and not (@label is :story and @clues.all(clue => clue is :under_comments))
}

// Gives a block the label that its place leaves no doubt of.
pub fn Labeled.settle(edit self, label: Label) {
  @label = label
  @by_wording = label
  @margin = Int.max_value()
}

pub fn Labeled.make_step(edit self) {
  // A yield or a section's heading was certain, so its wording wasn't weighed.
  if @clues.is_empty() { @clues = clues.in_wording(@block) }
  @clues.retain(clue => clue is not :heading_like)
  @settle(:step)
}

// Whether only the judgment of a block has changed.
pub spec fn is_same_block(was: Labeled, now: Labeled) -> Bool {
  now.block == was.block and now.fate == was.fate and now.mark == was.mark
}

// Whether a correction made story or a heading of what was on a card as part of the recipe.
pub fn Labeled.is_taken_off(self) -> Bool {
  @mark is some(mark) and mark.printed_as is not none and not @label.is_recipe()
}

table points_in_zone(label: Label, zone: Zone) -> Int {
  :story                                      | :intro or :interlude                 => 2
  :story                                      | :ingredients                         => -3
  :story                                      | :steps or :notes                     => -2
  :ingredient                                 | :ingredients                         => 0
  :ingredient                                 | _                                    => ruled_out
  :step                                       | :steps                               => 0
  :step                                       | :ingredients                         => -5
  :step                                       | _                                    => ruled_out
  :note                                       | :notes                               => 0
  :note                                       | :ingredients or :steps or :interlude => -3
  :note                                       | _                                    => ruled_out
  :caption or :section or :heading or :detail | _                                    => 0
}

const cost_of_listed_aside = 4

fn points_in(known: Evidence, label: Label, zone: Zone) -> Int {
  // A link to an earlier year can be anywhere, and mustn't cost the lines around it their labels.
  if known.certain is some(:story) and known.clues.has(:looks_back) { return known.points(label) }

  // An aside may come between two steps, but it's seldom an item of their list.
  is_aside = (zone, label) is (:ingredients, :story | :step | :note) | (:steps, :story | :note)
  is_listed_aside = is_aside
    and not known.clues.has(:marked_note)
    and (known.clues.has(:bulleted) or known.clues.has(:numbered))
  known.points(label)
    + points_in_zone(label, zone)
    - if is_listed_aside { cost_of_listed_aside } else { 0 }
}

fn best_label(points: fn(Label) -> Int) -> Label {
  Label.all.max_by(points) else panic("there are labels")
}

pub fn label_all(blocks: [Block]) -> List<Labeled> {
  // Labeling loses and changes no block.
  claim result.size == blocks.size
  claim every at, found in result {
    found.block == blocks[at] and found.fate is :kept and found.mark is none
  }

  var facts = blocks.map(block => Evidence(block))
  var labeled = weigh(blocks, facts)

  // A time that was taken for something else swayed its neighbors, so they're weighed again.
  more_details = details.find(labeled)
  if not more_details.is_empty() {
    for at in more_details {
      facts[at] = Evidence { clues: [], section: none, certain: :detail }
    }

    labeled = weigh(blocks, facts)
  }

  styled_steps.relabel_by_place(edit labeled)
  method.mark(edit labeled)
  styled_steps.flag_possible(edit labeled)
  asides.mark(edit labeled)
  group_names.mark(edit labeled)
  labeled
}

// `facts` has what each block's own wording shows.
fn weigh(blocks: [Block], take facts: List<Evidence>) -> List<Labeled> {
  claim result.size == blocks.size
  claim every at, found in result {
    found.block == blocks[at] and found.fate is :kept and found.mark is none
  }

  by_wording = facts.map(known => {
    best_label(label => if label is :story {
      points_in(known, label, :intro)
    } else {
      known.points(label)
    })
  })

  neighbors.add_clues(edit facts, blocks)
  choices = best_path.choose(List.filled_by(blocks.size, at => offer_at(at, blocks, facts)))

  List.filled_by(blocks.size, at => {
    (label, rival, margin) = decide(facts[at], choices[at])
    Labeled {
      block: blocks[at],
      label,
      clues: facts[at].clues,
      rival,
      margin,
      by_wording: if facts[at].clues.has(:under_comments) {
        by_wording[at]
      } else {
        facts[at].certain else by_wording[at]
      },
    }
  })
}

// Returns the label, its rival and the margin between them.
fn decide(known: Evidence, choice: best_path.Choice) -> (Label, Label, Int) {
  label = best_label(other => points_in(known, other, choice.zone))
  var rival = label, margin = Int.max_value()
  for zone in Zone.all {
    best = points_in(known, best_label(other => points_in(known, other, zone)), zone)
    for other in Label.all {
      loss = choice.loss[Int(zone)] + best - points_in(known, other, zone)
      if other != label and loss < margin {
        rival = other
        margin = loss
      }
    }
  }

  (label, rival, margin)
}

table cost_of_change(from: Zone, to: Zone) -> Int {
  _                              | :intro                 => -ruled_out
  :intro                         | :notes or :interlude   => -ruled_out
  :intro or :interlude or :notes | :steps                 => 6
  :intro or :interlude           | :ingredients or :notes => 4
  :ingredients                   | :steps                 => 1
  :steps or :notes               | :interlude             => 1
  :steps                         | :notes                 => 2
  _                              | _                      => 3
}

// This keeps the items of a list together, and a heading with what's under it.
const cost_of_parting = 8

fn offer_at(at: Size, blocks: [Block], facts: [Evidence]) -> Offer {
  known = facts[at]
  continues_list = at > 0 and blocks[at].is_list_item() and blocks[at].shape == blocks[at - 1].shape
  is_tied = not known.is_heading() and (continues_list or (at > 0 and facts[at - 1].is_heading()))

  var offer = Offer { stay: [0; zone_count], enter: [[0; zone_count]; zone_count] }
  for to in Zone.all {
    offer.stay[Int(to)] = points_in(known, best_label(label => points_in(known, label, to)), to)
    is_announced = (known.section, to) is (some(:ingredients), :ingredients)
      | (some(:steps), :steps)
      | (some(:notes), :notes)
    for from in Zone.all {
      if from == to or (is_announced and (from, to) != (:intro, :notes)) { continue }
      offer.enter[Int(from)][Int(to)] = -cost_of_change(from, to)
        - if is_tied { cost_of_parting } else { 0 }
    }
  }

  offer
}
