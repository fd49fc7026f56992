// Something that the author is told about a block, or about a run of blocks that starts there.
import ./block { Block }
import ./labeling { Labeled }

pub type Doubt {
  pub readonly block: Block,
  pub readonly explanation: Text,
  pub readonly covered: ProofOnly<List<Block>>,
}
  // A doubt covers no more than its words tell the author of.
  claim @covered.size > 0 and @covered[0] == @block
  claim @covered.size == 1
    or @explanation.starts_with("From here to line {@covered[@covered.size - 1].last_line} ")
    or @explanation.ends_with(" The same goes for {@covered.size - 1} more in its list.")

pub spec fn is_told(block: Block, doubts: [Doubt]) -> Bool {
  any doubt in doubts { doubt.covered.has(block) }
}

pub fn Doubt.about_block(block: Block, explanation: Str) -> Doubt {
  claim result.covered == [block]

  Doubt { block, explanation, covered: proof_only([block]) }
}

// `explanation` is about the first of `items`, and the others are like it.
pub fn Doubt.about_list(items: [Labeled], explanation: Str) -> Doubt {
  require items.size > 0

  claim result.covered == items.map(item => item.block)

  if items.size == 1 { return Doubt.about_block(items[0].block, explanation) }
  Doubt {
    block: items[0].block,
    explanation: "{explanation} The same goes for {items.size - 1} more in its list.",
    covered: proof_only(items.map(item => item.block)),
  }
}

// `verdict` ends a sentence about all of `run`.
pub fn Doubt.about_run(run: [Labeled], verdict: Str) -> Doubt {
  require run.size > 0

  claim result.covered == run.map(found => found.block)

  Doubt {
    block: run[0].block,
    explanation: "From here to line {run[run.size - 1].block.last_line} {verdict}.",
    covered: proof_only(run.map(found => found.block)),
  }
}
