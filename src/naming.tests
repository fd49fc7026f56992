// Shows each span that some corrections name among `texts`, and then each fault.
fn named(texts: [Text], file: Str) -> List<Text> {
  blocks = List.filled_by(texts.size, at => {
    Block { text: texts[at], first_line: at + 1, last_line: at + 1, shape: :paragraph }
  })

  found = find(corrections.parse("post: a\n{file}").values()[0], blocks)
  found.spans.map(span => "{span.first}-{span.last}")
    + found.faults.map(fault => "line {fault.line.number}: {fault.reason}")
}

const rice: List<Text> = [
  "Boil the rice.",
  "Stir well.",
  "Stir well. Then wait.",
  "Stir well.",
  "\"Yum\"",
  "Wait...",
]

test "a block is named by its whole text or its beginning, in quotes or not" {
  name = each("Boil the rice.", "Boil...", "Boil the r…", "Boil ...", "Boilthe \t\u{a0}rice .")
  quoted = each("@", "\"@\"", "“@”", "\" @ \"").replace("@", name)
  expect named(rice, "step: {quoted}") == ["0-0"]
}

test "a part of a block doesn't name it, and nor does another case" {
  name = each("Boil", "Boil the rice", "boil the rice.", "the rice...", "\"Boil...", "...", "\"\"")
  expect named(rice, "step: {name}") == ["line 2: no block fits"]
}

test "a block's own quotes and ellipsis can be given" {
  expect named(rice, "story: {each("\"Yum\"", "\"\"Yum\"\"", "\"Yu...")}") == ["4-4"]
  expect named(rice, "story: Wait...") == ["5-5"]
  expect named(["Wait...", "Wait for it"], "story 2 of 2: Wait...") == ["1-1"]
}

test "exactly as many blocks must fit as the name says" {
  expect named(rice, "step 2 of 2: Stir well.\nstep 2 of 3: Stir well...") == ["3-3", "2-2"]
  expect named(rice, "step: Stir well.\nstep 1 of 3: Stir well.\nstep 1 of 2: Boil...") == [
    "line 2: 2 blocks fit, and not 1: from the post's line 2 to its line 4",
    "line 3: 2 blocks fit, and not 3: from the post's line 2 to its line 4",
    "line 4: 1 block fits, and not 2: the post's line 1",
  ]
}

test "through extends a correction downwards" {
  expect named(rice, "step: Boil...\nthrough 2 of 2: Stir well.") == ["0-3"]
  expect named(rice, "step: Boil...\nthrough: Boil...") == ["0-0"]
  expect named(rice, "step: Wait...\nthrough: Boil...")
    == ["line 3: it runs backwards. It extends line 2, step: Wait..."]
  expect named(rice, "step: Fry.\nthrough: Eat.")
    == ["line 2: no block fits", "line 3: no block fits. It extends line 2, step: Fry."]
}

test "any block can be named by its text and its rank among those that are the same" (
  drawn: List<u8>,
  chosen: u8,
) {
  all = (drawn + [chosen]).map(number => "Stir {number % 12}")
  at = Int(chosen) % all.size
  rank = all[..=at].count(text => text == all[at])
  expect named(all, "step {rank} of {all.count(text => text == all[at])}: {all[at]}")
    == ["{at}-{at}"]
}
