fn Name.shown(self) -> Text { "{@line.number} {@rank}/{@count} {@words}" }

fn listed(file: Str) -> List<Text> {
  parse(file).map((post, corrections) => {
    shown = corrections.map(correction => {
      "{correction.role.name} {correction.first.shown()}{correction.last.map(last => " to {last.shown()}") else ""}"
    })

    "{post}: {shown.join("; ")}"
  })
}

fn faults_in(file: [u8]) -> List<(Int, Text)> {
  _ = parse(file) catch e {
    return e.faults.map(fault => (Int(fault.line.number), fault.reason))
  }

  []
}

test "a file gives each post's corrections, with their line numbers" {
  file = """
    # Checked in January

    post: ./posts/roast.md
    story: First, heat a pot...
      # Not this either.
    through 1 of 2: Look: that color!
    step  2 of 3 :Stir well.
    post: pie.md
    post: my toast.md
    title: #1 Toast
    """
  expect listed(each("", "\u{feff}") + file.replace("\n", each("\n", "\r\n", " \t\n"))) == [
    "posts/roast.md: story 4 1/1 First, heat a pot... to 6 1/2 Look: that color!; step 7 2/3 Stir well.",
    "pie.md: ",
    "my toast.md: title 10 1/1 #1 Toast",
  ]
  expect listed("") == []
}

test "a malformed line is given with its number" {
  (line, problem) = each(
    ("stpe: Stir.", Problem.unknown_start),
    ("caption: Stir.", :unknown_start),
    ("step Stir.", :unknown_start),
    (": Stir.", :unknown_start),
    ("post 1 of 2: b.md", :unknown_start),
    ("step:", :nothing_named),
    ("post: ./", :nothing_named),
    ("step 2: Stir.", :bad_rank),
    ("step 0 of 3: Stir.", :bad_rank),
    ("step 4 of 3: Stir.", :bad_rank),
    ("step 1 of 99999999999999999999: Stir.", :bad_rank),
    ("post: ./a.md", :repeated_post),
    ("through: Stir.", :nothing_above),
  )
  expect faults_in("post: a.md\n\n{line}\nstep: Bake.") == [(3, problem.reason)]
}

test "a through line extends one correction of its own post, and never a title" {
  expect faults_in("post: a\ntitle: A\nthrough: B") == [(3, Problem.extends_title.reason)]
  expect faults_in("post: a\nnote: A\npost: b\nthrough: B") == [(4, Problem.nothing_above.reason)]
  expect faults_in("post: a\nnote: A\nthrough: B\nthrough: C")
    == [(4, Problem.extended_already.reason)]
}

test "every faulty line is given, and no other" {
  expect faults_in("step: A\npost: a\nnoet: A\nthrough: B\npost: a\nstep: A").map(fault => fault.0)
    == [1, 3, 5]
  expect faults_in("step: A") == [(1, Problem.before_post.reason)]
  expect faults_in(concat(["post: a\nstep: Saut", [0xe9], "."])) == [(2, "it isn't in UTF-8")]
}

test "no line is dropped in silence" (drawn: List<(u8, Text)>) {
  starts = ["post:", "step:", "title:", "through:", "note 1 of 2:", "#", ""]
  lines = drawn.map(((start, rest)) => starts[Int(start) % starts.size] + rest.replace("\n", " "))
  posts = parse("post: a\n{lines.join("\n")}") catch e {
    expect not e.faults.is_empty()
    return
  }

  used = posts.values().sum(all => 1 + all.size + all.count(one => one.last is not none))
  expect used
    == 1 + lines
      .map(line => unicode.trim(line))
      .count(line => { line != "" and not line.starts_with("#") })
}
