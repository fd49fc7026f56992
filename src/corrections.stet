// Reads the author's file of corrections.
import printf
import unicode
import ./clues { Label }

// What a correction says that a block is.
pub table Role | label: Label {
  ingredient   | :ingredient
  step         | :step
  note         | :note
  story        | :story
  heading      | :heading
  title        | :heading
}

// A line of the file, counted from 1.
pub data Line { number: Size, text: Text }

pub data Fault { line: Line, reason: Text }
pub data Faults { faults: List<Fault> }

// A line's name for a block. It's for the `rank`th of exactly `count` blocks that `words` fit.
pub data Name { line: Line, words: Text, rank: Int, count: Int } where 1 <= rank <= count

// `last` is from a `through:` line.
pub data Correction { role: Role, first: Name, last: Name? = none }

// Gives the same key for a post's file and for what its "From" line shows.
pub fn post_key(name: Str) -> Text {
  var rest = unicode.trim(name)
  while rest.strip_prefix("./") is some(shorter) { rest = shorter }
  printf.replace_control_chars(rest)
}

// Returns each post's corrections in the file's order, by the post's key.
pub fn parse(file: [u8]) -> Map<Text, List<Correction>> {
  var reader = Reader {}, faults = List<Fault>(), number = 0
  for bytes in (file.strip_prefix("\u{feff}") else file).split('\n') {
    number += 1
    line = Line { number, text: unicode.trim(bytes.utf8_lossy()) }
    var problem: Problem? = none
    if line.text != "" and not line.text.starts_with("#") {
      reader.read(line) catch failure { problem = failure }
      reader.follows_fault = problem is not none
    }

    if bytes.utf8() is none { problem = :not_utf8 }
    if problem is some(found) { faults.push(Fault { line, reason: found.reason }) }
  }

  if not faults.is_empty() { fail Faults { faults } }
  reader.posts
}

table Problem      | reason: Str {
  unknown_start    | "expected post, ingredient, step, note, story, heading, title or through, and a colon"
  not_utf8         | "it isn't in UTF-8"
  bad_rank         | "expected a colon after the label, or after a count such as \"2 of 3\""
  nothing_named    | "nothing follows the colon"
  before_post      | "it comes before any post"
  repeated_post    | "that post was named above"
  nothing_above    | "there's no correction just above for it to extend"
  extends_title    | "a title can't be extended"
  extended_already | "the correction above was extended already"
}

type Reader {
  posts: Map<Text, List<Correction>> = Map(),
  post: Text? = none,
  follows_fault: Bool = false,
}

fn Reader.read(edit self, line: Line) {
  (head, some(rest)) = line.text.cut(':') else fail Problem.unknown_start
  words = unicode.trim(rest)
  start = unicode.split_where(head, character => character.is_space()).filter(word => word != "")
  match start {
    ["post"] => @open_post(post_key(words))
    ["through", ..] => @extend(read_name(line, words, start[1..]))
    [label, ..] => {
      role = Role.from_name(label) else fail Problem.unknown_start
      first = read_name(line, words, start[1..])
      @posts.get_or_insert(@post else fail Problem.before_post, []).push(Correction { role, first })
    }
    [] => fail Problem.unknown_start
  }
}

fn Reader.open_post(edit self, key: Str) {
  @post = key
  if key == "" { fail Problem.nothing_named }
  if @posts.has(key) { fail Problem.repeated_post }
  @posts[key] = []
}

fn Reader.extend(edit self, last: Name) {
  // The faulty line may have been the correction that this extends.
  if @follows_fault { return }

  edit listed = @posts.get_or_insert(@post else fail Problem.before_post, [])
  if listed.is_empty() { fail Problem.nothing_above }
  edit above = listed[listed.size - 1]
  if above.role is :title { fail Problem.extends_title }
  if above.last is not none { fail Problem.extended_already }
  above.last = last
}

// `place` is any words between the label and the colon.
fn read_name(line: Line, words: Str, place: [Str]) -> Name {
  if words == "" { fail Problem.nothing_named }
  if place.is_empty() { return Name { line, words, rank: 1, count: 1 } }

  [which, "of", total] = place else fail Problem.bad_rank
  rank = which.parse_digits(10) else fail Problem.bad_rank
  count = total.parse_digits(10) else fail Problem.bad_rank
  if not (1 <= rank <= count) { fail Problem.bad_rank }
  Name { line, words, rank, count }
}
