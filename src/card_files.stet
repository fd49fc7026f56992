// Names the files that cards are saved in. Every such name has a mark that no post's may have, so a
// card can't replace a post, even in the same folder.

const mark = ".card."

pub fn is_card(path: Str) -> Bool { file_name(path).lower_ascii().contains(mark) }

pub fn file_name(path: Str) -> Str { path.cut_last('/').1 else path }

// The names are in lower case, since some disks ignore case.
pub type Names { taken: Set<Text> }

pub fn Names.new() -> Names { Names { taken: Set() } }

// Returns a name that no earlier post was given. `post` is a path such as 2011/pie.html.
pub fn Names.assign(edit self, post: Str, extension: Str) -> Text {
  claim result.ends_with(".card.{extension}")

  stem = post.cut_last('.').0.replace("/", "-")
  var name = copy stem, number = 1
  while not @taken.add(name.lower_ascii()) {
    number += 1
    name = "{stem}-{number}"
  }

  "{name}{mark}{extension}"
}

test "every post gets a name of its own, which is never a post's" (posts: List<Text>) {
  var names = Names(), given = Set<Text>()
  for post in posts + posts {
    name = names.assign(post, "txt")
    expect is_card(name) and given.add(name)
  }
}
