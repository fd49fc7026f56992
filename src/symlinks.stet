// Works out where a link in a folder of posts leads, without following it.
import ./words { Vocabulary }

// `link` is the link's path below the folder, and `target` is what it holds. Returns the path below
// the folder that it leads to, or none if that's the folder itself or anything outside.
pub fn target_below(link: Str, target: Str) -> Text? {
  if target.starts_with("/") { return none }
  var names = link.split('/').list()
  _ = names.pop()
  for name in target.split('/') {
    match name {
      "" | "." => {}
      ".." => _ = try names.pop()
      else => names.push(name)
    }
  }

  if names.is_empty() { none } else { names.join("/") }
}

expect target_below("2011/older", "./../2010/") == "2010"
expect target_below("2011/older", each("..", "../../2010", "/2010")) is none

const attachments = Vocabulary("css gif jpeg jpg js mp4 pdf png svg webp")

pub fn is_named_as_file(name: Str) -> Bool {
  attachments.has((name.cut_last('.').1 else "").lower_ascii())
}
