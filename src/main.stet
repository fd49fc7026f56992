// The command: finds the posts, and prints or saves their cards. Only this module uses files.
import cli
import file_details
import io
import printf
import system
import ./card_files
import ./corrections { Correction, Faults }
import ./fraction_style { FractionStyle }
import ./html_card
import ./json_card
import ./post
import ./report { Report }
import ./symlinks
import ./text_card

// Posts are never changed. Apart from making a folder, `save` is all that writes, and its claims
// say that it only writes to a card's name.
claim never uses files except [files.read, save]
claim before save(_, _, name, options) { name.ends_with(".card.{options.format.extension}") }

// Finds the recipe in each blog post, and writes it as a card. A POST is a file of HTML, Markdown
// or text, a folder of those, or - for standard input.
data Options {
  posts: Posts,
  format: Format = :text,  // html is for printing, and json has each ingredient's parts
  out: cli.File?,          // save a file for each post in this folder, in place of printing
  explain: Bool,           // print each block's label, clues and parts in place of the card
  corrections: cli.File?,  // relabel the blocks that this file names
  neat_fractions: Bool,    // print an ingredient's 1 1/2 as 1½, on text and HTML cards
} where not explain or (format is :text and out is none), "--explain only prints text"

Options is cli.Cli {
  posts as "POST",
  format as "-f --format",
  out as "-o --out FOLDER",
  corrections as "-c --corrections FILE"
}

type Posts = List<cli.FileOrDash> where it.size > 0

table Format | extension: Str {
  text       | "txt"
  html       | "html"
  json       | "json"
}

table Problem | exit_code: u8 {
  no_card     | 1
  unreadable  | 2
  unwritten   | 3
}

// A problem with one post doesn't stop the others. The worst one decides the exit code.
type Status { exit_code: u8 = 0 }

fn Status.complain(edit self, problem: Problem, message: Str) {
  code = io.report(problem.exit_code, "recipe-card: {system.unquoted_line(message)}")
  @exit_code = max(@exit_code, code)
}

fn Status.report_faults(edit self, failure: Faults, file: cli.File, post_name: Str? = none) {
  context = post_name.map(name => "{name}: ") else ""
  for fault in failure.faults {
    place = "{file.text()}, line {fault.line.number}"
    @complain(:unreadable, "{context}{place}: {fault.line.text}: {fault.reason}")
  }
}

// `posts` has each post's corrections, by its key.
data Corrections { file: cli.File, posts: Map<Text, List<Correction>> }

fn read_corrections(file: cli.File, edit status: Status) -> Corrections? {
  posts = corrections.parse(io.read(file.path())) catch e {
    match e {
      io.Error(failure) => status.complain(:unreadable, failure.unquoted())
      Faults(failure) => status.report_faults(failure, file)
    }

    return none
  }

  Corrections { file, posts }
}

fn Corrections.mention_absent_posts(self, sources: [Source]) {
  present = Set.of(sources.map(source => corrections.post_key(source.name)))
  absent = @posts.keys().filter(key => not present.has(key))
  first = absent.first() else return
  count = absent.size.with_noun("post that isn't", "posts that aren't")
  message = "{@file.text()}: names {count} in this run, starting with {first}"
  Log.line("recipe-card: {system.unquoted_line(message)}")
}

fn is_corrections(path: Path, options: Options) -> Bool {
  claim never uses files except [files.read]

  file = options.corrections else return false

  // A path that can't be looked at can't be read or written either, and is reported then.
  io.is_same_file(path, file.path()) catch _ { false }
}

// Standard input has no path. `short_name` leaves out the folder that was named.
data Source { path: Path?, name: Text, short_name: Text }

fn find_sources(argument: cli.FileOrDash, options: Options, edit status: Status) -> List<Source> {
  path = argument.path()
    else return [Source { path: none, name: "standard input", short_name: "recipe" }]
  name = argument.text()
  if is_corrections(path, options) {
    // Among others, it's likely to have come from a pattern such as posts/*.
    message = "{name}: holds the corrections, and isn't read as a post"
    if options.posts.size == 1 {
      status.complain(:unreadable, message)
    } else {
      Log.line("recipe-card: {system.unquoted_line(message)}")
    }

    return []
  }

  if io.stat(path)?.kind != :folder {
    if not card_files.is_card(name) {
      return [Source { path, name, short_name: card_files.file_name(name) }]
    }

    status.complain(:unreadable, "{name}: is named as a card, and not as a post")
    return []
  }

  entries = io.walk(
    path,
    enter: below => not card_files.file_name(below).starts_with("."),
    on_failure: (_, failure) => status.complain(:unreadable, failure.unquoted()),
  )
  var sources = List<Source>()
  for entry in entries {
    full_name = "{name.trim_suffix("/")}/{entry.name}"
    if is_post(entry) {
      if is_corrections(entry.path, options) { continue }
      sources.push(Source { path: entry.path, name: full_name, short_name: entry.name })
    } else if may_be_linked_folder(entry, path) {
      Log.line("recipe-card: {system.unquoted_line(full_name)}: is a link, and wasn't followed")
    }
  }

  if sources.is_empty() { status.complain(:no_card, "{name}: has no posts") }
  sources
}

fn is_post(entry: io.WalkEntry) -> Bool {
  entry.stat.kind is not :folder
    and post.syntax_by_name(entry.name) is not none
    and not card_files.is_card(entry.name)
    and not card_files.file_name(entry.name).starts_with(".")
}

// The limits allow no look outside `top`. For a link that may lead there, its name has to do.
fn may_be_linked_folder(entry: io.WalkEntry, top: Path) -> Bool {
  name = card_files.file_name(entry.name)
  if entry.stat.kind is not :link or name.starts_with(".") { return false }

  kind = kind_of_target(entry, top) catch _ { :unknown }
  kind is some(:folder) or (kind is some(:link | :unknown) and not symlinks.is_named_as_file(name))
}

// Returns none if the link is broken.
fn kind_of_target(link: io.WalkEntry, top: Path) -> system.FileKind? {
  target = system.decode_file_name(file_details.link_target(link.path))
  below = symlinks.target_below(link.name, target) else return :unknown
  file_details.metadata(top.inside(below) else return :unknown, follow: false)?.kind
}

fn examine(source: Source, given: Corrections?, edit status: Status) -> Report? {
  bytes = (io.reader_or_stdin(source.path).read_all()) catch e {
    status.complain(:unreadable, e.unquoted())
    return none
  }

  text = post.decode(bytes) catch _ {
    status.complain(:unreadable, "{source.name}: isn't in UTF-8, or in a charset that it names")
    return none
  }

  found = if given is some(all)
      and all.posts.get(corrections.post_key(source.name)) is some(listed) {
    report.corrected(source.name, text, listed) catch failure {
      status.report_faults(failure, all.file, source.name)
      return none
    }
  } else {
    report.of(source.name, text)
  }

  if found.refusal is some(refusal) {
    status.complain(:no_card, "{source.name}: no card, because {refusal.explanation}")
  }

  found
}

fn render(reports: [Report], options: Options) -> Text {
  fractions: FractionStyle = if options.neat_fractions { :neat } else { :as_typed }
  match options.format {
    :text if options.explain => reports.map(text_card.explain).join("\n")
    :text => text_card.render(reports, fractions)
    :html => html_card.render(reports, fractions)
    :json => json_card.render(reports)
  }
}

fn card_path(folder: Path, name: Str) -> Path { "{folder}/{name}" }

data HoldsCorrections { path: Text }

fn save(found: Report, folder: Path, name: Str, options: Options) {
  claim never uses files except [io.make_folders, io.save, is_corrections]
  claim io.save.calls.size <= 1
  claim before io.save(saved, _, _) { saved == card_path(folder, name) }
  claim before io.save(saved, _, _) { last is_corrections(saved, _) returned false }

  io.make_folders(folder)
  path = card_path(folder, name)
  if is_corrections(path, options) { fail HoldsCorrections { path: path.display() } }
  io.save(path, render([found], options))
  summary = "{found.cards.size.with_noun("card", "cards")}, {found.doubts.size.with_noun("doubt", "doubts")}"
  io.write_stdout("{printf.replace_control_chars(path.display())}: {summary}\n")
}

fn main() -> u8 {
  options = cli.read<Options>("recipe-card") catch e { return cli.report(e) }
  var status = Status {}, sources = List<Source>()
  given = if options.corrections is some(file) {
    some(read_corrections(file, edit status) else return status.exit_code)
  } else {
    none
  }

  for argument in options.posts {
    sources.append(find_sources(argument, options, edit status)) catch e {
      status.complain(:unreadable, e.unquoted())
    }
  }

  if given is some(all) { all.mention_absent_posts(sources) }

  var names = card_files.Names(), to_print = List<Report>()
  for source in sources {
    name = names.assign(source.short_name, options.format.extension)
    found = examine(source, given, edit status) else continue
    match options.out {
      none => to_print.push(found)
      some(folder) => if not found.cards.is_empty() {
        save(found, folder.path(), name, options) catch e {
          status.complain(:unwritten, match e {
            io.Error(failure) => failure.unquoted()
            HoldsCorrections(clash) => "{clash.path}: holds the corrections, and isn't replaced"
          })
        }
      }
    }
  }

  if options.out is none {
    io.write_stdout(render(to_print, options)) catch e { status.complain(:unwritten, e.unquoted()) }
  }

  status.exit_code
}
