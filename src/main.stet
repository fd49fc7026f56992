// The command: reads a post and prints its card.
import cli
import io
import system
import ./post
import ./report
import ./text_card

// Finds the recipe in a blog post, and prints it as a card.
data Options {
  post: cli.FileOrDash,
  explain: Bool,  // print each block's label, clues and parts in place of the card
}

Options is cli.Cli { post as "POST" }

table Outcome | exit_code: u8 {
  done        | 0
  no_card     | 1
  unreadable  | 2
  unwritten   | 3
}

fn complain(outcome: Outcome, message: Str) -> Outcome {
  _ = io.report(outcome.exit_code, "recipe-card: {system.unquoted_line(message)}")
  outcome
}

fn run(options: Options) -> Outcome {
  name = options.post.text()
  bytes = (io.reader_or_stdin(options.post.path()).read_all()) catch e {
    return complain(:unreadable, e.unquoted())
  }

  source = post.decode(bytes) catch _ {
    return complain(:unreadable, "{name}: isn't UTF-8, or in a charset that it names")
  }

  found = report.of(name, source)
  page = if options.explain { text_card.explain(found) } else { text_card.render([found]) }
  io.write_stdout(page) catch e { return complain(:unwritten, e.unquoted()) }
  refusal = found.refusal else return :done
  complain(:no_card, "{name}: no card, because {refusal.explanation}")
}

fn main() -> u8 {
  options = cli.read<Options>("recipe-card") catch e { return cli.report(e) }
  run(options).exit_code
}
