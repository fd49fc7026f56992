// The command: reads a post and prints its card.
import cli
import io
import system
import ./html_card
import ./json_card
import ./post
import ./report { Report }
import ./text_card

// Finds the recipe in a blog post, and prints it as a card.
data Options {
  post: cli.FileOrDash,
  format: Format = :text,  // html is for printing, and json has each ingredient's parts
  explain: Bool,           // print each block's label, clues and parts in place of the card
} where not explain or format is :text, "--explain only prints text"

Options is cli.Cli { post as "POST", format as "-f --format" }

type Format = text | html | json

fn render(reports: [Report], options: Options) -> Text {
  match options.format {
    :text if options.explain => reports.map(text_card.explain).join("\n")
    :text => text_card.render(reports)
    :html => html_card.render(reports)
    :json => json_card.render(reports)
  }
}

table Outcome | exit_code: u8 {
  done        | 0
  no_card     | 1
  unreadable  | 2
  unwritten   | 3
}

fn complain(outcome: Outcome, message: Str) -> Outcome {
  _ = io.report(outcome.exit_code, "recipe-card: {system.unquoted_line(message)}")
  outcome
}

fn run(options: Options) -> Outcome {
  name = options.post.text()
  bytes = (io.reader_or_stdin(options.post.path()).read_all()) catch e {
    return complain(:unreadable, e.unquoted())
  }

  source = post.decode(bytes) catch _ {
    return complain(:unreadable, "{name}: isn't UTF-8, or in a charset that it names")
  }

  found = report.of(name, source)
  page = render([found], options)
  io.write_stdout(page) catch e { return complain(:unwritten, e.unquoted()) }
  refusal = found.refusal else return :done
  complain(:no_card, "{name}: no card, because {refusal.explanation}")
}

fn main() -> u8 {
  options = cli.read<Options>("recipe-card") catch e { return cli.report(e) }
  run(options).exit_code
}
