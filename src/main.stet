// The command: reads a post and prints its card.
import cli
import io
import system
import ./card
import ./labeling
import ./post
import ./text_card

// Finds the recipe in a blog post, and prints it as a card.
data Options { post: cli.FileOrDash }

Options is cli.Cli { post as "POST" }

table Outcome | exit_code: u8 {
  done        | 0
  no_card     | 1
  unreadable  | 2
  unwritten   | 3
}

fn complain(outcome: Outcome, message: Str) -> Outcome {
  _ = io.report(outcome.exit_code, "recipe-card: {system.unquoted_line(message)}")
  outcome
}

fn run(options: Options) -> Outcome {
  name = options.post.text()
  bytes = (io.reader_or_stdin(options.post.path()).read_all()) catch e {
    return complain(:unreadable, e.unquoted())
  }

  source = post.decode(bytes) catch _ {
    return complain(:unreadable, "{name}: isn't UTF-8, or in a charset that it names")
  }

  recipe = card.make(labeling.label_all(post.blocks(name, source))) catch refusal {
    return complain(:no_card, "{name}: no card, because {refusal.explanation}")
  }

  io.write_stdout(text_card.render(recipe)) catch e { return complain(:unwritten, e.unquoted()) }
  :done
}

fn main() -> u8 {
  options = cli.read<Options>("recipe-card") catch e { return cli.report(e) }
  run(options).exit_code
}
