// The Monkey's Missing Heart: a persuasion duel, played a line at a time.
import cli
import io
import ./rulebook
import ./session { Session }

// A persuasion duel between a monkey and a crocodile.
data Options {
  seed: Int?,   // deal the same cards as another game with this seed
  rules: Bool,  // print the rules, and don't play
}

Options is cli.Cli { seed as "--seed N" }

fn print_lines(text: Str) {
  for line in text.lines() { Console.print(line) }
}

fn play(options: Options) {
  var input = io.stdin()
  var session = Session.new(options.seed else Random.below(1_000_000_000))
  print_lines(session.opening())
  while not session.is_over {
    line = input.read_line() else "quit".bytes
    print_lines(session.respond(line.utf8_lossy()))
  }
}

fn main() -> u8 {
  options = cli.read<Options>("monkey-heart") catch e { return cli.report(e) }
  if options.rules {
    print_lines(rulebook.text())
    return 0
  }

  play(options) catch e { return io.report(1, "monkey-heart: {e}") }
  0
}
