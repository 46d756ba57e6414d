// The Monkey's Missing Heart: a persuasion duel, played a line at a time.
import cli
import ./rulebook

// A persuasion duel between a monkey and a crocodile.
data Options {}

Options is cli.Cli

fn main() -> u8 {
  _ = cli.read<Options>("monkey-heart") catch e { return cli.report(e) }
  Console.print(rulebook.text())
  0
}
