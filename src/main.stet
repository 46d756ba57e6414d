// The Monkey's Missing Heart: a persuasion duel, played a line at a time.
import cli
import io
import ./commands
import ./crossing { Role }
import ./length_option { Length, default_length }
import ./rulebook
import ./session { Session }
import ./temper_option { TemperOption }

// A persuasion duel between a monkey and a crocodile.
data Options {
  role: Role?,                         // your role. You're asked if left out
  crossings: Length = default_length,  // the number of crossings in the match
  seed: Int?,                          // deal the same cards as another game with this seed
  temper: TemperOption?,               // the monkey's habits
  rules: Bool,                         // print the rules, and don't play
}

Options is cli.Cli {
  role as "--as", crossings as "--crossings N", seed as "--seed N", temper as "--temper"
}

fn Options.has_tempers(self) -> Bool { @temper is not none }

fn print_lines(text: Str) {
  for line in text.lines() { Console.print(line) }
}

// The end of the input counts as quitting.
fn read_line(edit input: io.Reader) -> Text {
  line = input.read_line() else return "quit"
  line.utf8_lossy()
}

// Returns none if the player leaves without choosing.
fn ask_role(edit input: io.Reader, has_tempers: Bool) -> Role? {
  loop {
    Console.print("\nWill you be the monkey or the crocodile? (monkey, crocodile, quit)")
    line = read_line(edit input)
    if commands.parse_role(line) is some(role) { return role }

    // Either role would do here, since `quit` and the pages are typed in the same way in both.
    match commands.parse(line, :monkey) {
      some(:quit) => return none
      some(:look_up(page)) => print_lines("\n{rulebook.look_up(page, has_tempers)}")
      else => {}
    }
  }
}

fn play(options: Options) {
  print_lines(rulebook.opening())
  var input = io.stdin()
  role = options.role else ask_role(edit input, options.has_tempers()) else return

  // Each ending reveals about nine bits of the seed, so a short one could be found in mid-match.
  seed = options.seed else Random.below(Int.max_value())
  var session = Session.new(role, seed, options.crossings, options.temper)
  print_lines(session.open())
  while not session.is_over { print_lines(session.respond(read_line(edit input))) }
}

fn main() -> u8 {
  options = cli.read<Options>("monkey-heart") catch e { return cli.report(e) }
  if options.rules {
    print_lines(rulebook.text(options.has_tempers()))
    return 0
  }

  play(options) catch e { return io.report(1, "monkey-heart: {e}") }
  0
}
