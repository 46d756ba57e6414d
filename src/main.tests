// These tests run the real main on a simulated machine.
import server/scenarios { CommandResult, run_command }

fn with_game(scene: fn()) { scenarios.run(main, autostart: false, scene) }

test "the rules are published" with scenarios {
  with_game(() => {
    expect run_command("--rules") == CommandResult { stdout: rulebook.text(false) }
    expect run_command("--rules --temper {each(TemperOption.all).name}")
      == CommandResult { stdout: rulebook.text(true) }
  })
}

test "--rules plays nothing, whatever the other options" with scenarios {
  with_game(() => {
    expect run_command("--rules --as monkey --seed 1 --crossings 2", input: "s\n")
      == run_command("--rules")
  })
}

test "a game's opening mentions --temper even when it's given, and the rules don't" with scenarios {
  with_game(() => {
    expect run_command("--temper coward").stdout.count("\nWith --temper,") == 1
    expect not run_command(each("--rules", "--rules --temper coward")).stdout
      .contains("With --temper,")
  })
}

test "the game ends politely when its input does, even after bytes that aren't text"
    with scenarios {
  with_game(() => {
    result = run_command("--as monkey --seed 3", input: [0xff, 0xfe, '\n'])
    expect result.exit_code == 0
    expect result.stdout.contains("I didn't follow that.")
    expect result.stdout.contains("You leave the river.\n")
  })
}

test "with no role given, it asks until it gets one" with scenarios {
  with_game(() => {
    chosen = run_command("--seed 3", input: "\nfox\nCroc\n").stdout
    expect chosen.count("Will you be the monkey or the crocodile?") == 3
    expect chosen.contains("says the monkey on your back")
    expect run_command("", input: each("", "quit\nmonkey\n")).stdout.count("Your turn") == 0
  })
}

test "a seed gives the same match again, and another seed gives another" with scenarios {
  with_game(() => {
    input = "silent\n\n".repeat(25)
    first = run_command("--as monkey --seed 7", input: input)
    expect first.stdout.count("Pearls: ") == 5
    expect run_command("--as monkey --seed 7", input: input) == first
    expect run_command("--as monkey --seed 8", input: input).stdout.replace("--seed 8", "--seed 7")
      != first.stdout
  })
}

// All that follows the hint's words, whether on their line or the next.
fn options_told(stdout: Str) -> Text {
  options = stdout.cut_text("\nTo play these deals again, use").1 else panic("there was no hint")
  options.trim()
}

// The seed that a game's last line gives away.
fn seed_told(stdout: Str) -> Int {
  last = stdout.lines().last() else panic("nothing was printed")
  expect last.ends_with(options_told(stdout))
  ["--seed", seed, ..] = options_told(stdout).words().list() else panic("no seed was told")
  seed.to_int() else panic("the seed isn't a number")
}

// Plays three crossings in either role, and looks everything up before, during and after each.
const curious_play = "look\nscore\nrules\nhelp\nxyzzy\nask gaze\nsilent\nden\nden\n\n".repeat(12)

test "the seed is told on the last line, and nowhere before it" with scenarios {
  with_game(() => {
    options = "--as {each("monkey", "crocodile")} --crossings 3{each("", " --seed 735192846")}"
    result = run_command(options, input: curious_play)
    expect result.stdout.count("Pearls: ") == 3
    expect result.stdout.count("{seed_told(result.stdout)}") == 1
    expect result.stdout.count("seed") == 1
    expect result.stderr == ""
  })
}

test "whatever the seed, the crocodile reads the same words in mid-river if he shows the same cards"
    with scenarios {
  with_game(() => {
    var screens = Map<(Int, List<Text>), Text>()
    for seed in 0..20 {
      options = "--as crocodile --crossings 3 --seed {seed}"
      stdout = run_command(options, input: "look\nden\nden\n\n".repeat(3)).stdout

      // The introduction comes first, and then each crossing as far as its last stroke.
      for number, part in stdout.split_text("=== Crossing").list() {
        screen = Text(part.cut_text("You swim into the dark of the den").0)
        shown = screen.lines().filter(line => line.starts_with("He s")).map(line => Text(line))
        expect screens.get_or_insert((number, shown), screen) == screen
      }
    }

    // Many of the 60 crossings had a twin to be compared with.
    expect 4 < screens.size < 50
  })
}

test "each game without --seed gets a seed of its own, from too many to search" with scenarios {
  with_game(() => {
    seeds = List.filled_by(20, _ => seed_told(run_command("--as crocodile").stdout))
    expect Set.of(seeds).size == 20
    expect seeds.any(seed => seed > 1 << 62)
  })
}

test "the seed that's told plays the same match again" with scenarios {
  with_game(() => {
    options = "--as crocodile --crossings 3"
    first = run_command(options + each("", " --seed -4"), input: curious_play)
    expect run_command("{options} --seed {seed_told(first.stdout)}", input: curious_play) == first
  })
}

test "a match that's left has no verdict, and quitting is the same as ending the input"
    with scenarios {
  with_game(() => {
    options = "--as crocodile --seed 11"
    played = each("", "den\n", "den\nden\n", "den\nden\n\n")
    left = run_command(options, input: played)
    expect left.exit_code == 0
    expect left.stdout.ends_with(
      "\nYou leave the river.\nTo play these deals again, use --seed 11\n"
    )
    expect not left.stdout.contains("beat the computer") and not left.stdout.contains("beats you")
    expect not left.stdout.contains("You draw")
    expect run_command(options, input: played + "quit\nlook\n") == left
  })
}

test "a bad option is refused" with scenarios {
  with_game(() => {
    result = run_command(each("--crossings 0", "--as fox", "--seed x"))
    expect result.exit_code == 2
    expect result.stdout == ""
  })
}

test "a wrong temper plays nothing, and is told the four names" with scenarios {
  with_game(() => {
    result = run_command("--temper sly", input: "monkey\n")
    expect result.exit_code == 2
    expect result.stdout == ""
    expect ["haggler", "boaster", "coward", "secret"].all(name => result.stderr.contains(name))
  })
}

test "without the option, only one line of the opening mentions tempers" with scenarios {
  with_game(() => {
    options = "--as {each("monkey", "crocodile")} --crossings 3 --seed 1"
    stdout = run_command(options, input: "model\n" + curious_play).stdout
    expect stdout.starts_with(rulebook.introduction() + "With --temper, ")
    expect stdout.count("temper") == 1
    expect not ["haggler", "boaster", "coward", "marks"].any(word => stdout.contains(word))
  })
}

test "a secret temper is told just before the hint, and naming it plays the same match"
    with scenarios {
  with_game(() => {
    seed = each(10..14)
    options = "--as {each("monkey", "crocodile")} --crossings 3 --seed {seed} --temper"
    input = each(Text("quit\n"), "den\nden\nquit\n", curious_play)
    temper = temper_option.temper(:secret, seed).name
    hint = "To play these deals again, use --seed {seed} --crossings 3 --temper"
    played = run_command("{options} {temper}", input: input).stdout
        .strip_suffix("{hint} {temper}\n")
      else panic("the hint comes last")
    expect not played.contains("The computer's monkey was")
    expect run_command("{options} secret", input: input).stdout
      == "{played}The computer's monkey was a {temper}.\n{hint} secret\n"
  })
}

test "the hint gives the match's length unless it's five" with scenarios {
  with_game(() => {
    eight = run_command("--as crocodile --seed 11 --crossings 8", input: "t\nt\n\n".repeat(8))
    expect eight.stdout.ends_with(
      "\nThe computer beats you by 147 pearls.\n"
        + "To play these deals again, use --seed 11 --crossings 8\n"
    )

    options = "--as monkey --seed 160 --temper haggler --crossings 2"
    expect run_command(options, input: "gaze\nparrot\ns\n\ns\nparrot\n").stdout
      .ends_with("\nTo play these deals again, use --seed 160 --crossings 2 --temper haggler\n")
    expect run_command("--as monkey --seed 1 --crossings 5", input: "branch\ns\nquit\n").stdout
      .ends_with("\nTo play these deals again, use --seed 1\n")
  })
}

test "a long hint has its options on a line of their own" with scenarios {
  with_game(() => {
    options = "--seed 1234567890123456789 --crossings 12 --temper secret"
    expect run_command("--as monkey {options}", input: "quit\n").stdout.ends_with(
      "\nThe computer's monkey was a coward.\nTo play these deals again, use\n{options}\n"
    )
  })
}

test "the hint's options alone play the same whole match, in the same role" with scenarios {
  set_time_limit(120s)
  with_game(() => {
    role = "--as {each("monkey", "crocodile")}"
    length = each("", " --crossings 1", " --crossings 5", " --crossings 6")
    others = each("", " --temper coward", " --temper secret --seed {Int.min_value()}")
    input = "silent\nden\n\n".repeat(each(3, 30))
    first = run_command(role + length + others, input: input)
    expect run_command("{role} {options_told(first.stdout)}", input: input) == first
  })
}

test "the hint breaks just when it would pass 80 columns, and then fits" with scenarios {
  with_game(() => {
    length = each("", " --crossings 12", " --crossings {Int.max_value()}")
    temper = each("", " --temper secret", " --temper haggler")
    for seed in List.filled_by(19, zeros => Int(10).pow(zeros)) + [Int.min_value()] {
      options = "--seed {seed}{length}{temper}"
      stdout = run_command("--as crocodile {options}").stdout
      whole = "To play these deals again, use {options}"
      expect stdout.ends_with(if whole.size <= 80 { "\n{whole}\n" } else { ", use\n{options}\n" })
      expect stdout.lines().all(line => line.size <= 80)
    }
  })
}

const question = "Will you be the monkey or the crocodile? (monkey, crocodile, quit)\n"

test "leaving before a role is chosen tells neither the seed nor the temper" with scenarios {
  with_game(() => {
    result = run_command("--seed 1 --temper secret", input: "q\n")
    expect result.exit_code == 0
    expect result.stdout.ends_with(question) and result.stdout.count(question) == 1
  })
}

test "the rules can be read before choosing a role" with scenarios {
  with_game(() => {
    pages: List<Text> = [
      rulebook.commands,
      rulebook.text(false),
      rulebook.card_frequencies(),
      rulebook.model(false),
    ]
    answers = pages.map(page => "\n{page}\n{question}").join("")
    at_once = run_command("--seed 1", input: "m\n").stdout
    expect at_once.contains("{question}\n=== Crossing 1 of 5 ===\nYour heart ")
    expect run_command("--seed 1", input: "HELP\nrules\ncards\nmodel\nscore\nm\n").stdout
      == at_once.replace(question, "{question}{answers}\n{question}")
  })
}

test "the rules before a role is chosen have the tempers, and don't tell a secret one"
    with scenarios {
  with_game(() => {
    stdout = run_command("--seed {each(1..6)} --temper secret", input: "rules\n").stdout
    expect stdout.cut_text(question).1 == "\n{rulebook.text(true)}\n{question}"
  })
}

// What's printed in answer to a line that's typed at this prompt, as far as the next prompt.
fn answer(options: Str, prompt: Str, line: Str) -> Text {
  stdout = run_command(options, input: "{line}\n").stdout
  after = stdout.cut_text(prompt).1 else panic("there was no prompt")
  (printed, some(_)) = after.cut_text(prompt) else return ""
  printed
}

test "whatever can be looked up without a match reads the same at the question as in play"
    with scenarios {
  with_game(() => {
    options = "--seed 1{each("", " --temper coward", " --temper secret")}"
    prompt = "Your turn: show (pulse, branch, gaze) or stay silent?\n"

    // A command that's added to the published list is tried here too.
    listed = rulebook.commands.lines().filter(line => line.contains("  see "))
    for word in listed.map(line => Text(line.cut(' ').0)) + ["help", "?"] {
      needs_a_match = word == "look" or word == "score"
      for line in [copy word, " {word.upper_ascii()},\t"] {
        in_play = answer("{options} --as monkey", prompt, line)
        expect in_play.lines().size > 3
        expect answer(options, question, line) == if needs_a_match { Text("\n") } else { in_play }
      }
    }
  })
}

test "at the question, the start of a role still chooses it, and other lines bring it back"
    with scenarios {
  with_game(() => {
    (line, role) = each(("mo", "monkey"), ("c", "crocodile"))
    expect run_command("--seed 1", input: "{line}\n").stdout.replace("\n{question}", "")
      == run_command("--seed 1 --as {role}").stdout
    for other in ["", "next", "mod", "card", "rule", "help me", "silent", "pulse", "den"] {
      expect answer("--seed 1", question, other) == "\n"
    }
  })
}

test "the help for --as fits the screen, with both roles and what happens without it"
    with scenarios {
  with_game(() => {
    help = run_command("--help").stdout
    line = help.lines().first_where(line => line.starts_with("  --as ")) else panic("no --as")
    expect line.size <= 80
    expect ["monkey", "crocodile", "asked if", "left out"].all(words => line.contains(words))
  })
}

// The session's tests measure its replies. These lines come from main.
test "all that's printed outside a match fits the screen" with scenarios {
  with_game(() => {
    options = each("--help", "-h", "--rules", "") + each("", " --temper secret")
    result = run_command(options, input: "help\nrules\ncards\nmodel\n")
    expect result.exit_code == 0 and not result.stdout.is_empty()
    for line in result.stdout.lines() { expect line.size <= 80 }
  })
}
