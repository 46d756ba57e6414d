// These tests run the real main on a simulated machine.
import server/scenarios { CommandResult, run_command }

fn with_game(scene: fn()) { scenarios.run(main, autostart: false, scene) }

test "the rules are published" with scenarios {
  with_game(() => {
    expect run_command("--rules") == CommandResult { stdout: rulebook.text() }
  })
}

test "the game ends politely when its input does, even after bytes that aren't text"
    with scenarios {
  with_game(() => {
    result = run_command("--as monkey --seed 3", input: [0xff, 0xfe, '\n'])
    expect result.exit_code == 0
    expect result.stdout.contains("I didn't follow that.")
    expect result.stdout.contains("You leave the river.\n")
  })
}

test "with no role given, it asks until it gets one" with scenarios {
  with_game(() => {
    chosen = run_command("--seed 3", input: "\nfox\nCroc\n").stdout
    expect chosen.count("Will you be the monkey or the crocodile?") == 3
    expect chosen.contains("says the monkey on your back")
    expect run_command("", input: each("", "quit\nmonkey\n")).stdout.count("Your turn") == 0
  })
}

test "a seed gives the same match again, and another seed gives another" with scenarios {
  with_game(() => {
    input = "silent\n\n".repeat(25)
    first = run_command("--as monkey --seed 7", input: input)
    expect first.stdout.count("Pearls: ") == 5
    expect run_command("--as monkey --seed 7", input: input) == first
    expect run_command("--as monkey --seed 8", input: input).stdout.replace("--seed 8", "--seed 7")
      != first.stdout
  })
}

test "a bad option is refused" with scenarios {
  with_game(() => {
    result = run_command(each("--crossings 0", "--as fox", "--seed x"))
    expect result.exit_code == 2
    expect result.stdout == ""
  })
}
