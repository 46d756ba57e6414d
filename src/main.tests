// These tests run the real main on a simulated machine.
import server/scenarios { CommandResult, run_command }

fn with_game(scene: fn()) { scenarios.run(main, autostart: false, scene) }

test "the rules are published" with scenarios {
  with_game(() => {
    expect run_command("") == CommandResult { stdout: "{rulebook.text()}\n" }
  })
}
