// These tests run the real main on a simulated machine.
import server/scenarios { run_command }

fn with_game(scene: fn()) { scenarios.run(main, autostart: false, scene) }

test "the card frequencies are published" with scenarios {
  with_game(() => {
    result = run_command("")
    expect result.exit_code == 0
    expect result.stdout.contains(
      "pulse   No beat at his wrist           strong tree      6      2\n"
    )
    expect result.stdout.contains(
      "branch  (a blank)                                       8      8\n"
    )
  })
}
