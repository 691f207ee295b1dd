// These tests run the real main on a simulated machine.
import server/scenarios { CommandResult, run_command }

fn with_tool(scene: fn()) { scenarios.run(main, autostart: false, scene) }

test "it explains the game" with scenarios {
  with_tool(() => {
    expect run_command("rules") == CommandResult { stdout: "{brim.rules_text}\n" }
    expect run_command("--help").stdout.contains("usage")
    expect run_command("cheat").exit_code == 2
  })
}
