// These tests run the real main on a simulated machine.
import server/scenarios { CommandResult, run_command }

fn with_tool(scene: fn()) { scenarios.run(main, autostart: false, scene) }

test "a bad expression is refused" with scenarios {
  with_tool(() => {
    expect run_command("2+3")
      == CommandResult { exit_code: 2, stderr: "ends: character 2: expected * or ^\n" }
    expect run_command("").exit_code == 2
  })
}

test "the last digits are printed" with scenarios {
  with_tool(() => {
    expect run_command("9^9^9 --last 10") == CommandResult { stdout: "2627177289\n" }
  })
}
