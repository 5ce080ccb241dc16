// These tests run the real main on a simulated machine.
import server/scenarios { CommandResult, run_command }

fn with_tool(scene: fn()) { scenarios.run(main, autostart: false, scene) }

test "each benchmark's median is printed" with scenarios {
  with_tool(() => {
    expect run_command("", input: "sort 9ms 10ms 80ms")
      == CommandResult { stdout: "sort 10.00ms\n" }
  })
}
