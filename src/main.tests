// These tests run the real main on a simulated machine.
import server/scenarios { CommandResult, run_command }

fn with_tool(scene: fn()) { scenarios.run(main, autostart: false, scene) }

test "describes the rotor" with scenarios {
  with_tool(() => {
    expect run_command("") == CommandResult {
      stdout: "Rotor: 3 corners, 11.547 mm from its center\nCenter: wanders up to 1.631 mm from the middle\n",
    }
  })
}
