// These tests run the real main on a simulated machine.
import server/scenarios { CommandResult, run_command, write_file }
import ./samples { new_zealand_json }

fn with_tool(scene: fn()) {
  scenarios.run(main, autostart: false, () => {
    write_file("rules.json", new_zealand_json)
    scene()
  })
}

test "the rules are checked" with scenarios {
  with_tool(() => {
    expect run_command("rules.json") == CommandResult {}
    expect run_command("x")
      == CommandResult { exit_code: 2, stderr: "residence: \"x\": no such file or folder\n" }
  })
}
