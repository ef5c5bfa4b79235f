// These tests run the real main on a simulated machine.
import server/scenarios { CommandResult, run_command }

with scenarios

fn with_tool(scene: fn()) {
  scenarios.run(main, autostart: false, files: [("list", "4. Ames\n")], scene)
}

test "the list comes from a file or from standard input" {
  with_tool(() => {
    expect run_command("list") == CommandResult { stdout: "[4] Ames\n" }
    expect run_command("", input: "4. Ames\n") == run_command("list")
  })
}

test "a list that can't be read is refused" {
  with_tool(() => {
    expect run_command("x")
      == CommandResult { exit_code: 2, stderr: "refcheck: \"x\": no such file or folder\n" }
    expect run_command("", input: [0xff]) == CommandResult {
      exit_code: 2,
      stderr: "refcheck: the list has to be saved as UTF-8 text\n",
    }
  })
}
