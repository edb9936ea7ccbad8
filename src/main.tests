// These tests run the real main on a simulated machine.
import server/scenarios { CommandResult, run_command }

const level = ". # #\n # G .\n. # .\n"

fn with_tool(scene: fn()) {
  scenarios.run(main, autostart: false, files: [("level", level)], scene)
}

fn refusal(message: Str) -> CommandResult {
  CommandResult { exit_code: 2, stderr: "goat: {message}\n" }
}

test "the field comes from a file or from standard input" with scenarios {
  with_tool(() => {
    expect run_command("level").stdout.contains("2   # G .\n")
    expect run_command("", input: level) == run_command("level")
    expect run_command("-", input: level) == run_command("level")
  })
}

test "bad input is refused" with scenarios {
  with_tool(() => {
    expect run_command("missing") == refusal("\"missing\": no such file or folder")
    expect run_command("", input: ". .") == refusal("the field has no goat: draw it as G")
    expect run_command("", input: "G G")
      == refusal("line 1, character 3: there's more than one goat")
  })
}
