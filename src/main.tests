// These tests run the real main on a simulated machine.
import server/scenarios { CommandResult, run_command }

const level = ". # #\n # G .\n. # .\n"  // The goat is beside two exits.

fn with_tool(scene: fn()) {
  scenarios.run(main, autostart: false, files: [("level", level)], scene)
}

fn refusal(message: Str) -> CommandResult {
  CommandResult { exit_code: 2, stderr: "goat: {message}\n" }
}

test "the field comes from a file or from standard input" with scenarios {
  with_tool(() => {
    expect run_command("level").stdout.contains("2   # G 2\n")
    expect run_command("", input: level) == run_command("level")
    expect run_command("-", input: level) == run_command("level")
  })
}

test "the exit code gives the verdict" with scenarios {
  with_tool(() => {
    expect run_command("", input: " # . #\n# G . #\n # # #").exit_code == 0
    expect run_command("level").exit_code == 1
    expect run_command("level --max-positions 0").exit_code == 3
    expect run_command("level --zones").stdout.contains("this zone (o)")
  })
}

test "--play makes moves before the search" with scenarios {
  with_tool(() => {
    expect run_command("level --play c2").stdout.contains("gets away by stepping to c3")
    expect run_command("level --play c2,c3").stdout.contains("it has escaped")
    expect run_command("level --play c2,a1")
      == refusal("move 2, a1: the goat can only step to a neighbor")
    expect run_command("level --play z9") == refusal("move 1, z9: the field has no such cell")
  })
}

test "bad input is refused" with scenarios {
  with_tool(() => {
    expect run_command("missing") == refusal("\"missing\": no such file or folder")
    expect run_command("", input: ". .") == refusal("the field has no goat: draw it as G")
    expect run_command("", input: "G G")
      == refusal("line 1, character 3: there's more than one goat")
  })
}
