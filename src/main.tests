// These tests run the real main on a simulated machine.
import server/scenarios { CommandResult, run_command }

const maple_street: Str = embed "../examples/maple-street.json"

fn with_tool(scene: fn()) {
  scenarios.run(main, autostart: false, files: [("maple.json", maple_street)], scene)
}

test "the circle comes from a file or from standard input" with scenarios {
  with_tool(() => {
    expect run_command("maple.json") == CommandResult { stdout: "42 families\n" }
    expect run_command("-", input: maple_street) == CommandResult { stdout: "42 families\n" }
  })
}

fn refusal(message: Str) -> CommandResult {
  CommandResult { exit_code: 2, stderr: "sitters: {message}\n" }
}

test "a circle that can't be read is refused" with scenarios {
  with_tool(() => {
    expect run_command("x.json") == refusal(`"x.json": no such file or folder`)
    expect run_command("-", input: maple_street.replace("16,", "0,"))
      == refusal(`"kinds[0].families": must be 1 to 65535`)
  })
}
