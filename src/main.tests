import server/scenarios { CommandResult, run_command }

fn with_tool(scene: fn()) {
  scenarios.run(main, autostart: false, files: [("holes.txt", "0 0\n9 0\n0 9\n")], scene)
}

test "reads a file or standard input" with scenarios {
  with_tool(() => {
    expect run_command("holes.txt") == CommandResult { stdout: "3 holes, mesh of 9 by 9 mm\n" }
    expect run_command("-", input: "0 0\n9 0\n0 9\n") == run_command("holes.txt")
  })
}

test "a mistake in the holes exits with 1, and a missing file with 2" with scenarios {
  with_tool(() => {
    expect run_command("-", input: "0 0\n")
      == CommandResult { exit_code: 1, stderr: "cane: a seat needs at least 3 holes\n" }
    expect run_command("x")
      == CommandResult { exit_code: 2, stderr: "cane: \"x\": no such file or folder\n" }
  })
}
