// These tests run the real main on a simulated machine.
import server/scenarios { CommandResult, run_command }

fn with_tool(scene: fn()) {
  scenarios.run(main, autostart: false, files: [("room", "...\n..#\n")], scene)
}

fn refusal(exit_code: u8, message: Str) -> CommandResult {
  CommandResult { exit_code, stderr: "floor-tiles: {message}\n" }
}

test "it reads a room from a file or from standard input" with scenarios {
  with_tool(() => {
    expect run_command("room") == CommandResult { stdout: "2 rows and 3 columns\n" }
    expect run_command("", input: "...\n..#\n") == run_command("room")
  })
}

test "a missing or bad drawing is refused" with scenarios {
  with_tool(() => {
    expect run_command("x") == refusal(2, "\"x\": no such file or folder")
    expect run_command("", input: "#")
      == refusal(2, "the drawing has no floor, which is drawn as '.'")
  })
}
