// These tests run the real main on a simulated machine.
import server/scenarios { CommandResult, run_command, start_command }

const drawing = "....#\n.....\n"

fn with_tool(scene: fn()) {
  scenarios.run(main, autostart: false, files: [("room", drawing)], scene)
}

fn refusal(exit_code: u8, message: Str) -> CommandResult {
  CommandResult { exit_code, stderr: "floor-tiles: {message}\n" }
}

test "it prints a layout, a shopping list and the cuts" with scenarios {
  stdout = """
        1   2   3   4   5
      ┌───────┬───────┐
    1 │       │       │░░░
      │       │       ├───┐
    2 │       │       │ * │
      └───────┴───────┴───┘

    Shopping list
      2x2: 2 tiles
      1x3: 1 tile (0 whole, 1 to cut)

    Pieces to cut, marked *
      row 2, column 5: 1 across by 1 down, from a 1x3 tile, 1 cut

    1 cut. No layout has fewer: this is the fewest cuts.

    """
  with_tool(() => {
    expect run_command("room --tile 2x2 --tile 4x4 --cuttable 3x1") == CommandResult { stdout }
    expect run_command("-t 2x2 -c 1x3", input: drawing) == CommandResult { stdout }
  })
}

test "it says when there's no layout" with scenarios {
  with_tool(() => {
    expect run_command(each("room -t 1x2", "room -t 9x9"))
      == refusal(1, "no layout exists. Try a smaller tile, or let one be cut")
  })
}

test "a missing or bad drawing is refused" with scenarios {
  with_tool(() => {
    expect run_command("x -t 1x2") == refusal(2, "\"x\": no such file or folder")
    expect run_command("-t 1x2", input: "#")
      == refusal(2, "the drawing has no floor, which is drawn as '.'")
  })
}

test "missing, bad or repeated tiles are refused" with scenarios {
  (arguments, message) = each(
    ("room", "give at least one"),
    ("room -t 0x2", "must be a size in squares"),
    ("room -t 1x2 -c 2x1", "only once"),
  )
  with_tool(() => {
    result = run_command(arguments)
    expect result.exit_code == 2 and result.stdout == "" and result.stderr.contains(message)
  })
}

test "a reader that goes away ends the tool with 141" with scenarios {
  with_tool(() => {
    process = start_command("room -c 1x2")
    process.close_output()
    expect process.wait_for_exit(1m) == 141
  })
}
