// These tests run the real main on a simulated machine, as do those in main_*.tests. This file has
// the helpers that they share, the input that's refused and the memory limit.
import tasks
import server/scenarios { CommandResult, run_command, start_command }
import ./helpers { rectangle }

// This is in the file "room".
pub const drawing = "....#\n.....\n"

pub const fewest = "the fewest cuts possible. No edge states were dropped to stay within"
pub const fewest_flaws = "the fewest flaws possible, and the fewest cuts for that. No edge states were dropped to stay within 64M of memory."

pub fn with_tool(scene: fn()) {
  scenarios.run(main, autostart: false, files: [("room", drawing)], scene)
}

pub fn expect_output(arguments: Str, input: Str, stdout: Str) {
  with_tool(() => {
    expect run_command(arguments, input: input) == CommandResult { stdout }
  })
}

pub fn expect_refusal(arguments: Str, input: Str, exit_code: u8, message: Str) {
  with_tool(() => {
    expect run_command(arguments, input: input)
      == CommandResult { exit_code, stderr: "floor-tiles: {message}\n" }
  })
}

// The rest of the message is the library's.
fn expect_bad_command_line(arguments: Str, words: Str) {
  with_tool(() => {
    result = run_command(arguments)
    expect result.exit_code == 2 and result.stdout == "" and result.stderr.contains(words)
  })
}

test "a bad command line is refused" with scenarios {
  (arguments, message) = each(
    ("room", "give at least one"),
    ("room -t 0x2", "must be a size in squares"),
    ("room -t 1x2 -c 2x1", "only once"),
    ("room -t 1x2 -m 1M", "at least 8M"),
  )
  expect_bad_command_line(arguments, message)
}

test "a size of tile that's given twice is refused, even if it's turned" with scenarios {
  expect_refusal("-t 1x2 -c 2x1", "..\n..\n", 2, "give each size of tile only once (see --help)")
}

test "a minimum strip has to be a whole number from 1 to 127" with scenarios {
  value = each("0", "128", "-1", "1.5", "2x", "two", "99999999999999999999", "")
  expect_bad_command_line("room -c 2x3 --min-strip {value}", "--min-strip")
}

test "a missing or bad drawing is refused" with scenarios {
  expect_refusal("x -t 1x2", "", 2, "\"x\": no such file or folder")
  expect_refusal("-t 1x2", "#", 2, "the drawing has no floor, which is drawn as '.'")
}

test "a stray symbol in the drawing is refused, with its line and column" with scenarios {
  message = "line 2, column 2: draw floor as '.', a fixture or wall as '#', and outside as a space"
  expect_refusal("-c 1x2", "...\n.x.\n", 2, message)
}

test "a floor that's too wide for its tiles is refused" with scenarios {
  message = "the floor is 37 squares across, and the edge holds 36 with these tiles. Draw it with larger squares"
  expect_refusal("-t 1x37", rectangle(37, 37), 2, message)
}

test "a reader that goes away ends the tool with 141" with scenarios {
  with_tool(() => {
    process = start_command("room -c 1x2")
    process.close_output()
    expect process.wait_for_exit(1m) == 141
  })
}

test "a drawing that doesn't fit in the memory is refused" with scenarios {
  input = each(
    rectangle(2000, 1),
    rectangle(1, 2000),
    rectangle(1, 9000),
    rectangle(1, 50) + rectangle(50, 1),
  )
  expect_refusal("-c 1x2 -m 8M", input, 4, "the drawing is too large for 8M. Raise --memory")
}

// With the 1x1, these leave room for a drawing of 10 squares, of 9, and of none.
test "a long list of tiles takes its memory from the drawing's share" with scenarios {
  sizes = List.filled_by(2000, at => "-t {at / 100 + 6}x{at % 100 + 28}")
  (count, expected) = each(
    (1727, (0, "")),
    (1728, (4, "floor-tiles: the drawing is too large for 8M. Raise --memory\n")),
    (1738, (4, "floor-tiles: there are too many tiles for 8M. Raise --memory\n")),
  )
  with_tool(() => {
    result = run_command("-m 8M -t 1x1 {sizes[..count].join(" ")}", input: rectangle(10, 1))
    expect (Int(result.exit_code), result.stderr[..]) == expected
  })
}

// What the built program takes besides its heap. slow/memory.sh measures the two together.
const code_and_stack_bytes = 2 << 20

// Panics if the program's heap outgrows what the limit leaves for it.
fn with_capped_tool(limit_bytes: Int, scene: fn()) {
  limits = tasks.Limits { memory: limit_bytes - code_and_stack_bytes }
  scenarios.run(() => main_within(limits), autostart: false, scene)
}

fn main_within(limits: tasks.Limits) -> u8 {
  tasks.isolated(limits: limits, () => main()) catch tasks.StopReport(report) {
    panic("it was stopped: {report}")
  }
}

// The limit is a tier, so that all of it may be used. With the lowest, the program's own share
// would hide a search that took too much.
test "the whole program stays within the limit when the search fills its share" with scenarios {
  set_time_limit(120s)
  (arguments, verdict) = each(
    ("-c 2x2 -m 16M", "the best found"),
    ("-c 2x2 -m 16M --min-strip 2", "10 flaws, 10 cuts: the best found"),
  )
  with_capped_tool(16 << 20, () => {
    result = run_command(arguments, input: rectangle(20, 20))
    expect result.exit_code == 0 and result.stdout.contains(verdict)
  })
}

test "the whole program stays within the limit on the largest drawing" with scenarios {
  squares = memory.Limit { bytes: 64 << 20 }.max_squares(1)
  (column, dots, row) = (rectangle(squares, 1), ".\n\n".repeat(squares / 2), rectangle(1, squares))
  (arguments, input, exit_code) = each(
    // A piece on every square makes the most of the check and the report, and blank lines of the
    // drawing.
    ("-c 2x2", column, 0),
    ("-c 2x2", dots, 0),
    ("-c 2x2", row, 0),
    ("-c 2x2", "\n".repeat(max_input_bytes_per_square * squares - 1) + ".", 4),
    // Flaws make the lines of the cut list longer.
    ("-c 2x2 --hide-cuts --min-strip 127", column, 0),
    ("-c 2x2 --hide-cuts --min-strip 127", dots, 0),
    ("-c 2x2 --hide-cuts --min-strip 127", row, 0),
    // Nearly every piece names an offcut in the first, and leaves one unused in the second.
    ("-c 1x127 --hide-cuts --min-strip 127 --offcuts", dots, 0),
    ("-c 1x3 --hide-cuts --min-strip 127 --offcuts", "..#".repeat(squares / 3), 0),
  )
  with_capped_tool(64 << 20, () => {
    expect run_command(arguments, input: input).exit_code == exit_code
  })
}
