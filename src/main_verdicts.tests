// When the command says "the fewest", "the best found", "no layout exists" or "one may exist".
import server/scenarios { run_command }
import ./helpers { rectangle }
import ./main { expect_output, expect_refusal, fewest, with_tool }

const best_found = "the best found. Edge states were dropped to stay within"

fn expect_ending(arguments: Str, input: Str, ending: Str) {
  with_tool(() => {
    result = run_command(arguments, input: input)
    expect result.exit_code == 0 and result.stderr == "" and result.stdout.ends_with(ending)
  })
}

fn expect_no_layout(arguments: Str, input: Str) {
  expect_refusal(arguments, input, 1, "no layout exists. Try a smaller tile, or let one be cut")
}

test "an easy room's verdict names the limit that was given" with scenarios {
  stdout = """
        1   2   3   4   5
      ┌───────────┬───────┐
    1 │           │       │
      │           │       │
    2 │           │       │
      └───────────┤       │
    3  ░░░░░░░░░░░│       │
                  └───────┘

    Shopping list
      2x3: 2 tiles

    0 cuts: {fewest} 1G of memory.

    """
  expect_output("-c 2x3 -m 1G", ".....\n.....\n###..\n", stdout)
}

// None of these has the memory to settle its pieces. In the last two, it takes the widest sweep to
// rule out fewer cuts.
test "the search for fewer pieces doesn't cost the verdict" with scenarios {
  (across, down, tiles, cuts) = each(
    (32, 30, "-c 2x2 -c 2x3", "0 cuts"),
    (28, 40, "-t 2x2 -t 2x3", "0 cuts"),
    (25, 31, "-t 2x2 -c 2x3", "1 cut"),
    (16, 14, "-c 2x2", "6 cuts"),
    (15, 15, "-c 2x3", "3 cuts"),
  )
  expect_ending("{tiles} -m 8M", rectangle(down, across), "\n{cuts}: {fewest} 8M of memory.\n")
}

// In the smaller room, the last sweep fits in the memory but the one before it doesn't.
test "a layout isn't called the fewest cuts if states were dropped" with scenarios {
  input = each(rectangle(20, 20), "####............\n".repeat(8) + rectangle(8, 16))
  with_tool(() => {
    result = run_command("-c 2x2 -m 8M", input: input)
    expect result.exit_code == 0 and not result.stdout.contains("fewest")
    expect result.stdout.ends_with(": {best_found} 8M of memory.\n")
  })
}

// Every edge that the sweeps keep in these rooms comes to a dead end.
test "a floor that can be laid in brick bond gets a layout" with scenarios {
  set_time_limit(120s)
  input = each(
    rectangle(1, 29) + "{".".repeat(25)}####\n".repeat(2) + rectangle(28, 29),
    rectangle(2, 26) + "######{".".repeat(20)}\n" + rectangle(27, 26),
  )
  expect_ending("-c 1x2 -m 16M", input, ": {best_found} 16M of memory.\n")
}

test "it says when there's no layout" with scenarios {
  expect_no_layout(each("room -t 1x2", "room -t 9x9"), "")
}

// No tile fits in the gap between the fixture and the wall.
test "it says there's no layout, at whichever end of the room the trouble is" with scenarios {
  (gap, open_floor) = (".####...............\n".repeat(4), rectangle(20, 20))
  input = each(gap + open_floor, open_floor + gap)
  expect_no_layout("-t 2x2 -t 2x3 -t 3x3 -m 8M", input)
}

// Every one of these tiles has an even area, and the room's is odd.
test "it says there's no layout if the tiles can't add up to the floor" with scenarios {
  expect_no_layout("-t 1x2 -t 2x2 -t 2x3 -m 8M", rectangle(13, 13))
}

test "letting a 1x1 be cut doesn't keep four corners apart" with scenarios {
  expect_no_layout("-c 1x1", rectangle(2, 2))
}

test "the options don't change whether there's a layout" with scenarios {
  expect_no_layout("room {each("-t 1x2", "-c 1x1 -t 9x9")} --hide-cuts --min-strip 2", "")
}

// Only the crossroads could be in the way here, and prices know nothing of them.
test "a room isn't called impossible if states were dropped" with scenarios {
  message = "no layout was found within 8M, but one may exist. Raise --memory"
  expect_refusal("-t 2x2 -t 6x12 -m 8M", rectangle(32, 32), 4, message)
}
