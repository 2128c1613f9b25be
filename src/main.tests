// These tests run the real main on a simulated machine.
import tasks
import server/scenarios { CommandResult, run_command, start_command }
import ./helpers { rectangle }

// This is in the file "room".
const drawing = "....#\n.....\n"

const fewest = "the fewest cuts possible. No edge states were dropped to stay within"
const best_found = "the best found. Edge states were dropped to stay within"
const fewest_flaws = "the fewest flaws possible, and the fewest cuts for that. No edge states were dropped to stay within 64M of memory."

fn with_tool(scene: fn()) {
  scenarios.run(main, autostart: false, files: [("room", drawing)], scene)
}

fn expect_output(arguments: Str, input: Str, stdout: Str) {
  with_tool(() => {
    expect run_command(arguments, input: input) == CommandResult { stdout }
  })
}

fn expect_ending(arguments: Str, input: Str, ending: Str) {
  with_tool(() => {
    result = run_command(arguments, input: input)
    expect result.exit_code == 0 and result.stderr == "" and result.stdout.ends_with(ending)
  })
}

fn expect_refusal(arguments: Str, input: Str, exit_code: u8, message: Str) {
  with_tool(() => {
    expect run_command(arguments, input: input)
      == CommandResult { exit_code, stderr: "floor-tiles: {message}\n" }
  })
}

fn expect_no_layout(arguments: Str, input: Str) {
  expect_refusal(arguments, input, 1, "no layout exists. Try a smaller tile, or let one be cut")
}

// The rest of the message is the library's.
fn expect_bad_command_line(arguments: Str, words: Str) {
  with_tool(() => {
    result = run_command(arguments)
    expect result.exit_code == 2 and result.stdout == "" and result.stderr.contains(words)
  })
}

test "it prints a layout, a shopping list and the cuts" with scenarios {
  stdout = """
        1   2   3   4   5
      ┌───────┬───────┐
    1 │       │       │░░░
      │       │       ├───┐
    2 │       │       │ * │
      └───────┴───────┴───┘

    Shopping list
      2x2: 2 tiles
      1x3: 1 tile (0 whole, 1 to cut)

    Pieces to cut, marked *
      row 2, column 5: 1 across by 1 down, from a 1x3 tile, 1 cut

    1 cut: the fewest cuts possible. No edge states were dropped to stay within 64M of memory.

    """
  expect_output("room --tile 2x2 --tile 4x4 --cuttable 3x1", "", stdout)
  expect_output("-t 2x2 -c 1x3", drawing, stdout)
}

test "of the layouts with the fewest cuts, a small room gets the one with the fewest pieces"
    with scenarios {
  two_tiles = """
        1   2   3   4   5   6
      ┌───────────┬───────────┐
    1 │           │           │
      │           │           │
    2 │           │           │
      └───────────┴───────────┘

    Shopping list
      2x3: 2 tiles

    0 cuts: {fewest} 64M of memory.

    """
  one_cut = """
        1   2   3   4   5   6
      ┌───────────┬───────────┐
    1 │           │           │
      │           │           │
    2 │           │           │
      └───────────┼───────────┤
    3  ░░░░░░░░░░░│           │
       ░░░┌───────┤           │
    4  ░░░│ *   * │           │
          └───────┴───────────┘

    Shopping list
      2x3: 4 tiles (3 whole, 1 to cut)

    Pieces to cut, marked *
      row 4, column 2: 2 across by 1 down, from a 2x3 tile, 1 cut

    1 cut: {fewest} 64M of memory.

    """
  expect_output("-t 2x2 -t 2x3", rectangle(2, 6), two_tiles)
  expect_output("-t 2x2 -c 2x3", "......\n......\n###...\n#.....\n", one_cut)
}

test "it doesn't make a cut to save pieces" with scenarios {
  stdout = """
        1   2   3   4   5   6
      ┌───────┬───────┬───────┐
    1 │       │       │       │
      └───────┴───────┴───────┘

    Shopping list
      1x2: 3 tiles

    0 cuts: {fewest} 64M of memory.

    """
  expect_output("-t 1x2 -c 1x7", rectangle(1, 6), stdout)
}

test "squares that only touch at their corners each get a cut piece" with scenarios {
  stdout = """
        1   2   3
      ┌───┐   ┌───┐
    1 │ * │░░░│ * │
      └───┼───┼───┘
    2  ░░░│ * │░░░
      ┌───┼───┼───┐
    3 │ * │░░░│ * │
      └───┘   └───┘

    Shopping list
      1x2: 5 tiles (0 whole, 5 to cut)

    Pieces to cut, marked *
      row 1, column 1: 1 across by 1 down, from a 1x2 tile, 1 cut
      row 1, column 3: 1 across by 1 down, from a 1x2 tile, 1 cut
      row 2, column 2: 1 across by 1 down, from a 1x2 tile, 1 cut
      row 3, column 1: 1 across by 1 down, from a 1x2 tile, 1 cut
      row 3, column 3: 1 across by 1 down, from a 1x2 tile, 1 cut

    5 cuts: {fewest} 8M of memory.

    """
  expect_output("-c 1x2 -m 8M", ".#.\n#.#\n.#.\n", stdout)
}

test "a piece is cut at the sides that are hidden, by a wall or a fixture" with scenarios {
  stdout = """
        1   2   3
      ┌───────┬───┐
    1 │ *   * │ * │
      │       ├───┘
    2 │ *   * │░░░
      ├───────┴───┐
    3 │           │
      │           │
    4 │           │
      │           │
    5 │           │
      └───────────┘

    Shopping list
      3x3: 3 tiles (1 whole, 2 to cut)

    Pieces to cut, marked * (! if flawed)
      row 1, column 1: 2 across by 2 down, from a 3x3 tile, 2 cuts: top and left
      row 1, column 3: 1 across by 1 down, from a 3x3 tile, 2 cuts: top and right

    0 flaws, 4 cuts: {fewest_flaws}

    """
  expect_output("-c 3x3 --hide-cuts", "...\n..#\n...\n...\n...\n", stdout)
}

test "two wider strips are laid in place of a thin one" with scenarios {
  stdout = """
        1   2   3   4   5   6   7
      ┌───────┬───────────┬───────┐
    1 │ *   * │           │ *   * │
      │       │           │       │
    2 │ *   * │           │ *   * │
      │       │           │       │
    3 │ *   * │           │ *   * │
      └───────┴───────────┴───────┘

    Shopping list
      3x3: 3 tiles (1 whole, 2 to cut)

    Pieces to cut, marked * (! if flawed)
      row 1, column 1: 2 across by 3 down, from a 3x3 tile, 1 cut: left
      row 1, column 6: 2 across by 3 down, from a 3x3 tile, 1 cut: right

    0 flaws, 2 cuts: {fewest_flaws}

    """
  expect_output("-c 3x3 --hide-cuts --min-strip 2", ".......\n.......\n.......\n", stdout)
}

test "a room that can't avoid a flaw still gets a layout" with scenarios {
  stdout = """
        1   2   3
      ┌───────────┐
    1 │           │
      │           │
    2 │           │
      └───┬───┬───┘
    3  ░░░│ ! │░░░
      ┌───┴───┴───┐
    4 │           │
      │           │
    5 │           │
      └───────────┘

    Shopping list
      2x3: 2 tiles
      2x2: 1 tile (0 whole, 1 to cut)

    Pieces to cut, marked * (! if flawed)
      row 3, column 2: 1 across by 1 down, from a 2x2 tile, 2 cuts: top (on show) and left

    1 flaw, 2 cuts: {fewest_flaws}

    """
  expect_output("-t 2x3 -c 2x2 --hide-cuts", "...\n...\n#.#\n...\n...\n", stdout)
}

test "a piece comes from a larger tile if that hides its cut" with scenarios {
  stdout = """
        1   2   3   4   5
      ┌───────────────────┐
    1 │                   │
      │                   │
    2 │                   │
      └───┬───────────┬───┘
    3  ░░░│ *   *   * │░░░
       ░░░│           │░░░
    4  ░░░│ *   *   * │░░░
      ┌───┴───────────┴───┐
    5 │                   │
      │                   │
    6 │                   │
      └───────────────────┘

    Shopping list
      2x5: 2 tiles
      2x7: 1 tile (0 whole, 1 to cut)

    Pieces to cut, marked * (! if flawed)
      row 3, column 2: 3 across by 2 down, from a 2x7 tile, 1 cut: left

    0 flaws, 1 cut: {fewest_flaws}

    """
  expect_output(
    "-t 2x5 -c 3x3 -c 2x7 --hide-cuts",
    ".....\n.....\n#...#\n#...#\n.....\n.....\n",
    stdout,
  )
}

test "a cut that's on show isn't a flaw without --hide-cuts" with scenarios {
  stdout = """
        1   2   3
      ┌───┐
    1 │ ! │░░░░░░░
      │   ├───────┐
    2 │ ! │ !   ! │
      │   ├───────┘
    3 │ ! │░░░░░░░
      └───┘

    Shopping list
      3x3: 2 tiles (0 whole, 2 to cut)

    Pieces to cut, marked * (! if flawed)
      row 1, column 1: 1 across by 3 down, from a 3x3 tile, 1 cut: left (thin)
      row 2, column 2: 2 across by 1 down, from a 3x3 tile, 2 cuts: top (thin) and right

    2 flaws, 3 cuts: {fewest_flaws}

    """
  expect_output("-c 3x3 --min-strip 2", ".##\n...\n.##\n", stdout)
}

test "a plank that's cut to length isn't thin for being narrow" with scenarios {
  stdout = """
        1   2   3   4   5
      ┌───────────────────┐
    1 │ *   *   *   *   * │
      │                   │
    2 │ *   *   *   *   * │
      └───────────────────┘

    Shopping list
      2x6: 1 tile (0 whole, 1 to cut)

    Pieces to cut, marked * (! if flawed)
      row 1, column 1: 5 across by 2 down, from a 2x6 tile, 1 cut: left

    0 flaws, 1 cut: {fewest_flaws}

    """
  expect_output("-t 2x2 -c 2x6 -c 5x5 --hide-cuts --min-strip 3", ".....\n.....\n", stdout)
}

test "a cut can have both flaws" with scenarios {
  stdout = """
        1   2   3   4   5   6
      ┌───────┬───────┬───┬───┐
    1 │ *   * │       │ ! │ ! │
      │       │       │   │   │
    2 │ *   * │       │ ! │ ! │
      │       ├───────┤   ├───┘
    3 │ *   * │       │ ! │░░░
      ├───────┤       ├───┴───┐
    4 │       │       │       │
      │       ├───────┤       │
    5 │       │░░░░░░░│       │
      └───────┘       └───────┘

    Shopping list
      2x2: 4 tiles
      3x3: 3 tiles (0 whole, 3 to cut)

    Pieces to cut, marked * (! if flawed)
      row 1, column 1: 2 across by 3 down, from a 3x3 tile, 1 cut: left
      row 1, column 5: 1 across by 3 down, from a 3x3 tile, 1 cut: left (on show, thin)
      row 1, column 6: 1 across by 2 down, from a 3x3 tile, 2 cuts: top and right (thin)

    3 flaws, 4 cuts: {fewest_flaws}

    """
  expect_output(
    "-t 2x2 -c 3x3 --hide-cuts --min-strip 2",
    "......\n......\n.....#\n......\n..##..\n",
    stdout,
  )
}

test "with nothing cut, there's no cut list, and the last line still counts flaws" with scenarios {
  stdout = """
        1   2
      ┌───────┐
    1 │       │
      └───────┘

    Shopping list
      1x2: 1 tile

    0 flaws, 0 cuts: {fewest_flaws}

    """
  expect_output(
    "{each("-t", "-c")} 1x2 {each("--hide-cuts", "--min-strip 1", "--min-strip 127")}",
    "..",
    stdout,
  )
}

test "a piece is cut from an earlier one's offcut" with scenarios {
  stdout = """
        1   2   3   4   5   6
      ┌───────┬───────────┬───┐
    1 │       │           │ * │
      │       │           │   │
    2 │       │           │ * │
      │       ├───────────┤   │
    3 │       │           │ * │
      ├───────┤           ├───┤
    4 │       │           │ * │
      │       ├───────┬───┤   │
    5 │       │ *   * │░░░│ * │
      │       │       │░░░│   │
    6 │       │ *   * │░░░│ * │
      └───────┴───────┘   └───┘

    Shopping list
      2x3: 6 tiles (4 whole, 2 to cut)

    Pieces to cut, marked *
      row 1, column 6: 1 across by 3 down, from a 2x3 tile, 1 cut
      row 4, column 6: 1 across by 3 down, from an offcut (see row 1, column 6), 1 cut
      row 5, column 3: 2 across by 2 down, from a 2x3 tile, 1 cut

    3 cuts: {fewest} 64M of memory.

    """
  expect_output("-c 2x3 --offcuts", "......\n......\n......\n......\n....#.\n....#.\n", stdout)
}

test "an offcut's own offcut is used in its turn" with scenarios {
  stdout = """
        1   2   3   4   5   6   7   8
      ┌───────┐   ┌───────┐   ┌───────┐
    1 │ *   * │░░░│ *   * │░░░│ *   * │
      │       │░░░│       │░░░│       │
    2 │ *   * │░░░│ *   * │░░░│ *   * │
      └───────┘   └───────┘   └───────┘

    Shopping list
      2x7: 1 tile (0 whole, 1 to cut)

    Pieces to cut, marked *
      row 1, column 1: 2 across by 2 down, from a 2x7 tile, 1 cut
      row 1, column 4: 2 across by 2 down, from an offcut (see row 1, column 1), 1 cut
      row 1, column 7: 2 across by 2 down, from an offcut (see row 1, column 4), 1 cut

    3 cuts: {fewest} 64M of memory.

    """
  expect_output("-c 2x7 --offcuts", "..#..#..\n..#..#..\n", stdout)
}

test "a piece takes the shortest offcut, and a new tile if none fits" with scenarios {
  stdout = """
        1   2   3   4   5   6   7   8   9  10  11  12  13  14  15  16  17
      ┌───────────────┐   ┌───────────────────┐   ┌───┐   ┌───┐   ┌───────┐
    1 │ *   *   *   * │░░░│ *   *   *   *   * │░░░│ * │░░░│ * │░░░│ *   * │
      │               │░░░│                   │░░░│   │░░░│   │░░░│       │
    2 │ *   *   *   * │░░░│ *   *   *   *   * │░░░│ * │░░░│ * │░░░│ *   * │
      └───────────────┘   └───────────────────┘   └───┘   └───┘   └───────┘

    Shopping list
      2x6: 3 tiles (0 whole, 3 to cut)

    Pieces to cut, marked *
      row 1, column 1: 4 across by 2 down, from a 2x6 tile, 1 cut
      row 1, column 6: 5 across by 2 down, from a 2x6 tile, 1 cut
      row 1, column 12: 1 across by 2 down, from an offcut (see row 1, column 6), 1 cut
      row 1, column 14: 1 across by 2 down, from an offcut (see row 1, column 1), 1 cut
      row 1, column 16: 2 across by 2 down, from a 2x6 tile, 1 cut

    5 cuts: {fewest} 64M of memory.

    """
  expect_output("-c 2x6 --offcuts", "....#.....#.#.#..\n....#.....#.#.#..\n", stdout)
}

test "an offcut keeps its breadth, and a piece with two cuts has a tile of its own" with scenarios {
  stdout = """
        1   2   3   4   5   6   7   8   9  10  11  12  13  14  15
      ┌───────────┐   ┌───┐   ┌───────┐   ┌───────────┐   ┌───────┐
    1 │ *   *   * │░░░│ * │░░░│ *   * │░░░│ *   *   * │░░░│ *   * │
      └───────────┘░░░│   │░░░│       │░░░└───────────┘░░░│       │
    2  ░░░░░░░░░░░░░░░│ * │░░░│ *   * │░░░░░░░░░░░░░░░░░░░│ *   * │
       ░░░░░░░░░░░░░░░│   │░░░└───────┘░░░░░░░░░░░░░░░░░░░│       │
    3  ░░░░░░░░░░░░░░░│ * │░░░░░░░░░░░░░░░░░░░░░░░░░░░░░░░│ *   * │
       ░░░░░░░░░░░░░░░│   │░░░░░░░░░░░░░░░░░░░░░░░░░░░░░░░│       │
    4  ░░░░░░░░░░░░░░░│ * │░░░░░░░░░░░░░░░░░░░░░░░░░░░░░░░│ *   * │
                      └───┘                               └───────┘

    Shopping list
      3x4: 3 tiles (0 whole, 3 to cut)

    Pieces to cut, marked *
      row 1, column 1: 3 across by 1 down, from a 3x4 tile, 1 cut
      row 1, column 5: 1 across by 4 down, from a 3x4 tile, 1 cut
      row 1, column 7: 2 across by 2 down, from a 3x4 tile, 2 cuts
      row 1, column 10: 3 across by 1 down, from an offcut (see row 1, column 1), 1 cut
      row 1, column 14: 2 across by 4 down, from an offcut (see row 1, column 5), 1 cut

    6 cuts: {fewest} 64M of memory.

    """
  expect_output(
    "-c 3x4 --offcuts",
    "...#.#..#...#..\n####.#..#####..\n####.########..\n####.########..\n",
    stdout,
  )
}

test "an offcut is only for pieces from its own size of tile" with scenarios {
  stdout = """
        1   2   3   4   5   6   7   8
      ┌───────────┐   ┌───┐   ┌───────┐
    1 │ *   *   * │░░░│ * │░░░│ *   * │
      │           │░░░│   │░░░└───────┘
    2 │ *   *   * │░░░│ * │░░░░░░░░░░░
      └───────────┘   └───┘

    Shopping list
      2x2: 1 tile (0 whole, 1 to cut)
      2x5: 1 tile (0 whole, 1 to cut)

    Pieces to cut, marked *
      row 1, column 1: 3 across by 2 down, from a 2x5 tile, 1 cut
      row 1, column 5: 1 across by 2 down, from a 2x2 tile, 1 cut
      row 1, column 7: 2 across by 1 down, from an offcut (see row 1, column 5), 1 cut

    3 cuts: {fewest} 64M of memory.

    """
  expect_output("-c 2x2 -c 2x5 --offcuts", "...#.#..\n...#.###\n", stdout)
}

test "a piece from an offcut still lists its side" with scenarios {
  stdout = """
        1   2   3   4   5   6
      ┌───────────┬───────────┐
    1 │           │           │
      │           │           │
    2 │           │           │
      ├───┬───────┴───┬───┬───┤
    3 │ * │           │░░░│ * │
      │   │           │░░░│   │
    4 │ * │           │░░░│ * │
      └───┴───────────┘   └───┘

    Shopping list
      2x3: 4 tiles (3 whole, 1 to cut)

    Pieces to cut, marked * (! if flawed)
      row 3, column 1: 1 across by 2 down, from a 2x3 tile, 1 cut: left
      row 3, column 6: 1 across by 2 down, from the factory end of an offcut (see row 3, column 1), 1 cut: left

    0 flaws, 2 cuts: {fewest_flaws}

    """
  expect_output("-c 2x3 --hide-cuts --offcuts", "......\n......\n....#.\n....#.\n", stdout)
}

test "a piece from an offcut still has its flaws" with scenarios {
  stdout = """
        1   2   3   4
      ┌───────┬───────┐
    1 │ *   * │ *   * │
      │       │       │
    2 │ *   * │ *   * │
      │       │       │
    3 │ *   * │ *   * │
      └───────┴───┬───┤
    4  ░░░░░░░░░░░│ ! │
       ░░░░░░░░░░░│   │
    5  ░░░░░░░░░░░│ ! │
                  └───┘

    Shopping list
      2x4: 2 tiles (0 whole, 2 to cut)

    Pieces to cut, marked * (! if flawed)
      row 1, column 1: 2 across by 3 down, from a 2x4 tile, 1 cut: top
      row 1, column 3: 2 across by 3 down, from a 2x4 tile, 1 cut: top
      row 4, column 4: 1 across by 2 down, from the factory end of an offcut (see row 1, column 1), 1 cut: left (thin)

    1 flaw, 3 cuts: {fewest_flaws}

    """
  expect_output(
    "-c 2x4 --hide-cuts --min-strip 2 --offcuts",
    "....\n....\n....\n###.\n###.\n",
    stdout,
  )
}

test "with nothing cut, --offcuts changes nothing" with scenarios {
  stdout = """
        1   2   3   4   5   6
      ┌───────────┬───────────┐
    1 │           │           │
      │           │           │
    2 │           │           │
      └───────────┴───────────┘

    Shopping list
      2x3: 2 tiles

    0 cuts: {fewest} 64M of memory.

    """
  expect_output("-c 2x3 --offcuts", "......\n......\n", stdout)
}

// The tile is long enough for the third piece, but that would be sawn on its left too.
test "sharing a tile doesn't put a cut edge on show" with scenarios {
  stdout = """
        1   2   3   4
      ┌───────────┬───┐
    1 │           │ * │
      │           │   │
    2 │           │ * │
      └───────────┴───┘
    3  ░░░░░░░░░░░░░░░
      ┌───────────┬───┐
    4 │           │ * │
      │           │   │
    5 │           │ * │
      └───────────┴───┘
    6  ░░░░░░░░░░░░░░░
      ┌───────────┬───┐
    7 │           │ * │
      │           │   │
    8 │           │ * │
      └───────────┴───┘

    Shopping list
      2x3: 5 tiles (3 whole, 2 to cut)

    Pieces to cut, marked * (! if flawed)
      row 1, column 4: 1 across by 2 down, from a 2x3 tile, 1 cut: right
      row 4, column 4: 1 across by 2 down, from the factory end of an offcut (see row 1, column 4), 1 cut: right
      row 7, column 4: 1 across by 2 down, from a 2x3 tile, 1 cut: right

    0 flaws, 3 cuts: {fewest_flaws}

    """
  input = "....\n....\n####\n....\n....\n####\n....\n....\n"
  expect_output("-c 2x3 --hide-cuts --offcuts", input, stdout)
}

test "with hidden cuts, a tile's second piece is from the factory end of the offcut"
    with scenarios {
  stdout = """
        1   2   3   4   5   6   7   8
      ┌───┐   ┌───────────────────────┐
    1 │ * │░░░│                       │
      │   │░░░│                       │
    2 │ * │░░░│                       │
      └───┘░░░└───────┬───────┬───────┘
    3  ░░░░░░░░░░░░░░░│ *   * │░░░░░░░
                      └───────┘

    Shopping list
      2x6: 2 tiles (1 whole, 1 to cut)

    Pieces to cut, marked * (! if flawed)
      row 1, column 1: 1 across by 2 down, from a 2x6 tile, 1 cut: left
      row 3, column 5: 2 across by 1 down, from the factory end of an offcut (see row 1, column 1), 1 cut: bottom

    0 flaws, 2 cuts: {fewest_flaws}

    """
  expect_output("-c 2x6 --hide-cuts --offcuts", ".#......\n.#......\n####..##\n", stdout)
}

test "a tile's later pieces have no factory end to keep" with scenarios {
  stdout = """
        1   2   3   4   5   6   7
      ┌───┐   ┌───┐   ┌───┐   ┌───┐
    1 │ * │░░░│ * │░░░│ * │░░░│ * │
      │   │░░░│   │░░░│   │░░░│   │
    2 │ * │░░░│ * │░░░│ * │░░░│ * │
      └───┘   └───┘   └───┘   └───┘

    Shopping list
      2x7: 1 tile (0 whole, 1 to cut)

    Pieces to cut, marked * (! if flawed)
      row 1, column 1: 1 across by 2 down, from a 2x7 tile, 1 cut: left
      row 1, column 3: 1 across by 2 down, from the factory end of an offcut (see row 1, column 1), 1 cut: left
      row 1, column 5: 1 across by 2 down, from an offcut (see row 1, column 3), 1 cut: left
      row 1, column 7: 1 across by 2 down, from an offcut (see row 1, column 5), 1 cut: left

    0 flaws, 4 cuts: {fewest_flaws}

    """
  expect_output("-c 2x7 --hide-cuts --offcuts", ".#.#.#.\n.#.#.#.\n", stdout)
}

test "each tile's second piece is from the factory end, and its third may be passed over"
    with scenarios {
  stdout = """
        1   2   3   4   5   6   7   8   9  10
      ┌───┐   ┌───┐   ┌───────────────────────┐
    1 │ * │░░░│ * │░░░│                       │
      │   │░░░│   │░░░│                       │
    2 │ * │░░░│ * │░░░│                       │
      └───┘░░░└───┘░░░└───────┬───────┬───────┘
    3  ░░░░░░░░░░░░░░░░░░░░░░░│ *   * │░░░░░░░
                              └───────┘

    Shopping list
      2x6: 3 tiles (1 whole, 2 to cut)

    Pieces to cut, marked * (! if flawed)
      row 1, column 1: 1 across by 2 down, from a 2x6 tile, 1 cut: left
      row 1, column 3: 1 across by 2 down, from the factory end of an offcut (see row 1, column 1), 1 cut: left
      row 3, column 7: 2 across by 1 down, from a 2x6 tile, 1 cut: bottom

    0 flaws, 3 cuts: {fewest_flaws}

    """
  expect_output("-c 2x6 --hide-cuts --offcuts", ".#.#......\n.#.#......\n######..##\n", stdout)
}

test "a piece that takes the whole offcut is from its factory end too" with scenarios {
  stdout = """
        1   2   3   4   5   6   7
      ┌───────────┐   ┌───────────┐
    1 │ *   *   * │░░░│ *   *   * │
      │           │░░░│           │
    2 │ *   *   * │░░░│ *   *   * │
      └───────────┘   └───────────┘

    Shopping list
      2x6: 1 tile (0 whole, 1 to cut)

    Pieces to cut, marked * (! if flawed)
      row 1, column 1: 3 across by 2 down, from a 2x6 tile, 1 cut: left
      row 1, column 5: 3 across by 2 down, from the factory end of an offcut (see row 1, column 1), 1 cut: left

    0 flaws, 2 cuts: {fewest_flaws}

    """
  expect_output("-c 2x6 --hide-cuts --min-strip 2 --offcuts", "...#...\n...#...\n", stdout)
}

test "without --hide-cuts, the list doesn't say which end of an offcut to keep" with scenarios {
  stdout = """
        1   2   3   4   5   6
      ┌───────────┐   ┌───────┐
    1 │ *   *   * │░░░│ *   * │
      │           │░░░│       │
    2 │ *   *   * │░░░│ *   * │
      └───────────┘   └───────┘

    Shopping list
      2x6: 1 tile (0 whole, 1 to cut)

    Pieces to cut, marked * (! if flawed)
      row 1, column 1: 3 across by 2 down, from a 2x6 tile, 1 cut: left
      row 1, column 5: 2 across by 2 down, from an offcut (see row 1, column 1), 1 cut: top

    0 flaws, 2 cuts: {fewest_flaws}

    """
  expect_output("-c 2x6 --min-strip 2 --offcuts", "...#..\n...#..\n", stdout)
}

test "an easy room's verdict names the limit that was given" with scenarios {
  stdout = """
        1   2   3   4   5
      ┌───────────┬───────┐
    1 │           │       │
      │           │       │
    2 │           │       │
      └───────────┤       │
    3  ░░░░░░░░░░░│       │
                  └───────┘

    Shopping list
      2x3: 2 tiles

    0 cuts: {fewest} 1G of memory.

    """
  expect_output("-c 2x3 -m 1G", ".....\n.....\n###..\n", stdout)
}

test "counts have commas in their thousands, and rows and columns don't" with scenarios {
  with_tool(() => {
    row = run_command("-c 2x2 --offcuts", input: rectangle(1, 47_513)).stdout
    expect row.contains("\n  2x2: 11,879 tiles (0 whole, 11,879 to cut)\n")
    expect row.contains("\n  row 1, column 47513: ") and row.contains("\n23,758 cuts: ")

    column = run_command("-c 1x2", input: rectangle(2001, 1)).stdout
    expect column.contains("\n  1x2: 1,001 tiles (1,000 whole, 1 to cut)\n")
  })
}

test "a minimum strip has to be a whole number from 1 to 127" with scenarios {
  value = each("0", "128", "-1", "1.5", "2x", "two", "99999999999999999999", "")
  expect_bad_command_line("room -c 2x3 --min-strip {value}", "--min-strip")
}

test "the options don't change whether there's a layout" with scenarios {
  expect_no_layout("room {each("-t 1x2", "-c 1x1 -t 9x9")} --hide-cuts --min-strip 2", "")
}

test "letting a 1x1 be cut doesn't keep four corners apart" with scenarios {
  expect_no_layout("-c 1x1", rectangle(2, 2))
}

test "it says when there's no layout" with scenarios {
  expect_no_layout(each("room -t 1x2", "room -t 9x9"), "")
}

// No tile fits in the gap between the fixture and the wall.
test "it says there's no layout, at whichever end of the room the trouble is" with scenarios {
  (gap, open_floor) = (".####...............\n".repeat(4), rectangle(20, 20))
  input = each(gap + open_floor, open_floor + gap)
  expect_no_layout("-t 2x2 -t 2x3 -t 3x3 -m 8M", input)
}

test "a missing or bad drawing is refused" with scenarios {
  expect_refusal("x -t 1x2", "", 2, "\"x\": no such file or folder")
  expect_refusal("-t 1x2", "#", 2, "the drawing has no floor, which is drawn as '.'")
}

test "a bad command line is refused" with scenarios {
  (arguments, message) = each(
    ("room", "give at least one"),
    ("room -t 0x2", "must be a size in squares"),
    ("room -t 1x2 -c 2x1", "only once"),
    ("room -t 1x2 -m 1M", "at least 8M"),
  )
  expect_bad_command_line(arguments, message)
}

test "a reader that goes away ends the tool with 141" with scenarios {
  with_tool(() => {
    process = start_command("room -c 1x2")
    process.close_output()
    expect process.wait_for_exit(1m) == 141
  })
}

// None of these has the memory to settle its pieces. In the last two, it takes the widest sweep to
// rule out fewer cuts.
test "the search for fewer pieces doesn't cost the verdict" with scenarios {
  (across, down, tiles, cuts) = each(
    (32, 30, "-c 2x2 -c 2x3", "0 cuts"),
    (28, 40, "-t 2x2 -t 2x3", "0 cuts"),
    (25, 31, "-t 2x2 -c 2x3", "1 cut"),
    (16, 14, "-c 2x2", "6 cuts"),
    (15, 15, "-c 2x3", "3 cuts"),
  )
  expect_ending("{tiles} -m 8M", rectangle(down, across), "\n{cuts}: {fewest} 8M of memory.\n")
}

// In the smaller room, the last sweep fits in the memory but the one before it doesn't.
test "a layout isn't called the fewest cuts if states were dropped" with scenarios {
  input = each(rectangle(20, 20), "####............\n".repeat(8) + rectangle(8, 16))
  with_tool(() => {
    result = run_command("-c 2x2 -m 8M", input: input)
    expect result.exit_code == 0 and not result.stdout.contains("fewest")
    expect result.stdout.ends_with(": {best_found} 8M of memory.\n")
  })
}

// Every edge that the sweeps keep in these rooms comes to a dead end.
test "a floor that can be laid in brick bond gets a layout" with scenarios {
  set_time_limit(120s)
  input = each(
    rectangle(1, 29) + "{".".repeat(25)}####\n".repeat(2) + rectangle(28, 29),
    rectangle(2, 26) + "######{".".repeat(20)}\n" + rectangle(27, 26),
  )
  expect_ending("-c 1x2 -m 16M", input, ": {best_found} 16M of memory.\n")
}

// Every one of these tiles has an even area, and the room's is odd.
test "it says there's no layout if the tiles can't add up to the floor" with scenarios {
  expect_no_layout("-t 1x2 -t 2x2 -t 2x3 -m 8M", rectangle(13, 13))
}

// Only the crossroads could be in the way here, and prices know nothing of them.
test "a room isn't called impossible if states were dropped" with scenarios {
  message = "no layout was found within 8M, but one may exist. Raise --memory"
  expect_refusal("-t 2x2 -t 6x12 -m 8M", rectangle(32, 32), 4, message)
}

test "a drawing that doesn't fit in the memory is refused" with scenarios {
  input = each(
    rectangle(2000, 1),
    rectangle(1, 2000),
    rectangle(1, 9000),
    rectangle(1, 50) + rectangle(50, 1),
  )
  expect_refusal("-c 1x2 -m 8M", input, 4, "the drawing is too large for 8M. Raise --memory")
}

// With the 1x1, these leave room for a drawing of 10 squares, of 9, and of none.
test "a long list of tiles takes its memory from the drawing's share" with scenarios {
  sizes = List.filled_by(2000, at => "-t {at / 100 + 6}x{at % 100 + 28}")
  (count, expected) = each(
    (1727, (0, "")),
    (1728, (4, "floor-tiles: the drawing is too large for 8M. Raise --memory\n")),
    (1738, (4, "floor-tiles: there are too many tiles for 8M. Raise --memory\n")),
  )
  with_tool(() => {
    result = run_command("-m 8M -t 1x1 {sizes[..count].join(" ")}", input: rectangle(10, 1))
    expect (Int(result.exit_code), result.stderr[..]) == expected
  })
}

// What the built program takes besides its heap. slow/memory.sh measures the two together.
const code_and_stack_bytes = 2 << 20

// Panics if the program's heap outgrows what the limit leaves for it.
fn with_capped_tool(limit_bytes: Int, scene: fn()) {
  limits = tasks.Limits { memory: limit_bytes - code_and_stack_bytes }
  scenarios.run(() => main_within(limits), autostart: false, scene)
}

fn main_within(limits: tasks.Limits) -> u8 {
  tasks.isolated(limits: limits, () => main()) catch tasks.StopReport(report) {
    panic("it was stopped: {report}")
  }
}

// The limit is a tier, so that all of it may be used. With the lowest, the program's own share
// would hide a search that took too much.
test "the whole program stays within the limit when the search fills its share" with scenarios {
  set_time_limit(120s)
  (arguments, verdict) = each(
    ("-c 2x2 -m 16M", "the best found"),
    ("-c 2x2 -m 16M --min-strip 2", "10 flaws, 10 cuts: the best found"),
  )
  with_capped_tool(16 << 20, () => {
    result = run_command(arguments, input: rectangle(20, 20))
    expect result.exit_code == 0 and result.stdout.contains(verdict)
  })
}

test "the whole program stays within the limit on the largest drawing" with scenarios {
  squares = memory.Limit { bytes: 64 << 20 }.max_squares(1)
  (column, dots, row) = (rectangle(squares, 1), ".\n\n".repeat(squares / 2), rectangle(1, squares))
  (arguments, input, exit_code) = each(
    // A piece on every square makes the most of the check and the report, and blank lines of the
    // drawing.
    ("-c 2x2", column, 0),
    ("-c 2x2", dots, 0),
    ("-c 2x2", row, 0),
    ("-c 2x2", "\n".repeat(max_input_bytes_per_square * squares - 1) + ".", 4),
    // Flaws make the lines of the cut list longer.
    ("-c 2x2 --hide-cuts --min-strip 127", column, 0),
    ("-c 2x2 --hide-cuts --min-strip 127", dots, 0),
    ("-c 2x2 --hide-cuts --min-strip 127", row, 0),
    // Nearly every piece names an offcut in the first, and leaves one unused in the second.
    ("-c 1x127 --hide-cuts --min-strip 127 --offcuts", dots, 0),
    ("-c 1x3 --hide-cuts --min-strip 127 --offcuts", "..#".repeat(squares / 3), 0),
  )
  with_capped_tool(64 << 20, () => {
    expect run_command(arguments, input: input).exit_code == exit_code
  })
}
