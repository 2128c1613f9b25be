// What the command prints with no option about flaws or offcuts.
import server/scenarios { CommandResult, run_command, write_file }
import ./helpers { rectangle }
import ./main { drawing, expect_output, fewest, with_tool }

test "it prints a layout, a shopping list and the cuts" with scenarios {
  stdout = """
        1   2   3   4   5
      ┌───────┬───────┐
    1 │       │       │░░░
      │       │       ├───┐
    2 │       │       │ * │
      └───────┴───────┴───┘

    Shopping list
      2x2: 2 tiles
      1x3: 1 tile (0 whole, 1 to cut)

    Pieces to cut, marked *
      row 2, column 5: 1 across by 1 down, from a 1x3 tile, 1 cut

    1 cut: the fewest cuts possible. No edge states were dropped to stay within 64M of memory.

    """
  expect_output("room --tile 2x2 --tile 4x4 --cuttable 3x1", "", stdout)
  expect_output("-t 2x2 -c 1x3", drawing, stdout)
}

test "a drawing may have CR LF, ragged lines and blank space for outside" with scenarios {
  stdout = """
        1   2   3   4   5
              ┌───────────┐
    1         │           │
              │           │
    2         │           │
      ┌───────┼───────────┘
    3 │       │░░░
      │       │
    4 │       │
      │       │   ┌───────┐
    5 │       │   │ *   * │
      └───────┘   └───────┘

    Shopping list
      2x3: 3 tiles (2 whole, 1 to cut)

    Pieces to cut, marked *
      row 5, column 4: 2 across by 1 down, from a 2x3 tile, 1 cut

    1 cut: {fewest} 64M of memory.

    """
  with_tool(() => {
    write_file("hall.txt", "  ...\r\n  ...  \r\n..#\r\n..\r\n.. ..\r\n\r\n")
    expect run_command("hall.txt --cuttable 3x2") == CommandResult { stdout }
  })
}

test "of the layouts with the fewest cuts, a small room gets the one with the fewest pieces"
    with scenarios {
  two_tiles = """
        1   2   3   4   5   6
      ┌───────────┬───────────┐
    1 │           │           │
      │           │           │
    2 │           │           │
      └───────────┴───────────┘

    Shopping list
      2x3: 2 tiles

    0 cuts: {fewest} 64M of memory.

    """
  one_cut = """
        1   2   3   4   5   6
      ┌───────────┬───────────┐
    1 │           │           │
      │           │           │
    2 │           │           │
      └───────────┼───────────┤
    3  ░░░░░░░░░░░│           │
       ░░░┌───────┤           │
    4  ░░░│ *   * │           │
          └───────┴───────────┘

    Shopping list
      2x3: 4 tiles (3 whole, 1 to cut)

    Pieces to cut, marked *
      row 4, column 2: 2 across by 1 down, from a 2x3 tile, 1 cut

    1 cut: {fewest} 64M of memory.

    """
  expect_output("-t 2x2 -t 2x3", rectangle(2, 6), two_tiles)
  expect_output("-t 2x2 -c 2x3", "......\n......\n###...\n#.....\n", one_cut)
}

test "it doesn't make a cut to save pieces" with scenarios {
  stdout = """
        1   2   3   4   5   6
      ┌───────┬───────┬───────┐
    1 │       │       │       │
      └───────┴───────┴───────┘

    Shopping list
      1x2: 3 tiles

    0 cuts: {fewest} 64M of memory.

    """
  expect_output("-t 1x2 -c 1x7", rectangle(1, 6), stdout)
}

test "squares that only touch at their corners each get a cut piece" with scenarios {
  stdout = """
        1   2   3
      ┌───┐   ┌───┐
    1 │ * │░░░│ * │
      └───┼───┼───┘
    2  ░░░│ * │░░░
      ┌───┼───┼───┐
    3 │ * │░░░│ * │
      └───┘   └───┘

    Shopping list
      1x2: 5 tiles (0 whole, 5 to cut)

    Pieces to cut, marked *
      row 1, column 1: 1 across by 1 down, from a 1x2 tile, 1 cut
      row 1, column 3: 1 across by 1 down, from a 1x2 tile, 1 cut
      row 2, column 2: 1 across by 1 down, from a 1x2 tile, 1 cut
      row 3, column 1: 1 across by 1 down, from a 1x2 tile, 1 cut
      row 3, column 3: 1 across by 1 down, from a 1x2 tile, 1 cut

    5 cuts: {fewest} 8M of memory.

    """
  expect_output("-c 1x2 -m 8M", ".#.\n#.#\n.#.\n", stdout)
}

test "an unused tile is left off the list, and a limit may have a fraction" with scenarios {
  stdout = """
         1   2
       ┌───────┐
     1 │       │
       │       │
     2 │       │
       │       │
     3 │       │
       │       │
     4 │       │
       ├───┬───┘
     5 │   │░░░
       │   │░░░
     6 │   │░░░
       │   │░░░
     7 │   │░░░
       │   │░░░
     8 │   │░░░
       │   │░░░
     9 │   │░░░
       │   │░░░
    10 │   │░░░
       └───┘

    Shopping list
      2x4: 1 tile
      1x6: 1 tile

    0 cuts: {fewest} 1536M of memory.

    """
  expect_output(
    "-t 4x4 -t 2x4 -t 1x6 --memory 1.5G",
    "..\n..\n..\n..\n.#\n.#\n.#\n.#\n.#\n.#\n",
    stdout,
  )
}

test "a piece that two tiles of one area could give comes from the first" with scenarios {
  stdout = """
        1   2   3   4   5   6   7   8
      ┌───────┐   ┌───────────────────┐
    1 │ *   * │░░░│ *   *   *   *   * │
      └───────┘   └───────────────────┘

    Shopping list
      2x3: 1 tile (0 whole, 1 to cut)
      1x6: 1 tile (0 whole, 1 to cut)

    Pieces to cut, marked *
      row 1, column 1: 2 across by 1 down, from a 2x3 tile, 1 cut
      row 1, column 4: 5 across by 1 down, from a 1x6 tile, 1 cut

    2 cuts: {fewest} 64M of memory.

    """
  expect_output("-c 2x3 -c 1x6", "..#.....\n", stdout)
}

test "counts have commas in their thousands, and rows and columns don't" with scenarios {
  with_tool(() => {
    row = run_command("-c 2x2 --offcuts", input: rectangle(1, 47_513)).stdout
    expect row.contains("\n  2x2: 11,879 tiles (0 whole, 11,879 to cut)\n")
    expect row.contains("\n  row 1, column 47513: ") and row.contains("\n23,758 cuts: ")

    column = run_command("-c 1x2", input: rectangle(2001, 1)).stdout
    expect column.contains("\n  1x2: 1,001 tiles (1,000 whole, 1 to cut)\n")
  })
}
