// What the command prints with --hide-cuts or --min-strip.
import server/scenarios
import ./main { expect_output, fewest_flaws }

test "a piece is cut at the sides that are hidden, by a wall or a fixture" with scenarios {
  stdout = """
        1   2   3
      ┌───────┬───┐
    1 │ *   * │ * │
      │       ├───┘
    2 │ *   * │░░░
      ├───────┴───┐
    3 │           │
      │           │
    4 │           │
      │           │
    5 │           │
      └───────────┘

    Shopping list
      3x3: 3 tiles (1 whole, 2 to cut)

    Pieces to cut, marked * (! if flawed)
      row 1, column 1: 2 across by 2 down, from a 3x3 tile, 2 cuts: top and left
      row 1, column 3: 1 across by 1 down, from a 3x3 tile, 2 cuts: top and right

    0 flaws, 4 cuts: {fewest_flaws}

    """
  expect_output("-c 3x3 --hide-cuts", "...\n..#\n...\n...\n...\n", stdout)
}

test "two wider strips are laid in place of a thin one" with scenarios {
  stdout = """
        1   2   3   4   5   6   7
      ┌───────┬───────────┬───────┐
    1 │ *   * │           │ *   * │
      │       │           │       │
    2 │ *   * │           │ *   * │
      │       │           │       │
    3 │ *   * │           │ *   * │
      └───────┴───────────┴───────┘

    Shopping list
      3x3: 3 tiles (1 whole, 2 to cut)

    Pieces to cut, marked * (! if flawed)
      row 1, column 1: 2 across by 3 down, from a 3x3 tile, 1 cut: left
      row 1, column 6: 2 across by 3 down, from a 3x3 tile, 1 cut: right

    0 flaws, 2 cuts: {fewest_flaws}

    """
  expect_output("-c 3x3 --hide-cuts --min-strip 2", ".......\n.......\n.......\n", stdout)
}

test "a room that can't avoid a flaw still gets a layout" with scenarios {
  stdout = """
        1   2   3
      ┌───────────┐
    1 │           │
      │           │
    2 │           │
      └───┬───┬───┘
    3  ░░░│ ! │░░░
      ┌───┴───┴───┐
    4 │           │
      │           │
    5 │           │
      └───────────┘

    Shopping list
      2x3: 2 tiles
      2x2: 1 tile (0 whole, 1 to cut)

    Pieces to cut, marked * (! if flawed)
      row 3, column 2: 1 across by 1 down, from a 2x2 tile, 2 cuts: top (on show) and left

    1 flaw, 2 cuts: {fewest_flaws}

    """
  expect_output("-t 2x3 -c 2x2 --hide-cuts", "...\n...\n#.#\n...\n...\n", stdout)
}

test "a piece comes from a larger tile if that hides its cut" with scenarios {
  stdout = """
        1   2   3   4   5
      ┌───────────────────┐
    1 │                   │
      │                   │
    2 │                   │
      └───┬───────────┬───┘
    3  ░░░│ *   *   * │░░░
       ░░░│           │░░░
    4  ░░░│ *   *   * │░░░
      ┌───┴───────────┴───┐
    5 │                   │
      │                   │
    6 │                   │
      └───────────────────┘

    Shopping list
      2x5: 2 tiles
      2x7: 1 tile (0 whole, 1 to cut)

    Pieces to cut, marked * (! if flawed)
      row 3, column 2: 3 across by 2 down, from a 2x7 tile, 1 cut: left

    0 flaws, 1 cut: {fewest_flaws}

    """
  expect_output(
    "-t 2x5 -c 3x3 -c 2x7 --hide-cuts",
    ".....\n.....\n#...#\n#...#\n.....\n.....\n",
    stdout,
  )
}

test "a cut that's on show isn't a flaw without --hide-cuts" with scenarios {
  stdout = """
        1   2   3
      ┌───┐
    1 │ ! │░░░░░░░
      │   ├───────┐
    2 │ ! │ !   ! │
      │   ├───────┘
    3 │ ! │░░░░░░░
      └───┘

    Shopping list
      3x3: 2 tiles (0 whole, 2 to cut)

    Pieces to cut, marked * (! if flawed)
      row 1, column 1: 1 across by 3 down, from a 3x3 tile, 1 cut: left (thin)
      row 2, column 2: 2 across by 1 down, from a 3x3 tile, 2 cuts: top (thin) and right

    2 flaws, 3 cuts: {fewest_flaws}

    """
  expect_output("-c 3x3 --min-strip 2", ".##\n...\n.##\n", stdout)
}

test "a plank that's cut to length isn't thin for being narrow" with scenarios {
  stdout = """
        1   2   3   4   5
      ┌───────────────────┐
    1 │ *   *   *   *   * │
      │                   │
    2 │ *   *   *   *   * │
      └───────────────────┘

    Shopping list
      2x6: 1 tile (0 whole, 1 to cut)

    Pieces to cut, marked * (! if flawed)
      row 1, column 1: 5 across by 2 down, from a 2x6 tile, 1 cut: left

    0 flaws, 1 cut: {fewest_flaws}

    """
  expect_output("-t 2x2 -c 2x6 -c 5x5 --hide-cuts --min-strip 3", ".....\n.....\n", stdout)
}

test "a cut can have both flaws" with scenarios {
  stdout = """
        1   2   3   4   5   6
      ┌───────┬───────┬───┬───┐
    1 │ *   * │       │ ! │ ! │
      │       │       │   │   │
    2 │ *   * │       │ ! │ ! │
      │       ├───────┤   ├───┘
    3 │ *   * │       │ ! │░░░
      ├───────┤       ├───┴───┐
    4 │       │       │       │
      │       ├───────┤       │
    5 │       │░░░░░░░│       │
      └───────┘       └───────┘

    Shopping list
      2x2: 4 tiles
      3x3: 3 tiles (0 whole, 3 to cut)

    Pieces to cut, marked * (! if flawed)
      row 1, column 1: 2 across by 3 down, from a 3x3 tile, 1 cut: left
      row 1, column 5: 1 across by 3 down, from a 3x3 tile, 1 cut: left (on show, thin)
      row 1, column 6: 1 across by 2 down, from a 3x3 tile, 2 cuts: top and right (thin)

    3 flaws, 4 cuts: {fewest_flaws}

    """
  expect_output(
    "-t 2x2 -c 3x3 --hide-cuts --min-strip 2",
    "......\n......\n.....#\n......\n..##..\n",
    stdout,
  )
}

test "the sides to cut are listed even if nothing can be flawed" with scenarios {
  stdout = """
        1   2   3   4
      ┌───────────┬───┐
    1 │           │ * │
      │           ├───┘
    2 │           │░░░
      └───────────┘

    Shopping list
      2x3: 2 tiles (1 whole, 1 to cut)

    Pieces to cut, marked * (! if flawed)
      row 1, column 4: 1 across by 1 down, from a 2x3 tile, 2 cuts: top and right

    0 flaws, 2 cuts: {fewest_flaws}

    """
  expect_output("-c 2x3 --min-strip 1", "....\n...#\n", stdout)
}

test "with nothing cut, there's no cut list, and the last line still counts flaws" with scenarios {
  stdout = """
        1   2
      ┌───────┐
    1 │       │
      └───────┘

    Shopping list
      1x2: 1 tile

    0 flaws, 0 cuts: {fewest_flaws}

    """
  expect_output(
    "{each("-t", "-c")} 1x2 {each("--hide-cuts", "--min-strip 1", "--min-strip 127")}",
    "..",
    stdout,
  )
}

test "a whole tile has no flaws under both options" with scenarios {
  stdout = """
        1   2   3
      ┌───────────┐
    1 │           │
      │           │
    2 │           │
      └───────────┘

    Shopping list
      2x3: 1 tile

    0 flaws, 0 cuts: {fewest_flaws}

    """
  expect_output("-c 2x3 --hide-cuts --min-strip 2", "...\n...\n", stdout)
}
