// What the command prints with --offcuts.
import server/scenarios
import ./main { expect_output, fewest, fewest_flaws }

test "a piece is cut from an earlier one's offcut" with scenarios {
  stdout = """
        1   2   3   4   5   6
      ┌───────┬───────────┬───┐
    1 │       │           │ * │
      │       │           │   │
    2 │       │           │ * │
      │       ├───────────┤   │
    3 │       │           │ * │
      ├───────┤           ├───┤
    4 │       │           │ * │
      │       ├───────┬───┤   │
    5 │       │ *   * │░░░│ * │
      │       │       │░░░│   │
    6 │       │ *   * │░░░│ * │
      └───────┴───────┘   └───┘

    Shopping list
      2x3: 6 tiles (4 whole, 2 to cut)

    Pieces to cut, marked *
      row 1, column 6: 1 across by 3 down, from a 2x3 tile, 1 cut
      row 4, column 6: 1 across by 3 down, from an offcut (see row 1, column 6), 1 cut
      row 5, column 3: 2 across by 2 down, from a 2x3 tile, 1 cut

    3 cuts: {fewest} 64M of memory.

    """
  expect_output("-c 2x3 --offcuts", "......\n......\n......\n......\n....#.\n....#.\n", stdout)
}

test "an offcut's own offcut is used in its turn" with scenarios {
  stdout = """
        1   2   3   4   5   6   7   8
      ┌───────┐   ┌───────┐   ┌───────┐
    1 │ *   * │░░░│ *   * │░░░│ *   * │
      │       │░░░│       │░░░│       │
    2 │ *   * │░░░│ *   * │░░░│ *   * │
      └───────┘   └───────┘   └───────┘

    Shopping list
      2x7: 1 tile (0 whole, 1 to cut)

    Pieces to cut, marked *
      row 1, column 1: 2 across by 2 down, from a 2x7 tile, 1 cut
      row 1, column 4: 2 across by 2 down, from an offcut (see row 1, column 1), 1 cut
      row 1, column 7: 2 across by 2 down, from an offcut (see row 1, column 4), 1 cut

    3 cuts: {fewest} 64M of memory.

    """
  expect_output("-c 2x7 --offcuts", "..#..#..\n..#..#..\n", stdout)
}

test "a piece takes the shortest offcut, and a new tile if none fits" with scenarios {
  stdout = """
        1   2   3   4   5   6   7   8   9  10  11  12  13  14  15  16  17
      ┌───────────────┐   ┌───────────────────┐   ┌───┐   ┌───┐   ┌───────┐
    1 │ *   *   *   * │░░░│ *   *   *   *   * │░░░│ * │░░░│ * │░░░│ *   * │
      │               │░░░│                   │░░░│   │░░░│   │░░░│       │
    2 │ *   *   *   * │░░░│ *   *   *   *   * │░░░│ * │░░░│ * │░░░│ *   * │
      └───────────────┘   └───────────────────┘   └───┘   └───┘   └───────┘

    Shopping list
      2x6: 3 tiles (0 whole, 3 to cut)

    Pieces to cut, marked *
      row 1, column 1: 4 across by 2 down, from a 2x6 tile, 1 cut
      row 1, column 6: 5 across by 2 down, from a 2x6 tile, 1 cut
      row 1, column 12: 1 across by 2 down, from an offcut (see row 1, column 6), 1 cut
      row 1, column 14: 1 across by 2 down, from an offcut (see row 1, column 1), 1 cut
      row 1, column 16: 2 across by 2 down, from a 2x6 tile, 1 cut

    5 cuts: {fewest} 64M of memory.

    """
  expect_output("-c 2x6 --offcuts", "....#.....#.#.#..\n....#.....#.#.#..\n", stdout)
}

test "an offcut keeps its breadth, and a piece with two cuts has a tile of its own" with scenarios {
  stdout = """
        1   2   3   4   5   6   7   8   9  10  11  12  13  14  15
      ┌───────────┐   ┌───┐   ┌───────┐   ┌───────────┐   ┌───────┐
    1 │ *   *   * │░░░│ * │░░░│ *   * │░░░│ *   *   * │░░░│ *   * │
      └───────────┘░░░│   │░░░│       │░░░└───────────┘░░░│       │
    2  ░░░░░░░░░░░░░░░│ * │░░░│ *   * │░░░░░░░░░░░░░░░░░░░│ *   * │
       ░░░░░░░░░░░░░░░│   │░░░└───────┘░░░░░░░░░░░░░░░░░░░│       │
    3  ░░░░░░░░░░░░░░░│ * │░░░░░░░░░░░░░░░░░░░░░░░░░░░░░░░│ *   * │
       ░░░░░░░░░░░░░░░│   │░░░░░░░░░░░░░░░░░░░░░░░░░░░░░░░│       │
    4  ░░░░░░░░░░░░░░░│ * │░░░░░░░░░░░░░░░░░░░░░░░░░░░░░░░│ *   * │
                      └───┘                               └───────┘

    Shopping list
      3x4: 3 tiles (0 whole, 3 to cut)

    Pieces to cut, marked *
      row 1, column 1: 3 across by 1 down, from a 3x4 tile, 1 cut
      row 1, column 5: 1 across by 4 down, from a 3x4 tile, 1 cut
      row 1, column 7: 2 across by 2 down, from a 3x4 tile, 2 cuts
      row 1, column 10: 3 across by 1 down, from an offcut (see row 1, column 1), 1 cut
      row 1, column 14: 2 across by 4 down, from an offcut (see row 1, column 5), 1 cut

    6 cuts: {fewest} 64M of memory.

    """
  expect_output(
    "-c 3x4 --offcuts",
    "...#.#..#...#..\n####.#..#####..\n####.########..\n####.########..\n",
    stdout,
  )
}

test "an offcut is only for pieces from its own size of tile" with scenarios {
  stdout = """
        1   2   3   4   5   6   7   8
      ┌───────────┐   ┌───┐   ┌───────┐
    1 │ *   *   * │░░░│ * │░░░│ *   * │
      │           │░░░│   │░░░└───────┘
    2 │ *   *   * │░░░│ * │░░░░░░░░░░░
      └───────────┘   └───┘

    Shopping list
      2x2: 1 tile (0 whole, 1 to cut)
      2x5: 1 tile (0 whole, 1 to cut)

    Pieces to cut, marked *
      row 1, column 1: 3 across by 2 down, from a 2x5 tile, 1 cut
      row 1, column 5: 1 across by 2 down, from a 2x2 tile, 1 cut
      row 1, column 7: 2 across by 1 down, from an offcut (see row 1, column 5), 1 cut

    3 cuts: {fewest} 64M of memory.

    """
  expect_output("-c 2x2 -c 2x5 --offcuts", "...#.#..\n...#.###\n", stdout)
}

test "with nothing cut, --offcuts changes nothing" with scenarios {
  stdout = """
        1   2   3   4   5   6
      ┌───────────┬───────────┐
    1 │           │           │
      │           │           │
    2 │           │           │
      └───────────┴───────────┘

    Shopping list
      2x3: 2 tiles

    0 cuts: {fewest} 64M of memory.

    """
  expect_output("-c 2x3 --offcuts", "......\n......\n", stdout)
}

test "a piece from an offcut still lists its side" with scenarios {
  stdout = """
        1   2   3   4   5   6
      ┌───────────┬───────────┐
    1 │           │           │
      │           │           │
    2 │           │           │
      ├───┬───────┴───┬───┬───┤
    3 │ * │           │░░░│ * │
      │   │           │░░░│   │
    4 │ * │           │░░░│ * │
      └───┴───────────┘   └───┘

    Shopping list
      2x3: 4 tiles (3 whole, 1 to cut)

    Pieces to cut, marked * (! if flawed)
      row 3, column 1: 1 across by 2 down, from a 2x3 tile, 1 cut: left
      row 3, column 6: 1 across by 2 down, from the factory end of an offcut (see row 3, column 1), 1 cut: left

    0 flaws, 2 cuts: {fewest_flaws}

    """
  expect_output("-c 2x3 --hide-cuts --offcuts", "......\n......\n....#.\n....#.\n", stdout)
}

test "a piece from an offcut still has its flaws" with scenarios {
  stdout = """
        1   2   3   4
      ┌───────┬───────┐
    1 │ *   * │ *   * │
      │       │       │
    2 │ *   * │ *   * │
      │       │       │
    3 │ *   * │ *   * │
      └───────┴───┬───┤
    4  ░░░░░░░░░░░│ ! │
       ░░░░░░░░░░░│   │
    5  ░░░░░░░░░░░│ ! │
                  └───┘

    Shopping list
      2x4: 2 tiles (0 whole, 2 to cut)

    Pieces to cut, marked * (! if flawed)
      row 1, column 1: 2 across by 3 down, from a 2x4 tile, 1 cut: top
      row 1, column 3: 2 across by 3 down, from a 2x4 tile, 1 cut: top
      row 4, column 4: 1 across by 2 down, from the factory end of an offcut (see row 1, column 1), 1 cut: left (thin)

    1 flaw, 3 cuts: {fewest_flaws}

    """
  expect_output(
    "-c 2x4 --hide-cuts --min-strip 2 --offcuts",
    "....\n....\n....\n###.\n###.\n",
    stdout,
  )
}

// The tile is long enough for the third piece, but that would be sawn on its left too.
test "sharing a tile doesn't put a cut edge on show" with scenarios {
  stdout = """
        1   2   3   4
      ┌───────────┬───┐
    1 │           │ * │
      │           │   │
    2 │           │ * │
      └───────────┴───┘
    3  ░░░░░░░░░░░░░░░
      ┌───────────┬───┐
    4 │           │ * │
      │           │   │
    5 │           │ * │
      └───────────┴───┘
    6  ░░░░░░░░░░░░░░░
      ┌───────────┬───┐
    7 │           │ * │
      │           │   │
    8 │           │ * │
      └───────────┴───┘

    Shopping list
      2x3: 5 tiles (3 whole, 2 to cut)

    Pieces to cut, marked * (! if flawed)
      row 1, column 4: 1 across by 2 down, from a 2x3 tile, 1 cut: right
      row 4, column 4: 1 across by 2 down, from the factory end of an offcut (see row 1, column 4), 1 cut: right
      row 7, column 4: 1 across by 2 down, from a 2x3 tile, 1 cut: right

    0 flaws, 3 cuts: {fewest_flaws}

    """
  input = "....\n....\n####\n....\n....\n####\n....\n....\n"
  expect_output("-c 2x3 --hide-cuts --offcuts", input, stdout)
}

test "with hidden cuts, a tile's second piece is from the factory end of the offcut"
    with scenarios {
  stdout = """
        1   2   3   4   5   6   7   8
      ┌───┐   ┌───────────────────────┐
    1 │ * │░░░│                       │
      │   │░░░│                       │
    2 │ * │░░░│                       │
      └───┘░░░└───────┬───────┬───────┘
    3  ░░░░░░░░░░░░░░░│ *   * │░░░░░░░
                      └───────┘

    Shopping list
      2x6: 2 tiles (1 whole, 1 to cut)

    Pieces to cut, marked * (! if flawed)
      row 1, column 1: 1 across by 2 down, from a 2x6 tile, 1 cut: left
      row 3, column 5: 2 across by 1 down, from the factory end of an offcut (see row 1, column 1), 1 cut: bottom

    0 flaws, 2 cuts: {fewest_flaws}

    """
  expect_output("-c 2x6 --hide-cuts --offcuts", ".#......\n.#......\n####..##\n", stdout)
}

test "a tile's later pieces have no factory end to keep" with scenarios {
  stdout = """
        1   2   3   4   5   6   7
      ┌───┐   ┌───┐   ┌───┐   ┌───┐
    1 │ * │░░░│ * │░░░│ * │░░░│ * │
      │   │░░░│   │░░░│   │░░░│   │
    2 │ * │░░░│ * │░░░│ * │░░░│ * │
      └───┘   └───┘   └───┘   └───┘

    Shopping list
      2x7: 1 tile (0 whole, 1 to cut)

    Pieces to cut, marked * (! if flawed)
      row 1, column 1: 1 across by 2 down, from a 2x7 tile, 1 cut: left
      row 1, column 3: 1 across by 2 down, from the factory end of an offcut (see row 1, column 1), 1 cut: left
      row 1, column 5: 1 across by 2 down, from an offcut (see row 1, column 3), 1 cut: left
      row 1, column 7: 1 across by 2 down, from an offcut (see row 1, column 5), 1 cut: left

    0 flaws, 4 cuts: {fewest_flaws}

    """
  expect_output("-c 2x7 --hide-cuts --offcuts", ".#.#.#.\n.#.#.#.\n", stdout)
}

test "each tile's second piece is from the factory end, and its third may be passed over"
    with scenarios {
  stdout = """
        1   2   3   4   5   6   7   8   9  10
      ┌───┐   ┌───┐   ┌───────────────────────┐
    1 │ * │░░░│ * │░░░│                       │
      │   │░░░│   │░░░│                       │
    2 │ * │░░░│ * │░░░│                       │
      └───┘░░░└───┘░░░└───────┬───────┬───────┘
    3  ░░░░░░░░░░░░░░░░░░░░░░░│ *   * │░░░░░░░
                              └───────┘

    Shopping list
      2x6: 3 tiles (1 whole, 2 to cut)

    Pieces to cut, marked * (! if flawed)
      row 1, column 1: 1 across by 2 down, from a 2x6 tile, 1 cut: left
      row 1, column 3: 1 across by 2 down, from the factory end of an offcut (see row 1, column 1), 1 cut: left
      row 3, column 7: 2 across by 1 down, from a 2x6 tile, 1 cut: bottom

    0 flaws, 3 cuts: {fewest_flaws}

    """
  expect_output("-c 2x6 --hide-cuts --offcuts", ".#.#......\n.#.#......\n######..##\n", stdout)
}

test "a piece that takes the whole offcut is from its factory end too" with scenarios {
  stdout = """
        1   2   3   4   5   6   7
      ┌───────────┐   ┌───────────┐
    1 │ *   *   * │░░░│ *   *   * │
      │           │░░░│           │
    2 │ *   *   * │░░░│ *   *   * │
      └───────────┘   └───────────┘

    Shopping list
      2x6: 1 tile (0 whole, 1 to cut)

    Pieces to cut, marked * (! if flawed)
      row 1, column 1: 3 across by 2 down, from a 2x6 tile, 1 cut: left
      row 1, column 5: 3 across by 2 down, from the factory end of an offcut (see row 1, column 1), 1 cut: left

    0 flaws, 2 cuts: {fewest_flaws}

    """
  expect_output("-c 2x6 --hide-cuts --min-strip 2 --offcuts", "...#...\n...#...\n", stdout)
}

test "without --hide-cuts, the list doesn't say which end of an offcut to keep" with scenarios {
  stdout = """
        1   2   3   4   5   6
      ┌───────────┐   ┌───────┐
    1 │ *   *   * │░░░│ *   * │
      │           │░░░│       │
    2 │ *   *   * │░░░│ *   * │
      └───────────┘   └───────┘

    Shopping list
      2x6: 1 tile (0 whole, 1 to cut)

    Pieces to cut, marked * (! if flawed)
      row 1, column 1: 3 across by 2 down, from a 2x6 tile, 1 cut: left
      row 1, column 5: 2 across by 2 down, from an offcut (see row 1, column 1), 1 cut: top

    0 flaws, 2 cuts: {fewest_flaws}

    """
  expect_output("-c 2x6 --min-strip 2 --offcuts", "...#..\n...#..\n", stdout)
}
