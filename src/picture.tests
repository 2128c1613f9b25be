import ./helpers { cuttable, rectangle, whole }
import ./room { Room }
import ./search
import ./tiles { Tile }

fn picture_of(drawing: Str, stock: [Tile]) -> Text {
  draw(search.solve(Room.parse(drawing), stock, 1 << 20).layout else panic("the room can be tiled"))
}

test "it shows joints, fixtures and cut pieces" {
  expect picture_of("..##\n..##\n ..", [cuttable(2, 2)]) == """
        1   2   3   4
      ┌───────┐
    1 │       │░░░░░░░
      │       │░░░░░░░
    2 │       │░░░░░░░
      └───┬───┴───┐
    3     │ *   * │
          └───────┘

    """
}

test "the row numbers line up when they reach two digits" {
  picture = picture_of(rectangle(10, 1), [whole(1, 1)])
  lines = picture.lines()
  expect lines[..3] == ["     1", "   ┌───┐", " 1 │   │"]
  expect lines[19..] == ["   ├───┤", "10 │   │", "   └───┘"]
}

// Each square is four characters wide, after a margin of two.
test "a column's number is over that column when it has four digits" {
  top_line = picture_of(rectangle(1, 1100), [whole(1, 1)]).lines()[0]
  expect top_line.find_bytes("1100") == 2 + 4 * 1099
}
