import random
import ./helpers { cuttable, rectangle, whole }
import ./room { Room }
import ./solver
import ./tiles { Tile }

fn picture_of(drawing: Str, stock: [Tile]) -> Text {
  draw(
    solver.solve(Room.parse(drawing), stock, [1 << 20]).layout else panic("the room can be tiled")
  )
}

test "it shows joints, fixtures and cut pieces" {
  expect picture_of("..##\n..##\n ..", [cuttable(2, 2)]) == """
        1   2   3   4
      ┌───────┐
    1 │       │░░░░░░░
      │       │░░░░░░░
    2 │       │░░░░░░░
      └───┬───┴───┐
    3     │ *   * │
          └───────┘

    """
}

test "the row numbers line up when they reach two digits" {
  picture = picture_of(rectangle(10, 1), [whole(1, 1)])
  lines = picture.lines()
  expect lines[..3] == ["     1", "   ┌───┐", " 1 │   │"]
  expect lines[19..] == ["   ├───┤", "10 │   │", "   └───┘"]
}

// Each square is four characters wide, after a margin of two.
test "a column's number is over that column when it has four digits" {
  top_line = picture_of(rectangle(1, 1100), [whole(1, 1)]).lines()[0]
  expect top_line.find_bytes("1100") == 2 + 4 * 1099
}

// Up to a little past 10, 100, 1,000 or 10,000, so that the numbers gain a digit on the way.
fn random_length(seed: u64) -> Int {
  var rng = random.new(seed)
  1 + rng.below(Int(10).pow(1 + rng.below(4)) * 3 / 2)
}

// This finds the squares in the picture itself, and doesn't assume how wide they are.
test "each column's number is over its squares, and at least every other column has one" (
  seed: u64,
) {
  width = random_length(seed)
  picture = picture_of(rectangle(1, width), [whole(1, 1)])
  lines = picture.lines()
  var joints = List<Int>()
  for at, symbol in lines[2].char_list() {
    if symbol == '│' { joints.push(at) }
  }

  var start = 0, latest = 0
  for word in lines[0].split(' ') {
    if not word.is_empty() {
      number = word.to_int() else panic("the heading has only numbers")
      expect latest < number <= min(latest + 2, width)
      middle = (joints[number - 1] + joints[number]) / 2
      expect start <= middle < start + word.size
      latest = number
    }

    start += word.size + 1
  }

  expect latest >= width - 1
}

test "each row's number is beside its squares, and they all line up" (seed: u64) {
  height = random_length(seed)
  picture = picture_of(rectangle(height, 1), [whole(1, 1)])
  lines = picture.lines()
  left_wall = lines[1].find_bytes("┌")
  for row in 1..=height {
    expect lines[2 * row].trim_start() == "{row} │   │"
    expect lines[2 * row].find_bytes("│") == left_wall
  }
}
