import random
import ./helpers { as_drawn, random_drawing, whole }
import ./tiles { Side }

fn shape(height: Side, width: Side) -> Shape {
  Shape { height, width, tile: whole(height, width), cuts: 0 }
}

test "walls and margins are cropped off" {
  room = Room.parse("\n ####\n #..#\n #.##\n #..#\n ####")
  floor = Floor.of(room)
  expect floor.height == 3 and floor.width == 2 and floor.square_count == 5
  expect floor.has_all(0, 0, 3, 1) and not floor.has_all(0, 0, 2, 2)
  expect not floor.has(-1, 0) and not floor.has(0, 2)
}

test "a wide room is flipped" {
  room = Room.parse("..#\n...")
  floor = Floor.of(room)
  expect floor.height == 3 and floor.width == 2
  expect not floor.has(2, 0) and floor.has(2, 1)
}

test "pieces come back where the drawing has them" {
  room = Room.parse("#####\n#..##\n#...#")
  floor = Floor.of(room)
  expect as_drawn(floor, floor.lay([shape(2, 1), shape(3, 1)])) == [
    Piece { row: 1, column: 1, shape: shape(1, 2) },
    Piece { row: 2, column: 1, shape: shape(1, 3) },
  ]
}

test "a piece fits a floor just where it fits after both have had a half turn" (seed: u64) {
  var rng = random.new(seed)
  floor = Floor.of(Room.parse(random_drawing(edit rng, 6)))
  (row, column) = (rng.below(floor.height), rng.below(floor.width))
  (height, width) = (1 + rng.below(floor.height - row), 1 + rng.below(floor.width - column))
  piece = Piece { row, column, shape: shape(height, width) }
  (turned, moved) = (floor.turned(), floor.turn(piece))
  expect turned.has_all(moved.row, moved.column, height, width)
    == floor.has_all(row, column, height, width)
  expect turned.turn(moved) == piece and turned.square_count == floor.square_count
}
