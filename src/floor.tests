import random
import ./helpers { random_drawing, whole_shape }
import ./room { Room }
import ./view { View }

test "a piece fits a floor just where it fits after both have had a half turn" (seed: u64) {
  var rng = random.new(seed)
  floor = View.of(Room.parse(random_drawing(edit rng, 6))).floor
  (row, column) = (rng.below(floor.height), rng.below(floor.width))
  (height, width) = (1 + rng.below(floor.height - row), 1 + rng.below(floor.width - column))
  piece = Piece { row, column, shape: whole_shape(height, width) }
  (turned, moved) = (floor.half_turned(), floor.opposite_of(piece))
  expect turned.has_all(moved.row, moved.column, height, width)
    == floor.has_all(row, column, height, width)
  expect turned.opposite_of(moved) == piece and turned.square_count == floor.square_count
}
