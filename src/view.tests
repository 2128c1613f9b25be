import ./helpers { as_drawn, whole_shape }

test "walls and margins are cropped off" {
  room = Room.parse("\n ####\n #..#\n #.##\n #..#\n ####")
  floor = View.of(room).floor
  expect floor.height == 3 and floor.width == 2 and floor.square_count == 5
  expect floor.has_all(0, 0, 3, 1) and not floor.has_all(0, 0, 2, 2)
  expect not floor.has(-1, 0) and not floor.has(0, 2)
}

test "a wide room is flipped" {
  room = Room.parse("..#\n...")
  floor = View.of(room).floor
  expect floor.height == 3 and floor.width == 2
  expect not floor.has(2, 0) and floor.has(2, 1)
}

test "pieces come back where the drawing has them" {
  room = Room.parse("#####\n#..##\n#...#")
  floor = View.of(room).floor
  expect as_drawn(room, floor.lay([whole_shape(2, 1), whole_shape(3, 1)])) == [
    Piece { row: 1, column: 1, shape: whole_shape(1, 2) },
    Piece { row: 2, column: 1, shape: whole_shape(1, 3) },
  ]
}
