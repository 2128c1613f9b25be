import ./helpers { cuttable, whole }

test "a size is two sides, in either order" {
  expect TileSize.read(each("2x3", "3x2")) == TileSize { short: 2, long: 3 }
  expect TileSize.read("127x1") == TileSize { short: 1, long: 127 }
}

test "anything else isn't a size" {
  expect TileSize.read(each("", "2", "2x", "x2", "0x1", "1x128", "-1x2", "1x2x3", "1.5x2")) is none
}

test "each side that's shortened takes one cut" {
  tile = cuttable(2, 3)
  expect tile.cuts_for(2, 3) == 0 and tile.cuts_for(3, 2) == 0
  expect tile.cuts_for(2, 2) == 1 and tile.cuts_for(1, 3) == 1
  expect tile.cuts_for(1, 1) == 2
  expect tile.cuts_for(3, 3) is none and tile.cuts_for(1, 4) is none
}

test "a tile is turned if that saves a cut" {
  expect cuttable(2, 3).cuts_for(1, 2) == 1 and cuttable(2, 3).cuts_for(2, 1) == 1
}

test "a tile that mustn't be cut has two shapes at most" {
  expect shapes([whole(1, 2)], 9, 9).map(shape => (shape.height, shape.width)) == [(1, 2), (2, 1)]
  expect shapes([whole(2, 2)], 9, 9).size == 1
  expect shapes([whole(1, 2)], 9, 1).size == 1
  expect shapes([], 9, 9).is_empty()
}

test "a piece comes from the tile that takes the fewest cuts, and then from the smallest" {
  expect best_shape([cuttable(2, 2), cuttable(1, 9)], 1, 1)?.tile == cuttable(1, 9)
  expect best_shape([cuttable(1, 9), cuttable(1, 3)], 1, 1)?.tile == cuttable(1, 3)
  expect best_shape([cuttable(1, 3), whole(1, 1)], 1, 1)?.tile == whole(1, 1)
}

test "the shapes with the fewest cuts come first" {
  expect shapes([cuttable(2, 2)], 9, 9).map(shape => shape.cuts) == [0, 1, 1, 2]
}
