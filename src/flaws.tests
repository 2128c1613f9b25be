import ./helpers { cuttable, rectangle, whole }

const hidden = Standard { hides_cuts: true }
const both = Standard { hides_cuts: true, min_strip: 2 }

fn piece(row: Size, column: Size, height: Side, width: Side, tile: Tile) -> Piece {
  Piece { row, column, shape: tile.shape(height, width) else panic("the tile gives this piece") }
}

test "a cut is hidden by a wall, a fixture or the outside, and by nothing that's only at a corner" {
  room = Room.parse(each("..\n..", ".##.\n....\n....\n....", ".  .\n....\n....\n...."))
  at = if room.width == 2 { 0 } else { 1 }
  expect hidden.flaws(room, piece(at, at, 2, 2, cuttable(2, 3))) == 0
}

test "a cut is on show if there's floor along any part of it" {
  room = Room.parse(each("#.#\n...\n#.#", ".##\n...\n##."))
  expect hidden.flaws(room, piece(1, 0, 1, 3, cuttable(3, 3))) == 1
  expect Standard { min_strip: 1 }.flaws(room, piece(1, 0, 1, 3, cuttable(3, 3))) == 0
}

test "a cut can have two flaws, and a piece four" {
  room = Room.parse(rectangle(3, 3))
  expect both.flaws(room, piece(1, 0, 1, 3, cuttable(3, 3))) == 2
  expect both.flaws(room, piece(1, 1, 1, 1, cuttable(3, 3))) == 4
  expect Standard {}.flaws(room, piece(1, 1, 1, 1, cuttable(3, 3))) == 0
}

test "only a cut can be thin" {
  room = Room.parse(rectangle(1, 4))
  expect both.flaws(room, piece(0, 0, 1, 1, whole(1, 1))) == 0
  expect both.flaws(room, piece(0, 0, 1, 2, cuttable(1, 6))) == 0
  expect both.flaws(room, piece(0, 0, 1, 1, cuttable(1, 6))) == 1
  expect both.flaws(room, piece(0, 0, 1, 4, cuttable(4, 4))) == 1
}

test "it cuts a side with no floor along it, and then the first of top, bottom, left, right" {
  room = Room.parse(rectangle(3, 3))
  (row, column, down, across) = each(
    (0, 0, Border.top, Border.left),
    (2, 2, Border.bottom, Border.right),
    (1, 1, Border.top, Border.left),
  )
  expect way_to_cut(room, piece(row, column, 1, 1, cuttable(2, 2))) == Way { down, across }
}

test "a square piece is cut in whichever direction hides the cut" {
  room = Room.parse(rectangle(3, 3))
  tile = cuttable(1, 2)
  expect way_to_cut(room, piece(1, 2, 1, 1, tile)) == Way { down: none, across: :right }
  expect way_to_cut(room, piece(2, 0, 1, 1, tile)) == Way { down: :bottom, across: none }
  expect way_to_cut(room, piece(1, 1, 1, 1, tile)) == Way { down: :top, across: none }
}

test "a piece comes from a larger tile if that saves a flaw, and otherwise from the smallest" {
  room = Room.parse(rectangle(6, 3))
  stock = [cuttable(2, 9), cuttable(3, 3), cuttable(2, 7)]
  middle = piece(2, 0, 2, 3, cuttable(3, 3))
  expect hidden.with_best_tile(room, stock, middle).shape.tile == cuttable(2, 7)
  expect hidden.with_best_tile(room, stock, Piece { ..middle, row: 0 }).shape.tile == cuttable(3, 3)
  expect Standard { min_strip: 9 }.with_best_tile(room, stock, middle) == middle
}
