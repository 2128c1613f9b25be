import ./helpers { cuttable, whole }
import ./tiles { Side }

fn piece(row: Size, column: Size, height: Side, width: Side) -> Piece {
  Piece { row, column, shape: Shape { height, width, tile: whole(height, width), cuts: 0 } }
}

fn accepts(drawing: Str, pieces: [Piece]) -> Bool {
  tiles = [whole(1, 1), whole(1, 2), cuttable(2, 2)]
  Layout.checked(Room.parse(drawing), tiles, copy pieces) is not none
}

test "a gap or an overlap is refused" {
  expect accepts("...", [piece(0, 0, 1, 2), piece(0, 2, 1, 1)])
  expect not accepts("...", [piece(0, 0, 1, 2)])
  expect not accepts("...", [piece(0, 0, 1, 2), piece(0, 1, 1, 2)])
  expect not accepts("...", [])
}

test "a tile on a fixture or outside the room is refused" {
  expect not accepts(each(".#", ". \n ", "."), [piece(0, 0, 1, 2)])
  expect not accepts(".", [piece(0, 0, 2, 1)])
  expect not accepts(" .", [piece(0, 0, 1, 2)])
}

test "four corners can't meet, but three can beside a fixture" {
  three = [piece(0, 0, 1, 1), piece(0, 1, 1, 1), piece(1, 0, 1, 1)]
  expect accepts("..\n.#", three)
  expect not accepts("..\n..", three + [piece(1, 1, 1, 1)])
  expect accepts("..\n..", [piece(0, 0, 1, 1), piece(0, 1, 1, 1), piece(1, 0, 1, 2)])
}

test "a piece has to come from a tile in stock, with its cuts counted" {
  cut = Shape { height: 1, width: 1, tile: cuttable(2, 2), cuts: 2 }
  expect accepts(".", [Piece { row: 0, column: 0, shape: cut }])

  shape = each(
    Shape { ..cut, cuts: 1 },
    Shape { ..cut, tile: cuttable(3, 3) },
    Shape { ..cut, tile: whole(1, 2), cuts: 1 },
  )
  expect not accepts(".", [Piece { row: 0, column: 0, shape }])
}
