// The room as the sweep sees it: cropped to its floor, and flipped over its diagonal if that makes
// the rows shorter. The edge runs along a row, and each column multiplies the number of edges.
part view_proofs

import ./flaws { is_beside_floor }
import ./floor { Floor }
import ./layout { Piece }
import ./room { Room }
import ./tiles { Shape, Tile }

// A floor, and where it lies in the drawing.
pub type View { pub readonly floor: Floor, pub readonly is_flipped: Bool, top: Size, left: Size }

pub fn View.of(room: Room) -> View {
  claim result.floor.width <= result.floor.height
  claim result.is_of(room)

  var top = room.height(), left = room.width, bottom = 0, right = 0
  for row in 0..room.height() {
    for column in 0..room.width {
      invariant every r: Int, c: Int {
        if room.is_floor(r, c) and (r, c) < (row, column) {
          top <= r < bottom and left <= c < right
        }
      }

      if not room.is_floor(row, column) { continue }
      (top, bottom) = (min(top, row), max(bottom, row + 1))
      (left, right) = (min(left, column), max(right, column + 1))
    }
  }

  (rows, columns) = (bottom - top, right - left)
  (height, width, is_flipped) = (max(rows, columns), min(rows, columns), columns > rows)
  floor = Floor.filled_by(height, width, (row, column) => {
    (down, across) = if is_flipped { (column, row) } else { (row, column) }
    room.is_floor(top + down, left + across)
  })

  View { floor, is_flipped, top, left }
}

// True if no floor square is lost or added.
pub spec fn View.is_of(self, room: Room) -> Bool {
  every row: Int, column: Int {
    (down, across) = (row - @top, column - @left)
    room.is_floor(row, column)
      == if @is_flipped { @floor.is_floor(across, down) } else { @floor.is_floor(down, across) }
  }
}

// Returns a piece in the drawing's coordinates.
pub fn View.as_drawn(self, piece: Piece) -> Piece {
  claim @shows(result, piece)
    and result.shape.tile == piece.shape.tile
    and result.shape.cuts == piece.shape.cuts

  Piece { row, column, shape } = piece
  if not @is_flipped {
    return Piece { row: @top + row, column: @left + column, shape }
  }

  flipped = Shape { ..shape, height: shape.width, width: shape.height }
  Piece { row: @top + column, column: @left + row, shape: flipped }
}
