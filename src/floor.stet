// The room as the sweep sees it: cropped to its floor, and flipped over its diagonal if that makes
// the rows shorter. The edge runs along a row, and each column multiplies the number of edges.
import ./layout { Piece }
import ./room { Room }
import ./tiles { Shape, Side }

pub type Floor {
  runs: List<u32>,  // for each square, how many floor squares start there and go straight down
  top: Size,
  left: Size,
  is_flipped: Bool,
  pub readonly height: Size,
  pub readonly width: Size,
  pub readonly square_count: Size,
}

pub fn Floor.of(room: Room) -> Floor {
  claim result.width <= result.height

  var top = room.height(), left = room.width, bottom = 0, right = 0, square_count = 0
  for row in 0..room.height() {
    for column in 0..room.width {
      if not room.is_floor(row, column) { continue }
      (top, bottom) = (min(top, row), max(bottom, row + 1))
      (left, right) = (min(left, column), max(right, column + 1))
      square_count += 1
    }
  }

  (rows, columns) = (bottom - top, right - left)
  (height, width, is_flipped) = (max(rows, columns), min(rows, columns), columns > rows)
  var runs = List.filled((height + 1) * width, u32(0))
  for row in reverse 0..height {
    for column in 0..width {
      (down, across) = if is_flipped { (column, row) } else { (row, column) }
      at = row * width + column
      if room.is_floor(top + down, left + across) { runs[at] = runs[at + width] + 1 }
    }
  }

  Floor { runs, top, left, is_flipped, height, width, square_count }
}

// Returns how many floor squares start at this one and go straight down.
pub inline fn Floor.run(self, row: Int, column: Int) -> Int {
  if 0 <= row < @height and 0 <= column < @width { @runs[row * @width + column] } else { 0 }
}

pub fn Floor.has(self, row: Int, column: Int) -> Bool { @run(row, column) > 0 }

pub inline fn Floor.has_all(self, top: Int, left: Int, height: Int, width: Int) -> Bool {
  for column in left..left + width {
    if @run(top, column) < height { return false }
  }

  true
}

// Visits each shape that fits with its top left corner on this square, and its position in the
// list.
pub inline fn Floor.each_fitting(
  self,
  shapes: [Shape],
  widest: Side,
  row: Int,
  column: Int,
  visit: fn(Int, Shape),
) {
  // For each width, the tallest shape that would fit.
  var tallest = [u8(0); tiles.max_side + 1], height: u32 = tiles.max_side
  start = row * @width + column
  for offset, run in @runs[start..start + min(widest, @width - column)] {
    height = min(height, run)
    tallest[offset + 1] = u8(height)
  }

  for index, shape in shapes {
    if shape.height <= tallest[shape.width] { visit(index, shape) }
  }
}

// Lays each shape in turn on the first bare square, and returns the pieces in the drawing's
// coordinates and reading order.
pub fn Floor.pieces(self, shapes: [Shape]) -> List<Piece> {
  var pieces = List<Piece>(), covered_to = List.filled(@width, 0)
  for row in 0..@height {
    for column in 0..@width {
      if not @has(row, column) or covered_to[column] > row { continue }
      shape = shapes[pieces.size]
      covered_to[column..column + shape.width].fill(row + shape.height)
      pieces.push(@piece(row, column, shape))
    }
  }

  pieces.sorted_by(piece => (piece.row, piece.column))
}

fn Floor.piece(self, row: Size, column: Size, shape: Shape) -> Piece {
  if not @is_flipped {
    return Piece { row: @top + row, column: @left + column, shape }
  }

  flipped = Shape { ..shape, height: shape.width, width: shape.height }
  Piece { row: @top + column, column: @left + row, shape: flipped }
}
