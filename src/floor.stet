// The room as the sweep sees it: cropped to its floor, and flipped over its diagonal if that makes
// the rows shorter. The edge runs along a row, and each column multiplies the number of edges.
part floor_proofs

import ./flaws { is_beside_floor }
import ./layout { Piece }
import ./room { Room }
import ./tiles { Shape, Side, Tile }

pub type Floor {
  runs: List<u32>,  // for each square, how many floor squares start there and go straight down
  top: Size,
  left: Size,
  pub readonly is_flipped: Bool,
  pub readonly height: Size,
  pub readonly width: Size,
  pub readonly square_count: Size,
}
  claim @runs.size == (@height + 1) * @width and @square_count == @runs.count(run => run > 0)
  claim every row in 0..@height {
    every column in 0..@width { is_run(@runs, @width, row * @width + column) }
  }
  claim every at in @height * @width..@runs.size { @runs[at] == 0 }

spec fn is_run(runs: [u32], width: Int, at: Int) -> Bool {
  0 <= at
    and 0 <= at + width < runs.size
    and at < runs.size
    and (runs[at] == 0 or runs[at] == runs[at + width] + 1)
}

pub fn Floor.of(room: Room) -> Floor {
  claim result.width <= result.height
  claim result.is_view_of(room)

  var top = room.height(), left = room.width, bottom = 0, right = 0
  for row in 0..room.height() {
    invariant every r: Int, c: Int {
      if room.is_floor(r, c) and r < row { top <= r < bottom and left <= c < right }
    }

    for column in 0..room.width {
      invariant every r: Int, c: Int {
        if room.is_floor(r, c) and (r, c) < (row, column) {
          top <= r < bottom and left <= c < right
        }
      }

      if not room.is_floor(row, column) { continue }
      (top, bottom) = (min(top, row), max(bottom, row + 1))
      (left, right) = (min(left, column), max(right, column + 1))
    }
  }

  (rows, columns) = (bottom - top, right - left)
  (height, width, is_flipped) = (max(rows, columns), min(rows, columns), columns > rows)
  var runs = List.filled((height + 1) * width, u32(0))
  for row in reverse 0..height {
    invariant every at in 0..runs.size {
      if at < row * width or at >= height * width { runs[at] == 0 }
    }

    invariant every r in row..height {
      every c in 0..width {
        is_run(runs, width, r * width + c)
          and (runs[r * width + c] > 0)
            == if is_flipped {
              room.is_floor(top + c, left + r)
            } else {
              room.is_floor(top + r, left + c)
            }
      }
    }

    for column in 0..width {
      (down, across) = if is_flipped { (column, row) } else { (row, column) }
      at = row * width + column
      if room.is_floor(top + down, left + across) { runs[at] = runs[at + width] + 1 }
    }
  }

  square_count = runs.count(run => run > 0)
  Floor { runs, top, left, is_flipped, height, width, square_count }
}

// Returns the floor after a half turn, for a sweep to cross from its far end.
pub fn Floor.turned(self) -> Floor {
  var runs = List.filled((@height + 1) * @width, u32(0))
  for row in reverse 0..@height {
    invariant every at in 0..runs.size {
      if at < row * @width or at >= @height * @width { runs[at] == 0 }
    }

    invariant every r in row..@height {
      every c in 0..@width { is_run(runs, @width, r * @width + c) }
    }

    for column in 0..@width {
      at = row * @width + column
      if @has(@height - 1 - row, @width - 1 - column) { runs[at] = runs[at + @width] + 1 }
    }
  }

  Floor { ..self, square_count: runs.count(run => run > 0), runs }
}

// Returns where a piece lies after a half turn of the floor.
pub fn Floor.turn(self, piece: Piece) -> Piece {
  Piece { row, column, shape } = piece
  Piece { row: @height - row - shape.height, column: @width - column - shape.width, shape }
}

// True if no floor square is lost or added.
pub spec fn Floor.is_view_of(self, room: Room) -> Bool {
  every row: Int, column: Int {
    (down, across) = (row - @top, column - @left)
    room.is_floor(row, column)
      == if @is_flipped { @is_floor(across, down) } else { @is_floor(down, across) }
  }
}

pub spec fn Floor.is_floor(self, row: Int, column: Int) -> Bool { @run_at(row, column) > 0 }

spec fn Floor.run_at(self, row: Int, column: Int) -> Int {
  if 0 <= row < @height and 0 <= column < @width {
    @runs.get(row * @width + column) else 0
  } else {
    0
  }
}

pub spec fn Floor.fits(self, top: Int, left: Int, height: Int, width: Int) -> Bool {
  every column in left..left + width {
    every row in top..top + height { @is_floor(row, column) }
  }
}

pub spec fn Floor.touches(self, top: Int, left: Int, height: Int, width: Int) -> Bool {
  any row in top..top + height {
    any column in left..left + width { @is_floor(row, column) }
  }
}

// True if the pieces cover each floor square once and nothing else, in the floor's own coordinates.
pub spec fn Floor.is_tiled_by(self, pieces: [Piece], shapes: [Shape]) -> Bool {
  (every piece in pieces { shapes.has(piece.shape) }) and every row: Int, column: Int {
    pieces.count(piece => layout.covers(piece, row, column)) == Int(@is_floor(row, column))
  }
}

// Returns how many floor squares start at this one and go straight down.
pub inline fn Floor.run(self, row: Int, column: Int) -> Int {
  if 0 <= row < @height and 0 <= column < @width { @runs[row * @width + column] } else { 0 }
}

pub fn Floor.has(self, row: Int, column: Int) -> Bool {
  claim result == @is_floor(row, column)

  @run(row, column) > 0
}

pub inline fn Floor.has_all(self, top: Int, left: Int, height: Int, width: Int) -> Bool {
  for column in left..left + width {
    if @run(top, column) < height { return false }
  }

  true
}

pub inline fn Floor.has_any(self, top: Int, left: Int, height: Int, width: Int) -> Bool {
  claim result == @touches(top, left, height, width)

  for row in top..top + height {
    for column in left..left + width {
      if @has(row, column) { return true }
    }
  }

  false
}

// Visits each shape that fits with its top left corner on this square, and its position in the
// list.
pub inline fn Floor.each_fitting(
  self,
  shapes: [Shape],
  widest: Side,
  row: Int,
  column: Int,
  visit: fn(Int, Shape),
) {
  proved require @is_floor(row, column)

  tallest = @tallest(widest, row, column)
  for index, shape in shapes {
    if shape.height <= tallest[shape.width] { visit(index, shape) }
  }
}

// Returns the height of the tallest shape that would fit, for each width.
inline fn Floor.tallest(self, widest: Side, row: Int, column: Int) -> [u8; tiles.max_side + 1] {
  proved require @is_floor(row, column)
  claim every width in 1..=widest {
    every height in 1..=tiles.max_side {
      (height <= result[width]) == @fits(row, column, height, width)
    }
  }

  var tallest = [u8(0); tiles.max_side + 1], height: u32 = tiles.max_side
  start = row * @width + column
  for offset, run in @runs[start..start + min(widest, @width - column)] {
    invariant height <= tiles.max_side
      and every h in 1..=tiles.max_side { (h <= height) == @fits(row, column, h, offset) }
    invariant every w in 1..=offset {
      every h in 1..=tiles.max_side { (h <= tallest[w]) == @fits(row, column, h, w) }
    }

    invariant every w in offset + 1..=tiles.max_side { tallest[w] == 0 }

    prove every h in 1..=tiles.max_side {
      (h <= run) == every r in row..row + h { @is_floor(r, column + offset) }
    } by {
      run_is_unbroken(self, row, column + offset, h)
    }

    height = min(height, run)
    tallest[offset + 1] = u8(height)
  }

  tallest
}

// Lays each shape in turn on the first bare square, in the floor's own coordinates.
pub fn Floor.lay(self, shapes: [Shape]) -> List<Piece> {
  claim every piece in result { shapes.has(piece.shape) }

  var pieces = List<Piece>(), covered_to = List.filled(@width, 0)
  for row in 0..@height {
    for column in 0..@width {
      if not @has(row, column) or covered_to[column] > row { continue }
      shape = shapes[pieces.size]
      covered_to[column..column + shape.width].fill(row + shape.height)
      pieces.push(Piece { row, column, shape })
    }
  }

  pieces
}

// Returns a piece in the drawing's coordinates.
pub fn Floor.as_drawn(self, piece: Piece) -> Piece {
  claim @shows(result, piece)
    and result.shape.tile == piece.shape.tile
    and result.shape.cuts == piece.shape.cuts

  Piece { row, column, shape } = piece
  if not @is_flipped {
    return Piece { row: @top + row, column: @left + column, shape }
  }

  flipped = Shape { ..shape, height: shape.width, width: shape.height }
  Piece { row: @top + column, column: @left + row, shape: flipped }
}
