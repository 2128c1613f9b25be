// The squares that a sweep crosses, a row at a time. A floor has its own coordinates, and only a
// View knows where it lies in the drawing.
part floor_proofs

import ./layout { Piece }
import ./tiles { Shape, Side }

pub type Floor {
  runs: List<u32>,  // for each square, how many floor squares start there and go straight down
  pub readonly height: Size,
  pub readonly width: Size,
  pub readonly square_count: Size,
}
  claim @runs.size == (@height + 1) * @width and @square_count == @runs.count(run => run > 0)
  claim every row in 0..@height {
    every column in 0..@width { is_run(@runs, @width, row * @width + column) }
  }
  claim every at in @height * @width..@runs.size { @runs[at] == 0 }

spec fn is_run(runs: [u32], width: Int, at: Int) -> Bool {
  0 <= at
    and 0 <= at + width < runs.size
    and at < runs.size
    and (runs[at] == 0 or runs[at] == runs[at + width] + 1)
}

// Takes whether each square is floor.
pub fn Floor.filled_by(height: Size, width: Size, is_floor: fn(Int, Int) -> Bool) -> Floor {
  claim result.height == height and result.width == width
  claim every row in 0..height {
    every column in 0..width { result.is_floor(row, column) == is_floor(row, column) }
  }

  var runs = List.filled((height + 1) * width, u32(0))
  for row in reverse 0..height {
    invariant every at in 0..runs.size {
      if at < row * width or at >= height * width { runs[at] == 0 }
    }

    invariant every r in row..height {
      every c in 0..width {
        is_run(runs, width, r * width + c) and (runs[r * width + c] > 0) == is_floor(r, c)
      }
    }

    for column in 0..width {
      at = row * width + column
      if is_floor(row, column) { runs[at] = runs[at + width] + 1 }
    }
  }

  square_count = runs.count(run => run > 0)
  Floor { runs, height, width, square_count }
}

// A sweep crosses this from the floor's far end.
pub fn Floor.half_turned(self) -> Floor {
  Floor.filled_by(@height, @width, (row, column) => @has(@height - 1 - row, @width - 1 - column))
}

// Returns the piece at the opposite place, which is where it lies on the half-turned floor.
pub fn Floor.opposite_of(self, piece: Piece) -> Piece {
  Piece { row, column, shape } = piece
  Piece { row: @height - row - shape.height, column: @width - column - shape.width, shape }
}

pub spec fn Floor.is_floor(self, row: Int, column: Int) -> Bool { @run_at(row, column) > 0 }

spec fn Floor.run_at(self, row: Int, column: Int) -> Int {
  if 0 <= row < @height and 0 <= column < @width {
    @runs.get(row * @width + column) else 0
  } else {
    0
  }
}

pub spec fn Floor.fits(self, top: Int, left: Int, height: Int, width: Int) -> Bool {
  every column in left..left + width {
    every row in top..top + height { @is_floor(row, column) }
  }
}

pub spec fn Floor.touches(self, top: Int, left: Int, height: Int, width: Int) -> Bool {
  any row in top..top + height {
    any column in left..left + width { @is_floor(row, column) }
  }
}

// True if the pieces cover each floor square once and nothing else, in the floor's own coordinates.
pub spec fn Floor.is_tiled_by(self, pieces: [Piece], shapes: [Shape]) -> Bool {
  (every piece in pieces { shapes.has(piece.shape) }) and every row: Int, column: Int {
    pieces.count(piece => layout.covers(piece, row, column)) == Int(@is_floor(row, column))
  }
}

// Returns how many floor squares start at this one and go straight down.
pub inline fn Floor.run(self, row: Int, column: Int) -> Int {
  if 0 <= row < @height and 0 <= column < @width { @runs[row * @width + column] } else { 0 }
}

pub fn Floor.has(self, row: Int, column: Int) -> Bool {
  claim result == @is_floor(row, column)

  @run(row, column) > 0
}

pub inline fn Floor.has_all(self, top: Int, left: Int, height: Int, width: Int) -> Bool {
  for column in left..left + width {
    if @run(top, column) < height { return false }
  }

  true
}

pub inline fn Floor.has_any(self, top: Int, left: Int, height: Int, width: Int) -> Bool {
  claim result == @touches(top, left, height, width)

  for row in top..top + height {
    for column in left..left + width {
      if @has(row, column) { return true }
    }
  }

  false
}

// Visits each shape that fits with its top left corner on this square, and its position in the
// list.
pub inline fn Floor.each_fitting(
  self,
  shapes: [Shape],
  widest: Side,
  row: Int,
  column: Int,
  visit: fn(Int, Shape),
) {
  proved require @is_floor(row, column)

  tallest = @tallest(widest, row, column)
  for index, shape in shapes {
    if shape.height <= tallest[shape.width] { visit(index, shape) }
  }
}

// Returns the height of the tallest shape that would fit, for each width.
inline fn Floor.tallest(self, widest: Side, row: Int, column: Int) -> [u8; tiles.max_side + 1] {
  proved require @is_floor(row, column)
  claim every width in 1..=widest {
    every height in 1..=tiles.max_side {
      (height <= result[width]) == @fits(row, column, height, width)
    }
  }

  var tallest = [u8(0); tiles.max_side + 1], height: u32 = tiles.max_side
  start = row * @width + column
  for offset, run in @runs[start..start + min(widest, @width - column)] {
    invariant height <= tiles.max_side
      and every h in 1..=tiles.max_side { (h <= height) == @fits(row, column, h, offset) }
    invariant every w in 1..=offset {
      every h in 1..=tiles.max_side { (h <= tallest[w]) == @fits(row, column, h, w) }
    }

    invariant every w in offset + 1..=tiles.max_side { tallest[w] == 0 }

    prove every h in 1..=tiles.max_side {
      (h <= run) == every r in row..row + h { @is_floor(r, column + offset) }
    } by {
      run_is_unbroken(self, row, column + offset, h)
    }

    height = min(height, run)
    tallest[offset + 1] = u8(height)
  }

  tallest
}

// Lays each shape in turn on the first bare square, in the floor's own coordinates.
pub fn Floor.lay(self, shapes: [Shape]) -> List<Piece> {
  claim every piece in result { shapes.has(piece.shape) }

  var pieces = List<Piece>(), covered_to = List.filled(@width, 0)
  for row in 0..@height {
    for column in 0..@width {
      if not @has(row, column) or covered_to[column] > row { continue }
      shape = shapes[pieces.size]
      covered_to[column..column + shape.width].fill(row + shape.height)
      pieces.push(Piece { row, column, shape })
    }
  }

  pieces
}
