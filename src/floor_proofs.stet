// What follows from a floor being tiled, and from its runs.
part of floor

pub proof fn tiling_fits(floor: Floor, pieces: [Piece], shapes: [Shape], piece: Piece) {
  require floor.is_tiled_by(pieces, shapes), pieces.has(piece)
  claim floor.fits(piece.row, piece.column, piece.shape.height, piece.shape.width)
  claim piece.row + piece.shape.height <= floor.height
    and piece.column + piece.shape.width <= floor.width
}

// Each piece has a top left square of its own.
pub proof fn tiling_has_few_pieces(floor: Floor, pieces: [Piece], shapes: [Shape]) {
  require floor.is_tiled_by(pieces, shapes)
  claim pieces.size <= floor.square_count

  prove every piece in pieces { piece.row < floor.height and piece.column < floor.width } by {
    tiling_fits(floor, pieces, shapes, piece)
  }

  few_pieces_start_before(floor, pieces, shapes, floor.height, 0)
}

proof fn few_pieces_start_before(
  floor: Floor,
  pieces: [Piece],
  shapes: [Shape],
  row: Int,
  column: Int,
) {
  require floor.is_tiled_by(pieces, shapes), every piece in pieces { piece.column < floor.width }
  require 0 <= row <= floor.height, 0 <= column <= floor.width, row < floor.height or column == 0
  claim pieces.count(piece => starts_before(piece, row, column))
    <= floor.runs.first_items(row * floor.width + column).count(run => run > 0)
  decreases (row, column)

  if column > 0 {
    few_pieces_start_before(floor, pieces, shapes, row, column - 1)
    prove pieces.count(piece => starts_before(piece, row, column))
      <= pieces.count(piece => starts_before(piece, row, column - 1))
        + pieces.count(piece => layout.covers(piece, row, column - 1))
    at = row * floor.width + column - 1
    prove floor.is_floor(row, column - 1) == (floor.runs[at] > 0)
  } else if row > 0 {
    few_pieces_start_before(floor, pieces, shapes, row - 1, floor.width)
  }
}

spec fn starts_before(piece: Piece, row: Int, column: Int) -> Bool {
  piece.row < row or (piece.row == row and piece.column < column)
}

proof fn run_is_unbroken(floor: Floor, top: Int, column: Int, height: Int) {
  require height >= 0
  claim (floor.run_at(top, column) >= height)
    == every row in top..top + height { floor.is_floor(row, column) }
  decreases height

  if height > 0 { run_is_unbroken(floor, top + 1, column, height - 1) }
}
