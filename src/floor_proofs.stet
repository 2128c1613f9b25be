// What follows from a floor being tiled, and from its runs.
part of floor

pub proof fn tiling_fits(floor: Floor, pieces: [Piece], shapes: [Shape], piece: Piece) {
  require floor.is_tiled_by(pieces, shapes), pieces.has(piece)
  claim floor.fits(piece.row, piece.column, piece.shape.height, piece.shape.width)
  claim piece.row + piece.shape.height <= floor.height
    and piece.column + piece.shape.width <= floor.width
}

// Each piece has a top left square of its own.
pub proof fn tiling_has_few_pieces(floor: Floor, pieces: [Piece], shapes: [Shape]) {
  require floor.is_tiled_by(pieces, shapes)
  claim pieces.size <= floor.square_count

  prove every piece in pieces { piece.row < floor.height and piece.column < floor.width } by {
    tiling_fits(floor, pieces, shapes, piece)
  }

  few_pieces_start_before(floor, pieces, shapes, floor.height, 0)
}

proof fn few_pieces_start_before(
  floor: Floor,
  pieces: [Piece],
  shapes: [Shape],
  row: Int,
  column: Int,
) {
  require floor.is_tiled_by(pieces, shapes), every piece in pieces { piece.column < floor.width }
  require 0 <= row <= floor.height, 0 <= column <= floor.width, row < floor.height or column == 0
  claim pieces.count(piece => starts_before(piece, row, column))
    <= floor.runs.first_items(row * floor.width + column).count(run => run > 0)
  decreases (row, column)

  if column > 0 {
    few_pieces_start_before(floor, pieces, shapes, row, column - 1)
    prove pieces.count(piece => starts_before(piece, row, column))
      <= pieces.count(piece => starts_before(piece, row, column - 1))
        + pieces.count(piece => layout.covers(piece, row, column - 1))
    at = row * floor.width + column - 1
    prove floor.is_floor(row, column - 1) == (floor.runs[at] > 0)
  } else if row > 0 {
    few_pieces_start_before(floor, pieces, shapes, row - 1, floor.width)
  }
}

spec fn starts_before(piece: Piece, row: Int, column: Int) -> Bool {
  piece.row < row or (piece.row == row and piece.column < column)
}

proof fn run_is_unbroken(floor: Floor, top: Int, column: Int, height: Int) {
  require height >= 0
  claim (floor.run_at(top, column) >= height)
    == every row in top..top + height { floor.is_floor(row, column) }
  decreases height

  if height > 0 { run_is_unbroken(floor, top + 1, column, height - 1) }
}

// Cropping, flipping and keeping only the best tile for each shape hide no layout from the sweep.
pub proof fn every_layout_can_be_swept(
  floor: Floor,
  shapes: [Shape],
  room: Room,
  stock: [Tile],
  pieces: [Piece],
) {
  require floor.is_view_of(room), tiles.has_every_shape(shapes, stock, floor.height, floor.width)
  require layout.keeps_the_rules(room, stock, pieces)
  claim floor.is_tiled_by(floor.view_all(pieces, shapes), shapes)
  claim layout.has_no_crossroads(floor.view_all(pieces, shapes))
  claim every i in 0..pieces.size { floor.shows(pieces[i], floor.view_all(pieces, shapes)[i]) }
  claim layout.cuts_in(floor.view_all(pieces, shapes)) <= layout.cuts_in(pieces)

  seen = floor.view_all(pieces, shapes)
  prove every piece in pieces {
    floor.shows(piece, floor.view(piece, shapes)) and shapes.has(floor.view(piece, shapes).shape)
  } by {
    piece_can_be_swept(floor, shapes, room, stock, pieces, piece)
  }

  prove every row: Int, column: Int {
    seen.count(piece => layout.covers(piece, row, column)) == Int(floor.is_floor(row, column))
      and seen.count(piece => layout.has_corner(piece, row, column)) < 4
  } by {
    square_looks_the_same(floor, room, stock, pieces, seen, row, column)
  }
}

pub spec fn Floor.view_all(self, pieces: [Piece], shapes: [Shape]) -> [Piece] {
  claim result.size == pieces.size

  pieces.map(piece => @view(piece, shapes))
}

spec fn Floor.view(self, piece: Piece, shapes: [Shape]) -> Piece {
  (down, across) = (max(piece.row - @top, 0), max(piece.column - @left, 0))
  shape = shapes.first_where(shape => @shows_shape(piece.shape, shape)) else piece.shape
  if @is_flipped {
    Piece { row: across, column: down, shape }
  } else {
    Piece { row: down, column: across, shape }
  }
}

spec fn Floor.shows_shape(self, drawn: Shape, seen: Shape) -> Bool {
  seen.cuts <= drawn.cuts
    and if @is_flipped {
      seen.height == drawn.width and seen.width == drawn.height
    } else {
      seen.height == drawn.height and seen.width == drawn.width
    }
}

pub spec fn Floor.shows(self, drawn: Piece, seen: Piece) -> Bool {
  (down, across) = if @is_flipped { (seen.column, seen.row) } else { (seen.row, seen.column) }
  drawn.row == @top + down
    and drawn.column == @left + across
    and @shows_shape(drawn.shape, seen.shape)
}

pub proof fn sides_look_the_same(floor: Floor, room: Room, drawn: Piece, seen: Piece) {
  require floor.is_view_of(room), floor.shows(drawn, seen)

  spec is_flipped = floor.is_flipped
  claim floor.touches(seen.row - 1, seen.column, 1, seen.shape.width)
    == is_beside_floor(room, drawn, if is_flipped { :left } else { :top })
  claim floor.touches(seen.row + seen.shape.height, seen.column, 1, seen.shape.width)
    == is_beside_floor(room, drawn, if is_flipped { :right } else { :bottom })
  claim floor.touches(seen.row, seen.column - 1, seen.shape.height, 1)
    == is_beside_floor(room, drawn, if is_flipped { :top } else { :left })
  claim floor.touches(seen.row, seen.column + seen.shape.width, seen.shape.height, 1)
    == is_beside_floor(room, drawn, if is_flipped { :bottom } else { :right })
}

proof fn piece_can_be_swept(
  floor: Floor,
  shapes: [Shape],
  room: Room,
  stock: [Tile],
  pieces: [Piece],
  piece: Piece,
) {
  require floor.is_view_of(room), tiles.has_every_shape(shapes, stock, floor.height, floor.width)
  require layout.keeps_the_rules(room, stock, pieces), pieces.has(piece)
  claim floor.shows(piece, floor.view(piece, shapes))
    and shapes.has(floor.view(piece, shapes).shape)

  (height, width) = (piece.shape.height, piece.shape.width)
  (last_row, last_column) = (piece.row + height - 1, piece.column + width - 1)
  prove pieces.count(each => layout.covers(each, piece.row, piece.column)) > 0
  prove pieces.count(each => layout.covers(each, last_row, last_column)) > 0
  prove room.is_floor(piece.row, piece.column) and room.is_floor(last_row, last_column)
  prove stock.has(piece.shape.tile)
  prove piece.shape.tile.cuts_for(height, width) == piece.shape.cuts
  prove any shape in shapes { floor.shows_shape(piece.shape, shape) }
}

proof fn square_looks_the_same(
  floor: Floor,
  room: Room,
  stock: [Tile],
  pieces: [Piece],
  seen: [Piece],
  row: Int,
  column: Int,
) {
  require floor.is_view_of(room), layout.keeps_the_rules(room, stock, pieces)
  require seen.size == pieces.size, every i in 0..pieces.size { floor.shows(pieces[i], seen[i]) }
  claim seen.count(piece => layout.covers(piece, row, column)) == Int(floor.is_floor(row, column))
  claim seen.count(piece => layout.has_corner(piece, row, column)) < 4

  if 0 <= row < 1 << 60 and 0 <= column < 1 << 60 {
    counts_are_the_same(floor, pieces, seen, row, column)
    down = floor.top + if floor.is_flipped { column } else { row }
    across = floor.left + if floor.is_flipped { row } else { column }
    prove pieces.count(piece => layout.covers(piece, down, across))
      == Int(room.is_floor(down, across))
    prove pieces.count(piece => layout.has_corner(piece, down, across)) < 4
  }
}

proof fn counts_are_the_same(floor: Floor, pieces: [Piece], seen: [Piece], row: Int, column: Int) {
  require seen.size == pieces.size, every i in 0..pieces.size { floor.shows(pieces[i], seen[i]) }

  spec down = floor.top + if floor.is_flipped { column } else { row }
  spec across = floor.left + if floor.is_flipped { row } else { column }
  claim seen.count(piece => layout.covers(piece, row, column))
    == pieces.count(piece => layout.covers(piece, down, across))
  claim seen.count(piece => layout.has_corner(piece, row, column))
    == pieces.count(piece => layout.has_corner(piece, down, across))

  if pieces.size > 0 {
    counts_are_the_same(floor, pieces[1..], seen[1..], row, column)
  }
}
