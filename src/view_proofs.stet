// Why cropping and flipping change nothing about a layout.
part of view

// Cropping, flipping and keeping only the best tile for each shape hide no layout from the sweep.
pub proof fn every_layout_can_be_swept(
  view: View,
  shapes: [Shape],
  room: Room,
  stock: [Tile],
  pieces: [Piece],
) {
  require view.is_of(room),
    tiles.has_every_shape(shapes, stock, view.floor.height, view.floor.width)
  require layout.keeps_the_rules(room, stock, pieces)
  claim view.floor.is_tiled_by(view.see_all(pieces, shapes), shapes)
  claim layout.has_no_crossroads(view.see_all(pieces, shapes))
  claim every i in 0..pieces.size { view.shows(pieces[i], view.see_all(pieces, shapes)[i]) }
  claim layout.cuts_in(view.see_all(pieces, shapes)) <= layout.cuts_in(pieces)

  seen = view.see_all(pieces, shapes)
  prove every piece in pieces {
    view.shows(piece, view.see(piece, shapes)) and shapes.has(view.see(piece, shapes).shape)
  } by {
    piece_can_be_swept(view, shapes, room, stock, pieces, piece)
  }

  prove every row: Int, column: Int {
    seen.count(piece => layout.covers(piece, row, column)) == Int(view.floor.is_floor(row, column))
      and seen.count(piece => layout.has_corner(piece, row, column)) < 4
  } by {
    square_looks_the_same(view, room, stock, pieces, seen, row, column)
  }
}

pub spec fn View.see_all(self, pieces: [Piece], shapes: [Shape]) -> [Piece] {
  claim result.size == pieces.size

  pieces.map(piece => @see(piece, shapes))
}

spec fn View.see(self, piece: Piece, shapes: [Shape]) -> Piece {
  (down, across) = (max(piece.row - @top, 0), max(piece.column - @left, 0))
  shape = shapes.first_where(shape => @shows_shape(piece.shape, shape)) else piece.shape
  if @is_flipped {
    Piece { row: across, column: down, shape }
  } else {
    Piece { row: down, column: across, shape }
  }
}

spec fn View.shows_shape(self, drawn: Shape, seen: Shape) -> Bool {
  seen.cuts <= drawn.cuts
    and if @is_flipped {
      seen.height == drawn.width and seen.width == drawn.height
    } else {
      seen.height == drawn.height and seen.width == drawn.width
    }
}

pub spec fn View.shows(self, drawn: Piece, seen: Piece) -> Bool {
  (down, across) = if @is_flipped { (seen.column, seen.row) } else { (seen.row, seen.column) }
  drawn.row == @top + down
    and drawn.column == @left + across
    and @shows_shape(drawn.shape, seen.shape)
}

pub proof fn sides_look_the_same(view: View, room: Room, drawn: Piece, seen: Piece) {
  require view.is_of(room), view.shows(drawn, seen)

  spec is_flipped = view.is_flipped
  claim view.floor.touches(seen.row - 1, seen.column, 1, seen.shape.width)
    == is_beside_floor(room, drawn, if is_flipped { :left } else { :top })
  claim view.floor.touches(seen.row + seen.shape.height, seen.column, 1, seen.shape.width)
    == is_beside_floor(room, drawn, if is_flipped { :right } else { :bottom })
  claim view.floor.touches(seen.row, seen.column - 1, seen.shape.height, 1)
    == is_beside_floor(room, drawn, if is_flipped { :top } else { :left })
  claim view.floor.touches(seen.row, seen.column + seen.shape.width, seen.shape.height, 1)
    == is_beside_floor(room, drawn, if is_flipped { :bottom } else { :right })
}

proof fn piece_can_be_swept(
  view: View,
  shapes: [Shape],
  room: Room,
  stock: [Tile],
  pieces: [Piece],
  piece: Piece,
) {
  require view.is_of(room),
    tiles.has_every_shape(shapes, stock, view.floor.height, view.floor.width)
  require layout.keeps_the_rules(room, stock, pieces), pieces.has(piece)
  claim view.shows(piece, view.see(piece, shapes)) and shapes.has(view.see(piece, shapes).shape)

  (height, width) = (piece.shape.height, piece.shape.width)
  (last_row, last_column) = (piece.row + height - 1, piece.column + width - 1)
  prove pieces.count(each => layout.covers(each, piece.row, piece.column)) > 0
  prove pieces.count(each => layout.covers(each, last_row, last_column)) > 0
  prove room.is_floor(piece.row, piece.column) and room.is_floor(last_row, last_column)
  prove stock.has(piece.shape.tile)
  prove piece.shape.tile.cuts_for(height, width) == piece.shape.cuts
  prove any shape in shapes { view.shows_shape(piece.shape, shape) }
}

proof fn square_looks_the_same(
  view: View,
  room: Room,
  stock: [Tile],
  pieces: [Piece],
  seen: [Piece],
  row: Int,
  column: Int,
) {
  require view.is_of(room), layout.keeps_the_rules(room, stock, pieces)
  require seen.size == pieces.size, every i in 0..pieces.size { view.shows(pieces[i], seen[i]) }
  claim seen.count(piece => layout.covers(piece, row, column))
    == Int(view.floor.is_floor(row, column))
  claim seen.count(piece => layout.has_corner(piece, row, column)) < 4

  if 0 <= row < 1 << 60 and 0 <= column < 1 << 60 {
    counts_are_the_same(view, pieces, seen, row, column)
    down = view.top + if view.is_flipped { column } else { row }
    across = view.left + if view.is_flipped { row } else { column }
    prove pieces.count(piece => layout.covers(piece, down, across))
      == Int(room.is_floor(down, across))
    prove pieces.count(piece => layout.has_corner(piece, down, across)) < 4
  }
}

proof fn counts_are_the_same(view: View, pieces: [Piece], seen: [Piece], row: Int, column: Int) {
  require seen.size == pieces.size, every i in 0..pieces.size { view.shows(pieces[i], seen[i]) }

  spec down = view.top + if view.is_flipped { column } else { row }
  spec across = view.left + if view.is_flipped { row } else { column }
  claim seen.count(piece => layout.covers(piece, row, column))
    == pieces.count(piece => layout.covers(piece, down, across))
  claim seen.count(piece => layout.has_corner(piece, row, column))
    == pieces.count(piece => layout.has_corner(piece, down, across))

  if pieces.size > 0 {
    counts_are_the_same(view, pieces[1..], seen[1..], row, column)
  }
}
