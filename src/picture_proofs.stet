// What the picture has to show, worked out from the pieces themselves, and why the grid shows that.
part of picture

spec fn drawn(layout: Layout) -> [u8] {
  height = layout.room.height()
  margin = signed_decimal(height).size + 1
  ended(drawn_heading(layout.room.width, margin))
    + range_list(0, height).flat_map(row => drawn_row(layout, row, margin))
    + ended(drawn_above(layout, height, margin))
}

spec fn ended(line: [u8]) -> [u8] {
  if line.last() == ' ' { ended(line[..line.size - 1]) } else { line + "\n".bytes }
}

spec fn padded(number: Int, size: Int) -> [u8] {
  repeated_byte(' ', max(size - signed_decimal(number).size, 0)) + signed_decimal(number)
}

spec fn drawn_heading(width: Int, margin: Int) -> [u8] {
  repeated_byte(' ', margin) + range_list(0, width).flat_map(column => drawn_number(column + 1))
}

spec fn drawn_number(number: Int) -> [u8] {
  if number < 1000 { return padded(number, 3) + " ".bytes }
  if number % 2 == 1 { return [] }
  signed_decimal(number) + repeated_byte(' ', max(8 - signed_decimal(number).size, 0))
}

spec fn drawn_row(layout: Layout, row: Int, margin: Int) -> [u8] {
  ended(drawn_above(layout, row, margin)) + ended(drawn_through(layout, row, margin))
}

spec fn drawn_above(layout: Layout, row: Int, margin: Int) -> [u8] {
  repeated_byte(' ', margin)
    + range_list(0, layout.room.width + 1).flat_map(column => top_of_square(layout, row, column))
}

spec fn drawn_through(layout: Layout, row: Int, margin: Int) -> [u8] {
  padded(row + 1, margin - 1)
    + " ".bytes
    + range_list(0, layout.room.width + 1).flat_map(column => middle_of_square(layout, row, column))
}

spec fn top_of_square(layout: Layout, row: Int, column: Int) -> [u8] {
  is_shaded = is_fixture(layout, row - 1, column) and is_fixture(layout, row, column)
  drawn_corner(layout, row, column)
    + if has_edge_above(layout, row, column) {
      "───".bytes
    } else if is_shaded {
      "░░░".bytes
    } else {
      "   ".bytes
    }
}

spec fn middle_of_square(layout: Layout, row: Int, column: Int) -> [u8] {
  is_shaded = is_fixture(layout, row, column - 1) and is_fixture(layout, row, column)
  is_cut = any piece in layout.pieces { covers(piece, row, column) and piece.shape.cuts > 0 }
  is_flawed = any piece in layout.pieces {
    covers(piece, row, column) and layout.flaws_left(piece) > 0
  }

  (if has_edge_on_left(layout, row, column) {
    "│".bytes
  } else if is_shaded {
    "░".bytes
  } else {
    " ".bytes
  })
    + if is_flawed {
      " ! ".bytes
    } else if is_cut {
      " * ".bytes
    } else if is_fixture(layout, row, column) {
      "░░░".bytes
    } else {
      "   ".bytes
    }
}

spec fn drawn_corner(layout: Layout, row: Int, column: Int) -> [u8] {
  if is_fixture(layout, row - 1, column - 1)
      and is_fixture(layout, row - 1, column)
      and is_fixture(layout, row, column - 1)
      and is_fixture(layout, row, column) {
    return "░".bytes
  }

  (left, right) = (has_edge_above(layout, row, column - 1), has_edge_above(layout, row, column))
  match (has_edge_on_left(layout, row - 1, column), has_edge_on_left(layout, row, column)) {
    (true, true) => if left and right {
      "┼".bytes
    } else if left {
      "┤".bytes
    } else if right {
      "├".bytes
    } else {
      "│".bytes
    }
    (true, false) => if left and right { "┴".bytes } else if left { "┘".bytes } else { "└".bytes }
    (false, true) => if left and right { "┬".bytes } else if left { "┐".bytes } else { "┌".bytes }
    (false, false) => if left or right { "─".bytes } else { " ".bytes }
  }
}

spec fn has_edge_above(layout: Layout, row: Int, column: Int) -> Bool {
  any piece in layout.pieces { covers(piece, row - 1, column) != covers(piece, row, column) }
}

spec fn has_edge_on_left(layout: Layout, row: Int, column: Int) -> Bool {
  any piece in layout.pieces { covers(piece, row, column - 1) != covers(piece, row, column) }
}

spec fn is_fixture(layout: Layout, row: Int, column: Int) -> Bool {
  0 <= row < layout.room.height()
    and 0 <= column < layout.room.width
    and layout.room.at(row, column) is :fixture
}

spec fn Grid.shows(self, layout: Layout) -> Bool {
  @height == layout.room.height()
    and @width == layout.room.width
    and @squares.size == @height * @width
    and every row in 0..@height {
      every column in 0..@width {
        is_painted(@squares[row * @width + column], layout, layout.pieces.size, row, column)
      }
    }
}

// True if the cover is right for a square, once this many of the pieces have been painted.
spec fn is_painted(cover: Cover, layout: Layout, done: Int, row: Int, column: Int) -> Bool {
  if cover is :piece(index) {
    0 <= index < layout.pieces.size and covers(layout.pieces[index], row, column)
  } else {
    (cover is :fixture) == is_fixture(layout, row, column)
      and every index, piece in layout.pieces { index >= done or not covers(piece, row, column) }
  }
}

proof fn piece_is_inside(layout: Layout, index: Int) {
  require 0 <= index < layout.pieces.size

  spec piece = layout.pieces[index]
  claim piece.row + piece.shape.height <= layout.room.height()
    and piece.column + piece.shape.width <= layout.room.width

  (row, column) = (piece.row + piece.shape.height - 1, piece.column + piece.shape.width - 1)
  prove layout.pieces.count(each => covers(each, row, column)) > 0
}

proof fn only_one_piece_covers(grid: Grid, layout: Layout, row: Int, column: Int) {
  require grid.shows(layout), -1 <= row <= Size.largest(), -1 <= column <= Size.largest()
  claim every index, piece in layout.pieces {
    covers(piece, row, column) == (grid.at(row, column) is :piece(at) and at == index)
  }

  claim if grid.at(row, column) is :piece(index) { 0 <= index < layout.pieces.size }
  claim (grid.at(row, column) is :fixture) == is_fixture(layout, row, column)

  prove layout.pieces.count(piece => covers(piece, row, column))
    == Int(layout.room.is_floor(row, column))
}

proof fn joints_are_edges(grid: Grid, layout: Layout, row: Size, column: Size) {
  require grid.shows(layout)
  claim is_joint(grid.at(row - 1, column - 1), grid.at(row - 1, column))
    == has_edge_on_left(layout, row - 1, column)
  claim is_joint(grid.at(row, column - 1), grid.at(row, column))
    == has_edge_on_left(layout, row, column)
  claim is_joint(grid.at(row - 1, column - 1), grid.at(row, column - 1))
    == has_edge_above(layout, row, column - 1)
  claim is_joint(grid.at(row - 1, column), grid.at(row, column))
    == has_edge_above(layout, row, column)
  claim every r in row - 1..=row {
    every c in column - 1..=column { (grid.at(r, c) is :fixture) == is_fixture(layout, r, c) }
  }

  only_one_piece_covers(grid, layout, row - 1, column - 1)
  only_one_piece_covers(grid, layout, row - 1, column)
  only_one_piece_covers(grid, layout, row, column - 1)
  only_one_piece_covers(grid, layout, row, column)
}

// The fitter is never shown a crossroads in the open floor.
pub proof fn a_cross_is_always_beside_a_wall(layout: Layout, row: Size, column: Size) {
  require drawn_corner(layout, row, column) == "┼".bytes
  claim not (layout.room.is_floor(row - 1, column - 1)
    and layout.room.is_floor(row - 1, column)
    and layout.room.is_floor(row, column - 1)
    and layout.room.is_floor(row, column))

  pieces = layout.pieces
  no_piece_crosses_an_edge(layout, row - 1, column - 1, row - 1, column)
  no_piece_crosses_an_edge(layout, row, column - 1, row, column)
  no_piece_crosses_an_edge(layout, row - 1, column - 1, row, column - 1)
  no_piece_crosses_an_edge(layout, row - 1, column, row, column)
  corners_are_counted(pieces, row, column)
}

proof fn no_piece_crosses_an_edge(
  layout: Layout,
  row: Int,
  column: Int,
  other_row: Int,
  other_column: Int,
) {
  require -1 <= row <= Size.largest(),
    -1 <= column <= Size.largest(),
    -1 <= other_row <= Size.largest(),
    -1 <= other_column <= Size.largest()
  require any piece in layout.pieces {
    covers(piece, row, column) != covers(piece, other_row, other_column)
  }

  claim every piece in layout.pieces {
    not (covers(piece, row, column) and covers(piece, other_row, other_column))
  }

  prove pieces_on(layout.pieces, row, column) <= 1
    and pieces_on(layout.pieces, other_row, other_column) <= 1
}

spec fn pieces_on(pieces: [Piece], row: Int, column: Int) -> Int {
  pieces.count(piece => covers(piece, row, column))
}

proof fn corners_are_counted(pieces: [Piece], row: Int, column: Int) {
  require every piece in pieces {
    has_corner(piece, row, column)
      or not (covers(piece, row - 1, column - 1)
        or covers(piece, row - 1, column)
        or covers(piece, row, column - 1)
        or covers(piece, row, column))
  }

  claim pieces.count(piece => has_corner(piece, row, column))
    >= pieces_on(pieces, row - 1, column - 1)
      + pieces_on(pieces, row - 1, column)
      + pieces_on(pieces, row, column - 1)
      + pieces_on(pieces, row, column)

  if pieces.size > 0 { corners_are_counted(pieces[1..], row, column) }
}
