// A finished layout. The search only proposes pieces, and the check in this module decides whether
// they may be shown to anyone.
import ./flaws { Standard }
import ./room { Room }
import ./tiles { Shape, Tile, TileSize }

// The row and column are those of the piece's top left square.
pub data Piece { row: Size, column: Size, shape: Shape }

pub type Layout {
  pub readonly room: Room,
  pub readonly pieces: List<Piece>,
  pub readonly standard: Standard,
}
  claim covers_just_the_floor(@room, @pieces)
  claim has_no_crossroads(@pieces)

// Returns none if the pieces break a rule. A flaw breaks none.
pub fn Layout.checked(
  room: Room,
  tiles: [Tile],
  take pieces: List<Piece>,
  standard: Standard = Standard {},
) -> Layout? {
  claim (result is not none) == keeps_the_rules(room, tiles, old pieces)
  claim if result is some(layout) {
    layout.room == room and layout.pieces == old pieces and layout.standard == standard
  }

  // The fitter is never told to tile over a fixture, or to cut a tile that mustn't be cut.
  claim if result is some(layout) {
    every piece in layout.pieces {
      every row: Int, column: Int {
        if room.at(row, column) is :fixture { not covers(piece, row, column) }
      }
    }
  }

  claim if result is some(layout) {
    every piece in layout.pieces {
      piece.shape.tile.may_cut
        or piece.shape.tile.size == TileSize.of_sides(piece.shape.height, piece.shape.width)
    }
  }

  if not pieces.all(piece => can_be_made(piece.shape, tiles)) { return none }
  if pieces.first_where(piece => not is_inside(piece, room.height(), room.width)) is some(stray) {
    proof stray_piece_breaks_cover(room, pieces, stray)
    return none
  }

  if not check_cover(room, pieces) or not check_corners(room, pieces) { return none }
  Layout { room, pieces, standard }
}

pub fn Layout.cuts(self) -> Int {
  claim result
    == @pieces.count(piece => piece.shape.cuts == 1)
      + 2 * @pieces.count(piece => piece.shape.cuts == 2)

  @pieces.sum(piece => Int(piece.shape.cuts))
}

pub fn Layout.flaws(self) -> Int {
  claim result == @pieces.sum(piece => @flaws_left(piece))
  claim result == @standard.flaws_in(@room, @pieces)

  @pieces.sum(piece => Int(@standard.flaws(@room, piece)))
}

pub spec fn cuts_in(pieces: [Piece]) -> Int { pieces.sum(piece => piece.shape.cuts) }

// The flaws that the fitter is left with, after cutting the sides that are listed for a piece.
pub spec fn Layout.flaws_left(self, piece: Piece) -> Int {
  @standard.flaws_left(@room, piece, flaws.way_to_cut(@room, piece))
}

pub spec fn keeps_the_rules(room: Room, tiles: [Tile], pieces: [Piece]) -> Bool {
  covers_just_the_floor(room, pieces)
    and has_no_crossroads(pieces)
    and every piece in pieces { can_be_made(piece.shape, tiles) }
}

spec fn covers_just_the_floor(room: Room, pieces: [Piece]) -> Bool {
  every row: Int, column: Int {
    pieces.count(piece => covers(piece, row, column)) == Int(room.is_floor(row, column))
  }
}

// A point has the row and column of the square that's below it and to its right.
pub spec fn has_no_crossroads(pieces: [Piece]) -> Bool {
  every row: Int, column: Int { pieces.count(piece => has_corner(piece, row, column)) < 4 }
}

pub spec fn covers(piece: Piece, row: Int, column: Int) -> Bool {
  piece.row <= row < piece.row + piece.shape.height
    and piece.column <= column < piece.column + piece.shape.width
}

pub spec fn has_corner(piece: Piece, row: Int, column: Int) -> Bool {
  (row == piece.row or row == piece.row + piece.shape.height)
    and (column == piece.column or column == piece.column + piece.shape.width)
}

pub fn can_be_made(shape: Shape, tiles: [Tile]) -> Bool {
  tiles.has(shape.tile) and shape.tile.cuts_for(shape.height, shape.width) == shape.cuts
}

fn is_inside(piece: Piece, height: Size, width: Size) -> Bool {
  piece.row + piece.shape.height <= height and piece.column + piece.shape.width <= width
}

// The piece's bottom right square is covered, and can't be floor.
proof fn stray_piece_breaks_cover(room: Room, pieces: [Piece], stray: Piece) {
  require pieces.has(stray), not is_inside(stray, room.height(), room.width)
  claim not covers_just_the_floor(room, pieces)

  row = stray.row + stray.shape.height - 1
  column = stray.column + stray.shape.width - 1
  prove pieces.count(piece => covers(piece, row, column)) > 0
  prove not room.is_floor(row, column)
}

fn check_cover(room: Room, pieces: [Piece]) -> Bool {
  proved require every piece in pieces { is_inside(piece, room.height(), room.width) }
  claim result == covers_just_the_floor(room, pieces)

  var layers = Tally.new(room.height(), room.width)
  for at, piece in pieces {
    invariant layers.height == room.height() and layers.width == room.width
    invariant every row: Int, column: Int {
      layers.at(row, column) == pieces[..at].count(laid => covers(laid, row, column))
    }

    layers.add_rectangle(piece.row, piece.column, piece.shape.height, piece.shape.width)
  }

  for row in 0..room.height() {
    for column in 0..room.width {
      if layers.at(row, column) != Int(room.is_floor(row, column)) { return false }
    }
  }

  true
}

fn check_corners(room: Room, pieces: [Piece]) -> Bool {
  proved require every piece in pieces { is_inside(piece, room.height(), room.width) }
  claim result == has_no_crossroads(pieces)

  var corners = Tally.new(room.height() + 1, room.width + 1)
  for at, piece in pieces {
    invariant every row: Int, column: Int {
      corners.at(row, column) == pieces[..at].count(laid => has_corner(laid, row, column))
    }

    bottom = piece.row + piece.shape.height
    right = piece.column + piece.shape.width
    corners.add(piece.row, piece.column)
    corners.add(piece.row, right)
    corners.add(bottom, piece.column)
    corners.add(bottom, right)
  }

  for row in 0..corners.height {
    for column in 0..corners.width {
      if corners.at(row, column) >= 4 { return false }
    }
  }

  true
}

// A count for each place in a grid.
type Tally { height: Size, width: Size, rows: List<List<Int>> }
  claim @rows.size == @height and every counts in @rows { counts.size == @width }

fn Tally.new(height: Size, width: Size) -> Tally {
  Tally { height, width, rows: List.filled(height, List.filled(width, 0)) }
}

fn Tally.at(self, row: Int, column: Int) -> Int {
  if 0 <= row < @height and 0 <= column < @width { @rows[row][column] } else { 0 }
}

fn Tally.add(edit self, row: Size, column: Size) {
  require row < @height, column < @width
  claim @height == old @height and @width == old @width
  claim every r: Int, c: Int {
    @at(r, c) == (old self).at(r, c) + Int(r == row and c == column)
  }

  @rows[row][column] += 1
}

fn Tally.add_rectangle(edit self, top: Size, left: Size, height: Size, width: Size) {
  require top + height <= @height, left + width <= @width
  claim @height == old @height and @width == old @width
  claim every r: Int, c: Int {
    @at(r, c) == (old self).at(r, c) + Int(top <= r < top + height and left <= c < left + width)
  }

  for row in top..top + height {
    for column in left..left + width {
      invariant every r: Int, c: Int {
        @at(r, c)
          == (old self).at(r, c) + Int(
            (top <= r < row and left <= c < left + width) or (r == row and left <= c < column)
          )
      }

      @add(row, column)
    }
  }
}
