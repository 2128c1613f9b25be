// Which sides of a piece to cut, and what's wrong with those cuts. Sides are as in the drawing.
import ./layout { Piece }
import ./room { Room }
import ./tiles { Shape, Side, Tile }

// What counts as a flaw. By default, nothing does.
pub data Standard { hides_cuts: Bool = false, min_strip: Side? = none }

pub fn Standard.is_given(self) -> Bool { @hides_cuts or @min_strip is not none }

pub fn Standard.is_thin(self, squares_left: Side) -> Bool {
  @min_strip is some(least) and squares_left < least
}

// No cut leaves fewer than one square.
pub fn Standard.can_find_flaws(self) -> Bool { @hides_cuts or @is_thin(1) }

pub type Border = top | bottom | left | right

// A piece is cut at its top or bottom to make it fewer squares down than its tile, and at its left
// or right to make it fewer across.
pub data Way { down: Border?, across: Border? }

// True if cutting these sides of the shape's tile, turned one way or the other, leaves the shape.
pub spec fn Way.makes(self, shape: Shape) -> Bool {
  size = shape.tile.size
  (@down is none or @down == :top or @down == :bottom)
    and (@across is none or @across == :left or @across == :right)
    and (@trims(shape, size.long, size.short) or @trims(shape, size.short, size.long))
}

spec fn Way.trims(self, shape: Shape, tile_height: Int, tile_width: Int) -> Bool {
  (if @down is none { shape.height == tile_height } else { shape.height < tile_height })
    and if @across is none { shape.width == tile_width } else { shape.width < tile_width }
}

pub spec fn is_beside_floor(room: Room, piece: Piece, border: Border) -> Bool {
  (bottom, right) = (piece.row + piece.shape.height, piece.column + piece.shape.width)
  match border {
    :top => any column in piece.column..right { room.is_floor(piece.row - 1, column) }
    :bottom => any column in piece.column..right { room.is_floor(bottom, column) }
    :left => any row in piece.row..bottom { room.is_floor(row, piece.column - 1) }
    :right => any row in piece.row..bottom { room.is_floor(row, right) }
  }
}

// The flaws that cutting these sides would leave.
pub spec fn Standard.flaws_left(self, room: Room, piece: Piece, way: Way) -> Int {
  least = @min_strip else 0
  (if way.down is some(border) {
    Int(@hides_cuts and is_beside_floor(room, piece, border)) + Int(piece.shape.height < least)
  } else {
    0
  })
    + if way.across is some(border) {
      Int(@hides_cuts and is_beside_floor(room, piece, border)) + Int(piece.shape.width < least)
    } else {
      0
    }
}

// True if a cut would be on show whether it's at the top or at the bottom.
pub spec fn shows_down(room: Room, piece: Piece) -> Bool {
  is_beside_floor(room, piece, :top) and is_beside_floor(room, piece, :bottom)
}

pub spec fn shows_across(room: Room, piece: Piece) -> Bool {
  is_beside_floor(room, piece, :left) and is_beside_floor(room, piece, :right)
}

// The flaws of a piece that's cut from its own tile at the best sides.
pub spec fn Standard.least_flaws(self, room: Room, piece: Piece) -> Int {
  claim 0 <= result <= 4

  (shape, least) = (piece.shape, @min_strip else 0)
  down = Int(@hides_cuts and shows_down(room, piece)) + Int(shape.height < least)
  across = Int(@hides_cuts and shows_across(room, piece)) + Int(shape.width < least)
  if shape.cuts == 0 { return 0 }
  if shape.cuts == 2 { return down + across }
  if shape.height == shape.width { return min(down, across) }
  if shape.tile.can_shorten_to(shape.height, shape.width) { down } else { across }
}

pub spec fn Standard.flaws_in(self, room: Room, pieces: [Piece]) -> Int {
  pieces.sum(piece => @least_flaws(room, piece))
}

fn has_floor_along(room: Room, piece: Piece, border: Border) -> Bool {
  claim result == is_beside_floor(room, piece, border)

  (top, left, height, width) = (piece.row, piece.column, piece.shape.height, piece.shape.width)
  match border {
    :top => room.has_floor_in(top - 1, left, 1, width)
    :bottom => room.has_floor_in(top + height, left, 1, width)
    :left => room.has_floor_in(top, left - 1, height, 1)
    :right => room.has_floor_in(top, left + width, height, 1)
  }
}

// Chooses the sides to cut. Hiding them is best by every standard, since a piece can only be cut in
// either direction if it's square.
pub fn way_to_cut(room: Room, piece: Piece) -> Way {
  spec is_made =
    piece.shape.tile.cuts_for(piece.shape.height, piece.shape.width) == piece.shape.cuts
  claim if is_made { result.makes(piece.shape) }
  claim Int(result.down is not none) + Int(result.across is not none) == piece.shape.cuts
  claim every standard: Standard, other: Way {
    if is_made and other.makes(piece.shape) {
      standard.flaws_left(room, piece, result) <= standard.flaws_left(room, piece, other)
    }
  }

  shape = piece.shape
  if shape.cuts == 0 { return Way { down: none, across: none } }
  down = better_side(room, piece, :top, :bottom)
  across = better_side(room, piece, :left, :right)
  if shape.cuts == 2 { return Way { down, across } }

  is_down = if shape.height == shape.width {
    better_side(room, piece, down, across) == down
  } else {
    shape.tile.can_shorten_to(shape.height, shape.width)
  }

  if is_down { Way { down, across: none } } else { Way { down: none, across } }
}

fn better_side(room: Room, piece: Piece, first: Border, second: Border) -> Border {
  is_second_better =
    has_floor_along(room, piece, first) and not has_floor_along(room, piece, second)
  if is_second_better { second } else { first }
}

// True if a sawn edge opposite a side to cut would be a flaw. The cut list wouldn't name it.
pub fn Standard.needs_factory_end(self, room: Room, piece: Piece) -> Bool {
  spec listed = way_to_cut(room, piece)
  claim result
    == (@hides_cuts and any border: Border {
      cut = if border is :top | :bottom { listed.down } else { listed.across }
      cut is not none and cut != border and is_beside_floor(room, piece, border)
    })

  if not @hides_cuts { return false }
  way = way_to_cut(room, piece)
  (way.down is some(down) and has_floor_along(room, piece, opposite(down)))
    or (way.across is some(across) and has_floor_along(room, piece, opposite(across)))
}

table opposite(border: Border) -> Border {
  :top    => :bottom
  :bottom => :top
  :left   => :right
  :right  => :left
}

// Only the flaws that the standard counts are set.
pub data Cut { border: Border, is_on_show: Bool, is_thin: Bool }

pub fn Standard.cut_at(self, room: Room, piece: Piece, border: Border) -> Cut {
  squares_left = if border is :top | :bottom { piece.shape.height } else { piece.shape.width }
  is_on_show = @hides_cuts and has_floor_along(room, piece, border)
  Cut { border, is_on_show, is_thin: @is_thin(squares_left) }
}

fn Cut.flaws(self) -> Int { Int(@is_on_show) + Int(@is_thin) }

pub type Flaws = Int where 0 <= it <= 4

pub fn Standard.flaws(self, room: Room, piece: Piece) -> Flaws {
  claim result == @flaws_left(room, piece, way_to_cut(room, piece))
  claim result == @least_flaws(room, piece)

  if not @is_given() { return 0 }
  way = way_to_cut(room, piece)
  (way.down.map(border => @cut_at(room, piece, border).flaws()) else 0)
    + (way.across.map(border => @cut_at(room, piece, border).flaws()) else 0)
}

// Makes a flawed piece from another tile, if that gives it fewer flaws.
pub fn Standard.with_best_tile(self, room: Room, stock: [Tile], piece: Piece) -> Piece {
  claim result.row == piece.row and result.column == piece.column
  claim result.shape.height == piece.shape.height and result.shape.width == piece.shape.width
  claim result.shape.cuts <= piece.shape.cuts
  claim @least_flaws(room, result) <= @least_flaws(room, piece)
  claim every tile in stock {
    if tile.shape(piece.shape.height, piece.shape.width) is some(shape) {
      @least_flaws(room, result) <= @least_flaws(room, Piece { ..piece, shape })
    }
  }

  flaws = @flaws(room, piece)
  if flaws == 0 { return piece }
  best = stock
    .filter_map(tile => Piece {
      ..piece,
      shape: try tile.shape(piece.shape.height, piece.shape.width),
    })
    .min_by(made => (@flaws(room, made), made.shape.cuts, made.shape.tile.size.area()))
  if best is some(made) and @flaws(room, made) < flaws { made } else { piece }
}
