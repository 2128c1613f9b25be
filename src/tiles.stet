// The tiles that the firm has, and the pieces that can be made from them. Sizes are in squares of
// the drawing.

// The longest side for which a column of the edge fits in a byte.
pub const max_side = 127

pub type Side = Int where 1 <= it <= max_side
pub type Cuts = Int where 0 <= it <= 2

// A tile can be turned, so its size has no direction.
pub data TileSize { short: Side, long: Side } where short <= long

pub TileSize is Shown {
  fn text(self) -> Text { "{@short}x{@long}" }
}

pub TileSize is FromText {
  misfit = "must be a size in squares such as 2x3, with sides from 1 to 127"

  fn read(text: Str) -> TileSize? {
    (first, second) = text.cut('x')
    TileSize.of_sides(try parse_side(first), try parse_side(try second))
  }
}

fn parse_side(text: Str) -> Side? { Side.of(try text.parse_digits(10)) }

pub fn TileSize.of_sides(a: Side, b: Side) -> TileSize {
  TileSize { short: min(a, b), long: max(a, b) }
}

pub fn TileSize.area(self) -> Int { @short * @long }

pub data Tile { size: TileSize, may_cut: Bool }

// Returns how many cuts it takes to make a piece from this tile, or none if that can't be done.
pub fn Tile.cuts_for(self, height: Side, width: Side) -> Cuts? {
  claim (result is not none) == (@gives(height, width) or @gives(width, height))
  claim (result == 0) == (@size == TileSize.of_sides(height, width))

  // It only takes a second cut if neither side is as long as one of the tile's.
  claim if result is some(cuts) {
    (cuts == 2)
      == (height != @size.short
        and height != @size.long
        and width != @size.short
        and width != @size.long)
  }

  // A tile that mustn't be cut is only ever laid whole.
  claim if not @may_cut { result is none or result == 0 }

  upright = @cuts_without_turning(height, width)
  turned = @cuts_without_turning(width, height)
  if upright is some(a) and turned is some(b) { min(a, b) } else { upright else turned }
}

spec fn Tile.gives(self, height: Int, width: Int) -> Bool {
  if @may_cut {
    height <= @size.long and width <= @size.short
  } else {
    height == @size.long and width == @size.short
  }
}

fn Tile.cuts_without_turning(self, height: Side, width: Side) -> Cuts? {
  if height > @size.long or width > @size.short { return none }
  cuts = Int(height < @size.long) + Int(width < @size.short)
  if cuts == 0 or @may_cut { cuts } else { none }
}

// Returns true if one cut can bring the tile down to this length, with its breadth left whole.
pub fn Tile.can_shorten_to(self, length: Side, breadth: Side) -> Bool {
  @may_cut
    and ((@size.short == breadth and @size.long > length)
      or (@size.long == breadth and @size.short > length))
}

// A rectangle that can be laid, and the tile that it's made from.
pub data Shape { height: Side, width: Side, tile: Tile, cuts: Cuts }

pub spec fn Shape.is_from(self, tiles: [Tile]) -> Bool {
  tiles.has(@tile) and @tile.cuts_for(@height, @width) == @cuts
}

pub fn Tile.shape(self, height: Side, width: Side) -> Shape? {
  Shape { height, width, tile: self, cuts: try @cuts_for(height, width) }
}

// Lists each rectangle that can be made, up to the given size, with those that take the fewest cuts
// first.
pub fn shapes(tiles: [Tile], max_height: Int, max_width: Int) -> List<Shape> {
  claim is_in_order(result)
  claim every shape in result { shape.height <= max_height and shape.width <= max_width }
  claim has_every_shape(result, tiles, max_height, max_width)
  claim every shape in result { shape.is_from(tiles) }

  longest = tiles.map(tile => tile.size.long).max() else return []
  var found = List<Shape>()
  for height in 1..min(longest, max_height) + 1 {
    for width in 1..min(longest, max_width) + 1 {
      invariant has_every_shape(found, tiles, height - 1, max_width)
      invariant has_every_shape(found, tiles, height, width - 1)

      if best_shape(tiles, height, width) is some(shape) { found.push(shape) }
    }
  }

  found.sorted_by(shape => shape.cuts)
}

// True if no tile gives a piece of up to this size that's missing, or gives one for fewer cuts.
pub spec fn has_every_shape(
  shapes: [Shape],
  tiles: [Tile],
  max_height: Int,
  max_width: Int,
) -> Bool {
  every tile in tiles {
    every height: Side, width: Side {
      if height <= max_height
          and width <= max_width
          and tile.cuts_for(height, width) is some(cuts) {
        any shape in shapes {
          shape.height == height and shape.width == width and shape.cuts <= cuts
        }
      }
    }
  }
}

pub spec fn is_in_order(shapes: [Shape]) -> Bool {
  every j in 0..shapes.size {
    every i in 0..j { shapes[i].cuts <= shapes[j].cuts }
  }
}

pub fn widest(shapes: [Shape]) -> Side { shapes.map(shape => shape.width).max() else 1 }

pub fn largest_area(shapes: [Shape]) -> Int {
  shapes.map(shape => shape.height * shape.width).max() else 1
}

// Chooses the tile that takes the fewest cuts, and then the one that wastes the least.
fn best_shape(tiles: [Tile], height: Side, width: Side) -> Shape? {
  claim if result is some(shape) {
    shape.height == height and shape.width == width and shape.is_from(tiles)
  }

  claim every tile in tiles {
    if tile.cuts_for(height, width) is some(cuts) {
      result is some(shape)
        and (shape.cuts, shape.tile.size.short * shape.tile.size.long)
          <= (cuts, tile.size.short * tile.size.long)
    }
  }

  tiles
    .filter_map(tile => tile.shape(height, width))
    .min_by(shape => (shape.cuts, shape.tile.size.area()))
}
