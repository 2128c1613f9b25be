// The unfinished edge of a floor that's laid a square at a time, in reading order.
//
// Each column has a field of a few bits, and column 0 has the lowest:
//
//     depth, in the high bits   how many squares are already covered, from the next one that the
//                               sweep will visit in this column
//     seam, in the lowest bit   set if this column and the one on its left end level, in different
//                               pieces, with floor below both
//
// Two corners already meet at the foot of such a seam, so a single piece has to cover both squares
// below it. That's the whole of the rule against crossroads. The bit is clear everywhere else, so
// that two layouts with the same future have the same edge.
//
// The edge of most rooms fits in one word. A wider room's takes n words.
import ./bits { Bits, Place }
import ./cost { Cost }
import ./floor { Floor }
import ./tiles { Shape, Side }

pub type Edge<n> = Bits<n>

type ColumnBits = Int where 2 <= it <= 8

fn column_bits(shapes: [Shape]) -> ColumnBits {
  tallest = shapes.map(shape => shape.height).max() else 1
  u64(tallest).bit_width() + 1
}

pub fn columns_per_word(shapes: [Shape]) -> Int { 64 / column_bits(shapes) }

pub type Packing<n> { column_bits: ColumnBits, widest: Side }

pub fn Packing.new<n>(shapes: [Shape]) -> Packing<n> {
  Packing {
    column_bits: column_bits(shapes),
    widest: shapes.map(shape => shape.width).max() else 1,
  }
}

fn Packing.place(self, column: Int) -> Place {
  per_word = 64 / @column_bits
  Place { word: column / per_word, shift: column % per_word * @column_bits }
}

fn Packing.field_ones(self) -> u8 { u8((1 << @column_bits) - 1) }

fn Packing.depth(self, column: Int, depth: Int) -> Edge<n> {
  Bits.of_field<n>(@place(column), u64(depth) << 1)
}

fn Packing.depth_mask(self, column: Int) -> Edge<n> { @depth(column, @field_ones() >> 1) }

fn Packing.seam(self, column: Int) -> Edge<n> { Bits.of_field<n>(@place(column), 1) }

// All that can happen to an edge at one floor square. The room is only consulted to build this, so
// the work for each edge is a few masks.
pub type Step<n> {
  depth_mask: Edge<n>,
  one_square: Edge<n>,
  place: Place,
  field_ones: u8,
  reach: Edge<n>,
  pub readonly moves: List<Move<n>>,
}

// The moves are in the same order as the shapes.
pub fn Step.new<n>(
  floor: Floor,
  packing: Packing<n>,
  shapes: [Shape],
  row: Int,
  column: Int,
) -> Step<n> {
  var moves = List<Move<n>>()
  for index, shape in shapes {
    if floor.has_all(row, column, shape.height, shape.width) {
      moves.push(Move.new(floor, packing, shape, u32(index), row, column))
    }
  }

  var reach = Bits.zero<n>()
  for near in column..min(column + packing.widest + 1, floor.width) {
    reach = reach.union(packing.depth_mask(near)).union(packing.seam(near))
  }

  Step {
    depth_mask: packing.depth_mask(column),
    one_square: packing.depth(column, 1),
    place: packing.place(column),
    field_ones: packing.field_ones(),
    reach,
    moves,
  }
}

// Returns the field of the step's own column.
pub fn Step.field(self, edge: Edge<n>) -> u8 { edge.byte_at(@place) & @field_ones }

// Returns the fields that no piece can reach from this square.
pub fn Step.far_fields(self, edge: Edge<n>) -> Edge<n> { edge.without(@reach) }

pub fn Step.is_covered(self, edge: Edge<n>) -> Bool { edge.overlaps(@depth_mask) }

// Steps over a square that's already covered.
pub fn Step.pass(self, edge: Edge<n>) -> Edge<n> { edge.minus(@one_square) }

// Lays a shape with its top left corner on the step's square.
pub type Move<n> {
  pub readonly shape: u32,  // its position in the list of shapes
  pub readonly cost: Cost,
  blockers: Edge<n>,
  bridged_seams: Edge<n>,
  depths: Edge<n>,
  left: Neighbor<n>,
  right: Neighbor<n>,
}

fn Move.new<n>(
  floor: Floor,
  packing: Packing<n>,
  shape: Shape,
  index: u32,
  row: Int,
  left: Int,
) -> Move<n> {
  (right, bottom) = (left + shape.width, row + shape.height)

  // The sweep leaves the first column at once, so one of its squares is already behind.
  var blockers = packing.depth_mask(left), depths = packing.depth(left, shape.height - 1)
  var bridged_seams = Bits.zero<n>()
  for column in left + 1..right {
    blockers = blockers.union(packing.depth_mask(column))
    depths = depths.union(packing.depth(column, shape.height))
    bridged_seams = bridged_seams.union(packing.seam(column))
  }

  // A piece can't end at the foot of a seam. So none can begin at one either.
  if right < floor.width { blockers = blockers.union(packing.seam(right)) }

  var on_left = Neighbor.wall<n>(), on_right = Neighbor.wall<n>()
  if floor.has_all(bottom - 1, left - 1, 2, 2) {
    on_left = Neighbor.new(packing, left - 1, shape.height - 1, packing.seam(left))
  }

  if floor.has_all(bottom - 1, right - 1, 2, 2) {
    on_right = Neighbor.new(packing, right, shape.height, packing.seam(right))
  }

  Move {
    shape: index,
    cost: cost.of_piece(shape.cuts),
    blockers,
    bridged_seams,
    depths,
    left: on_left,
    right: on_right,
  }
}

pub fn Move.fits(self, edge: Edge<n>) -> Bool { not edge.overlaps(@blockers) }

pub inline fn Move.apply(self, edge: Edge<n>) -> Edge<n> {
  new_seams = @left.new_seam(edge).union(@right.new_seam(edge))
  edge.without(@bridged_seams).union(@depths).union(new_seams)
}

// The column beside a new piece.
type Neighbor<n> { depth_mask: Edge<n>, level_depth: Edge<n>, seam: Edge<n> }

fn Neighbor.new<n>(
  packing: Packing<n>,
  column: Int,
  level_depth: Int,
  seam: Edge<n>,
) -> Neighbor<n> {
  Neighbor {
    depth_mask: packing.depth_mask(column),
    level_depth: packing.depth(column, level_depth),
    seam,
  }
}

// Stands for a corner at a wall or a fixture, which never makes a seam.
fn Neighbor.wall<n>() -> Neighbor<n> {
  zero = Bits.zero<n>()
  Neighbor { depth_mask: zero, level_depth: zero, seam: zero }
}

inline fn Neighbor.new_seam(self, edge: Edge<n>) -> Edge<n> {
  if edge.within(@depth_mask) == @level_depth { @seam } else { Bits.zero<n>() }
}
