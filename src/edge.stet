// The unfinished edge of a floor that's laid a square at a time, in reading order.
//
// Each column has a field of a few bits, and column 0 has the lowest:
//
//     depth, in the high bits   how many squares are already covered, from the next one that the
//                               sweep will visit in this column
//     seam, in the lowest bit   set if this column and the one on its left end level, in different
//                               pieces, with floor below both
//
// Two corners already meet at the foot of such a seam, so a single piece has to cover both squares
// below it. That's the whole of the rule against crossroads. The bit is clear everywhere else, so
// that two layouts with the same future have the same edge.
import ./cost { Cost }
import ./floor { Floor }
import ./tiles { Shape, Side }

pub type Edge = u64

// The factor is 2^64 over the golden ratio.
pub fn hash(edge: Edge) -> u64 {
  factor = u64(0x9e37_79b9_7f4a_7c15)
  (edge *% factor) ^ edge.mul_high(factor)
}

pub type Packing { column_bits: Int, widest: Side } where 2 <= column_bits <= 8

pub fn Packing.new(shapes: [Shape]) -> Packing {
  var tallest: Side = 1, widest: Side = 1
  for shape in shapes {
    (tallest, widest) = (max(tallest, shape.height), max(widest, shape.width))
  }

  Packing { column_bits: u64(tallest).bit_width() + 1, widest }
}

pub fn Packing.max_columns(self) -> Int { 64 / @column_bits }

fn Packing.depth(self, column: Int, depth: Int) -> Edge {
  u64(depth) << (column * @column_bits + 1)
}

fn Packing.depth_mask(self, column: Int) -> Edge { @depth(column, (1 << (@column_bits - 1)) - 1) }

fn Packing.seam(self, column: Int) -> Edge { u64(1) << (column * @column_bits) }

// All that can happen to an edge at one floor square. The room is only consulted to build this, so
// the work for each edge is a few masks.
pub type Step {
  depth_mask: Edge,
  one_square: Edge,
  field_shift: Int,
  field_mask: Edge,
  reach: Edge,
  pub readonly moves: List<Move>,
} where 0 <= field_shift < 64

// The moves are in the same order as the shapes.
pub fn Step.new(floor: Floor, packing: Packing, shapes: [Shape], row: Int, column: Int) -> Step {
  var moves = List<Move>()
  for index, shape in shapes {
    if floor.has_all(row, column, shape.height, shape.width) {
      moves.push(Move.new(floor, packing, shape, u32(index), row, column))
    }
  }

  var reach: Edge = 0
  for near in column..min(column + packing.widest + 1, floor.width) {
    reach |= packing.depth_mask(near) | packing.seam(near)
  }

  Step {
    depth_mask: packing.depth_mask(column),
    one_square: packing.depth(column, 1),
    field_shift: column * packing.column_bits,
    field_mask: packing.depth_mask(column) | packing.seam(column),
    reach,
    moves,
  }
}

// Returns the field of the step's own column.
pub fn Step.field(self, edge: Edge) -> u8 { u8((edge & @field_mask) >> @field_shift) }

// Returns the fields that no piece can reach from this square.
pub fn Step.far_fields(self, edge: Edge) -> Edge { edge & ~@reach }

pub fn Step.is_covered(self, edge: Edge) -> Bool { edge & @depth_mask != 0 }

// Steps over a square that's already covered.
pub fn Step.pass(self, edge: Edge) -> Edge { edge - @one_square }

// Lays a shape with its top left corner on the step's square.
pub type Move {
  pub readonly shape: u32,  // its position in the list of shapes
  pub readonly cost: Cost,
  blockers: Edge,
  bridged_seams: Edge,
  depths: Edge,
  left: Neighbor,
  right: Neighbor,
}

fn Move.new(floor: Floor, packing: Packing, shape: Shape, index: u32, row: Int, left: Int) -> Move {
  (right, bottom) = (left + shape.width, row + shape.height)

  // The sweep leaves the first column at once, so one of its squares is already behind.
  var blockers = packing.depth_mask(left), depths = packing.depth(left, shape.height - 1)
  var bridged_seams: Edge = 0
  for column in left + 1..right {
    blockers |= packing.depth_mask(column)
    depths |= packing.depth(column, shape.height)
    bridged_seams |= packing.seam(column)
  }

  // A piece can't end at the foot of a seam. So none can begin at one either.
  if right < floor.width { blockers |= packing.seam(right) }

  var on_left = Neighbor {}, on_right = Neighbor {}
  if floor.has_all(bottom - 1, left - 1, 2, 2) {
    on_left = Neighbor.new(packing, left - 1, shape.height - 1, packing.seam(left))
  }

  if floor.has_all(bottom - 1, right - 1, 2, 2) {
    on_right = Neighbor.new(packing, right, shape.height, packing.seam(right))
  }

  Move {
    shape: index,
    cost: cost.of_piece(shape.cuts),
    blockers,
    bridged_seams,
    depths,
    left: on_left,
    right: on_right,
  }
}

pub fn Move.fits(self, edge: Edge) -> Bool { edge & @blockers == 0 }

pub fn Move.apply(self, edge: Edge) -> Edge {
  (edge & ~@bridged_seams) | @depths | @left.new_seam(edge) | @right.new_seam(edge)
}

// The column beside a new piece. The default never makes a seam, and stands for a corner at a wall
// or a fixture.
type Neighbor { depth_mask: Edge = 0, level_depth: Edge = 0, seam: Edge = 0 }

fn Neighbor.new(packing: Packing, column: Int, level_depth: Int, seam: Edge) -> Neighbor {
  Neighbor {
    depth_mask: packing.depth_mask(column),
    level_depth: packing.depth(column, level_depth),
    seam,
  }
}

fn Neighbor.new_seam(self, edge: Edge) -> Edge {
  if edge & @depth_mask == @level_depth { @seam } else { 0 }
}
