// The unfinished edge of a floor that's laid a square at a time, in reading order.
//
// Each column has a field of a few bits, and column 0 has the lowest:
//
//     depth, in the high bits   how many squares are already covered, from the next one that the
//                               sweep will visit in this column
//     seam, in the lowest bit   set if this column and the one on its left end level, in different
//                               pieces, with floor below both
//
// Two corners already meet at the foot of such a seam, so a single piece has to cover both squares
// below it. That's the whole of the rule against crossroads. The bit is clear everywhere else, so
// that two layouts with the same future have the same edge.
//
// The edge of most rooms fits in one word. A wider room's takes n words.
import ./bits { Bits, Place }
import ./bound { Score }
import ./floor { Floor }
import ./tiles { Shape, Side }

pub type Edge<n> = Bits<n>

type ColumnBits = Int where 2 <= it <= 8

fn column_bits(shapes: [Shape]) -> ColumnBits {
  tallest = shapes.map(shape => shape.height).max() else 1
  u64(tallest).bit_width() + 1
}

pub fn columns_per_word(shapes: [Shape]) -> Int { 64 / column_bits(shapes) }

pub type Packing<n> {
  field_ones: u8,
  pub readonly widest: Side,
  places: List<Place>,
  ones_before: List<Edge<n>>,  // for each column, a 1 in every field on its left
}

pub fn Packing.new<n>(shapes: [Shape], width: Size) -> Packing<n> {
  (size, per_word) = (column_bits(shapes), columns_per_word(shapes))
  places = List.filled_by(width, at => Place { word: at / per_word, shift: at % per_word * size })
  var ones_before: List<Edge<n>> = [Bits.zero<n>()]
  for column, place in places {
    ones_before.push(ones_before[column].union(Bits.of_field<n>(place, 1)))
  }

  widest = tiles.widest(shapes)
  Packing { field_ones: u8((1 << size) - 1), widest, places, ones_before }
}

pub fn Packing.all_seams(self) -> Edge<n> { @seams(0, @places.size) }

// Each of these sets the same bits in a run of columns.
inline fn Packing.seams(self, first: Int, count: Int = 1) -> Edge<n> {
  @ones_before[first + count].without(@ones_before[first])
}

inline fn Packing.depths(self, depth: Int, first: Int, count: Int = 1) -> Edge<n> {
  @seams(first, count).times(u64(depth) << 1)
}

inline fn Packing.depth_masks(self, first: Int, count: Int = 1) -> Edge<n> {
  @depths(@field_ones >> 1, first, count)
}

// The masks for visiting a square in one column.
pub type Step<n> {
  depth_mask: Edge<n>,
  one_square: Edge<n>,
  place: Place,
  pub readonly field_ones: u8,
  reach: Edge<n>,
} where place.word < n

pub inline fn Step.new<n>(floor: Floor, packing: Packing<n>, column: Int) -> Step<n> {
  in_reach = min(packing.widest + 1, floor.width - column)
  Step {
    depth_mask: packing.depth_masks(column),
    one_square: packing.depths(1, column),
    place: packing.places[column],
    field_ones: packing.field_ones,
    reach: packing.seams(column, in_reach).times(packing.field_ones),
  }
}

// Returns the field of the step's own column.
pub fn Step.field(self, edge: Edge<n>) -> u8 { edge.byte_at(@place) & @field_ones }

// Returns the fields that no piece can reach from this square.
pub fn Step.far_fields(self, edge: Edge<n>) -> Edge<n> { edge.without(@reach) }

pub fn Step.is_covered(self, edge: Edge<n>) -> Bool { edge.overlaps(@depth_mask) }

// Steps over a square that's already covered.
pub fn Step.pass(self, edge: Edge<n>) -> Edge<n> { edge.minus(@one_square) }

// Lays a shape with its top left corner on the step's square. The room is only consulted to build
// this, so the work for each edge is a few masks.
pub type Move<n> {
  pub readonly shape: u32,  // its position in the list of shapes
  pub readonly score: Score,
  blockers: Edge<n>,
  bridged_seams: Edge<n>,
  depths: Edge<n>,
  left: Neighbor<n>,
  right: Neighbor<n>,
}

pub fn Move.new<n>(
  floor: Floor,
  packing: Packing<n>,
  shape: Shape,
  index: u32,
  score: Score,
  row: Int,
  left: Int,
) -> Move<n> {
  (right, bottom) = (left + shape.width, row + shape.height)

  // The sweep leaves the first column at once, so one of its squares is already behind.
  depths = packing.depths(shape.height, left, shape.width).minus(packing.depths(1, left))

  // A piece can't end at the foot of a seam. So none can begin at one either.
  var blockers = packing.depth_masks(left, shape.width)
  if right < floor.width { blockers = blockers.union(packing.seams(right)) }

  var on_left = Neighbor.wall<n>(), on_right = Neighbor.wall<n>()
  if floor.has_all(bottom - 1, left - 1, 2, 2) {
    on_left = Neighbor.new(packing, left - 1, shape.height - 1, packing.seams(left))
  }

  if floor.has_all(bottom - 1, right - 1, 2, 2) {
    on_right = Neighbor.new(packing, right, shape.height, packing.seams(right))
  }

  Move {
    shape: index,
    score,
    blockers,
    bridged_seams: packing.seams(left + 1, shape.width - 1),
    depths,
    left: on_left,
    right: on_right,
  }
}

pub fn Move.fits(self, edge: Edge<n>) -> Bool { not edge.overlaps(@blockers) }

pub inline fn Move.apply(self, edge: Edge<n>) -> Edge<n> {
  new_seams = @left.new_seam(edge).union(@right.new_seam(edge))
  edge.without(@bridged_seams).union(@depths).union(new_seams)
}

// The column beside a new piece.
type Neighbor<n> { depth_mask: Edge<n>, level_depth: Edge<n>, seam: Edge<n> }

fn Neighbor.new<n>(
  packing: Packing<n>,
  column: Int,
  level_depth: Int,
  seam: Edge<n>,
) -> Neighbor<n> {
  Neighbor {
    depth_mask: packing.depth_masks(column),
    level_depth: packing.depths(level_depth, column),
    seam,
  }
}

// Stands for a corner at a wall or a fixture, which never makes a seam.
fn Neighbor.wall<n>() -> Neighbor<n> {
  zero = Bits.zero<n>()
  Neighbor { depth_mask: zero, level_depth: zero, seam: zero }
}

inline fn Neighbor.new_seam(self, edge: Edge<n>) -> Edge<n> {
  if edge.within(@depth_mask) == @level_depth { @seam } else { Bits.zero<n>() }
}
