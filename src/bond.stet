// Lays a floor in brick bond, as a fitter would by hand. That seldom has the fewest cuts, but it
// takes no search and never comes to a dead end.
//
// The floor is laid in courses, and each one's joints are half a brick from those of the one above.
// So wherever two courses meet, a piece spans the end of each joint, unless a wall or a fixture is
// there. A course stops short of a row with another outline, so every piece is a rectangle.
import ./cost
import ./floor { Floor }
import ./layout { Piece }
import ./tariff { Tariff }
import ./tiles { Shape }

// The shape for each height and width.
type Sizes = Map<(Int, Int), Shape>

// True if there's a single square, and a pair of them if the floor is wide enough to need one.
pub spec fn is_possible(floor: Floor, shapes: [Shape]) -> Bool {
  floor.width > 0 and every width in 1..=min(2, floor.width) {
    any shape in shapes { shape.height == 1 and shape.width == width }
  }
}

// Tries each shape as the brick. Returns the pieces in the floor's own coordinates, or none if
// every brick needs a piece that can't be made.
pub fn cheapest(floor: Floor, shapes: [Shape], tariff: Tariff) -> List<Piece>? {
  claim if is_possible(floor, shapes) { result is not none }
  claim if result is some(pieces) {
    every piece in pieces { shapes.has(piece.shape) }
  }

  var sizes = Sizes()
  for at, shape in shapes {
    invariant every earlier in shapes[..at] { sizes.has((earlier.height, earlier.width)) }
    invariant every known in sizes.values() { shapes.has(known) }

    sizes[(shape.height, shape.width)] = shape
  }

  var best: List<Piece>? = none, least = cost.unlimited
  for tried, brick in shapes {
    invariant best is not none or least == cost.unlimited
    invariant best is not none
      or not is_possible(floor, shapes)
      or every earlier in shapes[..tried] {
        earlier.height != 1 or earlier.width != min(2, floor.width)
      }

    // The joints of narrower bricks would all line up.
    if brick.width < min(2, floor.width) { continue }
    laid = lay(floor, brick, sizes) else continue
    total = tariff.cost_of(floor, laid)
    if total <= least { (best, least) = (laid, total) }
  }

  best
}

fn lay(floor: Floor, brick: Shape, sizes: Sizes) -> List<Piece>? {
  claim if brick.height == 1 and every width in 1..=brick.width { sizes.has((1, width)) } {
    result is not none
  }

  claim if result is some(pieces) {
    every piece in pieces { sizes.values().has(piece.shape) }
  }

  var laid = List<Piece>(), row = 0, is_shifted = false
  while row < floor.height {
    var height = 1
    while height < brick.height and have_same_outline(floor, row, row + height) { height += 1 }

    var width = 0, joint = if is_shifted { Int(brick.width).ceil_div(2) } else { Int(brick.width) }
    for column in 0..floor.width {
      invariant 0 <= width and column <= joint <= column + brick.width
      invariant width == 0 or (floor.is_floor(row, column) and column < joint)
      invariant joint - column + width <= brick.width

      if column == joint { joint += brick.width }
      if not floor.has(row, column) { continue }
      width += 1
      if column + 1 < joint and floor.has(row, column + 1) { continue }
      laid.push(Piece { row, column: column + 1 - width, shape: try sizes.get((height, width)) })
      width = 0
    }

    row += height
    is_shifted = not is_shifted
  }

  laid
}

fn have_same_outline(floor: Floor, row: Int, other_row: Int) -> Bool {
  for column in 0..floor.width {
    if floor.has(row, column) != floor.has(other_row, column) { return false }
  }

  true
}
