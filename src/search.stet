// Sweeps across the floor, and returns the best layout that it can find in the memory that it has.
import ./cost { Cost }
import ./edge { Packing, Step }
import ./floor { Floor }
import ./frontier { Frontier, Solution }
import ./layout { Layout }
import ./room { Room }
import ./tiles { Shape, Tile }

pub data TooWide { width: Int, max_width: Int }

pub TooWide is Shown {
  fn text(self) -> LogLine {
    "the floor is {@width} squares across, and the edge holds {@max_width} with these tiles. Draw it with larger squares"
  }
}

// If no edge states were dropped, the layout has the fewest cuts, and none means that there's no
// layout at all.
pub data Outcome { layout: Layout?, has_dropped: Bool }

const min_sweep_size = 256
const widening = 16

// Sweeps with more and more states, until one sweep drops none or has used all that are allowed.
// The narrow sweeps take little time, and the cost of their best layout lets a later sweep ignore
// whatever is already dearer. That's not a drop, since it can't hide a better layout.
pub fn solve(room: Room, stock: [Tile], max_states: Size) -> Outcome {
  floor = Floor.of(room)
  shapes = tiles.shapes(stock, floor.height, floor.width)
  packing = Packing.new(shapes)
  if floor.width > packing.max_columns() {
    fail TooWide { width: floor.width, max_width: packing.max_columns() }
  }

  var best: Solution? = none, has_dropped = true
  for states in sweep_sizes(max_states) {
    frontier = sweep(floor, packing, shapes, states, best?.cost else cost.unlimited)
    if frontier.best() is some(solution) { best = solution }
    has_dropped = frontier.has_dropped()
    if not has_dropped { break }
  }

  layout = best.map(solution => {
    pieces = floor.pieces(solution.shapes.map(index => shapes[index]))
    Layout.checked(room, stock, pieces) else panic("the sweep's layout breaks a rule")
  })

  Outcome { layout, has_dropped }
}

// Counts down from the largest, so that the others add little to its time.
fn sweep_sizes(max_states: Size) -> List<Size> {
  var sizes: List<Size> = [max_states], size = max_states
  while size / widening >= min_sweep_size {
    size /= widening
    sizes.push(size)
  }

  sizes.reversed()
}

fn sweep(
  floor: Floor,
  packing: Packing,
  shapes: [Shape],
  max_states: Size,
  max_cost: Cost,
) -> Frontier {
  var frontier = Frontier.new(max_states, floor.square_count)
  for row in 0..floor.height {
    for column in 0..floor.width {
      if not floor.has(row, column) { continue }
      frontier.advance(Step.new(floor, packing, shapes, row, column), max_cost)
    }
  }

  frontier
}
