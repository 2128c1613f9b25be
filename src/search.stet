// Sweeps across the floor, and returns the best layout that it can find in the memory that it has.
import ./cost { Cost }
import ./edge { Packing, Step }
import ./floor { Floor }
import ./frontier { Frontier, Solution }
import ./layout { Layout }
import ./room { Room }
import ./tiles { Shape, Tile }

pub data TooWide { width: Int, max_width: Int }

pub TooWide is Shown {
  fn text(self) -> LogLine {
    "the floor is {@width} squares across, and the edge holds {@max_width} with these tiles. Draw it with larger squares"
  }
}

// If no edge states were dropped, the layout has the fewest cuts, and none means that there's no
// layout at all.
pub data Outcome { layout: Layout?, has_dropped: Bool }

const min_sweep_size = 256
const widening = 16

// Gives the edge as few words as it can, since each one takes time and memory.
pub fn solve(room: Room, stock: [Tile], max_bytes: Size) -> Outcome {
  floor = Floor.of(room)
  shapes = tiles.shapes(stock, floor.height, floor.width)
  per_word = edge.columns_per_word(shapes)
  (best, has_dropped) = match floor.width.ceil_div(per_word) {
    1 => widen<1>(floor, shapes, max_bytes)
    2 => widen<2>(floor, shapes, max_bytes)
    3 | 4 => widen<4>(floor, shapes, max_bytes)
    else => fail TooWide { width: floor.width, max_width: 4 * per_word }
  }

  layout = best.map(solution => {
    pieces = floor.pieces(solution.shapes.map(index => shapes[index]))
    Layout.checked(room, stock, pieces) else panic("the sweep's layout breaks a rule")
  })

  Outcome { layout, has_dropped }
}

// Sweeps with more and more states, until one sweep drops none or has used all of the memory.
// Returns the best solution, and whether the last sweep dropped states.
//
// The narrow sweeps take little time, and the cost of their best solution lets a later sweep ignore
// whatever is already dearer. That's not a drop, since it can't hide a better layout.
fn widen<n>(floor: Floor, shapes: [Shape], max_bytes: Size) -> (Solution?, Bool) {
  var best: Solution? = none
  for max_states in sweep_sizes(max_bytes / frontier.bytes_per_state(n)) {
    swept = sweep<n>(floor, shapes, max_states, best?.cost else cost.unlimited)
    if swept.best() is some(solution) { best = solution }
    if not swept.has_dropped() { return (best, false) }
  }

  (best, true)
}

// Counts down from the largest, so that the others add little to its time.
fn sweep_sizes(max_states: Size) -> List<Size> {
  var sizes: List<Size> = [max_states], size = max_states
  while size / widening >= min_sweep_size {
    size /= widening
    sizes.push(size)
  }

  sizes.reversed()
}

fn sweep<n>(floor: Floor, shapes: [Shape], max_states: Size, max_cost: Cost) -> Frontier<n> {
  packing = Packing.new<n>(shapes, floor.width)
  var frontier = Frontier.new<n>(max_states, floor.square_count)
  for row in 0..floor.height {
    for column in 0..floor.width {
      if not floor.has(row, column) { continue }
      frontier.advance(Step.new(floor, packing, shapes, row, column), max_cost)
    }
  }

  frontier
}
