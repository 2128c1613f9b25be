// Sweeps across the floor, and returns the best layout that it can find in the memory that it has.
import ./edge { Packing, Step }
import ./floor { Floor }
import ./frontier { Frontier }
import ./layout { Layout }
import ./room { Room }
import ./tiles { Tile }

pub data TooWide { width: Int, max_width: Int }

pub TooWide is Shown {
  fn text(self) -> LogLine {
    "the floor is {@width} squares across, and the edge holds {@max_width} with these tiles. Draw it with larger squares"
  }
}

// If no edge states were dropped, the layout has the fewest cuts, and none means that there's no
// layout at all.
pub data Outcome { layout: Layout?, has_dropped: Bool }

pub fn solve(room: Room, stock: [Tile], max_states: Size) -> Outcome {
  floor = Floor.of(room)
  shapes = tiles.shapes(stock, floor.height, floor.width)
  packing = Packing.new(shapes)
  if floor.width > packing.max_columns() {
    fail TooWide { width: floor.width, max_width: packing.max_columns() }
  }

  var frontier = Frontier.new(max_states, floor.square_count)
  for row in 0..floor.height {
    for column in 0..floor.width {
      if floor.has(row, column) {
        frontier.advance(Step.new(floor, packing, shapes, row, column))
      }
    }
  }

  layout = frontier.best_shapes().map(chosen => {
    pieces = floor.pieces(chosen.map(index => shapes[index]))
    Layout.checked(room, stock, pieces) else panic("the sweep's layout breaks a rule")
  })

  Outcome { layout, has_dropped: frontier.has_dropped() }
}
