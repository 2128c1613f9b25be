// Sweeps across the floor, and returns the layout with the fewest cuts.
import ./edge { Packing, Step }
import ./floor { Floor }
import ./frontier { Frontier }
import ./layout { Layout }
import ./room { Room }
import ./tiles { Tile }

pub data TooWide { width: Int, max_width: Int }

pub TooWide is Shown {
  fn text(self) -> LogLine {
    "the floor is {@width} squares across, and the edge holds {@max_width} with these tiles. Draw it with larger squares"
  }
}

// Returns none if the room can't be tiled.
pub fn solve(room: Room, stock: [Tile]) -> Layout? {
  floor = Floor.of(room)
  shapes = tiles.shapes(stock, floor.height, floor.width)
  packing = Packing.new(shapes)
  if floor.width > packing.max_columns() {
    fail TooWide { width: floor.width, max_width: packing.max_columns() }
  }

  var frontier = Frontier.new()
  for row in 0..floor.height {
    for column in 0..floor.width {
      if floor.has(row, column) {
        frontier.advance(Step.new(floor, packing, shapes, row, column))
      }
    }
  }

  chosen = try frontier.best_shapes()
  pieces = floor.pieces(chosen.map(index => shapes[index]))
  Layout.checked(room, stock, pieces) else panic("the sweep's layout breaks a rule")
}
