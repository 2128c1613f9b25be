// The plain sweep. It keeps every edge as a list, with every piece behind it, and ignores nothing.
// It reaches larger rooms than model.tests does, and it says which of several equal layouts wins.
import ./floor { Floor }
import ./helpers { as_drawn }
import ./layout { Piece }
import ./room { Room }
import ./tiles { Shape, Tile }
import ./view { View }

// The depth counts from the next square that the sweep will visit in the column.
data Column { depth: Int = 0, has_seam: Bool = false }
data State { edge: List<Column>, cuts: Int = 0, shapes: List<Shape> = [] }

// Returns the layout with the fewest cuts and then the fewest pieces, or none if there's no layout.
pub fn best_pieces(room: Room, stock: [Tile]) -> List<Piece>? {
  floor = View.of(room).floor
  shapes = tiles.shapes(stock, floor.height, floor.width)
  var states: List<State> = [State { edge: List.filled(floor.width + 1, Column {}) }]
  for row in 0..floor.height {
    for column in 0..floor.width {
      if not floor.has(row, column) { continue }
      var next = Map<List<Column>, State>()
      for state in states {
        if state.edge[column].depth > 0 {
          step_past(state, column, edit next)
          continue
        }

        for shape in shapes {
          step_past(lay(floor, state, shape, row, column) else continue, column, edit next)
        }
      }

      states = next.values()
      states.sort_by(state => (state.edge[column].depth, state.edge[column].has_seam))
    }
  }

  as_drawn(room, floor.lay((try states.first()).shapes))
}

fn step_past(take state: State, column: Int, edit next: Map<List<Column>, State>) {
  state.edge[column].depth -= 1
  if next.get(state.edge) is some(known) {
    if (known.cuts, known.shapes.size) <= (state.cuts, state.shapes.size) { return }
  }

  next[state.edge] = state
}

fn lay(floor: Floor, state: State, shape: Shape, row: Int, left: Int) -> State? {
  (right, last_row) = (left + shape.width, row + shape.height - 1)
  if not floor.has_all(row, left, shape.height, shape.width) { return none }
  if state.edge[left..right].any(column => column.depth > 0) { return none }
  if state.edge[right].has_seam { return none }

  var edge = copy state.edge
  edge[left..right].fill(Column { depth: shape.height })
  edge[left].has_seam =
    floor.has_all(last_row, left - 1, 2, 2) and edge[left - 1].depth == shape.height - 1
  edge[right].has_seam =
    floor.has_all(last_row, right - 1, 2, 2) and edge[right].depth == shape.height
  State { edge, cuts: state.cuts + shape.cuts, shapes: state.shapes + [shape] }
}
