import ./cost
import ./helpers { by_cuts, floor_and_shapes, rectangle, whole }
import ./tiles { Tile }

fn has_obstacle(drawing: Str, stock: [Tile]) -> Bool {
  (floor, shapes) = floor_and_shapes(drawing, stock)
  cost.major(bound_for(floor, shapes, by_cuts()).least_cost()) > 0
}

test "a square that no tile can cover is an obstacle" {
  stock = [whole(2, 2), whole(3, 3)]
  expect has_obstacle(each("...\n...\n.#.", "..#\n..#\n##.", "...\n.#.\n..."), stock)
  expect not has_obstacle("...\n...\n..#", stock)
}

test "a chessboard without two opposite corners is an obstacle to dominoes" {
  top = "#.......\n" + rectangle(6, 8)
  expect has_obstacle(top + ".......#", [whole(1, 2)])
  expect not has_obstacle(top + "#.......", [whole(1, 2)])
}

test "stripes only count if every tile covers them evenly" {
  expect has_obstacle(rectangle(6, 6), [whole(1, 4)])
  expect not has_obstacle(rectangle(6, 6), [whole(1, 4), whole(2, 2)])
}
