// The plain version. It tries every layout on a grid, and knows nothing of edges or shapes.
import ./tiles { Tile }

const bare = 0
const no_floor = -1

// Returns the fewest cuts, and the fewest pieces with that many cuts. Returns none if there's no
// layout. The drawing's lines have to be of one length.
pub fn fewest(drawing: Str, stock: [Tile]) -> (Int, Int)? {
  var grid =
    drawing.lines().map(line => line.bytes.map(c => if c == '.' { bare } else { no_floor }))
  var best: (Int, Int)? = none
  lay_the_rest(edit grid, stock, 0, 0, edit best)
  best
}

fn lay_the_rest(
  edit grid: List<List<Int>>,
  stock: [Tile],
  cuts: Int,
  pieces: Int,
  edit best: (Int, Int)?,
) {
  if best is some(known) and (cuts, pieces) >= known { return }
  if has_crossroads(grid) { return }
  top = grid.find_where(row => row.has(bare)) else {
    best = (cuts, pieces)
    return
  }

  left = grid[top].find(bare) else panic("the row has a bare square")
  for height in reverse 1..grid.size - top + 1 {
    for width in reverse 1..grid[top].size - left + 1 {
      if not grid[top..top + height].all(row => row[left..left + width].all(n => n == bare)) {
        continue
      }

      more_cuts = stock.flat_map(tile => ways_to_cut(tile, height, width)).min() else continue
      for row in top..top + height { grid[row][left..left + width].fill(pieces + 1) }
      lay_the_rest(edit grid, stock, cuts + more_cuts, pieces + 1, edit best)
      for row in top..top + height { grid[row][left..left + width].fill(bare) }
    }
  }
}

fn ways_to_cut(tile: Tile, height: Int, width: Int) -> List<Int> {
  var ways = List<Int>()
  for (a, b) in [(tile.size.short, tile.size.long), (tile.size.long, tile.size.short)] {
    if a == height and b == width { ways.push(0) }
    if not tile.may_cut { continue }
    if (a > height and b == width) or (a == height and b > width) { ways.push(1) }
    if a > height and b > width { ways.push(2) }
  }

  ways
}

// Looks for a point with four different pieces around it.
fn has_crossroads(grid: [List<Int>]) -> Bool {
  for row in 1..grid.size {
    for column in 1..grid[row].size {
      (a, b) = (grid[row - 1][column - 1], grid[row - 1][column])
      (c, d) = (grid[row][column - 1], grid[row][column])
      if [a, b, c, d].all(n => n > 0) and a != b and a != c and b != d and c != d { return true }
    }
  }

  false
}
