// The plain version. It tries every layout on a grid, and knows nothing of edges or shapes.
import ./flaws { Standard }
import ./tiles { Tile }

const bare = 0
const no_floor = -1

// Returns the fewest cuts, and the fewest pieces with that many cuts. Returns none if there's no
// layout. The drawing's lines have to be of one length.
pub fn fewest(drawing: Str, stock: [Tile]) -> (Int, Int)? {
  fewest_flaws(drawing, stock, Standard {}).map(((_, cuts, pieces)) => (cuts, pieces))
}

// Returns the fewest flaws, then the fewest cuts, and then the fewest pieces.
pub fn fewest_flaws(drawing: Str, stock: [Tile], standard: Standard) -> (Int, Int, Int)? {
  var grid =
    drawing.lines().map(line => line.bytes.map(c => if c == '.' { bare } else { no_floor }))
  var best: (Int, Int, Int)? = none
  lay_the_rest(edit grid, stock, standard, (0, 0, 0), edit best)
  best
}

fn lay_the_rest(
  edit grid: List<List<Int>>,
  stock: [Tile],
  standard: Standard,
  so_far: (Int, Int, Int),
  edit best: (Int, Int, Int)?,
) {
  if best is some(known) and so_far >= known { return }
  if has_crossroads(grid) { return }
  top = grid.find_where(row => row.has(bare)) else {
    best = so_far
    return
  }

  (flaws, cuts, pieces) = so_far
  left = grid[top].find(bare) else panic("the row has a bare square")
  for height in reverse 1..grid.size - top + 1 {
    for width in reverse 1..grid[top].size - left + 1 {
      if not grid[top..top + height].all(row => row[left..left + width].all(n => n == bare)) {
        continue
      }

      place = Place { top, left, height, width }
      ways = stock.flat_map(tile => ways_to_cut(tile, height, width))
      (more_flaws, more_cuts) = ways
          .map(sides => (sides.sum(side => flaws_at(grid, standard, place, side)), Int(sides.size)))
          .min()
        else continue
      for row in top..top + height { grid[row][left..left + width].fill(pieces + 1) }
      next = (flaws + more_flaws, cuts + more_cuts, pieces + 1)
      lay_the_rest(edit grid, stock, standard, next, edit best)
      for row in top..top + height { grid[row][left..left + width].fill(bare) }
    }
  }
}

data Place { top: Int, left: Int, height: Int, width: Int }
type Face = top | bottom | left | right

// Lists the sides to cut, for each way to make a piece from a tile.
fn ways_to_cut(tile: Tile, height: Int, width: Int) -> List<List<Face>> {
  var ways = List<List<Face>>()
  for (a, b) in [(tile.size.short, tile.size.long), (tile.size.long, tile.size.short)] {
    if a == height and b == width { ways.push([]) }
    if not tile.may_cut { continue }
    if a > height and b == width { ways += [[:top], [:bottom]] }
    if a == height and b > width { ways += [[:left], [:right]] }
    if a > height and b > width {
      ways += [[:top, :left], [:top, :right], [:bottom, :left], [:bottom, :right]]
    }
  }

  ways
}

fn flaws_at(grid: [List<Int>], standard: Standard, place: Place, side: Face) -> Int {
  Place { top, left, height, width } = place
  (beside, squares_left) = match side {
    :top => (List.filled_by(width, at => (top - 1, left + at)), height)
    :bottom => (List.filled_by(width, at => (top + height, left + at)), height)
    :left => (List.filled_by(height, at => (top + at, left - 1)), width)
    :right => (List.filled_by(height, at => (top + at, left + width)), width)
  }

  is_on_show = beside.any(((row, column)) => (grid.get(row)?.get(column) else no_floor) != no_floor)
  Int(standard.hides_cuts and is_on_show) + Int(squares_left < (standard.min_strip else 0))
}

// Looks for a point with four different pieces around it.
fn has_crossroads(grid: [List<Int>]) -> Bool {
  for row in 1..grid.size {
    for column in 1..grid[row].size {
      (a, b) = (grid[row - 1][column - 1], grid[row - 1][column])
      (c, d) = (grid[row][column - 1], grid[row][column])
      if [a, b, c, d].all(n => n > 0) and a != b and a != c and b != d and c != d { return true }
    }
  }

  false
}
