// Looks for the two commonest reasons why whole tiles can't cover a floor, which a sweep would only
// find after it had tried every edge on the way.
//
// Each is put as prices that come to nothing under any piece, but to more over the whole floor.
// They're only guesses, which bound.stet makes safe, so a slip here can't change an answer.
import ./bound { Bound, Prices }
import ./floor { Floor }
import ./tariff { Tariff }
import ./tiles { Shape }

// Returns a bound of at least one cut if the floor has a gap that no shape fits, or stripes that
// the shapes can't cover.
pub fn bound_for(floor: Floor, shapes: [Shape], tariff: Tariff) -> Bound {
  claim result.is_safe(floor, shapes, tariff)

  (is_reached, stripes) = (reached_squares(floor, shapes), uneven_stripes(floor, shapes))
  major = Prices.at_most(floor, shapes, tariff, :major, (row, column) => {
    F32(Int(not is_reached[row * floor.width + column]) + (stripes?.price(row, column) else 0))
  })

  Bound { major, blend: Prices.at_most(floor, shapes, tariff, :blend, (_, _) => 0.0) }
}

// Returns whether any shape can cover each square, in reading order.
fn reached_squares(floor: Floor, shapes: [Shape]) -> List<Bool> {
  widest = tiles.widest(shapes)
  var is_reached = List<Bool>(), reached_to = List.filled(floor.width, 0)
  for row in 0..floor.height {
    for column in 0..floor.width {
      if floor.has(row, column) {
        floor.each_fitting(shapes, widest, row, column, (_, shape) => {
          for edit end in reached_to[column..column + shape.width] {
            end = max(end, row + shape.height)
          }
        })
      }

      is_reached.push(reached_to[column] > row)
    }
  }

  is_reached
}

// Diagonal stripes in a repeating series of colors, which is a chessboard if there are two. A piece
// with a side that's a multiple of the period covers as much of each color as of any other.
type Stripes { period: Int, commonest: Int, rarest: Int }

fn Stripes.price(self, row: Int, column: Int) -> Int {
  color = (row + column) % @period
  Int(color == @commonest) - Int(color == @rarest)
}

// Returns stripes that every shape covers evenly, if the floor has more of one color than another.
fn uneven_stripes(floor: Floor, shapes: [Shape]) -> Stripes? {
  for period in 2..=tiles.max_side {
    if not shapes.all(shape => shape.height % period == 0 or shape.width % period == 0) { continue }
    var counts = List.filled(period, 0)
    for row in 0..floor.height {
      for column in 0..floor.width {
        if floor.has(row, column) { counts[(row + column) % period] += 1 }
      }
    }

    colors = List.filled_by(period, color => color).sorted_by(color => counts[color])
    (rarest, commonest) = (colors[0], colors[period - 1])
    if counts[rarest] < counts[commonest] { return Stripes { period, commonest, rarest } }
  }

  none
}
