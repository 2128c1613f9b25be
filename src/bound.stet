// What a layout has to cost at least.
//
// Give each floor square a price, so that no piece that fits costs less than the squares under it.
// Then no layout costs less than the whole floor's price, and a layout's cost is that total plus
// each of its pieces' surcharge over their squares. No surcharge is negative, so the total plus the
// surcharges so far is an estimate that's never above the cost of any way to finish.
//
// Prices may be suggested by any guess. They're lowered here, in exact arithmetic, until they're
// safe.
import ./cost { Cost }
import ./floor { Floor }
import ./tiles { Shape }

// Costs are ordered by cuts and then by pieces, which takes two sets of prices. One counts just the
// cuts, and the other blends in the pieces, with this many of them counting as a cut.
const pieces_per_cut = 4

// Prices are in fixed point.
pub const per_cut = 1 << 16
pub const per_piece = per_cut / pieces_per_cut

pub table Measure | piece_charge: Int {
  cuts            | 0
  blend           | per_piece
}

pub fn Measure.charge(self, shape: Shape) -> Int { shape.cuts * per_cut + @piece_charge }

// Far beyond any useful price, and small enough that the largest floor's add up to an Int.
const max_price = 256 * per_cut

// Each point has the price of all of the squares that are below it and on its right.
pub type Prices { measure: Measure, stride: Size, totals: List<Int> }

// The guess is for a row and a column, and counts a cut as 1.
pub fn Prices.at_most(
  floor: Floor,
  shapes: [Shape],
  measure: Measure,
  guess: fn(Int, Int) -> F32,
) -> Prices {
  (stride, widest) = (floor.width + 1, tiles.widest(shapes))
  var totals = List.filled((floor.height + 1) * stride, 0)

  // Going backward, a piece's top left square is the last of its squares to get a price.
  for row in reverse 0..floor.height {
    for column in reverse 0..floor.width {
      at = row * stride + column
      var total = price_around(totals, stride, at, 1, 1)
      if floor.has(row, column) {
        total += (guess(row, column) * F32(per_cut)).to_int_clamped(-max_price, max_price)
        floor.each_fitting(shapes, widest, row, column, (_, shape) => {
          around = price_around(totals, stride, at, shape.height, shape.width)
          total = min(total, around + measure.charge(shape))
        })
      }

      totals[at] = total
    }
  }

  Prices { measure, stride, totals }
}

// Returns a point's total, without the rectangle that starts there.
inline fn price_around(totals: [Int], stride: Size, at: Int, height: Int, width: Int) -> Int {
  below = at + height * stride
  totals[at + width] + totals[below] - totals[below + width]
}

pub fn Prices.free(floor: Floor, measure: Measure) -> Prices {
  stride = floor.width + 1
  Prices { measure, stride, totals: List.filled((floor.height + 1) * stride, 0) }
}

pub fn Prices.total(self) -> Int { @totals[0] }

inline fn Prices.surcharge(self, row: Int, column: Int, shape: Shape) -> Int {
  at = row * @stride + column
  around = price_around(@totals, @stride, at, shape.height, shape.width)
  @measure.charge(shape) - (@totals[at] - around)
}

pub data Bound { cuts: Prices, blend: Prices }

// With these prices, an estimate is just the cost so far.
pub fn Bound.free(floor: Floor) -> Bound {
  Bound { cuts: Prices.free(floor, :cuts), blend: Prices.free(floor, :blend) }
}

// Returns the bare floor's estimate.
pub fn Bound.start(self) -> Estimate { Estimate { cuts: @cuts.total(), blend: @blend.total() } }

pub inline fn Bound.surcharge(self, row: Int, column: Int, shape: Shape) -> Estimate {
  Estimate {
    cuts: @cuts.surcharge(row, column, shape),
    blend: @blend.surcharge(row, column, shape),
  }
}

// No way to finish a layout comes to less than this, by either measure. Once it's finished, this is
// its exact cost.
pub data Estimate { cuts: Int, blend: Int }

pub inline fn Estimate.plus(self, other: Estimate) -> Estimate {
  Estimate { cuts: @cuts + other.cuts, blend: @blend + other.blend }
}

// For two layouts of the same squares, the prices cancel, so this compares their costs.
pub inline fn Estimate.is_below(self, other: Estimate) -> Bool {
  (@cuts, @blend) < (other.cuts, other.blend)
}

// Returns a cost that no way to finish is below.
pub fn Estimate.least_cost(self) -> Cost {
  cuts = max(@cuts.ceil_div(per_cut), 0)
  cost.of(cuts, max(@blend.ceil_div(per_piece) - cuts * pieces_per_cut, 0))
}

// The estimates that could lead to a layout that costs no more than a limit.
pub type Goal { most: Estimate }

pub fn Goal.within(max_cost: Cost) -> Goal {
  cuts = cost.cuts(max_cost) * per_cut
  Goal { most: Estimate { cuts, blend: cuts + cost.pieces(max_cost) * per_piece } }
}

// A layout with fewer cuts may have any number of pieces.
pub inline fn Goal.allows(self, estimate: Estimate) -> Bool {
  estimate.cuts <= @most.cuts
    and (estimate.blend <= @most.blend or estimate.cuts <= @most.cuts - per_cut)
}
