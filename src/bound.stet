// What a layout has to cost at least.
//
// Give each floor square a price, so that no piece that fits costs less than the squares under it.
// Then no layout costs less than the whole floor's price, and a layout's cost is that total plus
// each of its pieces' surcharge over their squares. No surcharge is negative, so the total plus the
// surcharges so far is an estimate that's never above the cost of any way to finish.
//
// Prices may be suggested by any guess. They're lowered here, in exact arithmetic, until they're
// safe.
part bound_proofs

import ./cost { Cost }
import ./floor { Floor, tiling_fits, tiling_has_few_pieces }
import ./layout { Piece }
import ./tariff { Charge, Tariff, charges_add_up }
import ./tiles { Shape }

// Costs are ordered by their major counts and then by their minor ones, which takes two sets of
// prices. One has just the major, and the other blends in the minor, with this many to a major.
const minors_per_major = 4

type Unit = Int where it > 0

// Prices are in fixed point. This is what a minor counts for in the blend. It's less on a huge
// floor, so that even one with the dearest piece on every square has a blend that fits in a Score.
fn unit_for(floor: Floor, tariff: Tariff) -> Unit {
  min(1 << 14, max_half / dearest_blend(floor, tariff))
}

fn dearest_blend(floor: Floor, tariff: Tariff) -> Int {
  Measure.blend.units(tariff.dearest()) * floor.square_count
}

// This holds for any drawing that's accepted, unless a flaw is counted as cuts.
pub fn can_price(floor: Floor, tariff: Tariff) -> Bool { dearest_blend(floor, tariff) <= max_half }

pub table Measure | minor_units: Int {
  major           | 0
  blend           | 1
}

// Counts a major as 1.
pub fn Measure.in_majors(self, charge: Charge) -> F32 {
  F32(@units(charge)) / F32(minors_per_major)
}

fn Measure.units(self, charge: Charge) -> Int {
  charge.major * minors_per_major + charge.minor * @minor_units
}

// Far beyond any useful price, and small enough that the largest floor's add up to a Cost.
const max_price_in_majors = 32

// Each point has the price of all of the squares that are below it and on its right.
pub type Prices { measure: Measure, unit: Unit, stride: Size, totals: List<Int> }

pub spec fn Prices.are_safe(self, floor: Floor, shapes: [Shape], tariff: Tariff) -> Bool {
  @stride == floor.width + 1
    and ends_in_zeros(@totals, floor)
    and @totals[0] >= 0
    and @unit * Measure.blend.units(tariff.dearest()) * floor.square_count <= max_half
    and every row in 0..floor.height {
      every column in 0..floor.width {
        is_safe_at(@totals, @unit, @measure, floor, shapes, tariff, row, column)
      }
    }
}

// No squares are beyond the last row of points, or the last column.
spec fn ends_in_zeros(totals: [Int], floor: Floor) -> Bool {
  stride = floor.width + 1
  totals.size == (floor.height + 1) * stride
    and totals.size > 0
    and (every row in 0..=floor.height { total_at(totals, stride, row, floor.width) == 0 })
    and (every column in 0..=floor.width { total_at(totals, stride, floor.height, column) == 0 })
}

// Only floor has a price, and no piece that starts on this square costs less than its squares.
spec fn is_safe_at(
  totals: [Int],
  unit: Int,
  measure: Measure,
  floor: Floor,
  shapes: [Shape],
  tariff: Tariff,
  row: Int,
  column: Int,
) -> Bool {
  stride = floor.width + 1
  (floor.is_floor(row, column) or price_of(totals, stride, row, column, row + 1, column + 1) == 0)
    and every shape in shapes {
      if floor.fits(row, column, shape.height, shape.width) {
        price_of(totals, stride, row, column, row + shape.height, column + shape.width)
          <= unit * measure.units(tariff.charge_at(floor, row, column, shape))
      }
    }
}

spec fn price_of(totals: [Int], stride: Int, top: Int, left: Int, bottom: Int, right: Int) -> Int {
  total_at(totals, stride, top, left)
    - total_at(totals, stride, top, right)
    - total_at(totals, stride, bottom, left)
    + total_at(totals, stride, bottom, right)
}

spec fn total_at(totals: [Int], stride: Int, row: Int, column: Int) -> Int {
  at = row * stride + column
  if 0 <= at < totals.size { totals[at] } else { 0 }
}

// The guess is for a row and a column, and counts a major as 1.
pub fn Prices.at_most(
  floor: Floor,
  shapes: [Shape],
  tariff: Tariff,
  measure: Measure,
  guess: fn(Int, Int) -> F32,
) -> Prices {
  claim result.are_safe(floor, shapes, tariff)
    and result.measure == measure
    and result.unit == unit_for(floor, tariff)

  (stride, widest) = (floor.width + 1, tiles.widest(shapes))
  unit = unit_for(floor, tariff)
  per_major = unit * minors_per_major
  max_price = max_price_in_majors * per_major
  var totals = List.filled((floor.height + 1) * stride, 0)

  // Going backward, a piece's top left square is the last of its squares to get a price.
  for row in reverse 0..floor.height {
    invariant ends_in_zeros(totals, floor)

    for column in reverse 0..floor.width {
      invariant every r in row..floor.height {
        every c in 0..floor.width {
          if r > row or c >= column {
            is_safe_at(totals, unit, measure, floor, shapes, tariff, r, c)
          }
        }
      }

      at = row * stride + column
      var total = price_around(totals, stride, at, 1, 1)
      if floor.has(row, column) {
        total += (guess(row, column) * F32(per_major)).to_int_clamped(-max_price, max_price)
        floor.each_fitting(shapes, widest, row, column, (index, shape) => {
          invariant every earlier in shapes[..index] {
            if floor.fits(row, column, earlier.height, earlier.width) {
              total
                  - total_at(totals, stride, row, column)
                  + price_of(
                    totals,
                    stride,
                    row,
                    column,
                    row + earlier.height,
                    column + earlier.width,
                  )
                <= unit * measure.units(tariff.charge_at(floor, row, column, earlier))
            }
          }

          around = price_around(totals, stride, at, shape.height, shape.width)
          total =
            min(total, around + unit * measure.units(tariff.charge(floor, row, column, shape)))
        })
      }

      totals[at] = total

      // This square is now safe, and those that were priced before it don't depend on its total.
      prove is_safe_at(totals, unit, measure, floor, shapes, tariff, row, column)
      prove every r in row..floor.height {
        every c in 0..floor.width {
          if r > row or c > column {
            is_safe_at(totals, unit, measure, floor, shapes, tariff, r, c)
          }
        }
      }
    }
  }

  // Prices of 0 are always safe.
  if totals[0] < 0 { totals.fill(0) }
  Prices { measure, unit, stride, totals }
}

// Returns a point's total, without the rectangle that starts there.
inline fn price_around(totals: [Int], stride: Size, at: Int, height: Int, width: Int) -> Int {
  below = at + height * stride
  totals[at + width] + totals[below] - totals[below + width]
}

fn Prices.total(self) -> Int { @totals[0] }

inline fn Prices.surcharge(self, row: Int, column: Int, shape: Shape, charge: Charge) -> Int {
  at = row * @stride + column
  around = price_around(@totals, @stride, at, shape.height, shape.width)
  @unit * @measure.units(charge) - (@totals[at] - around)
}

pub data Bound { major: Prices, blend: Prices }

pub spec fn Bound.is_safe(self, floor: Floor, shapes: [Shape], tariff: Tariff) -> Bool {
  @major.measure is :major
    and @blend.measure is :blend
    and @major.unit == @blend.unit
    and @major.are_safe(floor, shapes, tariff)
    and @blend.are_safe(floor, shapes, tariff)
}

// Returns a cost that no layout is below.
pub fn Bound.least_cost(self) -> Cost {
  major = @major.total().ceil_div(@major.unit * minors_per_major)
  cost.of(major, max(@blend.total().ceil_div(@blend.unit) - major * minors_per_major, 0))
}

// What a sweep adds up for each layout. With a bound, that's the surcharges by the major in the
// high half, and by the blend in the low half. With none, it's the Cost. Either way, two layouts of
// the same squares compare as their costs do, since the prices cancel.
pub type Score = Int

// No layout's surcharges come to more than this, and two scores can be added without a carry.
const max_half = (1 << 30) - 1

fn score_of(major: Int, blend: Int) -> Score { (major << 32) + blend }
fn low_half(score: Score) -> Int { score & 0xffff_ffff }

// Returns none if the piece's own surcharge misses the goal, as nearly every piece's does when the
// goal is near the bound.
pub inline fn Bound.score(
  self,
  row: Int,
  column: Int,
  shape: Shape,
  charge: Charge,
  goal: Goal,
) -> Score? {
  major = @major.surcharge(row, column, shape, charge)
  if major > goal.max_score >> 32 { return none }
  blend = @blend.surcharge(row, column, shape, charge)
  if blend <= max_half and goal.allows(score_of(major, blend)) {
    score_of(major, blend)
  } else {
    none
  }
}

// The scores that could lead to a layout that costs no more than some limit.
pub type Goal { pub readonly max_score: Score, max_for_lower_major: Score, max_blend: Int }

pub fn Goal.unpriced(max_cost: Cost) -> Goal {
  claim every score: Cost {
    if 0 <= score and cost.minor(score) < 1 << 30 { result.allows(score) == (score <= max_cost) }
  }

  Goal { max_score: max_cost, max_for_lower_major: max_cost, max_blend: max_half }
}

pub fn Bound.goal(self, max_cost: Cost) -> Goal {
  per_major = @major.unit * minors_per_major
  major = cost.major(max_cost) * per_major
  blend = major + cost.minor(max_cost) * @blend.unit
  Goal {
    max_score: score_of(min(major - @major.total(), max_half), max_half),
    max_for_lower_major: score_of(min(major - per_major - @major.total(), max_half), max_half),
    max_blend: min(blend - @blend.total(), max_half),
  }
}

// A layout with a lower major count may have any minor one.
pub inline fn Goal.allows(self, score: Score) -> Bool {
  max_blend = if score <= @max_for_lower_major { max_half } else { @max_blend }
  score <= @max_score and low_half(score) <= max_blend
}

// One number for choosing among unfinished layouts. The major weighs more than it does in the
// blend, but not so much that a small error in its prices would hide the minor.
pub inline fn weight(score: Score) -> Int { 3 * (score >> 32) + low_half(score) }

pub fn Bound.weight_of_minor(self) -> Int { @blend.unit }
