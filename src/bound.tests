import random
import ./flaws { Standard }
import ./helpers {
  by_cuts, cuttable, floor_and_shapes, random_drawing, random_standard, random_stock, rectangle,
}
import ./memory
import ./plain
import ./room { Room }

const strictest = Standard { hides_cuts: true, min_strip: 127 }

fn guessed(floor: Floor, shapes: [Shape], tariff: Tariff, guess: fn(Int, Int) -> F32) -> Bound {
  Bound {
    major: Prices.at_most(floor, shapes, tariff, :major, guess),
    blend: Prices.at_most(floor, shapes, tariff, :blend, guess),
  }
}

test "no guess, however wild, rules out the best layout" (seed: u64) {
  var rng = random.new(seed)
  drawing = random_drawing(edit rng, 6)
  stock = random_stock(edit rng) + [cuttable(1, 2)]

  // These squares keep the floor from being cropped or flipped.
  padded = ".\n{drawing}{"\n".repeat(5)}."
  (floor, shapes) = floor_and_shapes(padded, stock)
  pieces = plain.best_pieces(Room.parse(padded), stock) else return

  // The layout needn't be the best by its flaws, since no layout within a goal may be ruled out.
  tariff = Tariff.new(each(:fewest_cuts, :fewest_flaws), random_standard(edit rng), stock)
  best = tariff.cost_of(floor, pieces)

  odd = [F32.nan(), F32.infinity(), -F32.infinity(), F32.max_value()]
  (scale, odd_share) = (F32(rng.below(20)) / 1000.0, rng.below(2))
  guesses = List.filled_by(floor.height * floor.width, _ => {
    if rng.below(9) < odd_share { odd[rng.below(4)] } else { F32(rng.below(100) - 30) * scale }
  })

  bound = guessed(floor, shapes, tariff, (row, column) => guesses[row * floor.width + column])
  expect bound.least_cost() <= best

  var score = 0
  for piece in pieces {
    charge = tariff.charge(floor, piece.row, piece.column, piece.shape)
    score += bound.score(piece.row, piece.column, piece.shape, charge, bound.goal(best))
      else panic("a piece was ruled out")
    for max_cost in [best, best + 1, cost.of(cost.major(best) + 1, 0), cost.unlimited] {
      expect bound.goal(max_cost).allows(score)
    }
  }

  expect not bound.goal(best - 1).allows(score)
}

test "a chessboard of prices shows that an odd room needs a cut" {
  (floor, shapes) = floor_and_shapes(rectangle(5, 5), [cuttable(1, 2)])
  bound = guessed(floor, shapes, by_cuts(), (row, column) => if (row + column) % 2 == 0 {
    1.0
  } else {
    -1.0
  })

  expect cost.major(bound.least_cost()) == 1
}

test "a goal allows exactly the layouts that are within its cost" (a: [u8; 2], b: [u8; 2]) {
  (cuts, pieces) = (Int(a[0] % 4), Int(a[1]))
  bound = guessed(Floor.filled_by(1, 1, (_, _) => true), [], by_cuts(), (_, _) => 0.0)
  (unit, max_cost) = (bound.major.unit, cost.of(b[0] % 4, b[1]))
  finished = score_of(cuts * minors_per_major * unit, (cuts * minors_per_major + pieces) * unit)
  is_within = cost.of(cuts, pieces) <= max_cost
  expect bound.goal(max_cost).allows(finished) == is_within
  expect Goal.unpriced(max_cost).allows(cost.of(cuts, pieces)) == is_within
  expect bound.goal(cost.unlimited).allows(finished)
}

// The proofs only cover the calls that return, and this is where a score could overflow.
test "a huge floor's dearest layout is within its goal" {
  (floor, shapes) = floor_and_shapes(rectangle(400, 100), [cuttable(2, 2)])
  single = shapes.last() else panic("a 2x2 can be cut")
  tariff = Tariff.new(each(:fewest_cuts, :fewest_flaws), strictest, [cuttable(2, 2)])
  charge = tariff.charge(floor, 1, 1, single)
  bound = guessed(floor, shapes, tariff, (_, _) => 0.0)
  goal = bound.goal(floor.square_count * charge.cost())
  score = bound.score(1, 1, single, charge, goal) else panic("a piece was ruled out")
  expect charge == tariff.dearest() and goal.allows(floor.square_count * score)
}

test "the largest drawing leaves its prices a unit" {
  squares = memory.Limit { bytes: Int.max_value() }.max_squares(1)
  tariff = Tariff.new(each(:fewest_cuts, :fewest_flaws), strictest, [])
  expect Measure.blend.units(tariff.dearest()) * squares <= max_half
}
