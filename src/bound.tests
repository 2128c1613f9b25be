import random
import ./helpers { cuttable, random_drawing, random_stock, rectangle }
import ./memory
import ./plain
import ./room { Room }

fn guessed(floor: Floor, shapes: [Shape], guess: fn(Int, Int) -> F32) -> Bound {
  Bound {
    major: Prices.at_most(floor, shapes, :major, guess),
    blend: Prices.at_most(floor, shapes, :blend, guess),
  }
}

test "no guess, however wild, rules out the best layout" (seed: u64) {
  var rng = random.new(seed)
  drawing = random_drawing(edit rng, 6)
  stock = random_stock(edit rng) + [cuttable(1, 2)]

  // These squares keep the floor from being cropped or flipped.
  room = Room.parse(".\n{drawing}{"\n".repeat(5)}.")
  floor = Floor.of(room)
  shapes = tiles.shapes(stock, floor.height, floor.width)
  pieces = plain.best_pieces(room, stock) else return
  best = pieces.sum(piece => cost.of_piece(piece.shape.cuts))

  odd = [F32.nan(), F32.infinity(), -F32.infinity(), F32.max_value()]
  (scale, odd_share) = (F32(rng.below(20)) / 1000.0, rng.below(2))
  guesses = List.filled_by(floor.height * floor.width, _ => {
    if rng.below(9) < odd_share { odd[rng.below(4)] } else { F32(rng.below(100) - 30) * scale }
  })

  bound = guessed(floor, shapes, (row, column) => guesses[row * floor.width + column])
  expect bound.least_cost() <= best

  var score = 0
  for piece in pieces {
    score += bound.score(piece.row, piece.column, piece.shape, bound.goal(best))
      else panic("a piece was ruled out")
    for max_cost in [best, best + 1, cost.of(cost.major(best) + 1, 0), cost.unlimited] {
      expect bound.goal(max_cost).allows(score)
    }
  }

  expect not bound.goal(best - 1).allows(score)
}

test "a chessboard of prices shows that an odd room needs a cut" {
  floor = Floor.of(Room.parse(rectangle(5, 5)))
  shapes = tiles.shapes([cuttable(1, 2)], 5, 5)
  bound = guessed(floor, shapes, (row, column) => if (row + column) % 2 == 0 { 1.0 } else { -1.0 })
  expect cost.major(bound.least_cost()) == 1
}

test "a goal allows exactly the layouts that are within its cost" (a: [u8; 2], b: [u8; 2]) {
  (cuts, pieces) = (Int(a[0] % 4), Int(a[1]))
  bound = guessed(Floor.of(Room.parse(".")), [], (_, _) => 0.0)
  (unit, max_cost) = (bound.major.unit, cost.of(b[0] % 4, b[1]))
  finished = score_of(cuts * minors_per_major * unit, (cuts * minors_per_major + pieces) * unit)
  is_within = cost.of(cuts, pieces) <= max_cost
  expect bound.goal(max_cost).allows(finished) == is_within
  expect Goal.unpriced(max_cost).allows(cost.of(cuts, pieces)) == is_within
  expect bound.goal(cost.unlimited).allows(finished)
}

// The proofs only cover the calls that return, and this is where a score could overflow.
test "a huge floor's dearest layout is within its goal" {
  floor = Floor.of(Room.parse(rectangle(400, 100)))
  shapes = tiles.shapes([cuttable(2, 2)], floor.height, floor.width)
  single = shapes.last() else panic("a 2x2 can be cut")
  bound = guessed(floor, shapes, (_, _) => 0.0)
  goal = bound.goal(floor.square_count * cost.of_piece(single.cuts))
  score = bound.score(0, 0, single, goal) else panic("a piece was ruled out")
  expect single.cuts == 2 and goal.allows(floor.square_count * score)
}

test "the largest drawing leaves its prices a unit" {
  squares = memory.Limit { bytes: Int.max_value() }.max_squares(1)
  expect (2 * minors_per_major + 1) * squares <= max_half
}
