import random
import ./helpers { cuttable, random_drawing, random_stock, rectangle }
import ./plain
import ./room { Room }

fn guessed(floor: Floor, shapes: [Shape], guess: fn(Int, Int) -> F32) -> Bound {
  Bound {
    cuts: Prices.at_most(floor, shapes, :cuts, guess),
    blend: Prices.at_most(floor, shapes, :blend, guess),
  }
}

test "no guess, however wild, rules out the best layout" (seed: u64) {
  var rng = random.new(seed)
  drawing = random_drawing(edit rng, 6)
  stock = random_stock(edit rng) + [cuttable(1, 2)]

  // These squares keep the floor from being cropped or flipped.
  room = Room.parse(".\n{drawing}{"\n".repeat(5)}.")
  floor = Floor.of(room)
  shapes = tiles.shapes(stock, floor.height, floor.width)
  pieces = plain.best_pieces(room, stock) else return
  best = pieces.sum(piece => cost.of_piece(piece.shape.cuts))

  odd = [F32.nan(), F32.infinity(), -F32.infinity(), F32.max_value()]
  (scale, odd_share) = (F32(rng.below(20)) / 1000.0, rng.below(2))
  guesses = List.filled_by(floor.height * floor.width, _ => {
    if rng.below(9) < odd_share { odd[rng.below(4)] } else { F32(rng.below(100) - 30) * scale }
  })

  bound = guessed(floor, shapes, (row, column) => guesses[row * floor.width + column])
  var estimate = bound.start()
  for piece in pieces {
    expect Goal.within(best).allows(estimate) and estimate.least_cost() <= best
    surcharge = bound.surcharge(piece.row, piece.column, piece.shape)
    expect surcharge.cuts >= 0 and surcharge.blend >= 0
    estimate = estimate.plus(surcharge)
  }

  expect estimate.least_cost() == best
  expect Goal.within(best).allows(estimate) and not Goal.within(best - 1).allows(estimate)
}

test "a chessboard of prices shows that an odd room needs a cut" {
  floor = Floor.of(Room.parse(rectangle(5, 5)))
  shapes = tiles.shapes([cuttable(1, 2)], 5, 5)
  bound = guessed(floor, shapes, (row, column) => if (row + column) % 2 == 0 { 1.0 } else { -1.0 })
  expect bound.cuts.total() == per_cut
}

test "a goal allows exactly the layouts that are within its cost" (a: [u8; 2], b: [u8; 2]) {
  (cuts, pieces) = (Int(a[0] % 4), Int(a[1]))
  finished = Estimate { cuts: cuts * per_cut, blend: cuts * per_cut + pieces * per_piece }
  max_cost = cost.of(b[0] % 4, b[1])
  expect Goal.within(max_cost).allows(finished) == (cost.of(cuts, pieces) <= max_cost)
  expect Goal.within(cost.unlimited).allows(finished)
}
