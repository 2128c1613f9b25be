import random
import ./flaws { Standard }
import ./helpers {
  cuttable, floor_and_shapes, house_room, house_stocks, random_drawing, random_standard,
  random_stock, rectangle, top_budget,
}
import ./model
import ./room { Room }
import ./solver { solve }
import ./tiles { Tile }

// By itself, the search for the verdict only comes to dead ends in the first, and gets too low a
// bound in the second.
test "the first brief search saves these rooms their verdicts" {
  tried: (Text, List<Tile>, Int) = each(
    (house_room("l-hallway"), house_stocks[2], 13),
    (rectangle(23, 23), [cuttable(3, 4), cuttable(6, 6)], 3),
  )
  (drawing, stock, cuts) = tried
  outcome = solve(Room.parse(drawing), stock, [16 << 20], Standard { min_strip: 2 })
  expect not outcome.has_filled_memory
    and outcome.layout?.flaws() == 0
    and outcome.layout?.cuts() == cuts
}

// At one cut for a flaw, many small rooms are cheaper with a flaw that they needn't have.
test "the look for fewer pieces never takes on a flaw, and still finds the fewest" (seed: u64) {
  var rng = random.new(seed)
  drawing = random_drawing(edit rng, 5)
  (stock, standard) = (random_stock(edit rng) + [cuttable(2, 3)], random_standard(edit rng))
  (floor, shapes) = floor_and_shapes(drawing, stock)
  tariff = Tariff.new(:fewest_flaws, standard, stock)
  best = search_by_tariff<1>(floor, shapes, tariff, top_budget).best
    else panic("a 2x3 can be cut to fit")
  found = search_pieces_stage<1>(floor, shapes, tariff, top_budget, best, 1)
  expect found.has_fewest_pieces
  fewer = try found.best
  expect (cost.major(fewer.cost), cost.minor(fewer.cost), Int(fewer.pieces.size))
    == model.fewest_flaws(drawing, stock, standard)
}
