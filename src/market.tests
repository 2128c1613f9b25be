import ./cost
import ./edge
import ./flaws { Standard }
import ./helpers { by_cuts, cuttable, floor_and_shapes, house_room, house_stocks, rectangle }

test "the prices reach the cost of the best layout" {
  (name, stock, cuts, pieces) = each(
    ("cloakroom", 0, 5, 9),
    ("cloakroom", 2, 6, 8),
    ("bathroom", 1, 10, 26),
    ("hallway", 2, 2, 36),
  )
  (floor, shapes) = floor_and_shapes(house_room(name), house_stocks[stock])
  var market = Market.new(floor, shapes, by_cuts(), 80)
  expect market.trade_until(80).least_cost() == cost.of(cuts, pieces)
}

test "the prices reach the flaws and cuts of the best layout" {
  (name, standard, flaws, cuts) = each(
    ("bathroom", Standard { hides_cuts: true }, 0, 10),
    ("bathroom", Standard { hides_cuts: true, min_strip: 2 }, 0, 13),
    ("cloakroom", Standard { min_strip: 2 }, 0, 6),
    ("cloakroom", Standard { min_strip: 7 }, 5, 5),
  )
  (floor, shapes) = floor_and_shapes(house_room(name), house_stocks[0])
  var market = Market.new(floor, shapes, Tariff.new(:fewest_flaws, standard, house_stocks[0]), 80)
  expect market.trade_until(80).least_cost() == cost.of(flaws, cuts)
}

// These lengths take each of the unrolled widths. The floor is one square wider than a tile is
// long, so its area leaves a square over.
test "the prices find a cut for tiles of every width" {
  length = each(2, 3, 4, 5, 7, 13)
  (floor, shapes) = floor_and_shapes(rectangle(length + 1, length + 1), [cuttable(1, length)])
  var market = Market.new(floor, shapes, by_cuts(), 200)
  expect cost.major(market.trade_until(200).least_cost()) == 1
}

test "no floor that the edge can hold takes a piece that's too wide to unroll" {
  for length in 1..=tiles.max_side {
    stock = [cuttable(1, length)]
    widest_floor = 4 * edge.columns_per_word(tiles.shapes(stock, length, 1))
    expect min(length, widest_floor) <= max_width
  }
}
