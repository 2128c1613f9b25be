import ./cost
import ./helpers { house_room, house_stocks }
import ./room { Room }

test "the prices reach the cost of the best layout" {
  (name, stock, cuts, pieces) = each(
    ("cloakroom", 0, 5, 9),
    ("cloakroom", 2, 6, 8),
    ("bathroom", 1, 10, 26),
    ("hallway", 2, 2, 36),
  )
  floor = Floor.of(Room.parse(house_room(name)))
  shapes = tiles.shapes(house_stocks[stock], floor.height, floor.width)
  var market = Market.new(floor, shapes, 80)
  expect market.trade_until(80).least_cost() == cost.of(cuts, pieces)
}
