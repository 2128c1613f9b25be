import random
import ./helpers { random_drawing, random_stock }
import ./room { Room }
import ./search

test "the shopping list has one tile for each piece" (seed: u64) {
  var rng = random.new(seed)
  room = Room.parse(random_drawing(edit rng, 6))
  var stock = List<Tile>()
  for tile in random_stock(edit rng) { stock.push_unique(tile) }
  layout = search.solve(room, stock, 1 << 20).layout else return
  purchases = shopping_list(layout, stock)
  expect purchases.sum(purchase => purchase.count) == layout.pieces.size
  expect purchases.all(purchase => purchase.tile.may_cut or purchase.to_cut == 0)
  report = write(layout, stock, false, memory.Limit { bytes: 8 << 20 })
  expect purchases.sum(purchase => purchase.to_cut) == report.count("  row ")
}
