import random
import ./helpers { random_drawing, random_standard, random_stock }
import ./room { Room }

// The floor is often cropped or flipped, and the flaws are counted in the drawing.
test "a piece is charged for just the flaws and cuts that it has when it's made" (seed: u64) {
  var rng = random.new(seed)
  room = Room.parse(random_drawing(edit rng, 7))
  (stock, standard) = (random_stock(edit rng) + random_stock(edit rng), random_standard(edit rng))
  view = View.of(room)
  floor = view.floor
  tariff = Tariff.new(:fewest_flaws, standard, stock)
  for shape in tiles.shapes(stock, floor.height, floor.width) {
    for row in 0..floor.height {
      for column in 0..floor.width {
        if not floor.has_all(row, column, shape.height, shape.width) { continue }
        made = standard.with_best_tile(room, stock, view.as_drawn(Piece { row, column, shape }))
        expect tariff.charge(floor, row, column, shape)
          == Charge { major: standard.flaws(room, made), minor: made.shape.cuts }
      }
    }
  }
}
