import random
import ./flaws { Standard }
import ./helpers {
  as_drawn, by_cuts, cuttable, every_drawing, floor_and_shapes, random_drawing, random_stock,
  rectangle, whole,
}
import ./layout { Layout }
import ./room { Room }
import ./tiles { Tile }

// Returns the cuts and the pieces. Whatever is laid has to keep every rule.
fn cuts_and_pieces(drawing: Str, stock: [Tile]) -> (Int, Int)? {
  room = Room.parse(drawing)
  (floor, shapes) = floor_and_shapes(drawing, stock)
  pieces = as_drawn(room, try cheapest(floor, shapes, by_cuts()))
  checked = Layout.checked(room, stock, pieces) else panic("the bond breaks a rule")
  (checked.cuts(), pieces.size)
}

test "it lays every room that fits in 4 by 4 squares" {
  stock: List<Tile> = [each(cuttable(1, 2), cuttable(2, 2), cuttable(2, 3))]
  for drawing in every_drawing(4, 4) { expect cuts_and_pieces(drawing, stock) is not none }
}

// Repeating the rows gives the taller bricks some room.
test "it lays any room if a tile larger than 1x1 may be cut, and never breaks a rule" (seed: u64) {
  var rng = random.new(seed)
  var drawing = ""
  for line in random_drawing(edit rng, 20).lines() {
    drawing.add("{line}\n".repeat(1 + rng.below(6)))
  }

  tile = cuttable(1 + rng.below(6), 2 + rng.below(12))
  others = random_stock(edit rng)
  expect cuts_and_pieces(drawing, [tile]) is not none
  expect cuts_and_pieces(drawing, others + [tile]) is not none
  _ = cuts_and_pieces(drawing, others)
}

test "it uses the brick that takes the fewest cuts" {
  expect cuts_and_pieces(rectangle(31, 29), [cuttable(1, 2)]) == (31, 465)
  expect cuts_and_pieces(rectangle(12, 12), [cuttable(3, 6)]) == (2, 9)
  expect cuts_and_pieces(rectangle(12, 12), [cuttable(3, 6), whole(3, 3)]) == (0, 10)
}

test "it lays nothing if a piece can't be made, or the joints would line up" {
  expect cuts_and_pieces(rectangle(4, 4), [each(whole(1, 2), cuttable(1, 1))]) is none
}

test "it uses the brick that gives the fewest flaws, if they count" {
  stock = [cuttable(3, 6)]
  (floor, shapes) = floor_and_shapes(rectangle(7, 7), stock)
  tariff = Tariff.new(:fewest_flaws, Standard { min_strip: 2 }, stock)
  (by_cuts, by_flaws) = (cheapest(floor, shapes, by_cuts()), cheapest(floor, shapes, tariff))
  expect by_cuts is some(a)
    and by_flaws is some(b)
    and cost.major(tariff.cost_of(floor, b)) < cost.major(tariff.cost_of(floor, a))
}
