import random
import ./flaws { Standard }
import ./helpers { cuttable, random_drawing, random_stock }
import ./room { Room }
import ./solver

test "the shopping list has one tile for each piece" (seed: u64) {
  var rng = random.new(seed)
  room = Room.parse(random_drawing(edit rng, 6))
  var stock = List<Tile>()
  for tile in random_stock(edit rng) { stock.push_unique(tile) }
  layout = solver.solve(room, stock, [1 << 20]).layout else return
  purchases = shopping_list(layout.pieces, stock)
  expect purchases.sum(purchase => purchase.count) == layout.pieces.size
  expect purchases.all(purchase => purchase.tile.may_cut or purchase.to_cut == 0)
  report = write(layout, offcuts.unshared(layout), stock, false, memory.Limit { bytes: 8 << 20 })
  expect purchases.sum(purchase => purchase.to_cut) == report.count("  row ")
}

// A strip is beside a square, and each is cut from a 3x3.
fn strip_and_square(standard: Standard, has_filled_memory: Bool) -> List<Text> {
  tile = cuttable(3, 3)
  pieces = [(0, 1), (1, 2)].map(((column, width)) => {
    Piece { row: 0, column, shape: tile.shape(2, width) else panic("a 3x3 gives this piece") }
  })

  layout = Layout.checked(Room.parse("...\n..."), [tile], pieces, standard)
    else panic("the pieces keep the rules")
  limit = memory.Limit { bytes: 8 << 20 }
  write(layout, offcuts.unshared(layout), [tile], has_filled_memory, limit)
    .lines()
    .map(line => copy line)
}

test "flaws are marked, listed and counted" {
  lines = strip_and_square(Standard { min_strip: 2 }, false)
  expect lines[2] == "1 │ ! │ *   * │"
  expect lines[10..] == [
    "Pieces to cut, marked * (! if flawed)",
    "  row 1, column 1: 1 across by 2 down, from a 3x3 tile, 2 cuts: top and left (thin)",
    "  row 1, column 2: 2 across by 2 down, from a 3x3 tile, 2 cuts: top and right",
    "",
    "1 flaw, 4 cuts: the fewest flaws possible, and the fewest cuts for that. No edge states were dropped to stay within 8M of memory.",
  ]
}

test "a layout isn't called the fewest flaws if states were dropped" {
  expect strip_and_square(Standard { hides_cuts: true }, true).last()
    == "0 flaws, 4 cuts: the best found. Edge states were dropped to stay within 8M of memory."
}
