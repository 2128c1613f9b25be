// What the fitter reads: the picture, the shopping list, the cuts to make and the verdict.
import ./layout { Layout }
import ./memory
import ./picture
import ./tiles { Tile }

pub fn write(layout: Layout, stock: [Tile], has_dropped: Bool, limit: memory.Limit) -> Text {
  claim result.ends_with("\n{verdict(layout.cuts(), has_dropped, limit)}\n")

  var report = picture.draw(layout)
  report.add("\nShopping list\n")
  for purchase in shopping_list(layout, stock) {
    if purchase.count > 0 { report.add("  {purchase.text()}\n") }
  }

  if layout.cuts() > 0 { report.add("\nPieces to cut, marked *\n") }
  for piece in layout.pieces {
    shape = piece.shape
    if shape.cuts == 0 { continue }
    report.add("  row {piece.row + 1}, column {piece.column + 1}: ")
    report.add("{shape.width} across by {shape.height} down, ")
    report.add("from a {shape.tile.size} tile, {shape.cuts.with_noun("cut", "cuts")}\n")
  }

  report.add("\n{verdict(layout.cuts(), has_dropped, limit)}\n")
  report
}

fn verdict(cuts: Int, has_dropped: Bool, limit: memory.Limit) -> Text {
  claim result.starts_with("{cuts.with_noun("cut", "cuts")}: the fewest cuts") == not has_dropped

  count = cuts.with_noun("cut", "cuts")
  if has_dropped {
    "{count}: the best found. Edge states were dropped to stay within {limit} of memory."
  } else {
    "{count}: the fewest cuts possible. No edge states were dropped to stay within {limit} of memory."
  }
}

// The count includes the tiles that will be cut.
data Purchase { tile: Tile, count: Int, to_cut: Int }

fn shopping_list(layout: Layout, stock: [Tile]) -> List<Purchase> {
  stock.map(tile => Purchase {
    tile,
    count: layout.pieces.count(piece => piece.shape.tile == tile),
    to_cut: layout.pieces.count(piece => piece.shape.tile == tile and piece.shape.cuts > 0),
  })
}

fn Purchase.text(self) -> Text {
  line = "{@tile.size}: {@count.with_noun("tile", "tiles")}"
  if @to_cut == 0 { line } else { "{line} ({@count - @to_cut} whole, {@to_cut} to cut)" }
}
