// What the fitter reads: the picture, the shopping list, the cuts to make and the verdict.
import ./flaws { Border, Cut, is_beside_floor }
import ./layout { Layout, Piece, can_be_made }
import ./memory
import ./offcuts { Source }
import ./picture
import ./tiles { Tile, TileSize }

pub fn write(
  layout: Layout,
  sources: [Source],
  stock: [Tile],
  has_filled_memory: Bool,
  limit: memory.Limit,
) -> Text {
  proved require is_made_from(layout.pieces, stock)
  proved require offcuts.are_in_order(sources, layout.pieces.size)
  claim result.bytes
    == picture.draw(layout).bytes
      + "\nShopping list\n".bytes
      + stock.flat_map(tile => line_to_buy(tile, offcuts.bought_for(layout.pieces, sources)))
      + (if not layout.pieces.any(piece => is_cut(piece)) {
        []
      } else if layout.standard.is_given() {
        "\nPieces to cut, marked * (! if flawed)\n".bytes
      } else {
        "\nPieces to cut, marked *\n".bytes
      })
      + lines_to_cut(layout, sources, layout.pieces.size)
      + "\n{verdict(layout, has_filled_memory, limit)}\n".bytes

  var report = picture.draw(layout)
  report.add("\nShopping list\n")
  bought = offcuts.from_new_tiles(layout.pieces, sources)
  prove stock.flat_map(tile => line_to_buy(tile, bought))
    == stock.flat_map(tile => line_to_buy(tile, offcuts.bought_for(layout.pieces, sources)))
  add_purchases(edit report, bought, stock)
  if layout.cuts() > 0 {
    report.add("\nPieces to cut, marked *")
    report.add(if layout.standard.is_given() { " (! if flawed)\n" } else { "\n" })
  }

  add_cuts(edit report, layout, sources)
  report.add("\n{verdict(layout, has_filled_memory, limit)}\n")
  report
}

// Buys a tile for each of these pieces.
fn add_purchases(edit report: Text, pieces: [Piece], stock: [Tile]) {
  proved require is_made_from(pieces, stock)
  claim report.bytes == (old report).bytes + stock.flat_map(tile => line_to_buy(tile, pieces))

  for at, purchase in shopping_list(pieces, stock) {
    invariant report.bytes
      == (old report).bytes + stock[..at].flat_map(tile => line_to_buy(tile, pieces))

    spec before = report.bytes
    if purchase.count > 0 { report.add("  {purchase.text()}\n") }
    prove report.bytes == before + line_to_buy(stock[at], pieces)
  }
}

fn add_cuts(edit report: Text, layout: Layout, sources: [Source]) {
  proved require offcuts.are_in_order(sources, layout.pieces.size)
  proved require every piece in layout.pieces { is_cut(piece) == (piece.shape.cuts > 0) }
  claim report.bytes == (old report).bytes + lines_to_cut(layout, sources, layout.pieces.size)

  for at, piece in layout.pieces {
    invariant report.bytes == (old report).bytes + lines_to_cut(layout, sources, at)

    shape = piece.shape
    if shape.cuts == 0 { continue }
    report.add("  row {piece.row + 1}, column {piece.column + 1}: ")
    report.add("{shape.width} across by {shape.height} down, ")
    if sources[at].offcut_of is some(earlier) {
      giver = layout.pieces[earlier]
      is_second = sources[earlier].offcut_of is none
      report.add(
        if layout.standard.hides_cuts and is_second { "from the factory end of " } else { "from " }
      )
      report.add("an offcut (see row {giver.row + 1}, column {giver.column + 1}), ")
    } else {
      report.add("from a {shape.tile.size} tile, ")
    }

    report.add(shape.cuts.with_noun("cut", "cuts"))
    if layout.standard.is_given() { report.add(": {sides(layout, piece)}") }
    report.add("\n")
  }
}

fn sides(layout: Layout, piece: Piece) -> Text {
  claim result.bytes == listed_sides(layout, piece)

  way = flaws.way_to_cut(layout.room, piece)
  var text = ""
  if way.down is some(border) {
    text.add(side(layout.standard.cut_at(layout.room, piece, border)))
  }

  if way.down is not none and way.across is not none { text.add(" and ") }
  if way.across is some(border) {
    text.add(side(layout.standard.cut_at(layout.room, piece, border)))
  }

  text
}

fn side(cut: Cut) -> Text { "{cut.border.name}{flaw_names(cut.is_on_show, cut.is_thin)}" }

table flaw_names(is_on_show: Bool, is_thin: Bool) -> Str {
  true  | true  => " (on show, thin)"
  true  | false => " (on show)"
  false | true  => " (thin)"
  false | false => ""
}

// Each tile is in the stock only once.
pub spec fn is_made_from(pieces: [Piece], stock: [Tile]) -> Bool {
  (every tile in stock { stock.count_of(tile) == 1 })
    and every piece in pieces { can_be_made(piece.shape, stock) }
}

// This goes by the piece's size, and not by the cuts that it's said to take.
spec fn is_cut(piece: Piece) -> Bool {
  (shape, size) = (piece.shape, piece.shape.tile.size)
  min(shape.height, shape.width) != size.short or max(shape.height, shape.width) != size.long
}

spec fn line_to_buy(tile: Tile, pieces: [Piece]) -> [u8] {
  count = pieces.count(piece => piece.shape.tile == tile)
  to_cut = pieces.count(piece => piece.shape.tile == tile and is_cut(piece))
  if count == 0 { return [] }
  "  {tile.size.short}x{tile.size.long}: ".bytes
    + counted(count, "tile")
    + (if to_cut == 0 {
      []
    } else {
      " (".bytes
        + decimal_with_commas(count - to_cut)
        + " whole, ".bytes
        + decimal_with_commas(to_cut)
        + " to cut)".bytes
    })
    + "\n".bytes
}

// The lines for the first pieces, up to this count.
spec fn lines_to_cut(layout: Layout, sources: [Source], count: Int) -> [u8] {
  range_list(0, count).flat_map(at => line_to_cut(layout, layout.pieces[at], sources, at))
}

spec fn line_to_cut(layout: Layout, piece: Piece, sources: [Source], at: Int) -> [u8] {
  if not is_cut(piece) { return [] }
  (shape, size) = (piece.shape, piece.shape.tile.size)
  "  row {piece.row + 1}, column {piece.column + 1}: {shape.width} across by {shape.height} down, ".bytes
    + (if sources[at].offcut_of is some(earlier) {
      (if names_factory_end(layout, sources, at) {
        "from the factory end of "
      } else {
        "from "
      }).bytes
        + "an offcut (see row {layout.pieces[earlier].row + 1}, column {layout.pieces[earlier].column + 1}), ".bytes
    } else {
      "from a {size.short}x{size.long} tile, ".bytes
    })
    + counted(shape.cuts, "cut")
    + (if layout.standard.is_given() { ": ".bytes + listed_sides(layout, piece) } else { [] })
    + "\n".bytes
}

// With cuts to hide, the line for a tile's second piece says which end of the offcut to keep.
pub spec fn names_factory_end(layout: Layout, sources: [Source], at: Int) -> Bool {
  layout.standard.hides_cuts
    and sources[at].offcut_of is some(earlier)
    and sources[earlier].offcut_of is none
}

spec fn listed_sides(layout: Layout, piece: Piece) -> [u8] {
  way = flaws.way_to_cut(layout.room, piece)
  listed_side(layout, piece, way.down)
    + (if way.down is none or way.across is none { [] } else { " and ".bytes })
    + listed_side(layout, piece, way.across)
}

spec fn listed_side(layout: Layout, piece: Piece, side_to_cut: Border?) -> [u8] {
  border = side_to_cut else return []
  (name, squares_left) = match border {
    :top => ("top".bytes, piece.shape.height)
    :bottom => ("bottom".bytes, piece.shape.height)
    :left => ("left".bytes, piece.shape.width)
    :right => ("right".bytes, piece.shape.width)
  }

  is_thin = squares_left < (layout.standard.min_strip else 0)
  if layout.standard.hides_cuts and is_beside_floor(layout.room, piece, border) {
    name + " (on show".bytes + if is_thin { ", thin)".bytes } else { ")".bytes }
  } else {
    name + if is_thin { " (thin)".bytes } else { [] }
  }
}

spec fn counted(count: Int, noun: [u8]) -> [u8] {
  decimal_with_commas(count) + " ".bytes + noun + if count == 1 { [] } else { "s".bytes }
}

fn verdict(layout: Layout, has_filled_memory: Bool, limit: memory.Limit) -> Text {
  claim if layout.standard.is_given() { result.starts_with(flaws_and_cuts(layout)) }
  claim if layout.standard.is_given() {
    result.starts_with("{flaws_and_cuts(layout)}: the fewest flaws") == not has_filled_memory
  } else {
    result.starts_with("{layout.cuts().with_noun("cut", "cuts")}: the fewest cuts")
      == not has_filled_memory
  }

  (count, fewest) = if layout.standard.is_given() {
    (flaws_and_cuts(layout), "the fewest flaws possible, and the fewest cuts for that")
  } else {
    (layout.cuts().with_noun("cut", "cuts"), "the fewest cuts possible")
  }

  if has_filled_memory {
    "{count}: the best found. Edge states were dropped to stay within {limit} of memory."
  } else {
    "{count}: {fewest}. No edge states were dropped to stay within {limit} of memory."
  }
}

fn flaws_and_cuts(layout: Layout) -> Text {
  claim result.bytes == counted(layout.flaws(), "flaw") + ", ".bytes + counted(layout.cuts(), "cut")

  "{layout.flaws().with_noun("flaw", "flaws")}, {layout.cuts().with_noun("cut", "cuts")}"
}

// The count includes the tiles that will be cut.
data Purchase { tile: Tile, count: Int, to_cut: Int }

fn shopping_list(pieces: [Piece], stock: [Tile]) -> List<Purchase> {
  proved require is_made_from(pieces, stock)
  claim result.size == stock.size
  claim every at, purchase in result {
    purchase.tile == stock[at]
      and purchase.count == pieces.count(piece => piece.shape.tile == stock[at])
      and purchase.to_cut == pieces.count(piece => piece.shape.tile == stock[at] and is_cut(piece))
  }

  // The fitter is never a tile short or a tile over, and never buys one to cut that mustn't be cut.
  claim result.sum(purchase => purchase.count) == pieces.size
  claim every purchase in result { purchase.tile.may_cut or purchase.to_cut == 0 }

  proof each_piece_is_counted_once(pieces, stock)
  stock.map(tile => Purchase {
    tile,
    count: pieces.count(piece => piece.shape.tile == tile),
    to_cut: pieces.count(piece => piece.shape.tile == tile and piece.shape.cuts > 0),
  })
}

proof fn each_piece_is_counted_once(pieces: [Piece], stock: [Tile]) {
  claim stock.sum(tile => pieces.count(piece => piece.shape.tile == tile))
    == pieces.sum(piece => stock.count_of(piece.shape.tile))

  if stock.size > 0 {
    (first, rest) = (stock[0], stock[1..])
    each_piece_is_counted_once(pieces, rest)
  }
}

fn Purchase.text(self) -> Text {
  line = "{@tile.size}: {@count.with_noun("tile", "tiles")}"
  if @to_cut == 0 { return line }
  "{line} ({(@count - @to_cut).with_commas()} whole, {@to_cut.with_commas()} to cut)"
}
