import random
import ./flaws { Standard }
import ./helpers { cuttable, random_drawing, random_standard }
import ./layout { Piece }
import ./room { Room }
import ./solver
import ./tiles { Side, Tile }

// Lays the shapes in a row, with a gap after each.
fn in_a_row(shapes: [Shape]) -> Layout {
  var pieces = List<Piece>(), column = 0
  for shape in shapes {
    pieces.push(Piece { row: 0, column, shape })
    column += shape.width + 1
  }

  var drawing = ""
  for row in 0..(shapes.map(shape => shape.height).max() else 0) {
    for shape in shapes {
      drawing.add((if row < shape.height { "." } else { "#" }).repeat(shape.width) + "#")
    }

    drawing.add("\n")
  }

  Layout.checked(Room.parse(drawing), shapes.map(shape => shape.tile), pieces, Standard {})
    else panic("the pieces keep the rules")
}

fn cut(tile: Tile, height: Side, width: Side) -> Shape {
  tile.shape(height, width) else panic("the tile gives this piece")
}

fn offcuts_taken(layout: Layout) -> List<Size?> { share(layout).map(source => source.offcut_of) }

fn planks(tile_length: Side, lengths: [Side]) -> List<Size?> {
  offcuts_taken(in_a_row(lengths.map(length => cut(cuttable(1, tile_length), 1, length))))
}

test "what remains of an offcut is used in its turn, to its last square" {
  expect planks(6, [2, 2, 2, 2]) == [none, 0, 1, none]
  expect planks(127, [126, 1, 1, 126]) == [none, 0, none, 2]
}

test "a piece takes the shortest offcut that it fits" {
  expect planks(9, [5, 8, 6, 2]) == [none, none, none, 2]
}

test "a tie goes to the offcut that was left first, and not to the tile that was bought first" {
  expect planks(9, [7, 7, 1]) == [none, none, 0]
  expect planks(9, [4, 7, 3, 2, 2]) == [none, none, 0, 1, 2]
}

test "a piece needs an offcut of its own breadth and size of tile, turned either way" {
  (tile, longer) = (cuttable(3, 4), cuttable(3, 5))
  shapes = [cut(tile, 3, 1), cut(tile, 4, 1), cut(longer, 3, 1), cut(tile, 1, 4), cut(tile, 3, 3)]
  expect offcuts_taken(in_a_row(shapes)) == [none, none, none, 1, 0]
}

test "a whole tile or a piece with two cuts takes no offcut, and leaves none" {
  tile = cuttable(3, 9)
  shapes = [cut(tile, 1, 1), cut(tile, 3, 9), cut(tile, 3, 1), cut(tile, 1, 1), cut(tile, 3, 9)]
  expect offcuts_taken(in_a_row(shapes)) == [none, none, none, none, none]
}

// Each piece is one square, which is given by its row and column, and is cut from a 1x9.
fn squares(drawing: Str, places: [(Int, Int)], standard: Standard) -> List<Size?> {
  tile = cuttable(1, 9)
  pieces = places.map(((row, column)) => Piece { row, column, shape: cut(tile, 1, 1) })
  offcuts_taken(
    Layout.checked(Room.parse(drawing), [tile], pieces, standard)
      else panic("the pieces keep the rules")
  )
}

test "a tile's third piece can't have its other sawn end on show, if cuts are to be hidden" {
  (drawing, places) = (".#.#.\n####.", [(0, 0), (0, 2), (0, 4), (1, 4)])
  expect squares(drawing, places, Standard { hides_cuts: true }) == [none, 0, none, 2]
  expect squares(drawing, places, each(Standard {}, Standard { min_strip: 2 })) == [none, 0, 1, 2]
}

test "an offcut that's passed over is still there for a piece with both ends hidden" {
  places = [(0, 0), (1, 0), (2, 0), (4, 0)]
  expect squares(".\n.\n.\n#\n.", places, Standard { hides_cuts: true }) == [none, 0, none, 1]
}

// Floor lies along at least one end, in the direction that the piece is cut.
fn has_end_on_show(room: Room, piece: Piece) -> Bool {
  (top, left, height, width) = (piece.row, piece.column, piece.shape.height, piece.shape.width)
  if flaws.way_to_cut(room, piece).down is not none {
    room.has_floor_in(top - 1, left, 1, width) or room.has_floor_in(top + height, left, 1, width)
  } else {
    room.has_floor_in(top, left - 1, height, 1) or room.has_floor_in(top, left + width, height, 1)
  }
}

data PlainOffcut { tile: Tile, breadth: Int, length: Int, left_by: Size }

// The plain version. It looks through every offcut, in the order that they were left.
fn plainly_taken(layout: Layout) -> List<Size?> {
  var offcuts = List<PlainOffcut>(), taken = List<Size?>()
  for at, piece in layout.pieces {
    (shape, size) = (piece.shape, piece.shape.tile.size)
    taken.push(none)
    if shape.cuts != 1 { continue }
    ways = [(size.short, size.long), (size.long, size.short)].flat_map(((breadth, full)) => {
      [(shape.height, shape.width), (shape.width, shape.height)]
        .filter(((kept, length)) => kept == breadth and length < full)
        .map(((_, length)) => (breadth, length, full))
    })

    (breadth, length, full) = ways[0]
    needs_end = layout.standard.hides_cuts and has_end_on_show(layout.room, piece)
    best = offcuts
      .filter(it => it.tile == shape.tile and it.breadth == breadth and it.length >= length)
      .filter(it => not needs_end or taken[it.left_by] is none)
      .sorted_by(it => it.length)
    var left = Int(full)
    if best.first() is some(offcut) {
      taken[at] = offcut.left_by
      left = offcut.length
      offcuts.retain(other => other != offcut)
    }

    offcuts.push(PlainOffcut { tile: shape.tile, breadth, length: left - length, left_by: at })
  }

  taken
}

test "it shares as the plain version does" (seed: u64) {
  var rng = random.new(seed)
  stock = List.filled_by(1 + rng.below(3), _ => cuttable(1 + rng.below(4), 2 + rng.below(8)))
  layout = in_a_row(List.filled_by(1 + rng.below(40), _ => {
    tile = stock[rng.below(stock.size)]
    (a, b) = (1 + rng.below(tile.size.short), 1 + rng.below(tile.size.long))
    if rng.below(2) == 0 { cut(tile, a, b) } else { cut(tile, b, a) }
  }))

  expect offcuts_taken(layout) == plainly_taken(layout)
}

test "it shares as the plain version does in a room, with any standard" (seed: u64) {
  var rng = random.new(seed)
  room = Room.parse(random_drawing(edit rng, 6))
  stock = [cuttable(1 + rng.below(2), 4 + rng.below(12))]
  layout = solver.solve(room, stock, [1 << 20], random_standard(edit rng)).layout
    else panic("a tile may be cut")
  expect offcuts_taken(layout) == plainly_taken(layout)
}
