import random
import ./flaws { Standard }
import ./helpers { cuttable }
import ./layout { Piece }
import ./room { Room }
import ./tiles { Side, Tile }

// Lays the shapes in a row, with a gap after each.
fn in_a_row(shapes: [Shape]) -> Layout {
  var pieces = List<Piece>(), column = 0
  for shape in shapes {
    pieces.push(Piece { row: 0, column, shape })
    column += shape.width + 1
  }

  var drawing = ""
  for row in 0..(shapes.map(shape => shape.height).max() else 0) {
    for shape in shapes {
      drawing.add((if row < shape.height { "." } else { "#" }).repeat(shape.width) + "#")
    }

    drawing.add("\n")
  }

  Layout.checked(Room.parse(drawing), shapes.map(shape => shape.tile), pieces, Standard {})
    else panic("the pieces keep the rules")
}

fn cut(tile: Tile, height: Side, width: Side) -> Shape {
  tile.shape(height, width) else panic("the tile gives this piece")
}

fn offcuts_taken(layout: Layout) -> List<Size?> { share(layout).map(source => source.offcut_of) }

fn planks(tile_length: Side, lengths: [Side]) -> List<Size?> {
  offcuts_taken(in_a_row(lengths.map(length => cut(cuttable(1, tile_length), 1, length))))
}

test "what remains of an offcut is used in its turn, to its last square" {
  expect planks(6, [2, 2, 2, 2]) == [none, 0, 1, none]
  expect planks(127, [126, 1, 1, 126]) == [none, 0, none, 2]
}

test "a piece takes the shortest offcut that it fits" {
  expect planks(9, [5, 8, 6, 2]) == [none, none, none, 2]
}

test "a tie goes to the offcut that was left first, and not to the tile that was bought first" {
  expect planks(9, [7, 7, 1]) == [none, none, 0]
  expect planks(9, [4, 7, 3, 2, 2]) == [none, none, 0, 1, 2]
}

test "a piece needs an offcut of its own breadth and size of tile, turned either way" {
  (tile, longer) = (cuttable(3, 4), cuttable(3, 5))
  shapes = [cut(tile, 3, 1), cut(tile, 4, 1), cut(longer, 3, 1), cut(tile, 1, 4), cut(tile, 3, 3)]
  expect offcuts_taken(in_a_row(shapes)) == [none, none, none, 1, 0]
}

test "a whole tile or a piece with two cuts takes no offcut, and leaves none" {
  tile = cuttable(3, 9)
  shapes = [cut(tile, 1, 1), cut(tile, 3, 9), cut(tile, 3, 1), cut(tile, 1, 1), cut(tile, 3, 9)]
  expect offcuts_taken(in_a_row(shapes)) == [none, none, none, none, none]
}

data PlainOffcut { tile: Tile, breadth: Int, length: Int, left_by: Size }

// The plain version. It looks through every offcut, in the order that they were left.
fn plainly_taken(layout: Layout) -> List<Size?> {
  var offcuts = List<PlainOffcut>(), taken = List<Size?>()
  for at, piece in layout.pieces {
    (shape, size) = (piece.shape, piece.shape.tile.size)
    taken.push(none)
    if shape.cuts != 1 { continue }
    ways = [(size.short, size.long), (size.long, size.short)].flat_map(((breadth, full)) => {
      [(shape.height, shape.width), (shape.width, shape.height)]
        .filter(((kept, length)) => kept == breadth and length < full)
        .map(((_, length)) => (breadth, length, full))
    })

    (breadth, length, full) = ways[0]
    best = offcuts
      .filter(it => it.tile == shape.tile and it.breadth == breadth and it.length >= length)
      .sorted_by(it => it.length)
    var left = Int(full)
    if best.first() is some(offcut) {
      taken[at] = offcut.left_by
      left = offcut.length
      offcuts.retain(other => other != offcut)
    }

    offcuts.push(PlainOffcut { tile: shape.tile, breadth, length: left - length, left_by: at })
  }

  taken
}

test "it shares as the plain version does" (seed: u64) {
  var rng = random.new(seed)
  stock = List.filled_by(1 + rng.below(3), _ => cuttable(1 + rng.below(4), 2 + rng.below(8)))
  layout = in_a_row(List.filled_by(1 + rng.below(40), _ => {
    tile = stock[rng.below(stock.size)]
    (a, b) = (1 + rng.below(tile.size.short), 1 + rng.below(tile.size.long))
    if rng.below(2) == 0 { cut(tile, a, b) } else { cut(tile, b, a) }
  }))

  expect offcuts_taken(layout) == plainly_taken(layout)
}
