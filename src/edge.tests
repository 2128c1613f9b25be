import ./helpers { cuttable }
import ./room { Room }
import ./tiles
import ./view { View }

// Lays pieces of these heights and widths in turn. Returns the edge just after the last of them, or
// none if one is refused. Each column is one octal digit: twice its depth, plus its seam.
fn edge_after(drawing: Str, sizes: [(Int, Int)]) -> u64? {
  room = Room.parse(drawing)
  floor = View.of(room).floor
  shapes = tiles.shapes([cuttable(3, 3)], 3, 3)
  packing = Packing.new<1>(shapes, floor.width)
  var edge = Bits.zero<1>(), laid = 0
  for row in 0..floor.height {
    for column in 0..floor.width {
      if laid == sizes.size or not floor.has(row, column) { continue }
      step = Step.new(floor, packing, column)
      if step.is_covered(edge) {
        edge = step.pass(edge)
        continue
      }

      shape = try shapes.first_where(shape => (shape.height, shape.width) == sizes[laid])
      var fits_floor = false
      floor.each_fitting([shape], shape.width, row, column, (_, _) => { fits_floor = true })
      if not fits_floor { return none }
      move = Move.new(floor, packing, shape, 0, 0, row, column)
      if not move.fits(edge) { return none }
      edge = move.apply(edge)
      laid += 1
    }
  }

  edge.words[0]
}

const open = "...\n...\n...\n..."

test "a column takes as few bits as the tallest piece allows" {
  (side, bits) = each((1, 2), (2, 3), (3, 3), (4, 4), (7, 4), (8, 5), (127, 8))
  shapes = tiles.shapes([cuttable(1, side)], 127, 1)
  expect column_bits(shapes) == bits and columns_per_word(shapes) == 64 / bits
}

test "a piece sets the depth of its columns" {
  expect edge_after(open, [(3, 2)]) == 0o064
  expect edge_after(open, [(3, 2), (2, 1)]) == 0o244
}

test "a seam is marked when a piece ends level with either neighbor" {
  expect edge_after(open, [(2, 1), (2, 1)]) == 0o032
  expect edge_after(open, [(1, 1), (2, 2), (1, 1)]) == 0o230
}

test "a seam that ends at a wall or a fixture isn't marked" {
  expect edge_after(".\n.\n.", [(1, 1), (1, 1)]) == 0
  expect edge_after("..\n..", [(2, 1), (2, 1)]) == 0o22
  expect edge_after("..\n.#", [(1, 1), (1, 1), (1, 1)]) == 0
}

test "the next piece has to bridge a seam, which clears it" {
  expect edge_after(open, [(1, 1), (1, 2), (1, 1)]) is none
  expect edge_after(open, [(1, 1), (1, 2), (1, 2)]) == 0o020
}

test "a piece can't overlap another, a fixture or a wall" {
  expect edge_after(open, [(1, 1), (2, 2), (1, 2)]) is none
  expect edge_after("..\n.#", [(2, 2)]) is none
  expect edge_after("..\n..", [each((3, 1), (1, 3))]) is none
}

test "a field that wouldn't fit in one word goes in the next" {
  packing = Packing.new<2>(tiles.shapes([cuttable(3, 3)], 3, 3), 23)
  expect packing.depth_masks(20).words == [6 << 60, 0]
  expect packing.depth_masks(21).words == [0, 6] and packing.seams(22).words == [0, 8]
}
