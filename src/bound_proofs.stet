// Why safe prices never rule out a layout.
part of bound

pub proof fn no_layout_is_below_the_bound(
  bound: Bound,
  floor: Floor,
  shapes: [Shape],
  tariff: Tariff,
  pieces: [Piece],
) {
  require bound.is_safe(floor, shapes, tariff), floor.is_tiled_by(pieces, shapes)
  claim if bound.least_cost() returns least { least <= tariff.of_layout(floor, pieces) }

  surcharges_add_up(bound.major, floor, shapes, tariff, pieces)
  surcharges_add_up(bound.blend, floor, shapes, tariff, pieces)
}

// So a bound of one cut rules out every layout of whole tiles.
pub proof fn whole_tiles_cost_less_than_a_cut(
  bound: Bound,
  floor: Floor,
  shapes: [Shape],
  tariff: Tariff,
  pieces: [Piece],
) {
  require bound.is_safe(floor, shapes, tariff), floor.is_tiled_by(pieces, shapes)
  require every shape in shapes { shape.cuts == 0 }
  claim tariff.of_layout(floor, pieces) < cost.of(1, 0)

  tiling_has_few_pieces(floor, pieces, shapes)
  charges_add_up(tariff, floor, pieces)
}

// A layout that's within a goal's cost is never ruled out, however little of it has been laid.
pub proof fn goal_allows_each_part(
  bound: Bound,
  floor: Floor,
  shapes: [Shape],
  tariff: Tariff,
  laid: [Piece],
  rest: [Piece],
  max_cost: Cost,
  score: Score,
) {
  require bound.is_safe(floor, shapes, tariff), floor.is_tiled_by(laid + rest, shapes)
  require tariff.of_layout(floor, laid + rest) <= max_cost,
    score == bound.score_of_all(floor, tariff, laid)
  claim if bound.goal(max_cost) returns goal { goal.allows(score) }

  pieces = laid + rest
  surcharges_add_up(bound.major, floor, shapes, tariff, pieces)
  surcharges_add_up(bound.blend, floor, shapes, tariff, pieces)
  (major, blend) = (
    laid.sum(piece => bound.major.surcharge_of(floor, tariff, piece)),
    laid.sum(piece => bound.blend.surcharge_of(floor, tariff, piece)),
  )
  prove 0 <= major <= pieces.sum(piece => bound.major.surcharge_of(floor, tariff, piece))
  prove 0 <= blend <= pieces.sum(piece => bound.blend.surcharge_of(floor, tariff, piece))
  goal_allows_surcharges(
    bound,
    max_cost,
    tariff.majors(floor, pieces),
    tariff.minors(floor, pieces),
    major,
    blend,
    score,
  )
}

// Nor is any of its pieces, which each add just their surcharges to the score.
pub proof fn goal_allows_each_piece(
  bound: Bound,
  floor: Floor,
  shapes: [Shape],
  tariff: Tariff,
  pieces: [Piece],
  max_cost: Cost,
  piece: Piece,
) {
  require bound.is_safe(floor, shapes, tariff), floor.is_tiled_by(pieces, shapes)
  require tariff.of_layout(floor, pieces) <= max_cost, pieces.has(piece)
  claim if bound.goal(max_cost) returns goal {
    if bound.score(
      piece.row,
      piece.column,
      piece.shape,
      tariff.of_piece(floor, piece),
      goal,
    ) returns answer {
      answer is some(score) and score == bound.score_of_all(floor, tariff, [piece])
    }
  }

  surcharges_add_up(bound.major, floor, shapes, tariff, pieces)
  surcharges_add_up(bound.blend, floor, shapes, tariff, pieces)
  (major, blend) =
    (bound.major.surcharge_of(floor, tariff, piece), bound.blend.surcharge_of(floor, tariff, piece))
  goal_allows_surcharges(
    bound,
    max_cost,
    tariff.majors(floor, pieces),
    tariff.minors(floor, pieces),
    major,
    blend,
    (major << 32) + blend,
  )
}

// So keeping the state with the lower score keeps the cheaper way to finish.
pub proof fn scores_compare_as_costs_do(
  bound: Bound,
  floor: Floor,
  shapes: [Shape],
  tariff: Tariff,
  a: [Piece],
  b: [Piece],
) {
  require bound.is_safe(floor, shapes, tariff),
    floor.is_tiled_by(a, shapes),
    floor.is_tiled_by(b, shapes)
  claim (bound.score_of_all(floor, tariff, a) <= bound.score_of_all(floor, tariff, b))
    == (tariff.of_layout(floor, a) <= tariff.of_layout(floor, b))

  surcharges_add_up(bound.major, floor, shapes, tariff, a)
  surcharges_add_up(bound.blend, floor, shapes, tariff, a)
  surcharges_add_up(bound.major, floor, shapes, tariff, b)
  surcharges_add_up(bound.blend, floor, shapes, tariff, b)
}

// The surcharges are part of those of a layout with these counts.
proof fn goal_allows_surcharges(
  bound: Bound,
  max_cost: Cost,
  major_count: Int,
  minor_count: Int,
  major: Int,
  blend: Int,
  score: Score,
) {
  require bound.major.unit == bound.blend.unit,
    bound.major.totals.size > 0,
    bound.blend.totals.size > 0
  require major_count >= 0, minor_count >= 0, (major_count << 32) + minor_count <= max_cost
  require bound.major.totals[0] >= 0, bound.blend.totals[0] >= 0
  require 0 <= major <= bound.major.unit * minors_per_major * major_count - bound.major.totals[0]
  require 0
    <= blend
    <= bound.major.unit * (minors_per_major * major_count + minor_count) - bound.blend.totals[0]
  require bound.major.unit * (minors_per_major * major_count + minor_count) <= max_half
  require score == (major << 32) + blend
  claim if bound.goal(max_cost) returns goal { goal.allows(score) }
}

spec fn Bound.score_of_all(self, floor: Floor, tariff: Tariff, pieces: [Piece]) -> Int {
  (pieces.sum(piece => @major.surcharge_of(floor, tariff, piece)) << 32)
    + pieces.sum(piece => @blend.surcharge_of(floor, tariff, piece))
}

spec fn Prices.of_piece(self, piece: Piece) -> Int {
  price_of(
    @totals,
    @stride,
    piece.row,
    piece.column,
    piece.row + piece.shape.height,
    piece.column + piece.shape.width,
  )
}

spec fn Prices.surcharge_of(self, floor: Floor, tariff: Tariff, piece: Piece) -> Int {
  @unit * @measure.units(tariff.of_piece(floor, piece)) - @of_piece(piece)
}

// A layout costs the floor's price and its pieces' surcharges, which are never negative.
proof fn surcharges_add_up(
  prices: Prices,
  floor: Floor,
  shapes: [Shape],
  tariff: Tariff,
  pieces: [Piece],
) {
  require prices.are_safe(floor, shapes, tariff), floor.is_tiled_by(pieces, shapes)
  claim every piece in pieces { prices.surcharge_of(floor, tariff, piece) >= 0 }
  claim 0 <= pieces.sum(piece => prices.surcharge_of(floor, tariff, piece))
  claim prices.totals[0] + pieces.sum(piece => prices.surcharge_of(floor, tariff, piece))
    == prices.unit * units_of(prices.measure, floor, tariff, pieces)
  claim prices.unit * units_of(prices.measure, floor, tariff, pieces) <= max_half

  prove every piece in pieces { prices.surcharge_of(floor, tariff, piece) >= 0 } by {
    tiling_fits(floor, pieces, shapes, piece)
  }

  pieces_add_up_to_totals(prices, floor, shapes, tariff, pieces, 0, 0)
  sum_of_surcharges(prices, floor, tariff, pieces)
  tiling_has_few_pieces(floor, pieces, shapes)
  charges_add_up(tariff, floor, pieces)
  prove units_of(prices.measure, floor, tariff, pieces)
    <= Measure.blend.units(tariff.dearest()) * floor.square_count
}

spec fn units_of(measure: Measure, floor: Floor, tariff: Tariff, pieces: [Piece]) -> Int {
  minors_per_major * tariff.majors(floor, pieces)
    + measure.minor_units * tariff.minors(floor, pieces)
}

proof fn sum_of_surcharges(prices: Prices, floor: Floor, tariff: Tariff, pieces: [Piece]) {
  claim pieces.sum(piece => prices.surcharge_of(floor, tariff, piece))
    == prices.unit * units_of(prices.measure, floor, tariff, pieces) - prices.beyond(pieces, 0, 0)

  if pieces.size > 0 {
    sum_of_surcharges(prices, floor, tariff, pieces[..pieces.size - 1])
  }
}

// The price of the parts of the pieces that are below a point and on its right.
spec fn Prices.beyond(self, pieces: [Piece], row: Int, column: Int) -> Int {
  pieces.sum(piece => @part_beyond(piece, row, column))
}

spec fn Prices.part_beyond(self, piece: Piece, row: Int, column: Int) -> Int {
  (bottom, right) = (piece.row + piece.shape.height, piece.column + piece.shape.width)
  price_of(
    @totals,
    @stride,
    max(piece.row, row),
    max(piece.column, column),
    max(bottom, row),
    max(right, column),
  )
}

proof fn pieces_add_up_to_totals(
  prices: Prices,
  floor: Floor,
  shapes: [Shape],
  tariff: Tariff,
  pieces: [Piece],
  row: Int,
  column: Int,
) {
  require prices.are_safe(floor, shapes, tariff), floor.is_tiled_by(pieces, shapes)
  require 0 <= row <= floor.height, 0 <= column <= floor.width
  claim prices.beyond(pieces, row, column) == total_at(prices.totals, prices.stride, row, column)
  decreases floor.height - row + floor.width - column

  if row == floor.height or column == floor.width {
    prove every piece in pieces { prices.part_beyond(piece, row, column) == 0 } by {
      tiling_fits(floor, pieces, shapes, piece)
    }
  } else {
    pieces_add_up_to_totals(prices, floor, shapes, tariff, pieces, row + 1, column)
    pieces_add_up_to_totals(prices, floor, shapes, tariff, pieces, row, column + 1)
    pieces_add_up_to_totals(prices, floor, shapes, tariff, pieces, row + 1, column + 1)
    square_is_paid_by_each_piece_on_it(prices, pieces, row, column)
  }
}

proof fn square_is_paid_by_each_piece_on_it(
  prices: Prices,
  pieces: [Piece],
  row: Int,
  column: Int,
) {
  claim prices.beyond(pieces, row, column)
      - prices.beyond(pieces, row + 1, column)
      - prices.beyond(pieces, row, column + 1)
      + prices.beyond(pieces, row + 1, column + 1)
    == pieces.count(piece => layout.covers(piece, row, column))
      * price_of(prices.totals, prices.stride, row, column, row + 1, column + 1)

  if pieces.size > 0 {
    square_is_paid_by_each_piece_on_it(prices, pieces[..pieces.size - 1], row, column)
  }
}
