// The terms of the search's claims, and their lemmas.
part of search

// This is the part that's only tested: a sweep that dropped nothing found the best that there is
// within its limit.
spec fn sweeps_missed_nothing<n>() -> Bool {
  every Search<n>.sweep(searcher, max_cost, _, _) returned answer {
    answer.1
      or rules_out(
        searcher.floor,
        searcher.shapes,
        searcher.tariff,
        min(max_cost, cost_below(answer.0)),
      )
  }
}

spec fn no_sweep_missed_anything() -> Bool {
  sweeps_missed_nothing<1>() and sweeps_missed_nothing<2>() and sweeps_missed_nothing<4>()
}

// True if no layout costs this or less.
spec fn rules_out(floor: Floor, shapes: [Shape], tariff: Tariff, max_cost: Int) -> Bool {
  opaque

  every pieces: List<Piece> {
    if pieces.size > 0 and floor.is_tiled_by(pieces, shapes) and layout.has_no_crossroads(pieces) {
      tariff.of_layout(floor, pieces) > max_cost
    }
  }
}

proof fn ruling_out_goes_down(floor: Floor, shapes: [Shape], tariff: Tariff, low: Int, high: Int) {
  about rules_out(floor, shapes, tariff, low), rules_out(floor, shapes, tariff, high)
  claim if low <= high and rules_out(floor, shapes, tariff, high) {
    rules_out(floor, shapes, tariff, low)
  }
}

spec fn cost_below(found: Solution?) -> Int {
  if found is some(solution) { solution.cost - 1 } else { cost.unlimited }
}

spec fn cost_for_verdict(found: Solution?, tariff: Tariff) -> Int {
  solution = found else return cost.unlimited
  if tariff.aim is :fewest_flaws { solution.cost - 1 } else { ((solution.cost >> 32) << 32) - 1 }
}

// What every method keeps true: no drop is forgotten, and only what can't be done is ruled out.
spec fn Search.follows_from(self, before: Search<n>) -> Bool {
  identical(@floor, before.floor)
    and @shapes == before.shapes
    and @tariff == before.tariff
    and @max_states == before.max_states
    and @max_useful() <= before.max_useful()
    and @has_filled_memory == (before.has_filled_memory or has_sweep_overflowed<n>())
    and if sweeps_missed_nothing<n>() and rules_out(@floor, @shapes, @tariff, before.ruled_out) {
      rules_out(@floor, @shapes, @tariff, @ruled_out)
    }
}

// A sweep with fewer states than the memory holds only leaves some out to save time.
spec fn has_sweep_overflowed<n>() -> Bool {
  any Search<n>.sweep(searcher, _, breadth, _) returned (_, true) {
    breadth.at_first >= searcher.max_states
  }
}

// Filling the memory loses the verdict, so it's never risked for fewer pieces. There has to be a
// flaw or a cut that might be saved, and while there's a verdict to lose, the sweep may look for
// nothing else.
spec fn Search.may_fill_memory_for(self, max_cost: Int) -> Bool {
  if @best is some(best) {
    known = without_pieces(best.cost, @tariff)
    without_pieces(@ruled_out + 1, @tariff) < known
      and (@has_filled_memory or without_pieces(max_cost, @tariff) < known)
  }
}

spec fn without_pieces(total: Int, tariff: Tariff) -> Int {
  if tariff.aim is :fewest_flaws { total } else { total >> 32 }
}

spec fn Solution.is_costed(self, floor: Floor, tariff: Tariff) -> Bool {
  @cost == tariff.of_layout(floor, @pieces)
}

// True if no layout that keeps the rules costs this or less.
spec fn no_layout_within(room: Room, stock: [Tile], max_cost: Int) -> Bool {
  every pieces: List<Piece> {
    if pieces.size > 0 and layout.keeps_the_rules(room, stock, pieces) {
      cost.of_layout(pieces) > max_cost
    }
  }
}

proof fn floor_stands_for_room(
  floor: Floor,
  shapes: [Shape],
  tariff: Tariff,
  room: Room,
  stock: [Tile],
  max_cost: Int,
) {
  require floor.is_view_of(room), tiles.has_every_shape(shapes, stock, floor.height, floor.width)
  claim if rules_out(floor, shapes, tariff, max_cost) { no_layout_within(room, stock, max_cost) }

  prove every pieces: List<Piece> {
    if rules_out(floor, shapes, tariff, max_cost)
        and pieces.size > 0
        and layout.keeps_the_rules(room, stock, pieces) {
      cost.of_layout(pieces) > max_cost
    }
  } by {
    every_layout_can_be_swept(floor, shapes, room, stock, pieces)
  }
}

proof fn cuttable_tile_gives_a_bond(floor: Floor, shapes: [Shape], stock: [Tile]) {
  require floor.width <= floor.height
  require tiles.has_every_shape(shapes, stock, floor.height, floor.width)
  claim if floor.width > 0 and stock.any(tile => tile.may_cut and tile.size.long > 1) {
    bond.is_possible(floor, shapes)
  }

  if stock.first_where(tile => tile.may_cut and tile.size.long > 1) is some(tile) {
    prove tile.cuts_for(1, 1) is not none and tile.cuts_for(1, 2) is not none
  }
}

spec fn Outcome.is_from(self, found: (Solution?, Bool, Bool)) -> Bool {
  (@layout is none) == (found.0 is none)
    and @has_dropped == found.1
    and @has_fewest_pieces == found.2
}
