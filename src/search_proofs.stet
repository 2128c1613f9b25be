// The terms of the search's claims, and their lemmas.
part of search

// This is the part that's only tested: a sweep that dropped nothing found the best that there is
// within its limit.
spec fn sweeps_missed_nothing<n>() -> Bool {
  every Search<n>.sweep(searcher, max_cost, _, _) returned answer {
    answer.has_dropped
      or rules_out(
        searcher.floor,
        searcher.shapes,
        searcher.tariff,
        min(max_cost, cost_below(answer.found)),
      )
  }
}

spec fn no_sweep_missed_anything() -> Bool {
  sweeps_missed_nothing<1>() and sweeps_missed_nothing<2>() and sweeps_missed_nothing<4>()
}

// True if no layout costs this or less.
spec fn rules_out(floor: Floor, shapes: [Shape], tariff: Tariff, max_cost: Int) -> Bool {
  opaque

  every pieces: List<Piece> {
    if pieces.size > 0 and floor.is_tiled_by(pieces, shapes) and layout.has_no_crossroads(pieces) {
      tariff.of_layout(floor, pieces) > max_cost
    }
  }
}

proof fn ruling_out_goes_down(floor: Floor, shapes: [Shape], tariff: Tariff, low: Int, high: Int) {
  about rules_out(floor, shapes, tariff, low), rules_out(floor, shapes, tariff, high)
  claim if low <= high and rules_out(floor, shapes, tariff, high) {
    rules_out(floor, shapes, tariff, low)
  }
}

spec fn cost_below(found: Solution?) -> Int {
  if found is some(solution) { solution.cost - 1 } else { cost.unlimited }
}

spec fn is_as_cheap(ours: Solution?, other: Solution?) -> Bool {
  if other is some(theirs) { ours is some(solution) and solution.cost <= theirs.cost } else { true }
}

// True if it's admitted, or each search that filled its memory had less than the last budget.
spec fn admits_filling_last_budget<n>(budgets: [Size], is_admitted: Bool) -> Bool {
  every search_in_stages<n>(_, _, _, bytes, _) returned answer {
    budgets.last() is some(most)
      and bytes <= most
      and (is_admitted or not answer.has_filled_memory or bytes < most)
  }
}

spec fn cost_for_verdict(found: Solution?, tariff: Tariff) -> Int {
  if tariff.aim is :fewest_pieces(_) { return Int.min_value() }
  solution = found else return cost.unlimited
  if tariff.aim is :fewest_flaws { solution.cost - 1 } else { ((solution.cost >> 32) << 32) - 1 }
}

// What every method keeps true: filling the memory is never forgotten, and only what can't be done
// is ruled out.
spec fn Search.follows_from(self, before: Search<n>) -> Bool {
  identical(@floor, before.floor)
    and @shapes == before.shapes
    and identical(@tariff, before.tariff)
    and @max_states == before.max_states
    and @max_useful() <= before.max_useful()
    and @has_filled_memory == (before.has_filled_memory or has_sweep_filled_memory<n>())
    and (@tariff.aim is not :fewest_pieces(_) or @has_filled_memory == before.has_filled_memory)
    and if sweeps_missed_nothing<n>() and rules_out(@floor, @shapes, @tariff, before.ruled_out) {
      rules_out(@floor, @shapes, @tariff, @ruled_out)
    }
}

// A sweep with fewer states than the memory holds only leaves some out to save time.
spec fn has_sweep_filled_memory<n>() -> Bool {
  any Search<n>.sweep(searcher, _, breadth, _) returned answer {
    answer.has_dropped and breadth.at_first >= searcher.max_states
  }
}

// Filling the memory loses the verdict, so it's never risked for fewer pieces. There has to be a
// flaw or a cut that might be saved, and while there's a verdict to lose, the sweep may look for
// nothing else.
spec fn Search.may_fill_memory_for(self, max_cost: Int) -> Bool {
  @tariff.aim is not :fewest_pieces(_)
    and if @best is some(best) {
      known = without_pieces(best.cost, @tariff)
      without_pieces(@ruled_out + 1, @tariff) < known
        and (@has_filled_memory or without_pieces(max_cost, @tariff) < known)
    }
}

spec fn without_pieces(total: Int, tariff: Tariff) -> Int {
  if tariff.aim is :fewest_flaws { total } else { total >> 32 }
}

spec fn Solution.is_costed(self, floor: Floor, shapes: [Shape], tariff: Tariff) -> Bool {
  opaque

  @cost == tariff.of_layout(floor, @pieces) and every piece in @pieces { shapes.has(piece.shape) }
}

spec fn is_layout(floor: Floor, shapes: [Shape], pieces: [Piece]) -> Bool {
  pieces.size > 0 and floor.is_tiled_by(pieces, shapes) and layout.has_no_crossroads(pieces)
}

proof fn no_layout_is_cheaper_than_a_tile(floor: Floor, shapes: [Shape], tariff: Tariff) {
  claim rules_out(floor, shapes, tariff, tariff.charge_for(0, 0).minor - 1)
}

spec fn finds_no_flaws(tariff: Tariff, shapes: [Shape]) -> Bool {
  not tariff.standard.can_find_flaws() or every shape in shapes { shape.cuts == 0 }
}

// True if no layout has fewer flaws than what was found, or as few with fewer cuts. If nothing was
// found, there's no layout.
spec fn has_fewest_flaws(floor: Floor, shapes: [Shape], tariff: Tariff, found: Solution?) -> Bool {
  opaque

  every pieces: List<Piece> {
    if is_layout(floor, shapes, pieces) {
      found is some(solution) and is_no_worse(floor, tariff, solution.pieces, pieces)
    }
  }
}

spec fn is_no_worse(floor: Floor, tariff: Tariff, ours: [Piece], other: [Piece]) -> Bool {
  (tariff.flaws_in(floor, ours), layout.cuts_in(ours))
    <= (tariff.flaws_in(floor, other), layout.cuts_in(other))
}

// True if no layout with as few flaws and as few cuts has fewer pieces.
spec fn has_fewest_pieces(floor: Floor, shapes: [Shape], tariff: Tariff, ours: [Piece]) -> Bool {
  opaque

  every pieces: List<Piece> {
    if is_layout(floor, shapes, pieces) and is_matched_by(floor, tariff, ours, pieces) {
      ours.size <= pieces.size
    }
  }
}

spec fn is_matched_by(floor: Floor, tariff: Tariff, ours: [Piece], other: [Piece]) -> Bool {
  tariff.flaws_in(floor, other) <= tariff.flaws_in(floor, ours)
    and layout.cuts_in(other) <= layout.cuts_in(ours)
}

// A floor that can be priced is too small for a minor count to carry into the major.
proof fn counts_fit(floor: Floor, shapes: [Shape], tariff: Tariff, pieces: [Piece]) {
  require bound.can_price(floor, tariff)
  claim if is_layout(floor, shapes, pieces) {
    tariff.minors(floor, pieces) < 1 << 31 and tariff.majors(floor, pieces) < 1 << 30
  }

  if is_layout(floor, shapes, pieces) { tiling_has_few_pieces(floor, pieces, shapes) }
  charges_add_up(tariff, floor, pieces)
}

proof fn verdict_follows(floor: Floor, shapes: [Shape], tariff: Tariff, found: Solution?) {
  require bound.can_price(floor, tariff)
  require tariff.aim is :fewest_flaws
    or (tariff.aim is :fewest_cuts and finds_no_flaws(tariff, shapes))
  require if found is some(solution) { solution.is_costed(floor, shapes, tariff) }
  claim if rules_out(floor, shapes, tariff, cost_for_verdict(found, tariff)) {
    has_fewest_flaws(floor, shapes, tariff, found)
  }

  if found is some(solution) { charges_add_up(tariff, floor, solution.pieces) }
  prove every pieces: List<Piece> {
    if rules_out(floor, shapes, tariff, cost_for_verdict(found, tariff))
        and is_layout(floor, shapes, pieces) {
      found is some(solution) and is_no_worse(floor, tariff, solution.pieces, pieces)
    }
  } by {
    counts_fit(floor, shapes, tariff, pieces)
    charges_add_up(tariff, floor, pieces)
  }
}

// Nothing is cheaper than what was found, by an aim whose minor count is the pieces.
proof fn fewest_pieces_follow(
  floor: Floor,
  shapes: [Shape],
  tariff: Tariff,
  aim: Aim,
  found: Solution?,
) {
  spec weighted = tariff.with_aim(aim)

  require aim is not :fewest_flaws, bound.can_price(floor, tariff.with_aim(aim))
  require if found is some(solution) { solution.is_costed(floor, shapes, tariff.with_aim(aim)) }

  claim if found is some(solution) and rules_out(floor, shapes, weighted, solution.cost - 1) {
    has_fewest_pieces(floor, shapes, tariff, solution.pieces)
  }

  // A flawless layout can only be beaten by another, which would be cheaper by any aim.
  claim if found is some(solution)
      and rules_out(floor, shapes, weighted, solution.cost - 1)
      and tariff.flaws_in(floor, solution.pieces) == 0 {
    every pieces: List<Piece> {
      if is_layout(floor, shapes, pieces) { is_no_worse(floor, tariff, solution.pieces, pieces) }
    }
  }

  if found is some(solution) and rules_out(floor, shapes, weighted, solution.cost - 1) {
    charges_add_up(weighted, floor, solution.pieces)
    aim_changes_no_flaws(tariff, aim, floor, solution.pieces)
    prove every pieces: List<Piece> {
      if is_layout(floor, shapes, pieces)
          and is_matched_by(floor, tariff, solution.pieces, pieces) {
        solution.pieces.size <= pieces.size
          and (tariff.flaws_in(floor, solution.pieces) > 0
            or is_no_worse(floor, tariff, solution.pieces, pieces))
      }
    } by {
      counts_fit(floor, shapes, weighted, pieces)
      charges_add_up(weighted, floor, pieces)
    }
  }
}

spec fn is_made_as_charged(
  floor: Floor,
  room: Room,
  tariff: Tariff,
  laid: [Piece],
  made: [Piece],
) -> Bool {
  made.size == laid.size
    and layout.cuts_in(made) <= layout.cuts_in(laid)
    and tariff.standard.flaws_in(room, made) <= tariff.flaws_in(floor, laid)
}

// True if no layout that keeps the rules has fewer flaws, or as few with fewer cuts. If nothing was
// found, none keeps them.
spec fn no_layout_is_better(room: Room, stock: [Tile], standard: Standard, found: Layout?) -> Bool {
  every pieces: List<Piece> {
    if pieces.size > 0 and layout.keeps_the_rules(room, stock, pieces) {
      found is some(ours)
        and (standard.flaws_in(room, ours.pieces), layout.cuts_in(ours.pieces))
          <= (standard.flaws_in(room, pieces), layout.cuts_in(pieces))
    }
  }
}

spec fn no_layout_has_fewer_pieces(
  room: Room,
  stock: [Tile],
  standard: Standard,
  found: Layout?,
) -> Bool {
  every pieces: List<Piece> {
    if pieces.size > 0
        and layout.keeps_the_rules(room, stock, pieces)
        and found is some(ours)
        and standard.flaws_in(room, pieces) <= standard.flaws_in(room, ours.pieces)
        and layout.cuts_in(pieces) <= layout.cuts_in(ours.pieces) {
      ours.pieces.size <= pieces.size
    }
  }
}

proof fn floor_stands_for_room(
  floor: Floor,
  shapes: [Shape],
  tariff: Tariff,
  room: Room,
  stock: [Tile],
  best: Solution?,
  checked: Layout?,
) {
  require floor.is_view_of(room), tiles.has_every_shape(shapes, stock, floor.height, floor.width)
  require tariff.is_for(stock), (best is none) == (checked is none)
  require if best is some(laid) and checked is some(made) {
    is_made_as_charged(floor, room, tariff, laid.pieces, made.pieces)
  }

  claim if has_fewest_flaws(floor, shapes, tariff, best) {
    no_layout_is_better(room, stock, tariff.standard, checked)
  }

  claim if best is some(laid) and has_fewest_pieces(floor, shapes, tariff, laid.pieces) {
    no_layout_has_fewer_pieces(room, stock, tariff.standard, checked)
  }

  prove every pieces: List<Piece> {
    if pieces.size > 0 and layout.keeps_the_rules(room, stock, pieces) {
      seen = floor.view_all(pieces, shapes)
      is_layout(floor, shapes, seen)
        and layout.cuts_in(seen) <= layout.cuts_in(pieces)
        and tariff.flaws_in(floor, seen) <= tariff.standard.flaws_in(room, pieces)
    }
  } by {
    every_layout_can_be_swept(floor, shapes, room, stock, pieces)
    no_layout_is_overcharged(tariff, floor, room, stock, pieces, floor.view_all(pieces, shapes))
  }
}

proof fn cuttable_tile_gives_a_bond(floor: Floor, shapes: [Shape], stock: [Tile]) {
  require floor.width <= floor.height
  require tiles.has_every_shape(shapes, stock, floor.height, floor.width)
  claim if floor.width > 0 and stock.any(tile => tile.may_cut and tile.size.long > 1) {
    bond.is_possible(floor, shapes)
  }

  if stock.first_where(tile => tile.may_cut and tile.size.long > 1) is some(tile) {
    prove tile.cuts_for(1, 1) is not none and tile.cuts_for(1, 2) is not none
  }
}

spec fn Outcome.is_from<n>(self, budgets: [Size]) -> Bool {
  any search_in_tiers<n>(_, _, _, given) returned found {
    given == budgets
      and (@layout is none) == (found.best is none)
      and @has_filled_memory == found.has_filled_memory
      and @has_fewest_pieces == found.has_fewest_pieces
  }
}
