// The terms of the search's claims, and their lemmas.
part of search

// This is the part that's only tested: a sweep that dropped nothing found the best that there is
// within its limit.
pub spec fn sweeps_missed_nothing<n>() -> Bool {
  every Search<n>.sweep(searcher, max_cost, _, _) returned answer {
    answer.has_dropped
      or rules_out(
        searcher.floor,
        searcher.shapes,
        searcher.tariff,
        min(max_cost, cost_below(answer.found)),
      )
  }
}

// True if no layout costs this or less.
spec fn rules_out(floor: Floor, shapes: [Shape], tariff: Tariff, max_cost: Int) -> Bool {
  opaque

  every pieces: List<Piece> {
    if pieces.size > 0 and floor.is_tiled_by(pieces, shapes) and layout.has_no_crossroads(pieces) {
      tariff.of_layout(floor, pieces) > max_cost
    }
  }
}

proof fn ruling_out_goes_down(floor: Floor, shapes: [Shape], tariff: Tariff, low: Int, high: Int) {
  about rules_out(floor, shapes, tariff, low), rules_out(floor, shapes, tariff, high)
  claim if low <= high and rules_out(floor, shapes, tariff, high) {
    rules_out(floor, shapes, tariff, low)
  }
}

spec fn cost_below(found: Solution?) -> Int {
  if found is some(solution) { solution.cost - 1 } else { cost.unlimited }
}

spec fn is_as_cheap(ours: Solution?, other: Solution?) -> Bool {
  if other is some(theirs) { ours is some(solution) and solution.cost <= theirs.cost } else { true }
}

// True if it's admitted, or each search that filled its memory had less than the last budget.
pub spec fn admits_filling_last_budget<n>(budgets: [Size], is_admitted: Bool) -> Bool {
  every search_in_stages<n>(_, _, _, bytes, _) returned answer {
    budgets.last() is some(most)
      and bytes <= most
      and (is_admitted or not answer.has_filled_memory or bytes < most)
  }
}

spec fn cost_for_verdict(found: Solution?, tariff: Tariff) -> Int {
  if tariff.aim is :fewest_pieces(_) { return Int.min_value() }
  solution = found else return cost.unlimited
  if tariff.aim is :fewest_flaws { solution.cost - 1 } else { ((solution.cost >> 32) << 32) - 1 }
}

// What every method keeps true: filling the memory is never forgotten, and only what can't be done
// is ruled out.
spec fn Search.follows_from(self, before: Search<n>) -> Bool {
  identical(@floor, before.floor)
    and @shapes == before.shapes
    and identical(@tariff, before.tariff)
    and @max_states == before.max_states
    and @max_useful() <= before.max_useful()
    and @has_filled_memory == (before.has_filled_memory or has_sweep_filled_memory<n>())
    and (@tariff.aim is not :fewest_pieces(_) or @has_filled_memory == before.has_filled_memory)
    and if sweeps_missed_nothing<n>() and rules_out(@floor, @shapes, @tariff, before.ruled_out) {
      rules_out(@floor, @shapes, @tariff, @ruled_out)
    }
}

// A sweep with fewer states than the memory holds only leaves some out to save time.
spec fn has_sweep_filled_memory<n>() -> Bool {
  any Search<n>.sweep(searcher, _, breadth, _) returned answer {
    answer.has_dropped and breadth.at_first >= searcher.max_states
  }
}

// Filling the memory loses the verdict, so it's never risked for fewer pieces. There has to be a
// flaw or a cut that might be saved, and while there's a verdict to lose, the sweep may look for
// nothing else.
spec fn Search.may_fill_memory_for(self, max_cost: Int) -> Bool {
  @tariff.aim is not :fewest_pieces(_)
    and if @best is some(best) {
      known = without_pieces(best.cost, @tariff)
      without_pieces(@ruled_out + 1, @tariff) < known
        and (@has_filled_memory or without_pieces(max_cost, @tariff) < known)
    }
}

spec fn without_pieces(total: Int, tariff: Tariff) -> Int {
  if tariff.aim is :fewest_flaws { total } else { total >> 32 }
}

spec fn Solution.is_costed(self, floor: Floor, shapes: [Shape], tariff: Tariff) -> Bool {
  opaque

  @cost == tariff.of_layout(floor, @pieces) and every piece in @pieces { shapes.has(piece.shape) }
}

pub spec fn is_layout(floor: Floor, shapes: [Shape], pieces: [Piece]) -> Bool {
  pieces.size > 0 and floor.is_tiled_by(pieces, shapes) and layout.has_no_crossroads(pieces)
}

proof fn no_layout_is_cheaper_than_a_tile(floor: Floor, shapes: [Shape], tariff: Tariff) {
  claim rules_out(floor, shapes, tariff, tariff.charge_for(0, 0).minor - 1)
}

spec fn finds_no_flaws(tariff: Tariff, shapes: [Shape]) -> Bool {
  not tariff.standard.can_find_flaws() or every shape in shapes { shape.cuts == 0 }
}

// True if no layout has fewer flaws than what was found, or as few with fewer cuts. If nothing was
// found, there's no layout.
pub spec fn has_fewest_flaws(
  floor: Floor,
  shapes: [Shape],
  tariff: Tariff,
  found: Solution?,
) -> Bool {
  opaque

  every pieces: List<Piece> {
    if is_layout(floor, shapes, pieces) {
      found is some(solution) and is_no_worse(floor, tariff, solution.pieces, pieces)
    }
  }
}

spec fn is_no_worse(floor: Floor, tariff: Tariff, ours: [Piece], other: [Piece]) -> Bool {
  (tariff.flaws_in(floor, ours), layout.cuts_in(ours))
    <= (tariff.flaws_in(floor, other), layout.cuts_in(other))
}

// True if no layout with as few flaws and as few cuts has fewer pieces.
pub spec fn has_fewest_pieces(
  floor: Floor,
  shapes: [Shape],
  tariff: Tariff,
  ours: [Piece],
) -> Bool {
  opaque

  every pieces: List<Piece> {
    if is_layout(floor, shapes, pieces) and is_matched_by(floor, tariff, ours, pieces) {
      ours.size <= pieces.size
    }
  }
}

spec fn is_matched_by(floor: Floor, tariff: Tariff, ours: [Piece], other: [Piece]) -> Bool {
  tariff.flaws_in(floor, other) <= tariff.flaws_in(floor, ours)
    and layout.cuts_in(other) <= layout.cuts_in(ours)
}

// A floor that can be priced is too small for a minor count to carry into the major.
proof fn counts_fit(floor: Floor, shapes: [Shape], tariff: Tariff, pieces: [Piece]) {
  require bound.can_price(floor, tariff)
  claim if is_layout(floor, shapes, pieces) {
    tariff.minors(floor, pieces) < 1 << 31 and tariff.majors(floor, pieces) < 1 << 30
  }

  if is_layout(floor, shapes, pieces) { tiling_has_few_pieces(floor, pieces, shapes) }
  charges_add_up(tariff, floor, pieces)
}

proof fn verdict_follows(floor: Floor, shapes: [Shape], tariff: Tariff, found: Solution?) {
  require bound.can_price(floor, tariff)
  require tariff.aim is :fewest_flaws
    or (tariff.aim is :fewest_cuts and finds_no_flaws(tariff, shapes))
  require if found is some(solution) { solution.is_costed(floor, shapes, tariff) }
  claim if rules_out(floor, shapes, tariff, cost_for_verdict(found, tariff)) {
    has_fewest_flaws(floor, shapes, tariff, found)
  }

  if found is some(solution) { charges_add_up(tariff, floor, solution.pieces) }
  prove every pieces: List<Piece> {
    if rules_out(floor, shapes, tariff, cost_for_verdict(found, tariff))
        and is_layout(floor, shapes, pieces) {
      found is some(solution) and is_no_worse(floor, tariff, solution.pieces, pieces)
    }
  } by {
    counts_fit(floor, shapes, tariff, pieces)
    charges_add_up(tariff, floor, pieces)
  }
}

// Nothing is cheaper than what was found, by an aim whose minor count is the pieces.
proof fn fewest_pieces_follow(
  floor: Floor,
  shapes: [Shape],
  tariff: Tariff,
  aim: Aim,
  found: Solution?,
) {
  spec weighted = tariff.with_aim(aim)

  require aim is not :fewest_flaws, bound.can_price(floor, tariff.with_aim(aim))
  require if found is some(solution) { solution.is_costed(floor, shapes, tariff.with_aim(aim)) }

  claim if found is some(solution) and rules_out(floor, shapes, weighted, solution.cost - 1) {
    has_fewest_pieces(floor, shapes, tariff, solution.pieces)
  }

  // A flawless layout can only be beaten by another, which would be cheaper by any aim.
  claim if found is some(solution)
      and rules_out(floor, shapes, weighted, solution.cost - 1)
      and tariff.flaws_in(floor, solution.pieces) == 0 {
    every pieces: List<Piece> {
      if is_layout(floor, shapes, pieces) { is_no_worse(floor, tariff, solution.pieces, pieces) }
    }
  }

  if found is some(solution) and rules_out(floor, shapes, weighted, solution.cost - 1) {
    charges_add_up(weighted, floor, solution.pieces)
    aim_changes_no_flaws(tariff, aim, floor, solution.pieces)
    prove every pieces: List<Piece> {
      if is_layout(floor, shapes, pieces)
          and is_matched_by(floor, tariff, solution.pieces, pieces) {
        solution.pieces.size <= pieces.size
          and (tariff.flaws_in(floor, solution.pieces) > 0
            or is_no_worse(floor, tariff, solution.pieces, pieces))
      }
    } by {
      counts_fit(floor, shapes, weighted, pieces)
      charges_add_up(weighted, floor, pieces)
    }
  }
}
