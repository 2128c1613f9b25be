// The terms of the search's claims, and their lemmas.
part of search

// This is the part that's only tested: a sweep that dropped nothing found the best that there is
// within its limit.
pub spec fn sweeps_missed_nothing<n>() -> Bool {
  every Search<n>.sweep(searcher, max_cost, _, _) returned answer {
    answer.has_dropped
      or rules_out(
        searcher.floor,
        searcher.shapes,
        searcher.tariff,
        min(max_cost, cost_below(answer.found)),
      )
  }
}

// True if no layout costs this or less.
pub spec fn rules_out(floor: Floor, shapes: [Shape], tariff: Tariff, max_cost: Int) -> Bool {
  opaque

  every pieces: List<Piece> {
    if pieces.size > 0 and floor.is_tiled_by(pieces, shapes) and layout.has_no_crossroads(pieces) {
      tariff.of_layout(floor, pieces) > max_cost
    }
  }
}

proof fn ruling_out_goes_down(floor: Floor, shapes: [Shape], tariff: Tariff, low: Int, high: Int) {
  about rules_out(floor, shapes, tariff, low), rules_out(floor, shapes, tariff, high)
  claim if low <= high and rules_out(floor, shapes, tariff, high) {
    rules_out(floor, shapes, tariff, low)
  }
}

spec fn cost_below(found: Solution?) -> Int {
  if found is some(solution) { solution.cost - 1 } else { cost.unlimited }
}

pub spec fn cost_for_verdict(found: Solution?, tariff: Tariff) -> Int {
  if tariff.aim is :fewest_pieces(_) { return Int.min_value() }
  solution = found else return cost.unlimited
  if tariff.aim is :fewest_flaws { solution.cost - 1 } else { ((solution.cost >> 32) << 32) - 1 }
}

// What every method keeps true: filling the memory is never forgotten, and only what can't be done
// is ruled out.
spec fn Search.follows_from(self, before: Search<n>) -> Bool {
  identical(@floor, before.floor)
    and @shapes == before.shapes
    and identical(@tariff, before.tariff)
    and @max_states == before.max_states
    and @max_useful() <= before.max_useful()
    and @has_filled_memory == (before.has_filled_memory or has_sweep_filled_memory<n>())
    and (@tariff.aim is not :fewest_pieces(_) or @has_filled_memory == before.has_filled_memory)
    and if sweeps_missed_nothing<n>() and rules_out(@floor, @shapes, @tariff, before.ruled_out) {
      rules_out(@floor, @shapes, @tariff, @ruled_out)
    }
}

// A sweep with fewer states than the memory holds only leaves some out to save time.
pub spec fn has_sweep_filled_memory<n>() -> Bool {
  any Search<n>.sweep(searcher, _, breadth, _) returned answer {
    answer.has_dropped and breadth.at_first >= searcher.max_states
  }
}

// Filling the memory loses the verdict, so it's never risked for fewer pieces. There has to be a
// flaw or a cut that might be saved, and while there's a verdict to lose, the sweep may look for
// nothing else.
spec fn Search.may_fill_memory_for(self, max_cost: Int) -> Bool {
  @tariff.aim is not :fewest_pieces(_)
    and if @best is some(best) {
      known = without_pieces(best.cost, @tariff)
      without_pieces(@ruled_out + 1, @tariff) < known
        and (@has_filled_memory or without_pieces(max_cost, @tariff) < known)
    }
}

spec fn without_pieces(total: Int, tariff: Tariff) -> Int {
  if tariff.aim is :fewest_flaws { total } else { total >> 32 }
}

proof fn no_layout_is_cheaper_than_a_tile(floor: Floor, shapes: [Shape], tariff: Tariff) {
  claim rules_out(floor, shapes, tariff, tariff.charge_for(0, 0).minor - 1)
}
