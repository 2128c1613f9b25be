// The terms of the search's claims, and their lemmas.
part of search

// This is the part that's only tested: a sweep that dropped nothing found the best that there is
// within its limit.
spec fn sweeps_missed_nothing<n>() -> Bool {
  every Search<n>.sweep(searcher, max_cost, _) returned answer {
    answer.1 or rules_out(searcher.floor, searcher.shapes, min(max_cost, cost_below(answer.0)))
  }
}

// True if no layout costs this or less.
spec fn rules_out(floor: Floor, shapes: [Shape], max_cost: Int) -> Bool {
  opaque

  every pieces: List<Piece> {
    if pieces.size > 0 and floor.is_tiled_by(pieces, shapes) and layout.has_no_crossroads(pieces) {
      cost.of_layout(pieces) > max_cost
    }
  }
}

proof fn ruling_out_goes_down(floor: Floor, shapes: [Shape], low: Int, high: Int) {
  about rules_out(floor, shapes, low), rules_out(floor, shapes, high)
  claim if low <= high and rules_out(floor, shapes, high) { rules_out(floor, shapes, low) }
}

spec fn cost_below(found: Solution?) -> Int {
  if found is some(solution) { solution.cost - 1 } else { cost.unlimited }
}

// What every method keeps true: no drop is forgotten, and only what can't be done is ruled out.
spec fn Search.follows_from(self, before: Search<n>) -> Bool {
  identical(@floor, before.floor)
    and @shapes == before.shapes
    and @max_states == before.max_states
    and @max_useful() <= before.max_useful()
    and @has_filled_memory == (before.has_filled_memory or has_sweep_overflowed<n>())
    and if sweeps_missed_nothing<n>() and rules_out(@floor, @shapes, before.ruled_out) {
      rules_out(@floor, @shapes, @ruled_out)
    }
}

// A sweep with fewer states than the memory holds only leaves some out to save time.
spec fn has_sweep_overflowed<n>() -> Bool {
  any Search<n>.sweep(searcher, _, breadth) returned (_, true) {
    breadth.at_first >= searcher.max_states
  }
}
