// Searches within each tier of the memory in turn, so that a higher limit does all that a lower one
// would. memory.stet gives each tier its budget.
import ./bond
import ./floor { Floor }
import ./memory
import ./search { search_by_tariff, sweeps_missed_nothing }
import ./solution { Solution, is_as_cheap, is_better }
import ./stages { Finding, finds_no_flaws, has_fewest_flaws, has_fewest_pieces, search_in_stages }
import ./tariff { Tariff }
import ./tiles { Shape }

// Searches within each budget in turn, from the best solution so far, until one of them isn't
// filled. A wide sweep can miss what a narrower one finds, so no budget is passed over.
pub fn search_in_tiers<n>(
  floor: Floor,
  shapes: [Shape],
  tariff: Tariff,
  budgets: [Size],
) -> Finding {
  proved require tariff.aim is :fewest_flaws
    or (tariff.aim is :fewest_cuts and finds_no_flaws(tariff, shapes))
  proved require memory.are_rising(budgets)
  claim before search_by_tariff(_, _, _, bytes, _) { budgets.has(bytes) }
  claim if result.best is some(solution) { solution.is_costed(floor, shapes, tariff) }
  claim if budgets.size > 0 and bond.is_possible(floor, shapes) { result.best is not none }
  claim if sweeps_missed_nothing<n>()
      and (not result.has_filled_memory or result.has_fewest_pieces) {
    has_fewest_flaws(floor, shapes, tariff, result.best)
  }

  claim if sweeps_missed_nothing<n>()
      and result.has_fewest_pieces
      and result.best is some(solution) {
    has_fewest_pieces(floor, shapes, tariff, solution.pieces)
  }

  claim admits_filling_last_budget<n>(budgets, result.has_filled_memory)

  // More memory never loses a layout or a verdict, and never gives a dearer layout.
  claim every count in 0..budgets.size {
    if search_in_tiers<n>(floor, shapes, tariff, budgets[..count]) returns lower {
      is_as_cheap(result.best, lower.best)
        and (lower.has_filled_memory or not result.has_filled_memory)
    }
  }

  // Unless it has the fewest flaws, it's no dearer than the layout of a run that ignores them.
  claim if result.has_filled_memory
      and tariff.aim is :fewest_flaws
      and search_in_tiers<n>(floor, shapes, tariff.ignoring_flaws(), budgets) returns other
      and other.best is some(plain) {
    result.best is some(ours) and ours.cost <= tariff.of_layout(floor, plain.pieces)
  }

  // Below the lowest tier there's no memory, so it's as good as filled, with nothing found. That
  // makes the lowest tier run like any other.
  bytes = budgets.last() else return Finding.without_verdict(none)
  lower = search_in_tiers<n>(floor, shapes, tariff, budgets[..budgets.size - 1])
  if not lower.has_filled_memory { return lower }
  found = search_in_stages<n>(floor, shapes, tariff, bytes, lower.best)
  if not found.has_filled_memory or tariff.aim is :fewest_cuts or found.best?.cost == 0 {
    return found
  }

  // A search that ignores flaws keeps other edges, and may come on fewer flaws all the same. It
  // starts again from the lowest tier, with none of our layouts, since it has to find just what a
  // run with neither option would print. The tiers that it repeats are smaller, and add little
  // time.
  plain = search_in_tiers<n>(floor, shapes, tariff.ignoring_flaws(), budgets).best
  other = plain.map(solution => Solution.of(solution.pieces, floor, tariff))
  Finding.without_verdict(if is_better(other, found.best) { other } else { found.best })
}

// True if it's admitted, or each search that filled its memory had less than the last budget.
pub spec fn admits_filling_last_budget<n>(budgets: [Size], is_admitted: Bool) -> Bool {
  every search_in_stages<n>(_, _, _, bytes, _) returned answer {
    budgets.last() is some(most)
      and bytes <= most
      and (is_admitted or not answer.has_filled_memory or bytes < most)
  }
}
