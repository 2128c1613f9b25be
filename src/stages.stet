// The searches that one tier takes. Without flaws, one is enough. But a cost only has room for two
// counts, so flaws take up to three stages:
// 1. A brief search that counts a flaw as a few cuts. That settles most rooms, and since it prefers
//    large pieces, it comes to fewer dead ends than the next would.
// 2. The search for the verdict, by flaws and then cuts. Only this may fill the memory.
// 3. If that found a better layout, more brief searches for its fewest pieces.
part stages_proofs

import ./bond
import ./bound
import ./cost
import ./floor { Floor, tiling_has_few_pieces }
import ./layout { Piece }
import ./search {
  SearchResult, cost_for_verdict, has_sweep_filled_memory, rules_out, search_by_tariff,
  sweeps_missed_nothing,
}
import ./solution { Solution, is_as_cheap, is_better }
import ./tariff { Aim, Tariff, aim_changes_no_flaws, charges_add_up }
import ./tiles { Shape }

// The best solution, and how sure it is. The memory is filled when a sweep has all of it and still
// drops states, and that alone costs the verdict on flaws and cuts.
pub data Finding { best: Solution?, has_filled_memory: Bool, has_fewest_pieces: Bool }

pub fn Finding.without_verdict(take best: Solution?) -> Finding {
  Finding { best, has_filled_memory: true, has_fewest_pieces: false }
}

pub fn search_in_stages<n>(
  floor: Floor,
  shapes: [Shape],
  tariff: Tariff,
  max_bytes: Size,
  take start: Solution?,
) -> Finding {
  require bound.can_price(floor, tariff)
  proved require if start is some(solution) { solution.is_costed(floor, shapes, tariff) }
  proved require tariff.aim is :fewest_flaws
    or (tariff.aim is :fewest_cuts and finds_no_flaws(tariff, shapes))
  claim is_as_cheap(result.best, old start)
  claim if result.best is some(solution) { solution.is_costed(floor, shapes, tariff) }
  claim result.has_filled_memory == has_sweep_filled_memory<n>()
  claim if bond.is_possible(floor, shapes) { result.best is not none }
  claim if sweeps_missed_nothing<n>()
      and (not result.has_filled_memory or result.has_fewest_pieces) {
    has_fewest_flaws(floor, shapes, tariff, result.best)
  }

  claim if sweeps_missed_nothing<n>()
      and result.has_fewest_pieces
      and result.best is some(solution) {
    has_fewest_pieces(floor, shapes, tariff, solution.pieces)
  }

  if tariff.aim is :fewest_cuts {
    SearchResult { best, has_filled_memory, is_cheapest } =
      search_by_tariff<n>(floor, shapes, tariff, max_bytes, start)
    proof verdict_follows(floor, shapes, tariff, best)
    proof fewest_pieces_follow(floor, shapes, tariff, tariff.aim, best)
    return Finding { best, has_filled_memory, has_fewest_pieces: is_cheapest }
  }

  var first = search_brief_stage<n>(floor, shapes, tariff, few_cuts, max_bytes, start)
  if is_better(start, first.best) {
    first = BriefFinding { best: start, has_fewest_pieces: false }
  }

  if first.has_fewest_pieces and first.best is some(flawless) and cost.major(flawless.cost) == 0 {
    return Finding { best: first.best, has_filled_memory: false, has_fewest_pieces: true }
  }

  SearchResult { best, has_filled_memory, is_cheapest } =
    search_by_tariff<n>(floor, shapes, tariff, max_bytes, first.best)

  // Here a cost is the flaws and then the cuts, so the cheapest layout has the fewest.
  proof verdict_follows(floor, shapes, tariff, best)
  found = best else return Finding { best: none, has_filled_memory, has_fewest_pieces: is_cheapest }

  // The search for the verdict doesn't count pieces, so a layout of its own may have too many.
  last = if found.cost == first.best?.cost {
    first
  } else {
    search_pieces_stage<n>(floor, shapes, tariff, max_bytes, found)
  }

  Finding {
    best: last.best,
    has_filled_memory,
    has_fewest_pieces: is_cheapest and last.has_fewest_pieces,
  }
}

// A brief search can't fill the memory. If it settled the pieces, no layout with as few flaws and
// cuts has fewer.
data BriefFinding { best: Solution?, has_fewest_pieces: Bool }

// Prices are best if a flaw counts as no more than this.
const few_cuts = 4

// Looks for the fewest cuts and then the fewest pieces, with each flaw counted as this many cuts.
// What it finds is costed by the given tariff.
fn search_brief_stage<n>(
  floor: Floor,
  shapes: [Shape],
  tariff: Tariff,
  cuts_per_flaw: u32,
  max_bytes: Size,
  known: read Solution?,
) -> BriefFinding {
  proved require tariff.aim is :fewest_flaws
  proved require if known is some(solution) { solution.is_costed(floor, shapes, tariff) }
  claim if result.best is some(solution) { solution.is_costed(floor, shapes, tariff) }

  // It can't cost the verdict. Without `succeeds`, this takes minutes to prove.
  claim if succeeds { not has_sweep_filled_memory<n>() }
  claim if sweeps_missed_nothing<n>()
      and result.has_fewest_pieces
      and result.best is some(solution) {
    has_fewest_pieces(floor, shapes, tariff, solution.pieces)
      and if solution.cost >> 32 == 0 { has_fewest_flaws(floor, shapes, tariff, result.best) }
  }

  weighted = tariff.with_aim(:fewest_pieces(cuts_per_flaw))
  if not bound.can_price(floor, weighted) {
    return BriefFinding { best: none, has_fewest_pieces: false }
  }

  start = known.map(solution => Solution.of(solution.pieces, floor, weighted))
  found = search_by_tariff<n>(floor, shapes, weighted, max_bytes, start)
  proof fewest_pieces_follow(floor, shapes, tariff, weighted.aim, found.best)
  proof charges_add_up(tariff, floor, found.best?.pieces else [])
  best = found.best.map(solution => Solution.of(solution.pieces, floor, tariff))
  BriefFinding { best, has_fewest_pieces: found.is_cheapest }
}

// Finds a solution that's no worse. A brief search may take on a flaw to save cuts, but not once a
// flaw counts as more than all of them.
fn search_pieces_stage<n>(
  floor: Floor,
  shapes: [Shape],
  tariff: Tariff,
  max_bytes: Size,
  best: Solution,
  first_cuts_per_flaw: u32 = few_cuts,
) -> BriefFinding {
  proved require tariff.aim is :fewest_flaws, best.is_costed(floor, shapes, tariff)
  claim result.best is some(fewer)
    and fewer.is_costed(floor, shapes, tariff)
    and fewer.cost <= best.cost
  claim if succeeds { not has_sweep_filled_memory<n>() }
  claim if sweeps_missed_nothing<n>() and result.has_fewest_pieces and result.best is some(fewer) {
    has_fewest_pieces(floor, shapes, tariff, fewer.pieces)
  }

  var cuts_per_flaw = first_cuts_per_flaw
  loop {
    found = search_brief_stage<n>(floor, shapes, tariff, cuts_per_flaw, max_bytes, best)
    fewer = found.best else return BriefFinding { best, has_fewest_pieces: false }
    if fewer.cost <= best.cost { return found }
    cuts_per_flaw *= 4
  }
}
