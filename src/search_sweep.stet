// One sweep across the floor, and what the search learns from it.
part of search

// How many states a sweep keeps. Once it has dropped any it can't rule anything out, so it may go
// on with fewer, just to find a layout. With 0, it stops there. In choosing which to keep, a sweep
// with prices counts each seam as this many quarters of a minor.
data Breadth { at_first: Size, after_drop: Size, seam_quarters: Int = 6 }

// Enough for all of a small or narrow room's cheapest layouts, so that the choice among them
// doesn't depend on which were dropped.
const few_states = 256

// Sweeps for a better layout that's no more than this above the lowest cost that isn't ruled out.
fn Search.sweep_within(edit self, allowance: Cost, breadth: Breadth) {
  if not @is_settled() { @sweep_for(@ruled_out + 1 + allowance, breadth) }
}

// Sweeps for a better layout that costs no more than this, unless there can't be one.
fn Search.sweep_for(edit self, wanted: Cost, breadth: Breadth) {
  max_cost = min(wanted, @max_useful())
  if max_cost > @ruled_out { _ = @sweep_and_record(max_cost, breadth) }
}

// Holds the sweep back as far as it must, so that pieces never cost the verdict or a long wait.
// Returns the cost of the layout that it found.
fn Search.sweep_and_record(edit self, wanted: Cost, widest: Breadth) -> Cost? {
  claim if result is some(found) { @max_useful() < found }

  is_brief = @is_verdict_settled()
  var max_cost = wanted, breadth = widest, patience = Int.max_value()
  if is_brief {
    breadth.at_first = min(widest.at_first, @max_brief())
    if breadth.at_first == 0 { return none }
    patience = @patience
  } else if widest.at_first >= @max_states and not @has_filled_memory {
    max_cost = min(wanted, @max_for_verdict())
  }

  SweepResult { found, has_dropped } = @sweep(max_cost, breadth, edit patience)
  if is_brief { @patience = patience }
  if found is some(solution) and solution.cost <= (@best?.cost else cost.unlimited) {
    @best = solution
  }

  if not has_dropped { @ruled_out = min(max_cost, @max_useful()) }
  if has_dropped and breadth.at_first >= @max_states { @has_filled_memory = true }
  found?.cost
}

// A sweep has dropped states if it left any out, whether to save time or memory. Ignoring one that
// can't be finished within the sweep's cost isn't a drop, since it can't hide such a layout.
data SweepResult { found: Solution?, has_dropped: Bool }

// Looks for the cheapest solution within max_cost. Each state that it visits is taken from its
// patience, and it narrows when that runs out.
fn Search.sweep(self, max_cost: Cost, breadth: Breadth, edit patience: Int) -> SweepResult {
  proved require breadth.at_first < @max_states or @may_fill_memory_for(max_cost)
  claim if result.found is some(solution) { solution.is_costed(@floor, @shapes, @tariff) }
  claim result.has_dropped == has_any_step_dropped<n>()

  var goal = Goal.unpriced(max_cost), ranking: Ranking<n> = :by_cost
  if @bound is some(bound) {
    goal = bound.goal(max_cost)
    ranking =
      :by_surcharge(@packing.all_seams(), bound.weight_of_minor() * breadth.seam_quarters / 4)
  }

  var frontier = Frontier.new<n>(min(breadth.at_first, @max_states), @floor.square_count, ranking)
  var moves = List<Move<n>>()
  hasty_states = max(hasty_visits / @floor.square_count, few_states)
  for row in 0..@floor.height {
    invariant frontier.has_dropped() == has_any_step_dropped<n>()

    for column in 0..@floor.width {
      if not @floor.has(row, column) { continue }
      step = Step.new(@floor, @packing, column)
      moves.clear()
      if frontier.has_bare(step) { @add_moves(row, column, goal, edit moves) }
      frontier.advance(step, moves, goal)
      if frontier.is_empty() {
        return SweepResult { found: none, has_dropped: frontier.has_dropped() }
      }

      patience -= frontier.size()
      if patience < 0 { frontier.narrow_to(hasty_states) }
      if not frontier.has_dropped() { continue }
      if breadth.after_drop == 0 { return SweepResult { found: none, has_dropped: true } }
      frontier.narrow_to(breadth.after_drop)
    }
  }

  found = frontier.shapes().map(laid => {
    Solution.of(@floor.lay(laid.map(index => @shapes[index])), @floor, @tariff)
  })

  SweepResult { found, has_dropped: frontier.has_dropped() }
}

spec fn has_any_step_dropped<n>() -> Bool {
  any Frontier<n>.advance(moved, _, _, _) returned _ { moved.has_dropped() }
}

fn Search.add_moves(self, row: Int, column: Int, goal: Goal, edit moves: List<Move<n>>) {
  proved require moves.is_empty(), @floor.is_floor(row, column)
  claim @bound is not none or frontier.is_in_order(moves)

  @floor.each_fitting(@shapes, @packing.widest, row, column, (index, shape) => {
    charge = @tariff.charge(@floor, row, column, shape)
    score = if @bound is some(bound) {
      bound.score(row, column, shape, charge, goal) else return
    } else {
      charge.cost()
    }

    moves.push(Move.new(@floor, @packing, shape, u32(index), score, row, column))
  })

  // The shapes are only in order of their cuts, and a sweep by cost stops at the first dear move.
  if @bound is none { moves.sort_by(move => move.score) }
}
