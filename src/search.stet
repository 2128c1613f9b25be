// Sweeps across the floor, and returns the best layout that it can find in the memory that it has.
part search_proofs

import ./bond
import ./bound { Bound, Goal, no_layout_is_below_the_bound, whole_tiles_cost_less_than_a_cut }
import ./cost { Cost }
import ./edge { Move, Packing, Step }
import ./floor { Floor }
import ./frontier { Frontier, Ranking }
import ./layout { Piece }
import ./market { Market }
import ./obstacle
import ./solution { Solution, is_as_cheap }
import ./tariff { Tariff }
import ./tiles { Shape }

// How many states a sweep keeps. Once it has dropped any it can't rule anything out, so it may go
// on with fewer, just to find a layout. With 0, it stops there. In choosing which to keep, a sweep
// with prices counts each seam as this many quarters of a minor.
data Breadth { at_first: Size, after_drop: Size, seam_quarters: Int = 6 }

// Enough for all of a small or narrow room's cheapest layouts, so that the choice among them
// doesn't depend on which were dropped.
const few_states = 256

// The solution is the cheapest if both halves of its cost are settled, whatever the tariff counts.
pub data SearchResult { best: Solution?, has_filled_memory: Bool, is_cheapest: Bool }

pub fn search_by_tariff<n>(
  floor: Floor,
  shapes: [Shape],
  tariff: Tariff,
  max_bytes: Size,
  take start: Solution? = none,
) -> SearchResult {
  proved require if start is some(solution) { solution.is_costed(floor, shapes, tariff) }
  claim before Frontier.new(states, _, _) { states * frontier.bytes_per_state(n) <= max_bytes }
  claim if result.best is some(solution) { solution.is_costed(floor, shapes, tariff) }
  claim result.has_filled_memory == has_sweep_filled_memory<n>()
  claim if tariff.aim is :fewest_pieces(_) { not result.has_filled_memory }
  claim is_as_cheap(result.best, old start)
  claim if bond.is_possible(floor, shapes) { result.best is not none }

  // Unless it filled the memory, it never stops while a layout could have a better verdict.
  claim if sweeps_missed_nothing<n>() and not result.has_filled_memory {
    rules_out(floor, shapes, tariff, cost_for_verdict(result.best, tariff))
  }

  claim if sweeps_missed_nothing<n>() and result.is_cheapest {
    rules_out(floor, shapes, tariff, cost_below(result.best))
  }

  var known = Search.new<n>(floor, shapes, tariff, max_bytes / frontier.bytes_per_state(n))
  known.best = start

  known.sweep_quickly()
  prove if sweeps_missed_nothing<n>() { rules_out(floor, shapes, tariff, known.ruled_out) }
  unpriced_limit = known.sweep_wider_without_prices()
  known.try_brick_bond()

  // Once a sweep has filled the memory, nothing can be called the fewest. So those come last.
  known.sweep_all_memory_with_prices()
  known.sweep_all_memory_without_prices(unpriced_limit)
  if not known.has_filled_memory { known.sweep_for_fewer_pieces() }
  is_cheapest = known.is_settled()
  SearchResult { best: known.best, has_filled_memory: known.has_filled_memory, is_cheapest }
}

// Once the verdict is settled, the search only looks briefly for fewer pieces. Its sweeps may keep
// this many states, and go on as usual until they've visited this many in all, which takes about a
// tenth of a second. After that, each is narrow enough to cross the floor in this many more.
const max_brief_states = 1 << 16
const patient_visits = 4_000_000
const hasty_visits = 1_500_000

// The search closes in from both sides. Only the bound, or a sweep that dropped nothing, may raise
// ruled_out.
type Search<n> {
  floor: read Floor,
  shapes: [Shape],
  tariff: Tariff,
  packing: Packing<n>,
  max_states: Size,
  bound: Bound? = none,
  best: Solution? = none,
  ruled_out: Cost,                  // no layout costs this or less
  has_filled_memory: Bool = false,  // a sweep had all of max_states, and still dropped some
  patience: Int = patient_visits,
}
  claim if @bound is some(bound) { bound.is_safe(@floor, @shapes, @tariff) }
  claim if @best is some(best) { best.is_costed(@floor, @shapes, @tariff) }
  claim every method { @follows_from(old self) }

fn Search.new<n>(
  floor: Floor,
  shapes: [Shape],
  take tariff: Tariff,
  max_states: Size,
) -> Search<n> {
  claim rules_out(floor, shapes, result.tariff, result.ruled_out)

  packing = Packing.new<n>(shapes, floor.width)
  proof no_layout_is_cheaper_than_a_tile(floor, shapes, tariff)
  ruled_out = tariff.charge_for(0, 0).cost() - 1
  Search { floor, shapes, tariff, packing, max_states, ruled_out }
}

// The most that a layout could cost and still be an improvement.
fn Search.max_useful(self) -> Cost {
  if @best is some(best) { best.cost - 1 } else { cost.unlimited }
}

fn Search.is_settled(self) -> Bool { @ruled_out >= @max_useful() }

// The most that a layout could cost and still be better by more than its pieces.
fn Search.max_for_verdict(self) -> Cost {
  // A search for pieces has no verdict to give, so it's brief from the start.
  if @tariff.aim is :fewest_pieces(_) { return Int.min_value() }
  best = @best else return cost.unlimited
  if @tariff.aim is :fewest_flaws { best.cost - 1 } else { cost.of(cost.major(best.cost), 0) - 1 }
}

fn Search.is_verdict_settled(self) -> Bool { @ruled_out >= @max_for_verdict() }

// At a low limit, it can take most of the memory to settle even an easy room's pieces.
fn Search.max_brief(self) -> Size { min(@max_states * 7 / 8, max_brief_states) }

fn Search.can_cut(self) -> Bool { @shapes.any(shape => shape.cuts > 0) }

fn Search.sweep_quickly(edit self) {
  // An easy room is done sooner than its prices could be found.
  @sweep_for(cost.unlimited, Breadth { at_first: few_states, after_drop: 0 })
  if @is_settled() { return }
  @bound_by_obstacles()
  prove @follows_from(old self)
  if @is_settled() { return }
  @sweep_near_bound()
  prove @follows_from(old self)
  if not @is_settled() { @sweep_wider_with_prices() }
}

fn Search.bound_by_obstacles(edit self) {
  if not @can_cut() { @set_bound(obstacle.bound_for(@floor, @shapes, @tariff)) }
}

// Each try gives the prices more rounds, and then sweeps with more states for a layout that's this
// near the lowest cost that isn't ruled out. Most rooms are settled by the first.
table Try | states: Size | allowance: Cost {
  first   | 32           | 0
  second  | 64           | 0
  third   | 128          | 0
  fourth  | 256          | cost.of(0, 1)
  fifth   | 512          | cost.of(1, 0)
  sixth   | 1024         | cost.of(0, 1)
}

fn Search.sweep_near_bound(edit self) {
  // Each piece adds its own error to the bound, so a floor of many pieces needs finer prices.
  pieces = @floor.square_count / tiles.largest_area(@shapes)
  var rounds = min(20 + (100 * pieces).isqrt(), 160)
  var market = Market.new(@floor, @shapes, @tariff, rounds)
  for attempt in Try.all {
    // No try forgets that the memory was filled, or rules out a layout that exists.
    invariant @follows_from(old self)

    @set_bound(market.trade_until(rounds))
    breadth = Breadth { at_first: max(attempt.states, few_states), after_drop: attempt.states }
    @sweep_within(attempt.allowance, breadth)
    if @is_settled() { return }
    rounds += rounds / 5
  }
}

// The wide sweeps take long enough to be worth the best prices.
const patient_rounds = 500

fn Search.sweep_wider_with_prices(edit self) {
  var market = Market.new(@floor, @shapes, @tariff, patient_rounds)
  @set_bound(market.trade_until(patient_rounds))
  for size in quick_sizes(@max_states) {
    breadth = Breadth { at_first: size, after_drop: size }
    @sweep_within(0, breadth)
    @sweep_for(cost.unlimited, breadth)
  }

  // Those have often found the best layout, and it then takes few states to rule out a better one.
  states = @max_brief()
  if states > 0 {
    @sweep_for(cost.unlimited, Breadth { at_first: states, after_drop: 0 })
  }
}

// Where it's the crossroads that force most of the cuts, as with one square tile, prices mislead a
// sweep. So these sweeps go by cost alone. They take their limits only from each other, and so no
// layout that they'd find by themselves is ever lost.
//
// Returns the limit for the next of them.
fn Search.sweep_wider_without_prices(edit self) -> Cost {
  claim result >= @max_useful()

  bound = @bound.take()
  var max_cost = cost.unlimited
  for size in quick_sizes(@max_states) {
    if @is_settled() { break }
    max_cost =
      @sweep_and_record(max_cost, Breadth { at_first: size, after_drop: size }) else max_cost
  }

  @bound = bound
  max_cost
}

// Every edge that a sweep keeps may come to a dead end, so this is the layout to fall back on. It
// comes after the quick sweeps, which might do worse if its cost were their limit.
fn Search.try_brick_bond(edit self) {
  claim if bond.is_possible(@floor, @shapes) { @best is not none }

  if @best is not none and @is_verdict_settled() { return }
  solution = Solution.of(bond.cheapest(@floor, @shapes, @tariff) else return, @floor, @tariff)
  if solution.cost <= @max_useful() { @best = solution }
}

// This is only worth its time as a proof, so it stops if it has to drop states.
fn Search.sweep_all_memory_with_prices(edit self) {
  @sweep_for(@max_for_verdict(), Breadth { at_first: @max_states, after_drop: 0 })
}

fn Search.sweep_all_memory_without_prices(edit self, max_cost: Cost) {
  proved require max_cost >= @max_useful()
  claim @is_verdict_settled() or @has_filled_memory

  if @is_verdict_settled() { return }
  @bound = none
  _ = @sweep_and_record(max_cost, Breadth { at_first: @max_states, after_drop: @max_states })
}

// Shunning seams keeps a sweep from dead ends, but it can lead one to fill the floor with small
// tiles where large ones would go. So the last sweeps mind them less, each by a different amount.
table LastSweep | states: Size | seam_quarters: Int {
  first         | 1024         | 1
  second        | 256          | 3
  third         | 1024         | 0
  fourth        | 1024         | 2
}

fn Search.sweep_minding_seams_less(edit self) {
  proved require @is_verdict_settled()
  claim @is_verdict_settled()

  for last in LastSweep.all {
    (states, seam_quarters) = (last.states, last.seam_quarters)
    @sweep_for(cost.unlimited, Breadth { at_first: states, after_drop: states, seam_quarters })
  }
}

// The sweeps that could fill the memory have left the pieces open.
fn Search.sweep_for_fewer_pieces(edit self) {
  proved require @is_verdict_settled()
  claim @is_verdict_settled()

  @sweep_for(cost.unlimited, Breadth { at_first: max_brief_states, after_drop: max_brief_states })
  @sweep_minding_seams_less()

  // The far end takes new prices, which are only worth it if a tenth of the pieces might be saved.
  best = @best else return
  if @max_useful() - @ruled_out <= best.pieces.size / 10 { return }
  other = @sweep_from_far_end(best)
  if other.cost <= @max_useful() { @best = other }
}

// A sweep can't see an awkward corner that's ahead of it, but one from the far end begins there.
fn Search.sweep_from_far_end(self, best: Solution) -> Solution {
  proved require @tariff.aim is not :fewest_flaws, best.is_costed(@floor, @shapes, @tariff)
  claim result.is_costed(@floor, @shapes, @tariff)
  claim not has_sweep_filled_memory<n>()

  // A new search has ruled nothing out, so it would think that its verdict was open, and might fill
  // the memory for it. With flaws counted as 0 cuts, the costs are the same, but there's no
  // verdict.
  tariff = if @tariff.aim is :fewest_cuts { @tariff.with_aim(:fewest_pieces(0)) } else { @tariff }
  floor = @floor.turned()
  var market = Market.new(floor, @shapes, tariff, patient_rounds)
  var far = Search.new<n>(floor, @shapes, tariff, @max_states)
  far.best = Solution.of(best.pieces.map(piece => @floor.turn(piece)), floor, tariff)
  far.patience = @patience
  far.set_bound(market.trade_until(patient_rounds))
  far.sweep_minding_seams_less()
  found = far.best else panic("a search keeps its best solution")
  Solution.of(found.pieces.map(piece => floor.turn(piece)), @floor, @tariff)
}

fn Search.set_bound(edit self, take bound: Bound) {
  proved require bound.is_safe(@floor, @shapes, @tariff)

  spec given = bound
  prove every pieces: List<Piece> {
    if @floor.is_tiled_by(pieces, @shapes) {
      if given.least_cost() returns least { least <= @tariff.of_layout(@floor, pieces) }
    }
  } by {
    no_layout_is_below_the_bound(given, @floor, @shapes, @tariff, pieces)
  }

  prove every pieces: List<Piece> {
    if @floor.is_tiled_by(pieces, @shapes) and not @can_cut() {
      @tariff.of_layout(@floor, pieces) < cost.of(1, 0)
    }
  } by {
    whole_tiles_cost_less_than_a_cut(given, @floor, @shapes, @tariff, pieces)
  }

  // A layout that needs a cut can't be made from whole tiles.
  least_cost = bound.least_cost()
  is_impossible = cost.major(least_cost) > 0 and not @can_cut()
  @ruled_out = if is_impossible { cost.unlimited } else { max(@ruled_out, least_cost - 1) }
  @bound = bound
}

// Sweeps for a better layout that's no more than this above the lowest cost that isn't ruled out.
fn Search.sweep_within(edit self, allowance: Cost, breadth: Breadth) {
  if not @is_settled() { @sweep_for(@ruled_out + 1 + allowance, breadth) }
}

// Sweeps for a better layout that costs no more than this, unless there can't be one.
fn Search.sweep_for(edit self, wanted: Cost, breadth: Breadth) {
  max_cost = min(wanted, @max_useful())
  if max_cost > @ruled_out { _ = @sweep_and_record(max_cost, breadth) }
}

// Holds the sweep back as far as it must, so that pieces never cost the verdict or a long wait.
// Returns the cost of the layout that it found.
fn Search.sweep_and_record(edit self, wanted: Cost, widest: Breadth) -> Cost? {
  claim if result is some(found) { @max_useful() < found }

  is_brief = @is_verdict_settled()
  var max_cost = wanted, breadth = widest, patience = Int.max_value()
  if is_brief {
    breadth.at_first = min(widest.at_first, @max_brief())
    if breadth.at_first == 0 { return none }
    patience = @patience
  } else if widest.at_first >= @max_states and not @has_filled_memory {
    max_cost = min(wanted, @max_for_verdict())
  }

  SweepResult { found, has_dropped } = @sweep(max_cost, breadth, edit patience)
  if is_brief { @patience = patience }
  if found is some(solution) and solution.cost <= (@best?.cost else cost.unlimited) {
    @best = solution
  }

  if not has_dropped { @ruled_out = min(max_cost, @max_useful()) }
  if has_dropped and breadth.at_first >= @max_states { @has_filled_memory = true }
  found?.cost
}

const min_sweep_size = 256
const widening = 16

// Narrower sweeps miss many rooms that this settles in a few hundredths of a second.
const useful_sweep_size = 2700

// Counts down from the limit, so that these sweeps add little to the time of one that reaches it.
fn quick_sizes(max_states: Size) -> List<Size> {
  var sizes = List<Size>()
  var size = max(max_states / widening, min(max_states / 2, useful_sweep_size))
  while size >= min_sweep_size {
    sizes.push(size)
    size /= widening
  }

  sizes.reversed()
}

// A sweep has dropped states if it left any out, whether to save time or memory. Ignoring one that
// can't be finished within the sweep's cost isn't a drop, since it can't hide such a layout.
data SweepResult { found: Solution?, has_dropped: Bool }

// Looks for the cheapest solution within max_cost. Each state that it visits is taken from its
// patience, and it narrows when that runs out.
fn Search.sweep(self, max_cost: Cost, breadth: Breadth, edit patience: Int) -> SweepResult {
  proved require breadth.at_first < @max_states or @may_fill_memory_for(max_cost)
  claim if result.found is some(solution) { solution.is_costed(@floor, @shapes, @tariff) }
  claim result.has_dropped == has_any_step_dropped<n>()

  var goal = Goal.unpriced(max_cost), ranking: Ranking<n> = :by_cost
  if @bound is some(bound) {
    goal = bound.goal(max_cost)
    ranking =
      :by_surcharge(@packing.all_seams(), bound.weight_of_minor() * breadth.seam_quarters / 4)
  }

  var frontier = Frontier.new<n>(min(breadth.at_first, @max_states), @floor.square_count, ranking)
  var moves = List<Move<n>>()
  hasty_states = max(hasty_visits / @floor.square_count, few_states)
  for row in 0..@floor.height {
    invariant frontier.has_dropped() == has_any_step_dropped<n>()

    for column in 0..@floor.width {
      if not @floor.has(row, column) { continue }
      step = Step.new(@floor, @packing, column)
      moves.clear()
      if frontier.has_bare(step) { @add_moves(row, column, goal, edit moves) }
      frontier.advance(step, moves, goal)
      if frontier.is_empty() {
        return SweepResult { found: none, has_dropped: frontier.has_dropped() }
      }

      patience -= frontier.size()
      if patience < 0 { frontier.narrow_to(hasty_states) }
      if not frontier.has_dropped() { continue }
      if breadth.after_drop == 0 { return SweepResult { found: none, has_dropped: true } }
      frontier.narrow_to(breadth.after_drop)
    }
  }

  found = frontier.shapes().map(laid => {
    Solution.of(@floor.lay(laid.map(index => @shapes[index])), @floor, @tariff)
  })

  SweepResult { found, has_dropped: frontier.has_dropped() }
}

spec fn has_any_step_dropped<n>() -> Bool {
  any Frontier<n>.advance(moved, _, _, _) returned _ { moved.has_dropped() }
}

fn Search.add_moves(self, row: Int, column: Int, goal: Goal, edit moves: List<Move<n>>) {
  proved require moves.is_empty(), @floor.is_floor(row, column)
  claim @bound is not none or frontier.is_in_order(moves)

  @floor.each_fitting(@shapes, @packing.widest, row, column, (index, shape) => {
    charge = @tariff.charge(@floor, row, column, shape)
    score = if @bound is some(bound) {
      bound.score(row, column, shape, charge, goal) else return
    } else {
      charge.cost()
    }

    moves.push(Move.new(@floor, @packing, shape, u32(index), score, row, column))
  })

  // The shapes are only in order of their cuts, and a sweep by cost stops at the first dear move.
  if @bound is none { moves.sort_by(move => move.score) }
}
