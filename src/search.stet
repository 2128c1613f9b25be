// One search, for the cheapest layout by one tariff within one budget. This file has what it knows,
// and the order of its sweeps. Each is a pass across the floor, and they widen as they go.
part search_pieces, search_proofs, search_sweep

import ./bond
import ./bound { Bound, Goal, no_layout_is_below_the_bound, whole_tiles_cost_less_than_a_cut }
import ./cost { Cost }
import ./edge { Move, Packing, Step }
import ./floor { Floor }
import ./frontier { Frontier, Ranking }
import ./layout { Piece }
import ./market { Market }
import ./obstacle
import ./solution { Solution, is_as_cheap }
import ./tariff { Tariff }
import ./tiles { Shape }

// The solution is the cheapest if both halves of its cost are settled, whatever the tariff counts.
pub data SearchResult { best: Solution?, has_filled_memory: Bool, is_cheapest: Bool }

pub fn search_by_tariff<n>(
  floor: Floor,
  shapes: [Shape],
  tariff: Tariff,
  max_bytes: Size,
  take start: Solution? = none,
) -> SearchResult {
  proved require if start is some(solution) { solution.is_costed(floor, shapes, tariff) }
  claim before Frontier.new(states, _, _) { states * frontier.bytes_per_state(n) <= max_bytes }
  claim if result.best is some(solution) { solution.is_costed(floor, shapes, tariff) }
  claim result.has_filled_memory == has_sweep_filled_memory<n>()
  claim if tariff.aim is :fewest_pieces(_) { not result.has_filled_memory }
  claim is_as_cheap(result.best, old start)
  claim if bond.is_possible(floor, shapes) { result.best is not none }

  // Unless it filled the memory, it never stops while a layout could have a better verdict.
  claim if sweeps_missed_nothing<n>() and not result.has_filled_memory {
    rules_out(floor, shapes, tariff, cost_for_verdict(result.best, tariff))
  }

  claim if sweeps_missed_nothing<n>() and result.is_cheapest {
    rules_out(floor, shapes, tariff, cost_below(result.best))
  }

  var known = Search.new<n>(floor, shapes, tariff, max_bytes / frontier.bytes_per_state(n))
  known.best = start

  known.sweep_quickly()
  unpriced_limit = known.sweep_wider_without_prices()
  known.try_brick_bond()

  // Once a sweep has filled the memory, nothing can be called the fewest. So those come last.
  known.sweep_all_memory_with_prices()
  known.sweep_all_memory_without_prices(unpriced_limit)
  if not known.has_filled_memory { known.sweep_for_fewer_pieces() }
  is_cheapest = known.is_settled()
  SearchResult { best: known.best, has_filled_memory: known.has_filled_memory, is_cheapest }
}

// The search closes in from both sides. Only the bound, or a sweep that dropped nothing, may raise
// ruled_out.
type Search<n> {
  floor: read Floor,
  shapes: [Shape],
  tariff: Tariff,
  packing: Packing<n>,
  max_states: Size,
  bound: Bound? = none,
  best: Solution? = none,
  ruled_out: Cost,                  // no layout costs this or less
  has_filled_memory: Bool = false,  // a sweep had all of max_states, and still dropped some
  patience: Int = patient_visits,
}
  claim if @bound is some(bound) { bound.is_safe(@floor, @shapes, @tariff) }
  claim if @best is some(best) { best.is_costed(@floor, @shapes, @tariff) }
  claim every method { @follows_from(old self) }

  // With this, the claim on search_by_tariff's memory is proved in seconds and not minutes.
  claim every method {
    before Frontier.new(states, _, _) { states <= old @max_states }
  }

fn Search.new<n>(
  floor: Floor,
  shapes: [Shape],
  take tariff: Tariff,
  max_states: Size,
) -> Search<n> {
  claim rules_out(floor, shapes, result.tariff, result.ruled_out)

  packing = Packing.new<n>(shapes, floor.width)

  // Every layout has a piece, and none is cheaper than a whole tile.
  proof no_layout_is_cheaper_than_a_tile(floor, shapes, tariff)
  ruled_out = tariff.charge_for(0, 0).cost() - 1
  Search { floor, shapes, tariff, packing, max_states, ruled_out }
}

// The most that a layout could cost and still be an improvement.
fn Search.max_useful(self) -> Cost {
  if @best is some(best) { best.cost - 1 } else { cost.unlimited }
}

fn Search.is_settled(self) -> Bool { @ruled_out >= @max_useful() }

// The most that a layout could cost and still be better by more than its pieces.
fn Search.max_for_verdict(self) -> Cost {
  // A search for pieces has no verdict to give, so it's brief from the start.
  if @tariff.aim is :fewest_pieces(_) { return Int.min_value() }
  best = @best else return cost.unlimited
  if @tariff.aim is :fewest_flaws { best.cost - 1 } else { cost.of(cost.major(best.cost), 0) - 1 }
}

fn Search.is_verdict_settled(self) -> Bool { @ruled_out >= @max_for_verdict() }

fn Search.can_cut(self) -> Bool { @shapes.any(shape => shape.cuts > 0) }

fn Search.set_bound(edit self, take bound: Bound) {
  proved require bound.is_safe(@floor, @shapes, @tariff)

  spec given = bound
  prove every pieces: List<Piece> {
    if @floor.is_tiled_by(pieces, @shapes) {
      if given.least_cost() returns least { least <= @tariff.of_layout(@floor, pieces) }
    }
  } by {
    no_layout_is_below_the_bound(given, @floor, @shapes, @tariff, pieces)
  }

  prove every pieces: List<Piece> {
    if @floor.is_tiled_by(pieces, @shapes) and not @can_cut() {
      @tariff.of_layout(@floor, pieces) < cost.of(1, 0)
    }
  } by {
    whole_tiles_cost_less_than_a_cut(given, @floor, @shapes, @tariff, pieces)
  }

  // A layout that needs a cut can't be made from whole tiles.
  least_cost = bound.least_cost()
  is_impossible = cost.major(least_cost) > 0 and not @can_cut()
  @ruled_out = if is_impossible { cost.unlimited } else { max(@ruled_out, least_cost - 1) }
  @bound = bound
}

fn Search.sweep_quickly(edit self) {
  // An easy room is done sooner than its prices could be found.
  @sweep_for(cost.unlimited, Breadth { at_first: few_states, after_drop: 0 })
  if @is_settled() { return }
  @bound_by_obstacles()
  prove @follows_from(old self)
  if @is_settled() { return }
  @sweep_near_bound()
  prove @follows_from(old self)
  if not @is_settled() { @sweep_wider_with_prices() }
}

fn Search.bound_by_obstacles(edit self) {
  if not @can_cut() { @set_bound(obstacle.bound_for(@floor, @shapes, @tariff)) }
}

// Each try gives the prices more rounds, and then sweeps with more states for a layout that's this
// near the lowest cost that isn't ruled out. Most rooms are settled by the first.
table Try | states: Size | allowance: Cost {
  first   | 32           | 0
  second  | 64           | 0
  third   | 128          | 0
  fourth  | 256          | cost.of(0, 1)
  fifth   | 512          | cost.of(1, 0)
  sixth   | 1024         | cost.of(0, 1)
}

fn Search.sweep_near_bound(edit self) {
  // Each piece adds its own error to the bound, so a floor of many pieces needs finer prices.
  pieces = @floor.square_count / tiles.largest_area(@shapes)
  var rounds = min(20 + (100 * pieces).isqrt(), 160)
  var market = Market.new(@floor, @shapes, @tariff, rounds)
  for attempt in Try.all {
    // No try forgets that the memory was filled, or rules out a layout that exists.
    invariant @follows_from(old self)

    @set_bound(market.trade_until(rounds))
    breadth = Breadth { at_first: max(attempt.states, few_states), after_drop: attempt.states }
    @sweep_within(attempt.allowance, breadth)
    if @is_settled() { return }
    rounds += rounds / 5
  }
}

// The wide sweeps take long enough to be worth the best prices.
const patient_rounds = 500

fn Search.sweep_wider_with_prices(edit self) {
  var market = Market.new(@floor, @shapes, @tariff, patient_rounds)
  @set_bound(market.trade_until(patient_rounds))
  for size in quick_sizes(@max_states) {
    breadth = Breadth { at_first: size, after_drop: size }
    @sweep_within(0, breadth)
    @sweep_for(cost.unlimited, breadth)
  }

  // Those have often found the best layout, and it then takes few states to rule out a better one.
  states = @max_brief()
  if states > 0 {
    @sweep_for(cost.unlimited, Breadth { at_first: states, after_drop: 0 })
  }
}

// Where it's the crossroads that force most of the cuts, as with one square tile, prices mislead a
// sweep. So these sweeps go by cost alone. They take their limits only from each other, and so no
// layout that they'd find by themselves is ever lost.
//
// Returns the limit for the next of them.
fn Search.sweep_wider_without_prices(edit self) -> Cost {
  claim result >= @max_useful()

  bound = @bound.take()
  var max_cost = cost.unlimited
  for size in quick_sizes(@max_states) {
    if @is_settled() { break }
    max_cost =
      @sweep_and_record(max_cost, Breadth { at_first: size, after_drop: size }) else max_cost
  }

  @bound = bound
  max_cost
}

const min_sweep_size = 256
const widening = 16

// Narrower sweeps miss many rooms that this settles in a few hundredths of a second.
const useful_sweep_size = 2700

// Counts down from the limit, so that these sweeps add little to the time of one that reaches it.
fn quick_sizes(max_states: Size) -> List<Size> {
  var sizes = List<Size>()
  var size = max(max_states / widening, min(max_states / 2, useful_sweep_size))
  while size >= min_sweep_size {
    sizes.push(size)
    size /= widening
  }

  sizes.reversed()
}

// Every edge that a sweep keeps may come to a dead end, so this is the layout to fall back on. It
// comes after the quick sweeps, which might do worse if its cost were their limit.
fn Search.try_brick_bond(edit self) {
  claim if bond.is_possible(@floor, @shapes) { @best is not none }

  if @best is not none and @is_verdict_settled() { return }
  solution = Solution.of(bond.cheapest(@floor, @shapes, @tariff) else return, @floor, @tariff)
  if solution.cost <= @max_useful() { @best = solution }
}

// This is only worth its time as a proof, so it stops if it has to drop states.
fn Search.sweep_all_memory_with_prices(edit self) {
  @sweep_for(@max_for_verdict(), Breadth { at_first: @max_states, after_drop: 0 })
}

fn Search.sweep_all_memory_without_prices(edit self, max_cost: Cost) {
  proved require max_cost >= @max_useful()
  claim @is_verdict_settled() or @has_filled_memory

  if @is_verdict_settled() { return }
  @bound = none
  _ = @sweep_and_record(max_cost, Breadth { at_first: @max_states, after_drop: @max_states })
}
