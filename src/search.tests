import random
import tasks
import ./helpers {
  ample, as_drawn, by_cuts, bytes_for, cuttable, floor_and_shapes, house_room, house_stocks,
  random_drawing, random_few_states, random_standard, random_stock, rectangle, top_budget, whole,
}
import ./layout { Piece }
import ./model
import ./plain
import ./room { Room }
import ./solver { solve }
import ./tiles { Tile }
import ./view { View }

// One sweep.

// This has no prices to guide it.
fn sweep(floor: Floor, shapes: [Shape], max_states: Size, max_cost: Cost) -> SweepResult {
  breadth = Breadth { at_first: max_states, after_drop: max_states }
  var patience = Int.max_value()
  Search.new<1>(floor, shapes, by_cuts(), max_states).sweep(max_cost, breadth, edit patience)
}

fn cost_of(pieces: [Piece]) -> Cost { pieces.sum(piece => cost.of(piece.shape.cuts, 1)) }

// Expects what the proofs take as given of a sweep that drops nothing, with and without prices.
fn expect_nothing_missed<n>(
  floor: Floor,
  shapes: [Shape],
  least: Cost?,
  tariff: Tariff = by_cuts(),
) {
  var known = Search.new<n>(floor, shapes, tariff, 1 << 16)
  breadth = Breadth { at_first: known.max_states, after_drop: 0 }
  best = least else cost.unlimited
  for is_priced in [false, true] {
    var market = Market.new(floor, shapes, tariff, 10)
    if is_priced { known.set_bound(market.trade_until(10)) }
    for max_cost in [best - 1, best, cost.unlimited] {
      var patience = Int.max_value()
      SweepResult { found, has_dropped } = known.sweep(max_cost, breadth, edit patience)
      expect not has_dropped and found?.cost == if best <= max_cost { least } else { none }
    }
  }
}

// Stretching a room and its shapes downward changes no cost, but it deepens the edge's fields. A
// far corner widens the floor, so that the room slides across the ends of the words.
test "a sweep that drops nothing misses nothing, with long tiles and an edge of any size" (
  seed: u64,
) {
  var rng = random.new(seed)
  small = random_drawing(edit rng, 5)
  stock = random_stock(edit rng) + [cuttable(1, 2)]
  stretch = [1, 2, 3, 7, 15, 31][rng.below(6)]
  shapes = tiles.shapes(stock, 5, 5).map(shape => Shape { ..shape, height: shape.height * stretch })
  per_word = edge.columns_per_word(shapes)
  indent =
    " ".repeat(if rng.below(4) == 0 { 0 } else { (1 + rng.below(3)) * per_word - rng.below(5) })
  var drawing = ".\n".repeat(stretch) + "\n".repeat(4 * max(per_word, stretch))
  for line in small.lines() { drawing.add("{indent}{line}\n".repeat(stretch)) }

  (corner_cuts, _) = model.fewest(".", stock) else panic("a 1x2 can be cut to fit")
  least =
    model.fewest(small, stock).map(((cuts, pieces)) => cost.of(cuts + corner_cuts, pieces + 1))
  floor = View.of(Room.parse(drawing)).floor
  match floor.width.ceil_div(per_word) {
    1 => expect_nothing_missed<1>(floor, shapes, least)
    2 => expect_nothing_missed<2>(floor, shapes, least)
    else => expect_nothing_missed<4>(floor, shapes, least)
  }
}

// The first brief search settles most small rooms, so the one for the verdict is run alone here.
test "a sweep for the fewest flaws that drops nothing misses nothing" (seed: u64) {
  var rng = random.new(seed)
  drawing = random_drawing(edit rng, 5)
  (stock, standard) = (random_stock(edit rng) + [cuttable(2, 3)], random_standard(edit rng))
  (floor, shapes) = floor_and_shapes(drawing, stock)
  tariff = Tariff.new(:fewest_flaws, standard, stock)
  least =
    model.fewest_flaws(drawing, stock, standard).map(((flaws, cuts, _)) => cost.of(flaws, cuts))
  expect_nothing_missed<1>(floor, shapes, least, tariff)
}

// So a layout that's called the fewest cuts comes from the very sweep that dropped nothing.
test "a sweep finds a layout that costs exactly its limit, and none under the best" {
  (floor, shapes) = floor_and_shapes(rectangle(5, 5), [cuttable(1, 2)])
  best = cost.of(1, 13)
  expect sweep(floor, shapes, 1000, best).found?.cost == best
  expect sweep(floor, shapes, 1000, best - 1).found is none
}

// The model is too slow for rooms that take more than one sweep.
test "ignoring dearer states doesn't change the best cost" (seed: u64) {
  var rng = random.new(seed)
  drawing = random_drawing(edit rng, 8)
  stock = random_stock(edit rng)
  (floor, shapes) = floor_and_shapes(drawing, stock)
  unpriced = sweep(floor, shapes, 1 << 20, cost.unlimited)
  expect not unpriced.has_dropped

  outcome = solve(Room.parse(drawing), stock, ample)
  expect not outcome.has_filled_memory
  expect outcome.layout.map(layout => cost_of(layout.pieces)) == unpriced.found?.cost
}

// The order of the sweeps.

// Each stage is run alone too, since the first would settle most small rooms. Prices can change
// which of several equal layouts is found, so only the sweep without them has to lay the very same
// pieces.
fn expect_plain_layout(drawing: Str, stock: [Tile]) {
  room = Room.parse(drawing)
  expected = plain.best_pieces(room, stock)
  least = expected.map(pieces => cost_of(pieces))
  outcome = solve(room, stock, ample)
  expect not outcome.has_filled_memory
  expect outcome.layout.map(layout => cost_of(layout.pieces)) == least

  (floor, shapes) = floor_and_shapes(drawing, stock)
  unpriced = sweep(floor, shapes, 1 << 20, cost.unlimited).found
  expect unpriced.map(found => as_drawn(room, found.pieces)) == expected

  var wide = Search.new<1>(floor, shapes, by_cuts(), 1 << 20)
  wide.sweep_wider_with_prices()
  wide.sweep_all_memory_with_prices()
  wide.sweep_for_fewer_pieces()
  expect wide.is_settled() and wide.best?.cost == least

  for max_states in [1, 5, 1000] {
    var near = Search.new<1>(floor, shapes, by_cuts(), max_states)
    near.sweep_near_bound()
    if least is some(best) { expect near.ruled_out < best }
    if near.is_settled() { expect near.best?.cost == least }
  }
}

test "it agrees with the plain sweep" (seed: u64) {
  var rng = random.new(seed)
  drawing = random_drawing(edit rng, 7)
  expect_plain_layout(drawing, random_stock(edit rng))
}

test "it agrees with the plain sweep when only the crossroads rule out a layout" {
  expect_plain_layout(rectangle(7, 10), [each(whole(1, 2), cuttable(1, 2))])
}

// The plain sweep is too slow for the whole width.
test "it agrees with the plain sweep in part of the cloakroom" {
  drawing = house_room("cloakroom").lines().map(line => line[5..]).join("\n")
  expect_plain_layout(drawing, house_stocks[each(0..3)])
}

test "the sweeps widen up to the limit" {
  expect quick_sizes(1).is_empty() and quick_sizes(511).is_empty()
  expect quick_sizes(4095) == [2047] and quick_sizes(20_000) == [2700]
  expect quick_sizes(700_000) == [2734, 43_750]
}

test "a narrow sweep's cost lets a wider one finish without dropping" {
  (drawing, stock) = (rectangle(10, 10), [cuttable(2, 3), whole(3, 3)])
  (floor, shapes) = floor_and_shapes(drawing, stock)
  expect sweep(floor, shapes, 8000, cost.unlimited).has_dropped
  expect not solve(Room.parse(drawing), stock, [bytes_for(8000)]).has_filled_memory
}

// The widest sweep with prices doesn't fit, so this takes a quick one without them.
test "a room that a quick sweep can settle never fills the memory" {
  outcome = solve(Room.parse(rectangle(20, 20)), [whole(1, 2)], [bytes_for(17_000)])
  expect not outcome.has_filled_memory and outcome.layout?.pieces.size == 200
}

// Sweeps that go by prices alone can end with dozens of cuts in rooms like these.
test "prices that mislead the sweep don't lose a layout" {
  (side, cuts) = each((3, 4), (2, 16))
  expect solve(Room.parse(rectangle(15, 15)), [cuttable(side, side)], [4 << 20]).layout?.cuts()
    == cuts
}

test "with little memory, no answer has more cuts than the sweeps without prices give" (seed: u64) {
  var rng = random.new(seed)
  (floor, shapes) = floor_and_shapes(random_drawing(edit rng, 12), random_stock(edit rng))
  max_states = random_few_states(edit rng)
  var unpriced = Search.new<1>(floor, shapes, by_cuts(), max_states)
  max_cost = unpriced.sweep_wider_without_prices()
  unpriced.sweep_all_memory_without_prices(max_cost)
  found = search_by_tariff<1>(floor, shapes, by_cuts(), bytes_for(max_states))
  expect cost.major(found.best?.cost else cost.unlimited)
    <= cost.major(unpriced.best?.cost else cost.unlimited)
  expect unpriced.has_filled_memory or not found.has_filled_memory
}

test "a sweep that fills the memory admits it, even if its layout meets the bound" {
  (floor, shapes) = floor_and_shapes(rectangle(5, 5), [cuttable(1, 2)])
  var known = Search.new<1>(floor, shapes, by_cuts(), 30)
  known.ruled_out = cost.of(1, 12)
  known.sweep_all_memory_without_prices(cost.unlimited)
  expect known.has_filled_memory and known.is_settled()
}

test "a sweep that fills the memory admits it, even if it's given up" {
  (floor, shapes) = floor_and_shapes(rectangle(5, 5), [cuttable(1, 2)])
  var known = Search.new<1>(floor, shapes, by_cuts(), 30)
  known.sweep_all_memory_with_prices()
  expect known.has_filled_memory and known.best is none
}

// The look for fewer pieces.

test "a sweep that has run out of patience soon finishes, and admits what it left out" {
  (floor, shapes) = floor_and_shapes(rectangle(20, 20), [cuttable(2, 3)])
  breadth = Breadth { at_first: max_brief_states, after_drop: max_brief_states }
  var patience = 0
  SweepResult { found, has_dropped } =
    Search.new<1>(floor, shapes, by_cuts(), 1 << 20).sweep(cost.unlimited, breadth, edit patience)
  expect found is not none and has_dropped and -hasty_visits <= patience < 0
}

test "the search for fewer pieces takes only a little of a large limit" {
  room = Room.parse(rectangle(40, 28))
  outcome = tasks.isolated(limits: tasks.Limits { memory: 12 << 20 }, () => {
    solve(room, [whole(2, 2), whole(2, 3)], [top_budget])
  })

  expect outcome.layout?.cuts() == 0
    and not outcome.has_filled_memory
    and not outcome.has_fewest_pieces
}
