import random
import tasks
import ./helpers {
  as_drawn, by_cuts, cuttable, every_drawing, floor_and_shapes, house_room, house_stocks,
  random_drawing, random_standard, random_stock, rectangle, whole,
}
import ./layout { Piece }
import ./model
import ./plain

// The budgets of a high limit, which begin with the least that a search is ever given.
const ample = memory.Limit { bytes: 256 << 20 }.budgets(2000, 1)
const top_budget = ample[ample.size - 1]

fn bytes_for(states: Size) -> Size { states * frontier.bytes_per_state(1) }

fn random_few_states(edit rng: random.Rng) -> Size { 1 + rng.below(1 << rng.below(7)) }

// One sweep, with no prices to guide it.
fn sweep(floor: Floor, shapes: [Shape], max_states: Size, max_cost: Cost) -> SweepResult {
  breadth = Breadth { at_first: max_states, after_drop: max_states }
  var patience = Int.max_value()
  Search.new<1>(floor, shapes, by_cuts(), max_states).sweep(max_cost, breadth, edit patience)
}

// The flaws, the cuts and the pieces.
type Counts = (Int, Int, Int)

fn counts(outcome: Outcome) -> Counts? {
  outcome.layout.map(layout => (layout.flaws(), layout.cuts(), layout.pieces.size))
}

// Expects all three to be settled.
fn settled_counts(drawing: Str, stock: [Tile], standard: Standard) -> Counts? {
  outcome = solve(Room.parse(drawing), stock, ample, standard)
  expect not outcome.has_filled_memory and outcome.has_fewest_pieces
  counts(outcome)
}

fn cuts_and_pieces(drawing: Str, stock: [Tile]) -> (Int, Int)? {
  settled_counts(drawing, stock, Standard {}).map(((_, cuts, pieces)) => (cuts, pieces))
}

test "it agrees with a search of every layout, with and without flaws" (seed: u64) {
  var rng = random.new(seed)
  (drawing, stock) = (random_drawing(edit rng, 5), random_stock(edit rng))
  for standard in [Standard {}, random_standard(edit rng)] {
    expect settled_counts(drawing, stock, standard) == model.fewest_flaws(drawing, stock, standard)
  }
}

test "it agrees on every room that fits in 3 by 4 squares" {
  tried: (List<Tile>, Standard) = each(
    ([whole(1, 2)], Standard {}),
    ([cuttable(2, 2)], Standard {}),
    ([whole(1, 1), cuttable(2, 3)], Standard {}),
    ([cuttable(2, 3)], Standard { hides_cuts: true }),
    ([cuttable(3, 3), cuttable(2, 5)], Standard { hides_cuts: true, min_strip: 2 }),
    ([whole(1, 1), cuttable(2, 4)], Standard { min_strip: 3 }),
  )
  (stock, standard) = tried
  for drawing in every_drawing(3, 4) {
    expect settled_counts(drawing, stock, standard) == model.fewest_flaws(drawing, stock, standard)
  }
}

test "with little memory, it finds the fewest flaws and cuts, or admits that it filled the memory" (
  seed: u64,
) {
  var rng = random.new(seed)
  (drawing, stock) = (random_drawing(edit rng, 5), random_stock(edit rng))
  for standard in [Standard {}, random_standard(edit rng)] {
    fewest = model.fewest_flaws(drawing, stock, standard)
    for max_states in [1, 2, 3, 10, 30, 100] {
      outcome = solve(Room.parse(drawing), stock, [bytes_for(max_states)], standard)
      found = counts(outcome)
      expect outcome.has_filled_memory or (found?.0, found?.1) == (fewest?.0, fewest?.1)
      expect not outcome.has_fewest_pieces or found == fewest
      if found is some(cost) { expect fewest is some(least) and cost >= least }
    }
  }
}

// At one cut for a flaw, many small rooms are cheaper with a flaw that they needn't have.
test "the look for fewer pieces never takes on a flaw, and still finds the fewest" (seed: u64) {
  var rng = random.new(seed)
  drawing = random_drawing(edit rng, 5)
  (stock, standard) = (random_stock(edit rng) + [cuttable(2, 3)], random_standard(edit rng))
  (floor, shapes) = floor_and_shapes(drawing, stock)
  tariff = Tariff.new(:fewest_flaws, standard, stock)
  best = search_by_tariff<1>(floor, shapes, tariff, top_budget).best
    else panic("a 2x3 can be cut to fit")
  found = search_pieces_stage<1>(floor, shapes, tariff, top_budget, best, 1)
  expect found.has_fewest_pieces
  fewer = try found.best
  expect (cost.major(fewer.cost), cost.minor(fewer.cost), Int(fewer.pieces.size))
    == model.fewest_flaws(drawing, stock, standard)
}

fn cost_of(pieces: [Piece]) -> Cost { pieces.sum(piece => cost.of(piece.shape.cuts, 1)) }

// Each stage is run alone too, since the first would settle most small rooms. Prices can change
// which of several equal layouts is found, so only the sweep without them has to lay the very same
// pieces.
fn expect_plain_layout(drawing: Str, stock: [Tile]) {
  room = Room.parse(drawing)
  expected = plain.best_pieces(room, stock)
  least = expected.map(pieces => cost_of(pieces))
  outcome = solve(room, stock, ample)
  expect not outcome.has_filled_memory
  expect outcome.layout.map(layout => cost_of(layout.pieces)) == least

  (floor, shapes) = floor_and_shapes(drawing, stock)
  unpriced = sweep(floor, shapes, 1 << 20, cost.unlimited).found
  expect unpriced.map(found => as_drawn(floor, found.pieces)) == expected

  var wide = Search.new<1>(floor, shapes, by_cuts(), 1 << 20)
  wide.sweep_wider_with_prices()
  wide.sweep_all_memory_with_prices()
  wide.sweep_for_fewer_pieces()
  expect wide.is_settled() and wide.best?.cost == least

  for max_states in [1, 5, 1000] {
    var near = Search.new<1>(floor, shapes, by_cuts(), max_states)
    near.sweep_near_bound()
    if least is some(best) { expect near.ruled_out < best }
    if near.is_settled() { expect near.best?.cost == least }
  }
}

test "it agrees with the plain sweep" (seed: u64) {
  var rng = random.new(seed)
  drawing = random_drawing(edit rng, 7)
  expect_plain_layout(drawing, random_stock(edit rng))
}

test "it agrees with the plain sweep when only the crossroads rule out a layout" {
  expect_plain_layout(rectangle(7, 10), [each(whole(1, 2), cuttable(1, 2))])
}

// The plain sweep is too slow for the whole width.
test "it agrees with the plain sweep in part of the cloakroom" {
  drawing = house_room("cloakroom").lines().map(line => line[5..]).join("\n")
  expect_plain_layout(drawing, house_stocks[each(0..3)])
}

// Each row has the cuts and the pieces with no option, with hidden cuts, and with wide strips too.
// With no option, the sweeps without prices proved the first four rows, and found all but the last
// three as their best.
test "every floor of the house is settled, with no flaws" {
  (name, stock, with_neither, hidden, hidden_and_wide) = each(
    ("cloakroom", 0, (5, 9), (5, 10), (8, 10)),
    ("cloakroom", 1, (5, 9), (5, 10), (6, 10)),
    ("cloakroom", 2, (6, 8), (6, 8), (6, 9)),
    ("hallway", 2, (2, 36), (2, 36), (2, 36)),
    ("hallway", 0, (8, 50), (8, 50), (10, 50)),
    ("hallway", 1, (8, 50), (8, 50), (10, 50)),
    ("bathroom", 0, (10, 26), (10, 26), (13, 26)),
    ("bathroom", 1, (10, 26), (10, 26), (13, 26)),
    ("l-hallway", 0, (17, 54), (17, 54), (18, 54)),
    ("l-hallway", 1, (17, 54), (17, 54), (18, 54)),
    ("kitchen", 0, (5, 60), (5, 60), (6, 60)),
    ("kitchen", 1, (5, 60), (5, 60), (6, 60)),
    ("bathroom", 2, (6, 20), (8, 21), (8, 21)),
    ("l-hallway", 2, (13, 40), (13, 40), (13, 40)),
    ("kitchen", 2, (4, 45), (4, 45), (4, 46)),
  )
  (standard, (cuts, pieces)) = each(
    (Standard {}, with_neither),
    (Standard { hides_cuts: true }, hidden),
    (Standard { hides_cuts: true, min_strip: 2 }, hidden_and_wide),
  )
  expect settled_counts(house_room(name), house_stocks[stock], standard) == (0, cuts, pieces)
}

// By itself, the search for the verdict only comes to dead ends in the first, and gets too low a
// bound in the second.
test "the first brief search saves these rooms their verdicts" {
  tried: (Text, List<Tile>, Int) = each(
    (house_room("l-hallway"), house_stocks[2], 13),
    (rectangle(23, 23), [cuttable(3, 4), cuttable(6, 6)], 3),
  )
  (drawing, stock, cuts) = tried
  outcome = solve(Room.parse(drawing), stock, [16 << 20], Standard { min_strip: 2 })
  expect not outcome.has_filled_memory
    and outcome.layout?.flaws() == 0
    and outcome.layout?.cuts() == cuts
}

// Sweeps that go by prices alone can end with dozens of cuts in rooms like these.
test "prices that mislead the sweep don't lose a layout" {
  (side, cuts) = each((3, 4), (2, 16))
  expect solve(Room.parse(rectangle(15, 15)), [cuttable(side, side)], [4 << 20]).layout?.cuts()
    == cuts
}

// It's a known result that 7 by 10 is the smallest room of even area that tatami mats can't cover.
test "the rule against crossroads can force a cut" {
  for height in 1..=8 {
    for width in height..=70 / height {
      is_possible = height * width % 2 == 0 and (height, width) != (7, 10)
      expect (cuts_and_pieces(rectangle(height, width), [whole(1, 2)]) is not none) == is_possible
    }
  }

  expect cuts_and_pieces(rectangle(7, 10), [cuttable(1, 2)]) == (2, 36)
}

// A room of 10 to 64 squares each way, with up to three fixtures.
fn random_large_room(edit rng: random.Rng) -> List<List<u8>> {
  (height, width) = (10 + rng.below(55), 10 + rng.below(55))
  var rows = List.filled(height, List.filled(width, u8('.')))
  for _ in 0..rng.below(4) {
    (top, left) = (1 + rng.below(height - 1), rng.below(width))
    (bottom, right) = (min(top + 1 + rng.below(9), height), min(left + 1 + rng.below(9), width))
    for row in top..bottom { rows[row][left..right].fill('#') }
  }

  rows
}

// There's too little memory for a sweep to get to the bottom of most of these rooms.
fn expect_no_layout(rows: [List<u8>], stock: [Tile]) {
  room = Room.parse(rows.map(row => row.utf8_lossy()).join("\n"))
  outcome = solve(room, stock, [bytes_for(1000)])
  expect outcome.layout is none and not outcome.has_filled_memory
}

test "a room has no layout if a gap anywhere in it is narrower than every tile" (seed: u64) {
  var rng = random.new(seed)
  var rows = random_large_room(edit rng)
  (row, column) = (rng.below(rows.size), rng.below(rows[0].size - 2))
  rows[row][column..column + 3].fill('#')
  rows[row][column + 1] = '.'
  stock = List.filled_by(1 + rng.below(4), _ => whole(2 + rng.below(3), 2 + rng.below(6)))
  expect_no_layout(rows, stock)
}

test "a room has no layout if every tile's area has a factor that its own lacks" (seed: u64) {
  var rng = random.new(seed)
  var rows = random_large_room(edit rng)
  factor = [2, 3, 5][rng.below(3)]
  if rows.sum(row => row.count(square => square == '.')) % factor == 0 { rows[0][0] = '#' }
  stock = List.filled_by(1 + rng.below(4), _ => {
    whole(factor * (1 + rng.below(7 / factor)), 1 + rng.below(7))
  })

  expect_no_layout(rows, stock)
}

test "a room that's wider than four words is refused" {
  expect cuts_and_pieces(rectangle(21, 22), [whole(1, 2)]) == (0, 231)
  expect cuts_and_pieces(rectangle(84, 84), [whole(2, 2)]) is none
  expect solve(Room.parse(rectangle(85, 85)), [whole(1, 2)], ample) fails TooWide {
    width: 85,
    max_width: 84,
  }
}

test "the width of a floor that's refused has its commas" {
  expect "{TooWide { width: 1000, max_width: 84 }}".starts_with("the floor is 1,000 squares across")
}

// Two far corners stretch the floor, and the room between them slides across the ends of the words.
// The three parts don't touch, so their costs add up.
test "it agrees with the model when the edge takes several words" (seed: u64) {
  var rng = random.new(seed)
  small = random_drawing(edit rng, 5)
  stock = random_stock(edit rng) + [cuttable(1, 2)]
  per_word = edge.columns_per_word(tiles.shapes(stock, 99, 99))
  words = 2 + rng.below(3)
  side = words * per_word
  indent = " ".repeat((1 + rng.below(words - 1)) * per_word - rng.below(5))
  var lines: List<Text> = [".", ""]
  for line in small.lines() { lines.push(indent + line) }
  lines.grow_to(side - 1, "")
  lines.push(".".pad_start(side))

  expect cuts_and_pieces(lines.join("\n"), stock)
    == model.fewest(small, stock).map(((cuts, pieces)) => {
      (corner_cuts, _) = model.fewest(".", stock) else panic("a 1x2 can be cut to fit")
      (cuts + 2 * corner_cuts, pieces + 2)
    })
}

// Expects what the proofs take as given of a sweep that drops nothing, with and without prices.
fn expect_nothing_missed<n>(
  floor: Floor,
  shapes: [Shape],
  least: Cost?,
  tariff: Tariff = by_cuts(),
) {
  var known = Search.new<n>(floor, shapes, tariff, 1 << 16)
  breadth = Breadth { at_first: known.max_states, after_drop: 0 }
  best = least else cost.unlimited
  for is_priced in [false, true] {
    var market = Market.new(floor, shapes, tariff, 10)
    if is_priced { known.set_bound(market.trade_until(10)) }
    for max_cost in [best - 1, best, cost.unlimited] {
      var patience = Int.max_value()
      SweepResult { found, has_dropped } = known.sweep(max_cost, breadth, edit patience)
      expect not has_dropped and found?.cost == if best <= max_cost { least } else { none }
    }
  }
}

// Stretching a room and its shapes downward changes no cost, but it deepens the edge's fields. A
// far corner widens the floor, so that the room slides across the ends of the words.
test "a sweep that drops nothing misses nothing, with long tiles and an edge of any size" (
  seed: u64,
) {
  var rng = random.new(seed)
  small = random_drawing(edit rng, 5)
  stock = random_stock(edit rng) + [cuttable(1, 2)]
  stretch = [1, 2, 3, 7, 15, 31][rng.below(6)]
  shapes = tiles.shapes(stock, 5, 5).map(shape => Shape { ..shape, height: shape.height * stretch })
  per_word = edge.columns_per_word(shapes)
  indent =
    " ".repeat(if rng.below(4) == 0 { 0 } else { (1 + rng.below(3)) * per_word - rng.below(5) })
  var drawing = ".\n".repeat(stretch) + "\n".repeat(4 * max(per_word, stretch))
  for line in small.lines() { drawing.add("{indent}{line}\n".repeat(stretch)) }

  (corner_cuts, _) = model.fewest(".", stock) else panic("a 1x2 can be cut to fit")
  least =
    model.fewest(small, stock).map(((cuts, pieces)) => cost.of(cuts + corner_cuts, pieces + 1))
  floor = Floor.of(Room.parse(drawing))
  match floor.width.ceil_div(per_word) {
    1 => expect_nothing_missed<1>(floor, shapes, least)
    2 => expect_nothing_missed<2>(floor, shapes, least)
    else => expect_nothing_missed<4>(floor, shapes, least)
  }
}

// The first brief search settles most small rooms, so the one for the verdict is run alone here.
test "a sweep for the fewest flaws that drops nothing misses nothing" (seed: u64) {
  var rng = random.new(seed)
  drawing = random_drawing(edit rng, 5)
  (stock, standard) = (random_stock(edit rng) + [cuttable(2, 3)], random_standard(edit rng))
  (floor, shapes) = floor_and_shapes(drawing, stock)
  tariff = Tariff.new(:fewest_flaws, standard, stock)
  least =
    model.fewest_flaws(drawing, stock, standard).map(((flaws, cuts, _)) => cost.of(flaws, cuts))
  expect_nothing_missed<1>(floor, shapes, least, tariff)
}

// solve would panic at a layout that broke a rule.
test "with little memory, every floor gets a layout if a tile larger than 1x1 may be cut" (
  seed: u64,
) {
  var rng = random.new(seed)
  open_room = random_large_room(edit rng).map(row => row.utf8_lossy()).join("\n")
  max_bytes = random_few_states(edit rng) * frontier.bytes_per_state(4)
  for drawing in [open_room, random_drawing(edit rng, 12)] {
    for tile in [cuttable(1, 2), cuttable(1 + rng.below(4), 2 + rng.below(6))] {
      stock = [tile] + if rng.below(2) == 0 { random_stock(edit rng) } else { [] }
      expect solve(Room.parse(drawing), stock, [max_bytes]).layout is not none
    }
  }
}

test "with little memory, every floor gets a layout, whatever counts as a flaw" (seed: u64) {
  var rng = random.new(seed)
  room = Room.parse(random_drawing(edit rng, 16))
  max_bytes = random_few_states(edit rng) * frontier.bytes_per_state(4)
  stock = [cuttable(1 + rng.below(4), 2 + rng.below(6))] + random_stock(edit rng)[1..]
  standard = Standard { hides_cuts: rng.below(2) == 0, min_strip: [2, 3, 127][rng.below(3)] }
  expect solve(room, stock, [max_bytes], standard).layout is not none
}

test "with little memory, no answer has more cuts than the sweeps without prices give" (seed: u64) {
  var rng = random.new(seed)
  (floor, shapes) = floor_and_shapes(random_drawing(edit rng, 12), random_stock(edit rng))
  max_states = random_few_states(edit rng)
  var unpriced = Search.new<1>(floor, shapes, by_cuts(), max_states)
  max_cost = unpriced.sweep_wider_without_prices()
  unpriced.sweep_all_memory_without_prices(max_cost)
  found = search_by_tariff<1>(floor, shapes, by_cuts(), bytes_for(max_states))
  expect cost.major(found.best?.cost else cost.unlimited)
    <= cost.major(unpriced.best?.cost else cost.unlimited)
  expect unpriced.has_filled_memory or not found.has_filled_memory
}

// A few states are seldom enough for an open floor with one or two small tiles.
fn random_hard_case(edit rng: random.Rng) -> (Room, List<Tile>) {
  (height, width, gap) = (7 + rng.below(6), 7 + rng.below(6), rng.below(4))
  drawing = "{"#".repeat(gap)}{".".repeat(width - gap)}\n".repeat(1 + rng.below(3))
    + rectangle(height, width)
  stock = List.filled_by(1 + rng.below(2), _ => {
    (a, b) = (1 + rng.below(3), 2 + rng.below(3))
    if rng.below(4) == 0 { whole(a, b) } else { cuttable(a, b) }
  })

  (Room.parse(drawing), stock)
}

fn flaws_and_cuts(outcome: Outcome) -> (Int, Int)? {
  outcome.layout.map(layout => (layout.flaws(), layout.cuts()))
}

test "more memory never loses a layout or a verdict, or gives more flaws or cuts" (seed: u64) {
  var rng = random.new(seed)
  (room, stock) = random_hard_case(edit rng)
  standard = if rng.below(2) == 0 { Standard {} } else { random_standard(edit rng) }
  budgets = [3, 5, 8, 12, 20].map(states => bytes_for(states))
  outcomes = List.filled_by(budgets.size, at => solve(room, stock, budgets[..at + 1], standard))
  for at in 1..outcomes.size {
    expect outcomes[at - 1].has_filled_memory or not outcomes[at].has_filled_memory
    lower = flaws_and_cuts(outcomes[at - 1]) else continue
    expect flaws_and_cuts(outcomes[at]) is some(higher) and higher <= lower
  }
}

test "asking for fewer flaws never gives more of them, or as many with more cuts" (seed: u64) {
  var rng = random.new(seed)
  (room, stock) = random_hard_case(edit rng)
  standard = random_standard(edit rng)
  budgets = [3, 8, 20].map(states => bytes_for(states))[..1 + rng.below(3)]
  plain = solve(room, stock, budgets).layout else return
  flaws = plain.pieces.sum(
    piece => Int(standard.flaws(room, standard.with_best_tile(room, stock, piece)))
  )
  expect flaws_and_cuts(solve(room, stock, budgets, standard)) is some(asked)
    and asked <= (flaws, plain.cuts())
}

test "a sweep that fills the memory admits it, even if its layout meets the bound" {
  (floor, shapes) = floor_and_shapes(rectangle(5, 5), [cuttable(1, 2)])
  var known = Search.new<1>(floor, shapes, by_cuts(), 30)
  known.ruled_out = cost.of(1, 12)
  known.sweep_all_memory_without_prices(cost.unlimited)
  expect known.has_filled_memory and known.is_settled()
}

test "a sweep that fills the memory admits it, even if it's given up" {
  (floor, shapes) = floor_and_shapes(rectangle(5, 5), [cuttable(1, 2)])
  var known = Search.new<1>(floor, shapes, by_cuts(), 30)
  known.sweep_all_memory_with_prices()
  expect known.has_filled_memory and known.best is none
}

// The widest sweep with prices doesn't fit, so this takes a quick one without them.
test "a room that a quick sweep can settle never fills the memory" {
  outcome = solve(Room.parse(rectangle(20, 20)), [whole(1, 2)], [bytes_for(17_000)])
  expect not outcome.has_filled_memory and outcome.layout?.pieces.size == 200
}

test "a sweep that has run out of patience soon finishes, and admits what it left out" {
  (floor, shapes) = floor_and_shapes(rectangle(20, 20), [cuttable(2, 3)])
  breadth = Breadth { at_first: max_brief_states, after_drop: max_brief_states }
  var patience = 0
  SweepResult { found, has_dropped } =
    Search.new<1>(floor, shapes, by_cuts(), 1 << 20).sweep(cost.unlimited, breadth, edit patience)
  expect found is not none and has_dropped and -hasty_visits <= patience < 0
}

test "the search for fewer pieces takes only a little of a large limit" {
  room = Room.parse(rectangle(40, 28))
  outcome = tasks.isolated(limits: tasks.Limits { memory: 12 << 20 }, () => {
    solve(room, [whole(2, 2), whole(2, 3)], [top_budget])
  })

  expect outcome.layout?.cuts() == 0
    and not outcome.has_filled_memory
    and not outcome.has_fewest_pieces
}

test "the sweeps widen up to the limit" {
  expect quick_sizes(1).is_empty() and quick_sizes(511).is_empty()
  expect quick_sizes(4095) == [2047] and quick_sizes(20_000) == [2700]
  expect quick_sizes(700_000) == [2734, 43_750]
}

// The model is too slow for rooms that take more than one sweep.
test "ignoring dearer states doesn't change the best cost" (seed: u64) {
  var rng = random.new(seed)
  drawing = random_drawing(edit rng, 8)
  stock = random_stock(edit rng)
  (floor, shapes) = floor_and_shapes(drawing, stock)
  unpriced = sweep(floor, shapes, 1 << 20, cost.unlimited)
  expect not unpriced.has_dropped

  outcome = solve(Room.parse(drawing), stock, ample)
  expect not outcome.has_filled_memory
  expect outcome.layout.map(layout => cost_of(layout.pieces)) == unpriced.found?.cost
}

test "a narrow sweep's cost lets a wider one finish without dropping" {
  (drawing, stock) = (rectangle(10, 10), [cuttable(2, 3), whole(3, 3)])
  (floor, shapes) = floor_and_shapes(drawing, stock)
  expect sweep(floor, shapes, 8000, cost.unlimited).has_dropped
  expect not solve(Room.parse(drawing), stock, [bytes_for(8000)]).has_filled_memory
}

// The margin is for the moves, the pieces and their check, which memory.stet allows for separately.
test "a search that drops states stays within its bytes" {
  side = each(20, 22)  // These take one word and two.
  room = Room.parse(rectangle(side, side))
  stock = [cuttable(2, 2)]
  max_bytes = 4 << 20
  limits = tasks.Limits { memory: max_bytes + (256 << 10) }
  expect tasks.isolated(limits: limits, () => solve(room, stock, [max_bytes]).has_filled_memory)
}

// So a layout that's called the fewest cuts comes from the very sweep that dropped nothing.
test "a sweep finds a layout that costs exactly its limit, and none under the best" {
  (floor, shapes) = floor_and_shapes(rectangle(5, 5), [cuttable(1, 2)])
  best = cost.of(1, 13)
  expect sweep(floor, shapes, 1000, best).found?.cost == best
  expect sweep(floor, shapes, 1000, best - 1).found is none
}
