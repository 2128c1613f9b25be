import random
import tasks
import ./frontier
import ./helpers {
  ample, bytes_for, cuttable, every_drawing, house_room, house_stocks, random_drawing,
  random_few_states, random_standard, random_stock, rectangle, whole,
}
import ./model

// The flaws, the cuts and the pieces.
type Counts = (Int, Int, Int)

fn counts(outcome: Outcome) -> Counts? {
  outcome.layout.map(layout => (layout.flaws(), layout.cuts(), layout.pieces.size))
}

// Expects all three to be settled.
fn settled_counts(drawing: Str, stock: [Tile], standard: Standard) -> Counts? {
  outcome = solve(Room.parse(drawing), stock, ample, standard)
  expect not outcome.has_filled_memory and outcome.has_fewest_pieces
  counts(outcome)
}

fn cuts_and_pieces(drawing: Str, stock: [Tile]) -> (Int, Int)? {
  settled_counts(drawing, stock, Standard {}).map(((_, cuts, pieces)) => (cuts, pieces))
}

test "it agrees with a search of every layout, with and without flaws" (seed: u64) {
  var rng = random.new(seed)
  (drawing, stock) = (random_drawing(edit rng, 5), random_stock(edit rng))
  for standard in [Standard {}, random_standard(edit rng)] {
    expect settled_counts(drawing, stock, standard) == model.fewest_flaws(drawing, stock, standard)
  }
}

test "it agrees on every room that fits in 3 by 4 squares" {
  tried: (List<Tile>, Standard) = each(
    ([whole(1, 2)], Standard {}),
    ([cuttable(2, 2)], Standard {}),
    ([whole(1, 1), cuttable(2, 3)], Standard {}),
    ([cuttable(2, 3)], Standard { hides_cuts: true }),
    ([cuttable(3, 3), cuttable(2, 5)], Standard { hides_cuts: true, min_strip: 2 }),
    ([whole(1, 1), cuttable(2, 4)], Standard { min_strip: 3 }),
  )
  (stock, standard) = tried
  for drawing in every_drawing(3, 4) {
    expect settled_counts(drawing, stock, standard) == model.fewest_flaws(drawing, stock, standard)
  }
}

// Two far corners stretch the floor, and the room between them slides across the ends of the words.
// The three parts don't touch, so their costs add up.
test "it agrees with the model when the edge takes several words" (seed: u64) {
  var rng = random.new(seed)
  small = random_drawing(edit rng, 5)
  stock = random_stock(edit rng) + [cuttable(1, 2)]
  per_word = edge.columns_per_word(tiles.shapes(stock, 99, 99))
  words = 2 + rng.below(3)
  side = words * per_word
  indent = " ".repeat((1 + rng.below(words - 1)) * per_word - rng.below(5))
  var lines: List<Text> = [".", ""]
  for line in small.lines() { lines.push(indent + line) }
  lines.grow_to(side - 1, "")
  lines.push(".".pad_start(side))

  expect cuts_and_pieces(lines.join("\n"), stock)
    == model.fewest(small, stock).map(((cuts, pieces)) => {
      (corner_cuts, _) = model.fewest(".", stock) else panic("a 1x2 can be cut to fit")
      (cuts + 2 * corner_cuts, pieces + 2)
    })
}

test "with little memory, it finds the fewest flaws and cuts, or admits that it filled the memory" (
  seed: u64,
) {
  var rng = random.new(seed)
  (drawing, stock) = (random_drawing(edit rng, 5), random_stock(edit rng))
  for standard in [Standard {}, random_standard(edit rng)] {
    fewest = model.fewest_flaws(drawing, stock, standard)
    for max_states in [1, 2, 3, 10, 30, 100] {
      outcome = solve(Room.parse(drawing), stock, [bytes_for(max_states)], standard)
      found = counts(outcome)
      expect outcome.has_filled_memory or (found?.0, found?.1) == (fewest?.0, fewest?.1)
      expect not outcome.has_fewest_pieces or found == fewest
      if found is some(cost) { expect fewest is some(least) and cost >= least }
    }
  }
}

// It's a known result that 7 by 10 is the smallest room of even area that tatami mats can't cover.
test "the rule against crossroads can force a cut" {
  for height in 1..=8 {
    for width in height..=70 / height {
      is_possible = height * width % 2 == 0 and (height, width) != (7, 10)
      expect (cuts_and_pieces(rectangle(height, width), [whole(1, 2)]) is not none) == is_possible
    }
  }

  expect cuts_and_pieces(rectangle(7, 10), [cuttable(1, 2)]) == (2, 36)
}

// Each row has the cuts and the pieces with no option, with hidden cuts, and with wide strips too.
// With no option, the sweeps without prices proved the first four rows, and found all but the last
// three as their best.
test "every floor of the house is settled, with no flaws" {
  (name, stock, with_neither, hidden, hidden_and_wide) = each(
    ("cloakroom", 0, (5, 9), (5, 10), (8, 10)),
    ("cloakroom", 1, (5, 9), (5, 10), (6, 10)),
    ("cloakroom", 2, (6, 8), (6, 8), (6, 9)),
    ("hallway", 2, (2, 36), (2, 36), (2, 36)),
    ("hallway", 0, (8, 50), (8, 50), (10, 50)),
    ("hallway", 1, (8, 50), (8, 50), (10, 50)),
    ("bathroom", 0, (10, 26), (10, 26), (13, 26)),
    ("bathroom", 1, (10, 26), (10, 26), (13, 26)),
    ("l-hallway", 0, (17, 54), (17, 54), (18, 54)),
    ("l-hallway", 1, (17, 54), (17, 54), (18, 54)),
    ("kitchen", 0, (5, 60), (5, 60), (6, 60)),
    ("kitchen", 1, (5, 60), (5, 60), (6, 60)),
    ("bathroom", 2, (6, 20), (8, 21), (8, 21)),
    ("l-hallway", 2, (13, 40), (13, 40), (13, 40)),
    ("kitchen", 2, (4, 45), (4, 45), (4, 46)),
  )
  (standard, (cuts, pieces)) = each(
    (Standard {}, with_neither),
    (Standard { hides_cuts: true }, hidden),
    (Standard { hides_cuts: true, min_strip: 2 }, hidden_and_wide),
  )
  expect settled_counts(house_room(name), house_stocks[stock], standard) == (0, cuts, pieces)
}

// A room of 10 to 64 squares each way, with up to three fixtures.
fn random_large_room(edit rng: random.Rng) -> List<List<u8>> {
  (height, width) = (10 + rng.below(55), 10 + rng.below(55))
  var rows = List.filled(height, List.filled(width, u8('.')))
  for _ in 0..rng.below(4) {
    (top, left) = (1 + rng.below(height - 1), rng.below(width))
    (bottom, right) = (min(top + 1 + rng.below(9), height), min(left + 1 + rng.below(9), width))
    for row in top..bottom { rows[row][left..right].fill('#') }
  }

  rows
}

// There's too little memory for a sweep to get to the bottom of most of these rooms.
fn expect_no_layout(rows: [List<u8>], stock: [Tile]) {
  room = Room.parse(rows.map(row => row.utf8_lossy()).join("\n"))
  outcome = solve(room, stock, [bytes_for(1000)])
  expect outcome.layout is none and not outcome.has_filled_memory
}

test "a room has no layout if a gap anywhere in it is narrower than every tile" (seed: u64) {
  var rng = random.new(seed)
  var rows = random_large_room(edit rng)
  (row, column) = (rng.below(rows.size), rng.below(rows[0].size - 2))
  rows[row][column..column + 3].fill('#')
  rows[row][column + 1] = '.'
  stock = List.filled_by(1 + rng.below(4), _ => whole(2 + rng.below(3), 2 + rng.below(6)))
  expect_no_layout(rows, stock)
}

test "a room has no layout if every tile's area has a factor that its own lacks" (seed: u64) {
  var rng = random.new(seed)
  var rows = random_large_room(edit rng)
  factor = [2, 3, 5][rng.below(3)]
  if rows.sum(row => row.count(square => square == '.')) % factor == 0 { rows[0][0] = '#' }
  stock = List.filled_by(1 + rng.below(4), _ => {
    whole(factor * (1 + rng.below(7 / factor)), 1 + rng.below(7))
  })

  expect_no_layout(rows, stock)
}

// solve would panic at a layout that broke a rule.
test "with little memory, every floor gets a layout if a tile larger than 1x1 may be cut" (
  seed: u64,
) {
  var rng = random.new(seed)
  open_room = random_large_room(edit rng).map(row => row.utf8_lossy()).join("\n")
  max_bytes = random_few_states(edit rng) * frontier.bytes_per_state(4)
  for drawing in [open_room, random_drawing(edit rng, 12)] {
    for tile in [cuttable(1, 2), cuttable(1 + rng.below(4), 2 + rng.below(6))] {
      stock = [tile] + if rng.below(2) == 0 { random_stock(edit rng) } else { [] }
      expect solve(Room.parse(drawing), stock, [max_bytes]).layout is not none
    }
  }
}

test "with little memory, every floor gets a layout, whatever counts as a flaw" (seed: u64) {
  var rng = random.new(seed)
  room = Room.parse(random_drawing(edit rng, 16))
  max_bytes = random_few_states(edit rng) * frontier.bytes_per_state(4)
  stock = [cuttable(1 + rng.below(4), 2 + rng.below(6))] + random_stock(edit rng)[1..]
  standard = Standard { hides_cuts: rng.below(2) == 0, min_strip: [2, 3, 127][rng.below(3)] }
  expect solve(room, stock, [max_bytes], standard).layout is not none
}

test "a room that's wider than four words is refused" {
  expect cuts_and_pieces(rectangle(21, 22), [whole(1, 2)]) == (0, 231)
  expect cuts_and_pieces(rectangle(84, 84), [whole(2, 2)]) is none
  expect solve(Room.parse(rectangle(85, 85)), [whole(1, 2)], ample) fails TooWide {
    width: 85,
    max_width: 84,
  }
}

test "the width of a floor that's refused has its commas" {
  expect "{TooWide { width: 1000, max_width: 84 }}".starts_with("the floor is 1,000 squares across")
}

// The margin is for the moves, the pieces and their check, which memory.stet allows for separately.
test "a search that drops states stays within its bytes" {
  side = each(20, 22)  // These take one word and two.
  room = Room.parse(rectangle(side, side))
  stock = [cuttable(2, 2)]
  max_bytes = 4 << 20
  limits = tasks.Limits { memory: max_bytes + (256 << 10) }
  expect tasks.isolated(limits: limits, () => solve(room, stock, [max_bytes]).has_filled_memory)
}
