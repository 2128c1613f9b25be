import random
import ./flaws { Standard }
import ./helpers { bytes_for, cuttable, random_standard, rectangle, whole }
import ./room { Room }
import ./solver { Outcome, solve }
import ./tiles { Tile }

// A few states are seldom enough for an open floor with one or two small tiles.
fn random_hard_case(edit rng: random.Rng) -> (Room, List<Tile>) {
  (height, width, gap) = (7 + rng.below(6), 7 + rng.below(6), rng.below(4))
  drawing = "{"#".repeat(gap)}{".".repeat(width - gap)}\n".repeat(1 + rng.below(3))
    + rectangle(height, width)
  stock = List.filled_by(1 + rng.below(2), _ => {
    (a, b) = (1 + rng.below(3), 2 + rng.below(3))
    if rng.below(4) == 0 { whole(a, b) } else { cuttable(a, b) }
  })

  (Room.parse(drawing), stock)
}

fn flaws_and_cuts(outcome: Outcome) -> (Int, Int)? {
  outcome.layout.map(layout => (layout.flaws(), layout.cuts()))
}

test "more memory never loses a layout or a verdict, or gives more flaws or cuts" (seed: u64) {
  var rng = random.new(seed)
  (room, stock) = random_hard_case(edit rng)
  standard = if rng.below(2) == 0 { Standard {} } else { random_standard(edit rng) }
  budgets = [3, 5, 8, 12, 20].map(states => bytes_for(states))
  outcomes = List.filled_by(budgets.size, at => solve(room, stock, budgets[..at + 1], standard))
  for at in 1..outcomes.size {
    expect outcomes[at - 1].has_filled_memory or not outcomes[at].has_filled_memory
    lower = flaws_and_cuts(outcomes[at - 1]) else continue
    expect flaws_and_cuts(outcomes[at]) is some(higher) and higher <= lower
  }
}

test "asking for fewer flaws never gives more of them, or as many with more cuts" (seed: u64) {
  var rng = random.new(seed)
  (room, stock) = random_hard_case(edit rng)
  standard = random_standard(edit rng)
  budgets = [3, 8, 20].map(states => bytes_for(states))[..1 + rng.below(3)]
  plain = solve(room, stock, budgets).layout else return
  flaws = plain.pieces.sum(
    piece => Int(standard.flaws(room, standard.with_best_tile(room, stock, piece)))
  )
  expect flaws_and_cuts(solve(room, stock, budgets, standard)) is some(asked)
    and asked <= (flaws, plain.cuts())
}
