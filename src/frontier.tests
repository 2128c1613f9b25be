import ./edge { Packing }
import ./helpers { cuttable, floor_and_shapes, rectangle, whole }

fn state_of(edge: Int, cost: Cost) -> State<1> {
  State {
    edge: Bits.of_field<1>(bits.Place { word: 0, shift: 0 }, u64(edge)),
    score: cost,
    path: Path.empty(),
  }
}

// A duplicate would do no harm to the answer, so no other test would notice one.
test "merging within groups leaves no edge twice" {
  drawing = each(rectangle(7, 7), "..#....\n.......\n....#..\n#......\n.......\n...##..\n.......")
  (floor, shapes) = floor_and_shapes(drawing, each([cuttable(2, 2)], [cuttable(2, 3)]))
  packing = Packing.new<1>(shapes, floor.width)
  var frontier = Frontier.new<1>(each(50, 1_000_000), floor.square_count, :by_cost)
  for row in 0..floor.height {
    for column in 0..floor.width {
      if not floor.has(row, column) { continue }
      var moves = List<Move<1>>()
      floor.each_fitting(shapes, packing.widest, row, column, (index, shape) => {
        score = cost.of(shape.cuts, 1)
        moves.push(Move.new(floor, packing, shape, u32(index), score, row, column))
      })

      frontier.advance(Step.new(floor, packing, column), moves, Goal.unpriced(cost.unlimited))
      expect Set.of(frontier.states.map(state => state.edge)).size == frontier.states.size
    }
  }

  expect frontier.states.map(state => state.edge) == [Bits.zero<1>()]
}

test "the table grows, and keeps the cheapest state for each edge" {
  var next = Successors.new<1>(5000, :by_cost)
  next.clear()
  for cost in [2, 1, 3] {
    for edge in 0..5000 { next.add(state_of(edge, cost)) }
  }

  expect not next.has_dropped
  expect next.states.size == 5000 and next.states.all(state => state.score == 1)
}

test "one state too many drops the dearest, and says so" {
  var next = Successors.new<1>(100, :by_cost)
  next.clear()
  for n in 0..101 { next.add(state_of(n, n)) }

  expect next.has_dropped and 50 < next.states.size < 100
  expect next.states.map(state => state.score) == List.filled_by(next.states.size, n => n)
}

// These paths share nothing, so collecting can't free any of the trail.
test "a trail that stays full drops states, and says so" {
  var frontier = Frontier.new<1>(10, 20, :by_cost)
  frontier.states = List.filled_by(10, n => state_of(n, n))
  for _ in 0..8 {
    for edit state in frontier.states {
      state.path = frontier.trail.fork(state.path).then(u32(state.score))
    }
  }

  frontier.make_room_in_trail()
  expect frontier.has_dropped() and frontier.trail.size() + frontier.states.size <= 63
  expect frontier.shapes() == List.filled(8, u32(0))
}
