import ./edge { Packing }
import ./floor { Floor }
import ./helpers { cuttable, rectangle, whole }
import ./room { Room }
import ./tiles

// A duplicate would do no harm to the answer, so no other test would notice one.
test "merging within groups leaves no edge twice" {
  room = Room.parse(
    each(rectangle(7, 7), "..#....\n.......\n....#..\n#......\n.......\n...##..\n.......")
  )
  floor = Floor.of(room)
  shapes = tiles.shapes(each([cuttable(2, 2)], [cuttable(2, 3)]), floor.height, floor.width)
  var frontier = Frontier.new()
  for row in 0..floor.height {
    for column in 0..floor.width {
      if not floor.has(row, column) { continue }
      frontier.advance(Step.new(floor, Packing.new(shapes), shapes, row, column))
      expect Set.of(frontier.states.map(state => state.edge)).size == frontier.states.size
    }
  }

  expect frontier.states.map(state => state.edge) == [0]
}

test "the table grows, and keeps the cheapest state for each edge" {
  var next = Frontier.new().next
  next.clear()
  for cost in [2, 1, 3] {
    for edge in 0..5000 {
      next.add(State { edge: u64(edge), cost, path: Path.empty() })
    }
  }

  expect next.states.size == 5000 and next.states.all(state => state.cost == 1)
}
