// Every edge that the sweep can have at one square, each with the cheapest way to reach it.
//
// One hash table for all of them would miss the cache on every move. But a step only changes the
// fields near its square, so two states can only merge if their far fields are the same. Each step
// ends with a stable sort by its own column, which makes the sweep a running radix sort, with the
// columns that it visited last as the highest digits. Those are the far ones. So states that can
// merge are side by side, and a small table serves one such group after another.
import ./cost { Cost }
import ./edge { Edge, Step, hash }
import ./trail { Path, Trail }

pub data State { edge: Edge, cost: Cost, path: Path }

pub type Frontier { states: List<State>, next: Successors, trail: Trail }

pub fn Frontier.new() -> Frontier {
  Frontier {
    states: [State { edge: 0, cost: 0, path: Path.empty() }],
    next: Successors { states: [], slots: [], group_start: 0 },
    trail: Trail.new(),
  }
}

pub fn Frontier.advance(edit self, step: Step) {
  @next.clear()
  var group: Edge = 0
  for state in @states {
    if step.far_fields(state.edge) != group {
      group = step.far_fields(state.edge)
      @next.begin_group()
    }

    if step.is_covered(state.edge) {
      @next.add(State { ..state, edge: step.pass(state.edge) })
      continue
    }

    fork = @trail.fork(state.path)
    for move in step.moves {
      if not move.fits(state.edge) { continue }
      cost = state.cost + move.cost
      @next.add(State { edge: move.apply(state.edge), cost, path: fork.then(move.shape) })
    }
  }

  sort_by_field(@next.states, step, edit @states)
}

// Returns the shapes of the cheapest state, or none if there are no states left.
pub fn Frontier.best_shapes(self) -> List<u32>? {
  best = try @states.min_by(state => state.cost)
  @trail.shapes(best.path)
}

// A counting sort, which is stable.
fn sort_by_field(states: [State], step: Step, edit sorted: List<State>) {
  var places = [0; 256], total = 0
  for state in states { places[step.field(state.edge)] += 1 }
  for edit place in places { total += replace(edit place, total) }

  sorted.truncate(states.size)
  sorted.grow_to(states.size, State { edge: 0, cost: 0, path: Path.empty() })
  for state in states {
    edit place = places[step.field(state.edge)]
    sorted[place] = state
    place += 1
  }
}

const initial_slots = 1024

// The states for the next square, with a hash table of those in the latest group. A slot holds one
// more than a state's position. It counts as free if that's before the group, so beginning a group
// empties the table without touching it.
type Successors { states: List<State>, slots: List<u32>, group_start: Size }

fn Successors.clear(edit self) {
  @states.clear()
  @group_start = 0
  @rebuild_table(initial_slots)
}

fn Successors.begin_group(edit self) { @group_start = @states.size }

inline fn Successors.add(edit self, state: State) {
  slot = @find_slot(state.edge)
  if @slots[slot] > @group_start {
    edit known = @states[@slots[slot] - 1]
    if state.cost < known.cost { known = state }
    return
  }

  @states.push(state)
  @slots[slot] = u32(@states.size)
  if 2 * (@states.size - @group_start) > @slots.size { @rebuild_table(4 * @slots.size) }
}

// Returns the slot that has this edge, or else the free one where it belongs.
inline fn Successors.find_slot(self, edge: Edge) -> Int {
  var slot = Int(hash(edge).mul_high(u64(@slots.size)))
  while @slots[slot] > @group_start and @states[@slots[slot] - 1].edge != edge {
    slot = if slot + 1 == @slots.size { 0 } else { slot + 1 }
  }

  slot
}

fn Successors.rebuild_table(edit self, slot_count: Size) {
  @slots.clear()
  @slots.grow_to(slot_count, 0)
  for at in @group_start..@states.size { @slots[@find_slot(@states[at].edge)] = u32(at + 1) }
}
