// Every edge that the sweep can have at one square, each with the cheapest way to reach it.
//
// One hash table for all of them would miss the cache on every move. But a step only changes the
// fields near its square, so two states can only merge if their far fields are the same. Each step
// ends with a stable sort by its own column, which makes the sweep a running radix sort, with the
// columns that it visited last as the highest digits. Those are the far ones. So states that can
// merge are side by side, and a small table serves one such group after another.
import ./bits { Bits }
import ./cost { Cost }
import ./edge { Edge, Step }
import ./trail { Path, Trail }

data State<n> { edge: Edge<n>, cost: Cost, path: Path }

fn State.start<n>() -> State<n> { State { edge: Bits.zero<n>(), cost: 0, path: Path.empty() } }

const slots_per_state = 2
const nodes_per_state = 4

// A state in each of two lists, its slots and its nodes, and a byte for their marks.
pub fn bytes_per_state(words: Int) -> Int {
  2 * (8 * words + 16) + slots_per_state * 4 + nodes_per_state * 8 + 1
}

// A path has up to one node for each floor square, so one state always fits with room to spare.
pub fn trail_capacity(max_states: Size, square_count: Size) -> Size {
  nodes_per_state * max_states + 2 * (square_count + 2)
}

pub type Frontier<n> { states: List<State<n>>, next: Successors<n>, trail: Trail, max_nodes: Size }

pub fn Frontier.new<n>(max_states: Size, square_count: Size) -> Frontier<n> {
  require max_states > 0

  var states = List<State<n>>()
  states.reserve_exact(max_states)
  states.push(State.start<n>())
  max_nodes = trail_capacity(max_states, square_count)
  Frontier { states, next: Successors.new<n>(max_states), trail: Trail.new(max_nodes), max_nodes }
}

// Returns true if any state has been dropped to save memory.
pub fn Frontier.has_dropped(self) -> Bool { @next.has_dropped }

// Moves past one square, leaving out whatever would cost more than max_cost. The step's moves have
// to be in order of cost.
pub fn Frontier.advance(edit self, step: Step<n>, max_cost: Cost) {
  if @trail.size() + @states.size > @max_nodes { @make_room_in_trail() }
  @next.clear()
  var group = Bits.zero<n>()
  for state in @states {
    if step.far_fields(state.edge) != group {
      group = step.far_fields(state.edge)
      @next.begin_group()
    }

    if step.is_covered(state.edge) {
      @next.add(State { ..state, edge: step.pass(state.edge) })
      continue
    }

    fork = @trail.fork(state.path)
    for move in step.moves {
      cost = state.cost + move.cost
      if cost > max_cost { break }
      if not move.fits(state.edge) { continue }
      @next.add(State { edge: move.apply(state.edge), cost, path: fork.then(move.shape) })
    }
  }

  sort_by_field(@next.states, step, edit @states)
}

// Frees a quarter of the trail beyond what the next step needs, so that collections stay rare.
fn Frontier.make_room_in_trail(edit self) {
  loop {
    var marks = @trail.marks()
    for state in @states { marks.keep(state.path) }
    renumbering = @trail.compact(marks)
    for edit state in @states { state.path = renumbering.renumbered(state.path) }
    if @trail.size() + @states.size <= @max_nodes - @max_nodes / 4 { return }

    cutoff = choose_cutoff(@states)
    @states.retain(state => state.rank() < cutoff)
    @next.has_dropped = true
  }
}

pub data Solution { cost: Cost, shapes: List<u32> }

// Returns the cheapest state's solution, or none if there are no states left.
pub fn Frontier.best(self) -> Solution? {
  best = try @states.min_by(state => state.cost)
  Solution { cost: best.cost, shapes: @trail.shapes(best.path) }
}

// A counting sort, which is stable.
fn sort_by_field<n>(states: [State<n>], step: Step<n>, edit sorted: List<State<n>>) {
  var places = [0; 256], total = 0
  for state in states { places[step.field(state.edge)] += 1 }
  for edit place in places { total += replace(edit place, total) }

  sorted.truncate(states.size)
  sorted.grow_to(states.size, State.start<n>())
  for state in states {
    edit place = places[step.field(state.edge)]
    sorted[place] = state
    place += 1
  }
}

// When states have to be dropped, those with the highest ranks go. Ties are broken by a hash, since
// going by position would keep edges that all look alike.
type Rank = (Cost, u32)

fn State.rank(self) -> Rank { (@cost, u32.wrap(@edge.hash())) }

const sample_size = 64

// Returns a rank that about two thirds of the states are below. At least one isn't.
fn choose_cutoff<n>(states: [State<n>]) -> Rank {
  count = min(states.size, sample_size)
  ranks = List.filled_by(count, i => states[i * states.size / count].rank()).sorted()
  ranks[2 * count / 3]
}

const initial_slots = 1024

// The states for the next square, with a hash table of those in the latest group. A slot holds one
// more than a state's position. It counts as free if that's before the group, so beginning a group
// empties the table without touching it.
type Successors<n> {
  max_states: Size,
  states: List<State<n>> = [],
  slots: List<u32> = [],
  group_start: Size = 0,
  cutoff: Rank? = none,  // set once this step has had to drop states
  has_dropped: Bool = false,
}

fn Successors.new<n>(max_states: Size) -> Successors<n> {
  var next: Successors<n> = Successors { max_states }
  next.states.reserve_exact(max_states + 1)
  next.slots.reserve_exact(next.max_slots())
  next
}

fn Successors.max_slots(self) -> Size { slots_per_state * (@max_states + 1) }

fn Successors.clear(edit self) {
  @states.clear()
  @group_start = 0
  @cutoff = none
  @rebuild_table(initial_slots)
}

fn Successors.begin_group(edit self) { @group_start = @states.size }

inline fn Successors.add(edit self, state: State<n>) {
  if @cutoff is some(cutoff) and state.rank() >= cutoff { return }
  slot = @find_slot(state.edge)
  if @slots[slot] > @group_start {
    edit known = @states[@slots[slot] - 1]
    if state.cost < known.cost { known = state }
    return
  }

  @states.push(state)
  @slots[slot] = u32(@states.size)
  if @states.size > @max_states { @drop_worst() }
  if slots_per_state * (@states.size - @group_start) > @slots.size {
    @rebuild_table(4 * @slots.size)
  }
}

fn Successors.drop_worst(edit self) {
  cutoff = choose_cutoff(@states)
  @group_start = @states[..@group_start].count(state => state.rank() < cutoff)
  @states.retain(state => state.rank() < cutoff)
  @rebuild_table(@slots.size)
  @cutoff = cutoff
  @has_dropped = true
}

// Returns the slot that has this edge, or else the free one where it belongs.
inline fn Successors.find_slot(self, edge: Edge<n>) -> Int {
  var slot = Int(edge.hash().mul_high(u64(@slots.size)))
  while @slots[slot] > @group_start and @states[@slots[slot] - 1].edge != edge {
    slot = if slot + 1 == @slots.size { 0 } else { slot + 1 }
  }

  slot
}

fn Successors.rebuild_table(edit self, slot_count: Size) {
  @slots.clear()
  @slots.grow_to(min(slot_count, @max_slots()), 0)
  for at in @group_start..@states.size { @slots[@find_slot(@states[at].edge)] = u32(at + 1) }
}
