// Every edge that the sweep can have at one square, each with the cheapest way to reach it.
//
// One hash table for all of them would miss the cache on every move. But a step only changes the
// fields near its square, so two states can only merge if their far fields are the same. Each step
// ends with a stable sort by its own column, which makes the sweep a running radix sort, with the
// columns that it visited last as the highest digits. Those are the far ones. So states that can
// merge are side by side, and a small table serves one such group after another.
import ./bits { Bits }
import ./bound { Goal, Score }
import ./cost { Cost }
import ./edge { Edge, Move, Step }
import ./trail { Path, Trail }

data State<n> { edge: Edge<n>, score: Score, path: Path }

fn State.start<n>() -> State<n> { State { edge: Bits.zero<n>(), score: 0, path: Path.empty() } }

// True if one of the states has this edge, for no more than this score.
spec fn reaches<n>(states: [State<n>], edge: Edge<n>, score: Int) -> Bool {
  any state in states { state.edge == edge and state.score <= score }
}

// True if the states have every way to go on from this one that could meet the goal.
spec fn continues<n>(
  states: [State<n>],
  from: State<n>,
  step: Step<n>,
  moves: [Move<n>],
  goal: Goal,
) -> Bool {
  if step.is_covered(from.edge) {
    if step.pass(from.edge) returns edge { reaches(states, edge, from.score) }
  } else {
    every move in moves { has_made(states, from, move, goal) }
  }
}

spec fn has_made<n>(states: [State<n>], from: State<n>, move: Move<n>, goal: Goal) -> Bool {
  if from.score.checked_add(move.score) is some(score)
      and move.fits(from.edge)
      and goal.allows(score) {
    reaches(states, move.apply(from.edge), score)
  }
}

const slots_per_state = 2
const nodes_per_state = 4

// A state in each of two lists, its slots and its nodes, and a byte for their marks.
pub fn bytes_per_state(words: Int) -> Int {
  2 * (8 * words + 16) + slots_per_state * 4 + nodes_per_state * 8 + 1
}

// A path has up to one node for each floor square, so one state always fits with room to spare.
pub fn trail_capacity(max_states: Size, square_count: Size) -> Size {
  nodes_per_state * max_states + 2 * (square_count + 2)
}

pub type Frontier<n> {
  states: List<State<n>>,
  next: Successors<n>,
  trail: Trail,
  max_nodes: Size,
  sorter: Sorter = Sorter {},
}

pub fn Frontier.new<n>(max_states: Size, square_count: Size, ranking: Ranking<n>) -> Frontier<n> {
  require max_states > 0
  claim result.goes_by_cost() == (ranking is :by_cost)

  var states = List<State<n>>()
  states.reserve_exact(max_states + 1)
  states.push(State.start<n>())
  max_nodes = trail_capacity(max_states, square_count)
  Frontier {
    states,
    next: Successors.new<n>(max_states, ranking),
    trail: Trail.new(max_nodes),
    max_nodes,
  }
}

// Returns true if any state has been left out for want of room. That only means that the memory is
// full if the frontier was given all of it.
pub fn Frontier.has_dropped(self) -> Bool { @next.has_dropped }

pub fn Frontier.size(self) -> Size { @states.size }

pub fn Frontier.is_empty(self) -> Bool { @states.is_empty() }

// Keeps no more than this many states, from the next step on.
pub fn Frontier.narrow_to(edit self, max_states: Size) {
  require max_states > 0

  @next.max_states = min(@next.max_states, max_states)
}

// Returns true if any edge needs a piece on the step's square.
pub fn Frontier.has_bare(self, step: Step<n>) -> Bool {
  @states.any(state => not step.is_covered(state.edge))
}

pub spec fn Frontier.goes_by_cost(self) -> Bool { @next.ranking is :by_cost }

pub spec fn is_in_order<n>(moves: [Move<n>]) -> Bool {
  every j in 0..moves.size {
    every i in 0..j { moves[i].score <= moves[j].score }
  }
}

// Moves past one square, leaving out whatever can't meet the goal.
pub fn Frontier.advance(edit self, step: Step<n>, moves: [Move<n>], goal: Goal) {
  proved require not @goes_by_cost() or is_in_order(moves)
  claim @goes_by_cost() == (old self).goes_by_cost()
  claim if (old self).has_dropped() { @has_dropped() }
  claim if not @has_dropped() {
    every state in old @states { continues(@states, state, step, moves, goal) }
  }

  // No piece starts on most squares, and then no states can merge.
  if moves.is_empty() {
    @sorter.sort(@states, step, edit @next.states, edge => {
      if step.is_covered(edge) { step.pass(edge) } else { none }
    })

    swap(edit @states, edit @next.states)
    return
  }

  if @trail.size() + @states.size > @max_nodes { @make_room_in_trail() }
  @next.clear()
  max_cost = if @next.ranking is :by_cost { goal.max_score } else { cost.unlimited }
  var start: Size = 0
  spec ranking = @next.ranking
  spec had_dropped = @next.has_dropped
  while start < @states.size {
    invariant @next.ranking == ranking and (@next.has_dropped or not had_dropped)
    invariant @next.has_dropped
      or every i in 0..start { continues(@next.states, @states[i], step, moves, goal) }

    far_fields = step.far_fields(@states[start].edge)
    var end = start + 1, has_bare = not step.is_covered(@states[start].edge)
    while end < @states.size and step.far_fields(@states[end].edge) == far_fields {
      has_bare |= not step.is_covered(@states[end].edge)
      end += 1
    }

    // One state's moves all give different edges, and so does stepping over a covered square.
    can_merge = has_bare and end - start > 1
    @next.begin_group()
    for at, state in @states[start..end] {
      invariant @next.has_dropped
        or every i in 0..start + at { continues(@next.states, @states[i], step, moves, goal) }

      if step.is_covered(state.edge) {
        @next.add(State { ..state, edge: step.pass(state.edge) }, can_merge)
        continue
      }

      fork = @trail.fork(state.path)
      for tried, move in moves {
        invariant @next.has_dropped
          or every i in 0..start + at { continues(@next.states, @states[i], step, moves, goal) }
        invariant @next.has_dropped
          or every k in 0..tried { has_made(@next.states, state, moves[k], goal) }

        score = state.score + move.score
        if score > min(max_cost, @next.max_cost) { break }
        if not move.fits(state.edge) or not goal.allows(score) { continue }
        path = fork.then(move.shape)
        @next.add(State { edge: move.apply(state.edge), score, path }, can_merge)
      }
    }

    start = end
  }

  @sorter.sort(@next.states, step, edit @states, edge => edge)
}

// Frees a quarter of the trail beyond what the next step needs, so that collections stay rare.
fn Frontier.make_room_in_trail(edit self) {
  claim @next.ranking == old @next.ranking
  claim if (old self).has_dropped() { @has_dropped() }
  claim @has_dropped()
    or (@states.size == (old @states).size and every i, state in old @states {
      @states[i].edge == state.edge and @states[i].score == state.score
    })

  loop {
    var marks = @trail.marks()
    for state in @states { marks.keep(state.path) }
    renumbering = @trail.compact(marks)
    for edit state in @states { state.path = renumbering.renumbered(state.path) }
    if @trail.size() + @states.size <= @max_nodes - @max_nodes / 4 { return }

    cutoff = choose_cutoff(@states, @next.ranking)
    @states.retain(state => @next.ranking.rank(state) < cutoff)
    @next.has_dropped = true
  }
}

// Returns the shapes that finish the floor, which has only one edge, or none if no state got there.
pub fn Frontier.shapes(self) -> List<u32>? { @trail.shapes((try @states.first()).path) }

type Sorter { places: [u32; 256] = [0; 256] }

// A counting sort by the step's field, which is stable. On the way, each edge is changed or left
// out.
inline fn Sorter.sort<n>(
  edit self,
  states: [State<n>],
  step: Step<n>,
  edit sorted: List<State<n>>,
  change: fn(Edge<n>) -> Edge<n>?,
) {
  claim every state in states {
    if change(state.edge) is some(edge) { reaches(sorted, edge, state.score) }
  }

  field_count = Int(step.field_ones) + 1
  @places[..field_count].fill(0)
  spec var keys = List<Int>()
  for at, state in states {
    invariant keys.size == at
      and every i in 0..at { keys[i] == key_of(step, change(states[i].edge)) }

    // The places begin as a count of each key.
    invariant every key in 0..field_count { @places[key] == keys.count(each => each == key) }

    edge = change(state.edge)
    spec keys = keys + [key_of(step, edge)]
    @places[step.field(edge else continue)] += 1
  }

  var total: u32 = 0
  for done, edit place in @places[..field_count] {
    invariant total == keys.count(each => each < done)
    invariant every key in 0..done { @places[key] == keys.count(each => each < key) }

    total += replace(edit place, total)
  }

  sorted.truncate(total)
  sorted.grow_to(total, State.start<n>())
  for at, state in states {
    invariant every key in 0..field_count { @places[key] == next_place(keys, at, key) }
    invariant every i in 0..at {
      if change(states[i].edge) is some(edge) {
        place = next_place(keys, i, keys[i])
        place < sorted.size
          and sorted[place].edge == edge
          and sorted[place].score == states[i].score
      }
    }

    prove every i in 0..at {
      next_place(keys, i, keys[i]) != next_place(keys, at, keys[at])
    } by {
      places_differ(keys, i, at)
    }

    edge = change(state.edge) else continue
    edit place = @places[step.field(edge)]
    sorted[place] = State { ..state, edge }
    place += 1
  }
}

// An edge that's left out comes after all of the others.
spec fn key_of<n>(step: Step<n>, edge: Edge<n>?) -> Int {
  claim 0 <= result <= 256

  if edge is some(kept) { step.field(kept) } else { 256 }
}

// Where a counting sort would put this key, once it has placed the first `done` of them.
spec fn next_place(keys: [Int], done: Int, key: Int) -> Int {
  keys.count(each => each < key) + keys.first_items(done).count(each => each == key)
}

proof fn places_differ(keys: [Int], i: Int, j: Int) {
  require 0 <= i < j < keys.size
  claim next_place(keys, i, keys[i]) != next_place(keys, j, keys[j])

  (low, high) = (min(keys[i], keys[j]), max(keys[i], keys[j]))
  prove keys[..i].count(each => each == keys[i])
    < keys[..j].count(each => each == keys[i])
    <= keys.count(each => each == keys[i])
  prove keys[..j].count(each => each == keys[j]) < keys.count(each => each == keys[j])
  if low < high { lower_keys_come_first(keys, low, high) }
}

proof fn lower_keys_come_first(keys: [Int], low: Int, high: Int) {
  require low < high
  claim keys.count(each => each < low) + keys.count(each => each == low)
    <= keys.count(each => each < high)
}

// When states have to be dropped, those with the highest ranks go. Ties are broken by a hash, since
// going by position would keep edges that all look alike.
type Rank = (Int, u32)

// Prices know nothing of crossroads, so many edges with a good score can't be finished. Those with
// the fewest seams are much the likeliest to be.
pub type Ranking<n> = by_cost | by_surcharge(all_seams: Edge<n>, seam_weight: Int)

inline fn Ranking.rank(self, state: State<n>) -> Rank {
  weight = match self {
    :by_cost => state.score
    :by_surcharge(all_seams, seam_weight) =>
      bound.weight(state.score) + seam_weight * state.edge.within(all_seams).count_ones()
  }

  (weight, u32.wrap(state.edge.hash()))
}

const sample_size = 64

// Returns a rank that about two thirds of the states are below. At least one isn't.
fn choose_cutoff<n>(states: [State<n>], ranking: Ranking<n>) -> Rank {
  count = min(states.size, sample_size)
  ranks = List.filled_by(count, i => ranking.rank(states[i * states.size / count])).sorted()
  ranks[2 * count / 3]
}

const initial_slots = 1024

// The states for the next square, with a hash table of those in the latest group. A slot holds one
// more than a state's position. It counts as free if that's before the group, so beginning a group
// empties the table without touching it.
type Successors<n> {
  max_states: Size,
  ranking: Ranking<n>,
  states: List<State<n>> = [],
  slots: List<u32> = [],
  group_start: Size = 0,
  cutoff: Rank? = none,             // set once this step has had to drop states
  max_cost: Cost = cost.unlimited,  // the cutoff's cost, if states are ranked by it
  has_dropped: Bool = false,
}
  claim @has_dropped or (@cutoff is none and @max_cost == cost.unlimited)

fn Successors.new<n>(max_states: Size, ranking: Ranking<n>) -> Successors<n> {
  var next: Successors<n> = Successors { max_states, ranking }
  next.states.reserve_exact(max_states + 1)
  next.slots.reserve_exact(next.max_slots())
  next
}

fn Successors.max_slots(self) -> Size { slots_per_state * (@max_states + 1) }

fn Successors.clear(edit self) {
  @states.clear()
  @group_start = 0
  @cutoff = none
  @max_cost = cost.unlimited
  @rebuild_table(initial_slots)
}

fn Successors.begin_group(edit self) { @group_start = @states.size }

inline fn Successors.add(edit self, state: State<n>, can_merge: Bool = true) {
  claim @ranking == old @ranking
  claim if old @has_dropped { @has_dropped }
  claim @has_dropped or reaches(@states, state.edge, state.score)
  claim @has_dropped or every edge: Edge<n>, score: Int {
    if reaches(old @states, edge, score) { reaches(@states, edge, score) }
  }

  if @cutoff is some(cutoff) and @ranking.rank(state) >= cutoff { return }
  if not can_merge {
    @states.push(state)
    @begin_group()
    if @states.size > @max_states { @drop_worst() }
    return
  }

  slot = @find_slot(state.edge)
  if @slots[slot] > @group_start {
    edit known = @states[@slots[slot] - 1]
    if state.score < known.score { known = state }
    return
  }

  @states.push(state)
  @slots[slot] = u32(@states.size)
  if @states.size > @max_states { @drop_worst() }
  if slots_per_state * (@states.size - @group_start) > @slots.size {
    @rebuild_table(4 * @slots.size)
  }
}

fn Successors.drop_worst(edit self) {
  cutoff = choose_cutoff(@states, @ranking)
  @group_start = @states[..@group_start].count(state => @ranking.rank(state) < cutoff)
  @states.retain(state => @ranking.rank(state) < cutoff)
  @rebuild_table(@slots.size)
  @cutoff = cutoff
  if @ranking is :by_cost { @max_cost = cutoff.0 }
  @has_dropped = true
}

// Returns the slot that has this edge, or else the free one where it belongs.
inline fn Successors.find_slot(self, edge: Edge<n>) -> Int {
  var slot = Int(edge.hash().mul_high(u64(@slots.size)))
  while @slots[slot] > @group_start and @states[@slots[slot] - 1].edge != edge {
    slot = if slot + 1 == @slots.size { 0 } else { slot + 1 }
  }

  slot
}

fn Successors.rebuild_table(edit self, slot_count: Size) {
  @slots.clear()
  @slots.grow_to(min(slot_count, @max_slots()), 0)
  for at in @group_start..@states.size { @slots[@find_slot(@states[at].edge)] = u32(at + 1) }
}
