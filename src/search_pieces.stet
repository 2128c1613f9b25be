// The last sweeps of a search, which look briefly for fewer pieces once its verdict is settled.
part of search

// Once the verdict is settled, the search only looks briefly for fewer pieces. Its sweeps may keep
// this many states, and go on as usual until they've visited this many in all, which takes about a
// tenth of a second. After that, each is narrow enough to cross the floor in this many more.
const max_brief_states = 1 << 16
const patient_visits = 4_000_000
const hasty_visits = 1_500_000

// At a low limit, it can take most of the memory to settle even an easy room's pieces.
fn Search.max_brief(self) -> Size { min(@max_states * 7 / 8, max_brief_states) }

// The sweeps that could fill the memory have left the pieces open.
fn Search.sweep_for_fewer_pieces(edit self) {
  proved require @is_verdict_settled()
  claim @is_verdict_settled()

  @sweep_for(cost.unlimited, Breadth { at_first: max_brief_states, after_drop: max_brief_states })
  @sweep_minding_seams_less()

  // The far end takes new prices, which are only worth it if a tenth of the pieces might be saved.
  best = @best else return
  if @max_useful() - @ruled_out <= best.pieces.size / 10 { return }
  other = @sweep_from_far_end(best)
  if other.cost <= @max_useful() { @best = other }
}

// Shunning seams keeps a sweep from dead ends, but it can lead one to fill the floor with small
// tiles where large ones would go. So the last sweeps mind them less, each by a different amount.
table LastSweep | states: Size | seam_quarters: Int {
  first         | 1024         | 1
  second        | 256          | 3
  third         | 1024         | 0
  fourth        | 1024         | 2
}

fn Search.sweep_minding_seams_less(edit self) {
  proved require @is_verdict_settled()
  claim @is_verdict_settled()

  for last in LastSweep.all {
    (states, seam_quarters) = (last.states, last.seam_quarters)
    @sweep_for(cost.unlimited, Breadth { at_first: states, after_drop: states, seam_quarters })
  }
}

// A sweep can't see an awkward corner that's ahead of it, but one from the far end begins there.
fn Search.sweep_from_far_end(self, best: Solution) -> Solution {
  proved require @tariff.aim is not :fewest_flaws, best.is_costed(@floor, @shapes, @tariff)
  claim result.is_costed(@floor, @shapes, @tariff)
  claim not has_sweep_filled_memory<n>()
  claim before Frontier.new(states, _, _) { states <= @max_states }

  // A new search has ruled nothing out, so it would think that its verdict was open, and might fill
  // the memory for it. With flaws counted as 0 cuts, the costs are the same, but there's no
  // verdict.
  tariff = if @tariff.aim is :fewest_cuts { @tariff.with_aim(:fewest_pieces(0)) } else { @tariff }
  floor = @floor.half_turned()
  var market = Market.new(floor, @shapes, tariff, patient_rounds)
  var far = Search.new<n>(floor, @shapes, tariff, @max_states)
  far.best = Solution.of(best.pieces.map(piece => @floor.opposite_of(piece)), floor, tariff)
  far.patience = @patience
  far.set_bound(market.trade_until(patient_rounds))
  far.sweep_minding_seams_less()
  found = far.best else panic("a search keeps its best solution")
  Solution.of(found.pieces.map(piece => floor.opposite_of(piece)), @floor, @tariff)
}
