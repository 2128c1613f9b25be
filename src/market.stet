// Guesses at the prices that bound.stet needs. A poor guess costs time, and can't change an answer.
//
// The highest safe prices are the dual of a linear program, in which pieces may be laid in
// fractions. This solves a smoothed form of it. In each round, every piece in every place is in
// demand by an amount that halves with each step of its surcharge. A square's price then rises if
// the pieces in demand cover it less than once, and falls if they cover it more. The steps get
// finer as the rounds go by, until only pieces with no surcharge are in demand.
//
// The constants were tuned on rooms of many shapes, with tiles from 1x1 to 6x12. Only +, -, * and /
// are used, so every machine gets the same prices.
import ./bound { Bound, Measure, Prices }
import ./floor { Floor }
import ./tariff { Tariff }
import ./tiles { Shape }

const first_sharpness: F32 = 2.6  // halvings of demand for a surcharge of one major
const base_halvings: F32 = 4.8    // for a piece with no surcharge
const step_size: F32 = 2.0
const momentum: F32 = 0.982
const look_ahead: F32 = 0.67
const glut_damping: F32 = 0.86
const swing_damping: F32 = 0.085
const gain_recovery: F32 = 0.048

// Any piece that covers a square with this price is out of demand.
const no_floor: F32 = -1e30

const lanes = 16
type Lanes = [F32; lanes]

pub type Market {
  floor: read Floor,
  shapes: [Shape],
  tariff: Tariff,
  grids: Grids,
  major: Bids,
  blend: Bids,
}
  claim @major.measure is :major and @blend.measure is :blend

// With more rounds planned, the steps get finer more slowly, and the prices end up nearer the best.
pub fn Market.new(
  floor: Floor,
  shapes: [Shape],
  take tariff: Tariff,
  planned_rounds: Size,
) -> Market {
  grids = Grids.new(floor, shapes, tariff)
  major = grids.open(shapes, tariff, :major, rounds_for_major(planned_rounds))
  blend = grids.open(shapes, tariff, :blend, planned_rounds)
  Market { floor, shapes, tariff, grids, major, blend }
}

// Goes on until there have been this many rounds in all.
pub fn Market.trade_until(edit self, rounds: Size) -> Bound {
  claim result.is_safe(@floor, @shapes, @tariff)

  Bound {
    major: @grids.trade(edit @major, rounds_for_major(rounds), @floor, @shapes, @tariff),
    blend: @grids.trade(edit @blend, rounds, @floor, @shapes, @tariff),
  }
}

// The major only has to be known to within one, and the blend to within a minor.
fn rounds_for_major(rounds: Size) -> Size { rounds * 2 / 3 }

// The charges, in majors and beyond a whole tile's, for the pieces of one height, from the
// narrowest to the widest. Each has four: with its cuts hidden, with floor both above and below it,
// with floor on both its left and its right, and with floor all round.
type Charges = List<[F32; 4]>

fn charges_of(shapes: [Shape], tariff: Tariff, measure: Measure) -> List<Charges> {
  whole = measure.in_majors(tariff.charge_for(0, 0))
  var charges = List<Charges>()
  for shape in shapes {
    charges.grow_to(shape.height, [])
    charges[shape.height - 1].grow_to(shape.width, [F32.infinity(); 4])
    for at, edit charge in charges[shape.height - 1][shape.width - 1] {
      flaws = tariff.flaws_if(shape, at % 2 == 1, at >= 2)
      charge = measure.in_majors(tariff.charge_for(flaws, shape.cuts)) - whole
    }
  }

  charges
}

// Each grid holds the floor a column after another, so that vectors run along its long direction.
// It has a margin on every side, and is worked on in blocks, of which only those with floor are
// listed.
type Grids {
  stride: Size,
  blocks: List<u32>,
  spans: List<Span>,  // the same blocks, with neighbors joined
  hides_cuts: Bool,
  sharpening: F32,  // how much of each neighbor's shortage is taken off a square's
  is_floor: List<F32>,
  offers: List<F32>,
  strips: List<F32>,
  floor_in_strips: List<F32>,  // how many floor squares each strip has, if cuts have to be hidden
  demand: List<F32>,
  cover: List<F32>,
}

data Span { start: Size, end: Size }

fn spans_of(blocks: [u32]) -> List<Span> {
  var spans = List<Span>()
  for start in blocks {
    if spans.last()?.end == start {
      spans[spans.size - 1].end += lanes
    } else {
      spans.push(Span { start, end: start + lanes })
    }
  }

  spans
}

fn Grids.new(floor: Floor, shapes: [Shape], tariff: Tariff) -> Grids {
  stride = (floor.height + 1).round_up(lanes)
  size = (floor.width + 2) * stride
  var is_floor = List.filled(size, F32(0)), blocks = List<u32>()
  for column in 0..floor.width {
    for row in 0..floor.height {
      if not floor.has(row, column) { continue }
      at = (column + 1) * stride + row
      is_floor[at] = 1.0
      block = u32(at - at % lanes)
      if blocks.last() != block { blocks.push(block) }
    }
  }

  // A thin piece hardly blurs across its length, and sharpening would make its prices swing.
  thickness = shapes.map(shape => min(shape.height, shape.width)).max() else 1
  blur = F32(thickness * thickness)
  with_overhang = size + (unrolled_width(tiles.widest(shapes)) - 2) * stride
  hides_cuts = tariff.standard.hides_cuts and tariff.aim is not :fewest_cuts
  if hides_cuts { is_floor.grow_to(with_overhang + stride, 0.0) }
  Grids {
    stride,
    blocks,
    spans: spans_of(blocks),
    hides_cuts,
    sharpening: 0.5 * blur / (blur + 1.5),
    floor_in_strips: List.filled(if hides_cuts { is_floor.size } else { 0 }, F32(0)),
    is_floor,
    offers: List.filled(size, no_floor),
    strips: List.filled(with_overhang, no_floor),
    demand: List.filled(with_overhang, F32(0)),
    cover: List.filled(size, F32(0)),
  }
}

// One set of prices, part way through being worked out.
type Bids {
  measure: Measure,
  whole_charge: F32,
  charges: List<Charges>,
  patience: F32,
  rounds: Size = 0,
  prices: List<F32>,
  speeds: List<F32>,
  gains: List<F32>,
  shortages: List<F32>,
}

fn Grids.open(
  self,
  shapes: [Shape],
  tariff: Tariff,
  measure: Measure,
  planned_rounds: Size,
) -> Bids {
  whole_charge = measure.in_majors(tariff.charge_for(0, 0))
  price = whole_charge / F32(tiles.largest_area(shapes))
  Bids {
    measure,
    whole_charge,
    charges: charges_of(shapes, tariff, measure),
    patience: F32(6 + planned_rounds / 5),
    prices: List.filled(@cover.size, price),
    speeds: List.filled(@cover.size, F32(0)),
    gains: List.filled(@cover.size, F32(1)),
    shortages: List.filled(@cover.size, F32(0)),
  }
}

// Goes on until the bids have had this many rounds in all, and returns safe prices.
fn Grids.trade(
  edit self,
  edit bids: Bids,
  rounds: Size,
  floor: Floor,
  shapes: [Shape],
  tariff: Tariff,
) -> Prices {
  while bids.rounds < rounds {
    sharpness = bids.sharpness(bids.rounds)
    @make_offers(bids, sharpness)
    @add_up_cover(bids, sharpness)
    @move_prices(edit bids, sharpness)
    bids.rounds += 1
  }

  Prices.at_most(floor, shapes, tariff, bids.measure, (row, column) => {
    bids.prices[(column + 1) * @stride + row]
  })
}

fn Bids.sharpness(self, round: Int) -> F32 {
  age = 1.0 + F32(round) / @patience
  first_sharpness * age * age * age
}

// A float's bits rise by this much when it doubles. Offers are in these units, so that reading one
// as a float's bits raises 2 to its power, to within 6%.
const doubling: F32 = 8_388_608.0
const exponent_of_one = 127

inline fn power_of_two(bits: F32) -> F32 {
  F32.from_bits(
    u32(bits.to_int_clamped((exponent_of_one - 60) << 23, (exponent_of_one + 13) << 23))
  )
}

simd fn Grids.make_offers(edit self, bids: Bids, sharpness: F32) {
  for at in @blocks {
    (prices, speeds, is_floor) = (load(bids.prices, at), load(bids.speeds, at), load(@is_floor, at))
    offers = each_lane(k => {
      offer = (prices[k] + look_ahead * speeds[k]) * (sharpness * doubling)
      if is_floor[k] > 0.0 { offer } else { no_floor }
    })

    store(edit @offers, at, offers)
    store(edit @strips, at, offers)
    store(edit @demand, at, [0.0; lanes])
    store(edit @cover, at, [0.0; lanes])
  }
}

// Works out how many times the pieces in demand cover each square. Going from the shortest pieces
// to the tallest, `strips` has the offers for a column of that height, and `demand` gathers what
// lies along the pieces' top rows. Each piece is counted down to the tallest one's depth, less the
// rows that it doesn't reach.
simd fn Grids.add_up_cover(edit self, bids: Bids, sharpness: F32) {
  base = (F32(exponent_of_one) - base_halvings - bids.whole_charge * sharpness) * doubling
  scale = sharpness * doubling
  for last_row, charges in bids.charges {
    if last_row > 0 {
      for span in @spans {
        (start, end) = (span.start, span.end)
        combine(
          edit @strips[start..end],
          @offers[start + last_row..end + last_row],
          (a, b) => a + b,
        )
        combine(edit @cover[start..end], @demand[start - last_row..end - last_row], (a, b) => a - b)
      }
    }

    match unrolled_width(charges.size) {
      _ if @hides_cuts => @add_demand_by_place(charges, last_row, base, scale)
      0 => {}
      2 => @add_demand<2>(charges, base, scale)
      3 => @add_demand<3>(charges, base, scale)
      4 => @add_demand<4>(charges, base, scale)
      6 => @add_demand<6>(charges, base, scale)
      12 => @add_demand<12>(charges, base, scale)
      else => @add_demand<max_width>(charges, base, scale)
    }
  }

  for span in @spans {
    for row in 0..bids.charges.size {
      combine(
        edit @cover[span.start..span.end],
        @demand[span.start - row..span.end - row],
        (a, b) => a + b,
      )
    }
  }
}

inline fn combine(edit totals: [F32], others: [F32], operation: fn(F32, F32) -> F32) {
  require totals.size == others.size

  var at: Size = 0
  while at + lanes <= totals.size {
    (a, b) = (load(totals, at), load(others, at))
    store(edit totals, at, each_lane(k => operation(a[k], b[k])))
    at += lanes
  }
}

// No wider piece fits on a floor whose edge fits in four words.
const max_width = 36

table unrolled_width(width: Int) -> Size {
  0      => 0
  1..=2  => 2
  3      => 3
  4      => 4
  5..=6  => 6
  7..=12 => 12
  else   => max_width
}

// Adds the demand for the pieces of one height. With a fixed count of widths, it stays in
// registers.
simd fn Grids.add_demand<widths>(edit self, charges: Charges, base: F32, scale: F32) {
  var bases = [no_floor; widths]
  for column, four in charges { bases[column] = base - four[0] * scale }

  (stride, strips) = (@stride, @strips[..@demand.size])
  for at in @blocks {
    var wanted = [[F32(0); lanes]; widths], sum = load(strips, at)
    for column in 0..widths {
      if column > 0 { sum = add(sum, load(strips, at + column * stride)) }
      wanted[column] = each_lane(k => power_of_two(sum[k] + bases[column]))
    }

    sum = wanted[widths - 1]
    for column in reverse 0..widths {
      if column < widths - 1 { sum = add(sum, wanted[column]) }
      place = at + column * stride
      store(edit @demand, place, add(load(@demand, place), sum))
    }
  }
}

// Does the same where a piece's charge depends on the floor around it. It's a loop of its own,
// since a test in the one above slows every run.
simd fn Grids.add_demand_by_place(
  edit self,
  charges: Charges,
  last_row: Size,
  base: F32,
  scale: F32,
) {
  end = (@floor_in_strips.size - last_row) / lanes * lanes
  if last_row == 0 { @floor_in_strips.fill(0.0) }
  combine(edit @floor_in_strips[..end], @is_floor[last_row..end + last_row], (a, b) => a + b)

  var wanted = [[F32(0); lanes]; max_width]
  for at in @blocks {
    var sum = [F32(0); lanes], above = [F32(0); lanes], below = [F32(0); lanes]
    left = load(@floor_in_strips, at - @stride)
    for column, [hidden, down, across, all_round] in charges {
      place = at + column * @stride
      sum = add(sum, load(@strips, place))
      above = add(above, load(@is_floor, place - 1))
      below = add(below, load(@is_floor, place + last_row + 1))
      right = load(@floor_in_strips, place + @stride)
      wanted[column] = each_lane(k => {
        shows_down = above[k] * below[k] > 0.0
        if_hidden_across = if shows_down { down } else { hidden }
        if_shown_across = if shows_down { all_round } else { across }
        charge = if left[k] * right[k] > 0.0 { if_shown_across } else { if_hidden_across }
        power_of_two(sum[k] + (base - charge * scale))
      })
    }

    sum = [F32(0); lanes]
    for column in reverse 0..charges.size {
      sum = add(sum, wanted[column])
      place = at + column * @stride
      store(edit @demand, place, add(load(@demand, place), sum))
    }
  }
}

simd fn Grids.move_prices(edit self, edit bids: Bids, sharpness: F32) {
  // A square whose shortage swings from side to side is stepping too far, so it loses some gain.
  for at in @blocks {
    (cover, is_floor) = (load(@cover, at), load(@is_floor, at))
    (before, old_gains) = (load(bids.shortages, at), load(bids.gains, at))
    shortages = each_lane(k => {
      is_floor[k] * (1.0 - cover[k]) * (1.0 + glut_damping) / (1.0 + glut_damping * cover[k])
    })

    gains = each_lane(k => {
      swing = -shortages[k] * before[k]
      (old_gains[k] + gain_recovery * (1.0 - old_gains[k]))
        / (1.0 + swing_damping * (if swing > 0.0 { swing } else { 0.0 }))
    })

    store(edit bids.shortages, at, shortages)
    store(edit bids.gains, at, gains)
    store(edit @cover, at, each_lane(k => shortages[k] * gains[k]))
  }

  // Pieces blur a price's effect over their area, so the shortages are sharpened in each direction.
  // Without that, fine patterns of prices would take many times as many rounds to form.
  for at in @blocks {
    store(edit @demand, at, sharpened(@cover, at, 1, @sharpening))
  }

  step = step_size / sharpness
  carry = momentum * sharpness / bids.sharpness(bids.rounds + 1)
  for at in @blocks {
    (pushes, gains) = (sharpened(@demand, at, @stride, @sharpening), load(bids.gains, at))
    before = load(bids.speeds, at)
    speeds = each_lane(k => carry * before[k] + step * gains[k] * pushes[k])
    store(edit bids.speeds, at, speeds)
    store(edit bids.prices, at, add(load(bids.prices, at), speeds))
  }
}

inline fn sharpened(grid: [F32], at: Int, apart: Int, share: F32) -> Lanes {
  (middle, sides) = (load(grid, at), add(load(grid, at - apart), load(grid, at + apart)))
  each_lane(k => middle[k] - share * sides[k])
}

inline fn each_lane(value: fn(Int) -> F32) -> Lanes {
  var values = [F32(0); lanes]
  for k in 0..lanes { values[k] = value(k) }
  values
}

inline fn add(a: Lanes, b: Lanes) -> Lanes { each_lane(k => a[k] + b[k]) }

inline fn load(grid: [F32], at: Int) -> Lanes {
  block = grid[at..at + lanes]
  each_lane(k => block[k])
}

inline fn store(edit grid: [F32], at: Int, values: Lanes) {
  edit block = grid[at..at + lanes]
  for k in 0..lanes { block[k] = values[k] }
}
