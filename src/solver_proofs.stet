// The terms of the solver's claims, and why what's best for the floor is best for the room.
part of solver

spec fn no_sweep_missed_anything() -> Bool {
  sweeps_missed_nothing<1>() and sweeps_missed_nothing<2>() and sweeps_missed_nothing<4>()
}

spec fn Outcome.is_from<n>(self, budgets: [Size]) -> Bool {
  any search_in_tiers<n>(_, _, _, given) returned found {
    given == budgets
      and (@layout is none) == (found.best is none)
      and @has_filled_memory == found.has_filled_memory
      and @has_fewest_pieces == found.has_fewest_pieces
  }
}

spec fn is_made_as_charged(
  floor: Floor,
  room: Room,
  tariff: Tariff,
  laid: [Piece],
  made: [Piece],
) -> Bool {
  made.size == laid.size
    and layout.cuts_in(made) <= layout.cuts_in(laid)
    and tariff.standard.flaws_in(room, made) <= tariff.flaws_in(floor, laid)
}

// True if no layout that keeps the rules has fewer flaws, or as few with fewer cuts. If nothing was
// found, none keeps them.
spec fn no_layout_is_better(room: Room, stock: [Tile], standard: Standard, found: Layout?) -> Bool {
  every pieces: List<Piece> {
    if pieces.size > 0 and layout.keeps_the_rules(room, stock, pieces) {
      found is some(ours)
        and (standard.flaws_in(room, ours.pieces), layout.cuts_in(ours.pieces))
          <= (standard.flaws_in(room, pieces), layout.cuts_in(pieces))
    }
  }
}

spec fn no_layout_has_fewer_pieces(
  room: Room,
  stock: [Tile],
  standard: Standard,
  found: Layout?,
) -> Bool {
  every pieces: List<Piece> {
    if pieces.size > 0
        and layout.keeps_the_rules(room, stock, pieces)
        and found is some(ours)
        and standard.flaws_in(room, pieces) <= standard.flaws_in(room, ours.pieces)
        and layout.cuts_in(pieces) <= layout.cuts_in(ours.pieces) {
      ours.pieces.size <= pieces.size
    }
  }
}

proof fn floor_stands_for_room(
  view: View,
  shapes: [Shape],
  tariff: Tariff,
  room: Room,
  stock: [Tile],
  best: Solution?,
  checked: Layout?,
) {
  require view.is_of(room),
    tiles.has_every_shape(shapes, stock, view.floor.height, view.floor.width)
  require tariff.is_for(stock), (best is none) == (checked is none)
  require if best is some(laid) and checked is some(made) {
    is_made_as_charged(view.floor, room, tariff, laid.pieces, made.pieces)
  }

  claim if has_fewest_flaws(view.floor, shapes, tariff, best) {
    no_layout_is_better(room, stock, tariff.standard, checked)
  }

  claim if best is some(laid) and has_fewest_pieces(view.floor, shapes, tariff, laid.pieces) {
    no_layout_has_fewer_pieces(room, stock, tariff.standard, checked)
  }

  prove every pieces: List<Piece> {
    if pieces.size > 0 and layout.keeps_the_rules(room, stock, pieces) {
      seen = view.see_all(pieces, shapes)
      is_layout(view.floor, shapes, seen)
        and layout.cuts_in(seen) <= layout.cuts_in(pieces)
        and tariff.flaws_in(view.floor, seen) <= tariff.standard.flaws_in(room, pieces)
    }
  } by {
    every_layout_can_be_swept(view, shapes, room, stock, pieces)
    no_layout_is_overcharged(tariff, view, room, stock, pieces, view.see_all(pieces, shapes))
  }
}

proof fn cuttable_tile_gives_a_bond(floor: Floor, shapes: [Shape], stock: [Tile]) {
  require floor.width <= floor.height
  require tiles.has_every_shape(shapes, stock, floor.height, floor.width)
  claim if floor.width > 0 and stock.any(tile => tile.may_cut and tile.size.long > 1) {
    bond.is_possible(floor, shapes)
  }

  if stock.first_where(tile => tile.may_cut and tile.size.long > 1) is some(tile) {
    prove tile.cuts_for(1, 1) is not none and tile.cuts_for(1, 2) is not none
  }
}
