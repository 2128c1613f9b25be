// What it means to have the fewest flaws, cuts and pieces, and why the cheapest layout has them.
part of stages

pub spec fn is_layout(floor: Floor, shapes: [Shape], pieces: [Piece]) -> Bool {
  pieces.size > 0 and floor.is_tiled_by(pieces, shapes) and layout.has_no_crossroads(pieces)
}

pub spec fn finds_no_flaws(tariff: Tariff, shapes: [Shape]) -> Bool {
  not tariff.standard.can_find_flaws() or every shape in shapes { shape.cuts == 0 }
}

// True if no layout has fewer flaws than what was found, or as few with fewer cuts. If nothing was
// found, there's no layout.
pub spec fn has_fewest_flaws(
  floor: Floor,
  shapes: [Shape],
  tariff: Tariff,
  found: Solution?,
) -> Bool {
  opaque

  every pieces: List<Piece> {
    if is_layout(floor, shapes, pieces) {
      found is some(solution) and is_no_worse(floor, tariff, solution.pieces, pieces)
    }
  }
}

spec fn is_no_worse(floor: Floor, tariff: Tariff, ours: [Piece], other: [Piece]) -> Bool {
  (tariff.flaws_in(floor, ours), layout.cuts_in(ours))
    <= (tariff.flaws_in(floor, other), layout.cuts_in(other))
}

// True if no layout with as few flaws and as few cuts has fewer pieces.
pub spec fn has_fewest_pieces(
  floor: Floor,
  shapes: [Shape],
  tariff: Tariff,
  ours: [Piece],
) -> Bool {
  opaque

  every pieces: List<Piece> {
    if is_layout(floor, shapes, pieces) and is_matched_by(floor, tariff, ours, pieces) {
      ours.size <= pieces.size
    }
  }
}

spec fn is_matched_by(floor: Floor, tariff: Tariff, ours: [Piece], other: [Piece]) -> Bool {
  tariff.flaws_in(floor, other) <= tariff.flaws_in(floor, ours)
    and layout.cuts_in(other) <= layout.cuts_in(ours)
}

// A floor that can be priced is too small for a minor count to carry into the major.
proof fn counts_fit(floor: Floor, shapes: [Shape], tariff: Tariff, pieces: [Piece]) {
  require bound.can_price(floor, tariff)
  claim if is_layout(floor, shapes, pieces) {
    tariff.minors(floor, pieces) < 1 << 31 and tariff.majors(floor, pieces) < 1 << 30
  }

  if is_layout(floor, shapes, pieces) { tiling_has_few_pieces(floor, pieces, shapes) }
  charges_add_up(tariff, floor, pieces)
}

proof fn verdict_follows(floor: Floor, shapes: [Shape], tariff: Tariff, found: Solution?) {
  require bound.can_price(floor, tariff)
  require tariff.aim is :fewest_flaws
    or (tariff.aim is :fewest_cuts and finds_no_flaws(tariff, shapes))
  require if found is some(solution) { solution.is_costed(floor, shapes, tariff) }
  claim if rules_out(floor, shapes, tariff, cost_for_verdict(found, tariff)) {
    has_fewest_flaws(floor, shapes, tariff, found)
  }

  if found is some(solution) { charges_add_up(tariff, floor, solution.pieces) }
  prove every pieces: List<Piece> {
    if rules_out(floor, shapes, tariff, cost_for_verdict(found, tariff))
        and is_layout(floor, shapes, pieces) {
      found is some(solution) and is_no_worse(floor, tariff, solution.pieces, pieces)
    }
  } by {
    counts_fit(floor, shapes, tariff, pieces)
    charges_add_up(tariff, floor, pieces)
  }
}

// Nothing is cheaper than what was found, by an aim whose minor count is the pieces.
proof fn fewest_pieces_follow(
  floor: Floor,
  shapes: [Shape],
  tariff: Tariff,
  aim: Aim,
  found: Solution?,
) {
  spec weighted = tariff.with_aim(aim)

  require aim is not :fewest_flaws, bound.can_price(floor, tariff.with_aim(aim))
  require if found is some(solution) { solution.is_costed(floor, shapes, tariff.with_aim(aim)) }

  claim if found is some(solution) and rules_out(floor, shapes, weighted, solution.cost - 1) {
    has_fewest_pieces(floor, shapes, tariff, solution.pieces)
  }

  // A flawless layout can only be beaten by another, which would be cheaper by any aim.
  claim if found is some(solution)
      and rules_out(floor, shapes, weighted, solution.cost - 1)
      and tariff.flaws_in(floor, solution.pieces) == 0 {
    every pieces: List<Piece> {
      if is_layout(floor, shapes, pieces) { is_no_worse(floor, tariff, solution.pieces, pieces) }
    }
  }

  if found is some(solution) and rules_out(floor, shapes, weighted, solution.cost - 1) {
    charges_add_up(weighted, floor, solution.pieces)
    aim_changes_no_flaws(tariff, aim, floor, solution.pieces)
    prove every pieces: List<Piece> {
      if is_layout(floor, shapes, pieces)
          and is_matched_by(floor, tariff, solution.pieces, pieces) {
        solution.pieces.size <= pieces.size
          and (tariff.flaws_in(floor, solution.pieces) > 0
            or is_no_worse(floor, tariff, solution.pieces, pieces))
      }
    } by {
      counts_fit(floor, shapes, weighted, pieces)
      charges_add_up(weighted, floor, pieces)
    }
  }
}
