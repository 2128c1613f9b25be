// A layout as the search has it, in the floor's own coordinates and with its cost.
import ./cost { Cost }
import ./floor { Floor }
import ./layout { Piece }
import ./tariff { Tariff }
import ./tiles { Shape }

pub data Solution { cost: Cost, pieces: List<Piece> } where cost >= 0

pub fn Solution.of(take pieces: List<Piece>, floor: Floor, tariff: Tariff) -> Solution {
  claim result.cost == tariff.of_layout(floor, result.pieces) and result.pieces == old pieces

  Solution { cost: tariff.cost_of(floor, pieces), pieces }
}

// Any solution is better than none.
pub fn is_better(ours: read Solution?, other: read Solution?) -> Bool {
  solution = ours else return false
  if other is some(theirs) { solution.cost < theirs.cost } else { true }
}

pub spec fn Solution.is_costed(self, floor: Floor, shapes: [Shape], tariff: Tariff) -> Bool {
  opaque

  @cost == tariff.of_layout(floor, @pieces) and every piece in @pieces { shapes.has(piece.shape) }
}

pub spec fn is_as_cheap(ours: Solution?, other: Solution?) -> Bool {
  if other is some(theirs) { ours is some(solution) and solution.cost <= theirs.cost } else { true }
}
