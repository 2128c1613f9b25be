// What a search is charged for each piece. The cuts only depend on a piece's size, but its flaws
// depend on where it lies.
part tariff_proofs

import ./cost { Cost }
import ./flaws { Flaws, Standard, shows_across, shows_down }
import ./floor { Floor }
import ./layout { Piece }
import ./room { Room }
import ./tiles { Cuts, Shape, Side, Tile }
import ./view { View, sides_look_the_same }

pub type Aim =
  | fewest_cuts                        // and then the fewest pieces
  | fewest_flaws                       // and then the fewest cuts
  | fewest_pieces(cuts_per_flaw: u32)  // after the fewest cuts, counting flaws as cuts

// The two halves of a piece's cost.
pub data Charge { major: Size, minor: Cuts }

pub fn Charge.cost(self) -> Cost { cost.of(@major, @minor) }

pub type Tariff {
  pub readonly aim: Aim,
  pub readonly standard: Standard,
  longest: [u8; tiles.max_side + 1],  // for each breadth, the longest tile that may be cut
}

pub fn Tariff.new(aim: Aim, standard: Standard, stock: [Tile]) -> Tariff {
  claim result.aim == aim and result.standard == standard and result.is_for(stock)

  var longest = [u8(0); tiles.max_side + 1]
  for tile in stock {
    if not tile.may_cut { continue }
    (short, long) = (tile.size.short, tile.size.long)
    longest[short] = max(longest[short], u8(long))
    longest[long] = max(longest[long], u8(short))
  }

  Tariff { aim, standard, longest }
}

pub fn Tariff.with_aim(self, aim: Aim) -> Tariff { Tariff { ..self, aim } }

// The tariff of a run with neither option about flaws.
pub fn Tariff.ignoring_flaws(self) -> Tariff {
  Tariff { ..self, aim: :fewest_cuts, standard: Standard {} }
}

pub inline fn Tariff.charge(self, floor: Floor, row: Int, column: Int, shape: Shape) -> Charge {
  claim result == @charge_at(floor, row, column, shape)

  if @aim is :fewest_cuts { return @charge_for(0, shape.cuts) }
  @charge_for(@flaws(floor, row, column, shape), shape.cuts)
}

pub inline fn Tariff.charge_for(self, flaws: Flaws, cuts: Cuts) -> Charge {
  match @aim {
    :fewest_cuts => Charge { major: cuts, minor: 1 }
    :fewest_flaws => Charge { major: flaws, minor: cuts }
    :fewest_pieces(cuts_per_flaw) => Charge { major: Int(cuts_per_flaw) * flaws + cuts, minor: 1 }
  }
}

// No piece is charged more than this, in either half.
pub fn Tariff.dearest(self) -> Charge { @charge_for(4, 2) }

// The pieces are in the floor's own coordinates.
pub fn Tariff.cost_of(self, floor: Floor, pieces: [Piece]) -> Cost {
  claim result == @of_layout(floor, pieces)

  pieces.sum(piece => @charge(floor, piece.row, piece.column, piece.shape).cost())
}

// Returns the fewest flaws that any tile could give a piece in this place.
fn Tariff.flaws(self, floor: Floor, row: Int, column: Int, shape: Shape) -> Flaws {
  claim result == @flaws_at(floor, row, column, shape)

  if shape.cuts == 0 { return 0 }
  (height, width) = (shape.height, shape.width)
  is_shown_down = @standard.hides_cuts
    and floor.has_any(row - 1, column, 1, width)
    and floor.has_any(row + height, column, 1, width)
  is_shown_across = @standard.hides_cuts
    and floor.has_any(row, column - 1, height, 1)
    and floor.has_any(row, column + width, height, 1)
  @flaws_if(shape, is_shown_down, is_shown_across)
}

// Takes whether a cut would be on show at both the top and the bottom, and at both left and right.
pub fn Tariff.flaws_if(self, shape: Shape, is_shown_down: Bool, is_shown_across: Bool) -> Flaws {
  down = Int(is_shown_down) + Int(@standard.is_thin(shape.height))
  across = Int(is_shown_across) + Int(@standard.is_thin(shape.width))
  if shape.cuts == 0 { return 0 }
  if shape.cuts == 2 { return down + across }
  if @longest[shape.width] <= shape.height { return across }
  if @longest[shape.height] <= shape.width { return down }
  min(down, across)
}
