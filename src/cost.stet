// What a layout costs: its cuts, and then its pieces to break a tie. The cuts are in the high half
// of one number, so costs are added and compared in one instruction.
import ./layout { Piece }
import ./tiles { Cuts }

pub type Cost = Int

const piece_bits = 32

pub fn of(cut_count: Int, piece_count: Int) -> Cost { (cut_count << piece_bits) + piece_count }
pub fn of_piece(cut_count: Cuts) -> Cost { of(cut_count, 1) }

pub spec fn of_layout(pieces: [Piece]) -> Int {
  (pieces.sum(piece => piece.shape.cuts) << piece_bits) + pieces.size
}

pub fn cuts(cost: Cost) -> Int { cost >> piece_bits }
pub fn pieces(cost: Cost) -> Int { cost % (1 << piece_bits) }

pub const unlimited: Cost = Int.max_value()
