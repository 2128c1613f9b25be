// What a layout costs: its cuts, and then its pieces to break a tie. The cuts are in the high half
// of one number, so costs are added and compared in one instruction.
import ./tiles { Cuts }

pub type Cost = Int

const piece_bits = 32

pub fn of_piece(cuts: Cuts) -> Cost { (cuts << piece_bits) + 1 }

pub const unlimited: Cost = Int.max_value()
