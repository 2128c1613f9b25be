// What a layout costs: a major count, which is its cuts, and then a minor one to break a tie, which
// is its pieces. The major is in the high half of one number, so costs are added and compared in
// one instruction.
import ./tiles { Cuts }

pub type Cost = Int

const minor_bits = 32

pub fn of(major_count: Int, minor_count: Int) -> Cost { (major_count << minor_bits) + minor_count }
pub fn of_piece(cut_count: Cuts) -> Cost { of(cut_count, 1) }

pub fn major(cost: Cost) -> Int { cost >> minor_bits }
pub fn minor(cost: Cost) -> Int { cost % (1 << minor_bits) }

pub const unlimited: Cost = Int.max_value()
