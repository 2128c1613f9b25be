// What a layout costs: a major count, such as its cuts, and then a minor one to break a tie, such
// as its pieces. A Tariff says what they count. The major is in the high half of one number, so
// costs are added and compared in one instruction.

pub type Cost = Int

const minor_bits = 32

pub fn of(major_count: Int, minor_count: Int) -> Cost { (major_count << minor_bits) + minor_count }

pub fn major(cost: Cost) -> Int { cost >> minor_bits }
pub fn minor(cost: Cost) -> Int { cost % (1 << minor_bits) }

pub const unlimited: Cost = Int.max_value()
