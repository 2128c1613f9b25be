// Shares out the memory limit. All that grows with the search is allocated before it starts, at a
// size that's worked out here.
import settings

// The program itself, its stack and buffers, the moves for one square, and any ordinary list of
// tiles. The allocator's slack takes up to 3M of this.
const program_bytes = 6 << 20
const ordinary_tile_count = 100

// For each tile beyond those. Nearly all of it is for reading the command line.
const bytes_per_tile = 640

// The drawing, the pieces, the check and the report, for each square of the drawing's rectangle.
const bytes_per_square = 640

const min_bytes = 8 << 20

// With more than this, a node of the trail couldn't be numbered by a u32.
const max_used_bytes = 64 << 30

// The search is run as if with each of these limits in turn, so that a higher limit does all that a
// lower one would. They're far enough apart that the lower ones add little to the time.
const tiers = [min_bytes, 16 << 20, 64 << 20, 256 << 20, 1 << 30, 4 << 30, 16 << 30, max_used_bytes]

// A limit on the whole process.
pub data Limit { bytes: Int } where bytes >= min_bytes

pub Limit is Shown {
  fn text(self) -> Text {
    for (unit, shift) in [("G", 30), ("M", 20), ("K", 10)] {
      if @bytes % (1 << shift) == 0 { return "{@bytes >> shift}{unit}" }
    }

    "{@bytes}"
  }
}

pub Limit is FromText {
  misfit = "must be a size of at least 8M, such as 500M or 2G"

  fn read(text: Str) -> Limit? {
    bytes = try settings.SizeBase.binary.parse_size(text)
    if bytes >= min_bytes { Limit { bytes } } else { none }
  }
}

fn Limit.spare_bytes(self) -> Int { min(@bytes, max_used_bytes) - program_bytes }

fn bytes_for_tiles(count: Size) -> Int { max(count - ordinary_tile_count, 0) * bytes_per_tile }

// The largest drawing, which is negative if the tiles alone don't fit. The two leave at least half
// of the spare memory for the search.
pub fn Limit.max_squares(self, tile_count: Size) -> Int {
  (@spare_bytes() / 2 - bytes_for_tiles(tile_count)).floor_div(bytes_per_square)
}

// True if a search with this many bytes leaves the program, the drawing and the tiles their shares.
pub spec fn Limit.has_room_for(self, squares: Int, tile_count: Int, search_bytes: Int) -> Bool {
  tile_bytes = max(tile_count - ordinary_tile_count, 0) * bytes_per_tile
  program_bytes + squares * bytes_per_square + tile_bytes + search_bytes <= @bytes
}

// Returns what's left for the edge states and their trail, in each tier that's within the limit.
pub fn Limit.budgets(self, squares: Size, tile_count: Size) -> List<Size> {
  require squares <= @max_squares(tile_count)
  claim result.size > 0 and are_rising(result)
  claim every bytes in result {
    bytes >= 1 << 20 and @has_room_for(squares, tile_count, bytes)
  }

  tiers[..tiers.count(tier => tier <= @bytes)].map(tier => budget(tier, squares, tile_count))
}

pub spec fn are_rising(budgets: [Size]) -> Bool {
  every at in 1..budgets.size { budgets[at - 1] < budgets[at] }
}

// A drawing that's too large for the tier takes the rest of its share from the higher limit.
fn budget(tier: Int, squares: Size, tile_count: Size) -> Size {
  spare = tier - program_bytes
  max(spare - squares * bytes_per_square - bytes_for_tiles(tile_count), spare / 2)
}

// A higher limit only adds budgets after those of a lower one.
pub proof fn more_memory_only_adds_budgets(
  low: Limit,
  high: Limit,
  squares: Size,
  tile_count: Size,
) {
  require low.bytes <= high.bytes, squares <= low.max_squares(tile_count)
  claim squares <= high.max_squares(tile_count)
  claim high.budgets(squares, tile_count).first_items(low.budgets(squares, tile_count).size)
    == low.budgets(squares, tile_count)
}
