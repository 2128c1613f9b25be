// floor-tiles [ROOM] --tile SIZE... --cuttable SIZE...
//
// Reads a drawing of a room from the named file, or from standard input if there's none, and prints
// a layout and a shopping list.
import cli
import io
import ./report
import ./room { Room }
import ./search
import ./tiles { Tile, TileSize }

// Lays tiles with the fewest cuts, so that four corners never meet.
//
// In ROOM, draw floor as '.', a fixture or wall as '#', and outside as a space. A tile's size is in
// squares of that drawing, as in 2x3.
data Options {
  room: cli.File?,
  whole: List<TileSize>,     // a tile that mustn't be cut
  cuttable: List<TileSize>,  // a tile that may be cut
}
  where whole.size + cuttable.size > 0, "give at least one --tile or --cuttable",
    Set.of(whole + cuttable).size == whole.size + cuttable.size, "give each size of tile only once"

Options is cli.Cli {
  room as "ROOM", whole as "-t --tile SIZE", cuttable as "-c --cuttable SIZE"
}

fn Options.stock(self) -> List<Tile> {
  @whole.map(size => Tile { size, may_cut: false })
    + @cuttable.map(size => Tile { size, may_cut: true })
}

const no_layout: u8 = 1
const bad_input: u8 = 2
const output_lost: u8 = 3

fn read_room(file: cli.File?) -> Room {
  Room.parse(io.reader_or_stdin(file?.path()).read_all().utf8_lossy())
}

fn main() -> u8 {
  options = cli.read<Options>("floor-tiles") catch e { return cli.report(e) }
  stock = options.stock()
  room = read_room(options.room) catch e { return io.report(bad_input, "floor-tiles: {e}") }
  found = search.solve(room, stock) catch e { return io.report(bad_input, "floor-tiles: {e}") }
  layout = found else return io.report(
    no_layout,
    "floor-tiles: no layout exists. Try a smaller tile, or let one be cut",
  )

  io.with_stdout(add => add(report.write(layout, stock))) catch e {
    return io.report(output_lost, "floor-tiles: the output is incomplete: {e}")
  }

  0
}
