// floor-tiles [ROOM] --tile SIZE... --cuttable SIZE... [--hide-cuts] [--min-strip N]
// [--offcuts] [--memory SIZE]
//
// Reads a drawing of a room from the named file, or from standard input if there's none, and prints
// a layout and a shopping list.
import cli
import io
import ./flaws { Standard }
import ./memory
import ./offcuts
import ./report
import ./room { Room }
import ./solver
import ./tiles { Side, Tile, TileSize }

// Lays tiles with the fewest cuts, so that four corners never meet.
//
// In ROOM, draw floor as '.', a fixture or wall as '#', and outside as a space. A tile's size is in
// squares of that drawing, as in 2x3. With --hide-cuts or --min-strip, the fewest flaws come first.
data Options {
  room: cli.File?,
  whole: List<TileSize>,  // a tile that mustn't be cut
  cuttable: List<TileSize>,  // a tile that may be cut
  hide_cuts: Bool,  // count a cut edge with floor along it as a flaw
  min_strip: Side?,  // count a cut that leaves fewer than N squares as a flaw
  offcuts: Bool,  // cut pieces from what's left of earlier ones, and buy fewer tiles
  memory: memory.Limit = memory.Limit { bytes: 64 << 20 },  // the most memory to use
}
  where whole.size + cuttable.size > 0, "give at least one --tile or --cuttable",
    Set.of(whole + cuttable).size == whole.size + cuttable.size, "give each size of tile only once"

Options is cli.Cli {
  room as "ROOM",
  whole as "-t --tile SIZE",
  cuttable as "-c --cuttable SIZE",
  min_strip as "--min-strip N",
  memory as "-m --memory SIZE"
}

fn Options.stock(self) -> List<Tile> {
  claim every tile: Tile {
    result.has(tile) == if tile.may_cut { @cuttable.has(tile.size) } else { @whole.has(tile.size) }
  }

  @whole.map(size => Tile { size, may_cut: false })
    + @cuttable.map(size => Tile { size, may_cut: true })
}

type Failure =
  | no_layout
  | bad_input(LogLine)
  | output_lost(LogLine)
  | too_many_tiles
  | drawing_too_large
  | none_found

// A square's symbol, and a line's ending and trailing blanks.
const max_input_bytes_per_square = 4

fn read_room(file: cli.File?, max_squares: Size) -> Room {
  claim never fails :no_layout
  claim never fails :none_found

  max_bytes = max_input_bytes_per_square * max_squares
  drawing = io.reader_or_stdin(file?.path()).read_all(max_bytes) catch e {
    fail if e.reason is :too_large { Failure.drawing_too_large } else { Failure.bad_input("{e}") }
  }

  room = Room.parse(drawing.utf8_lossy()) catch e { fail Failure.bad_input("{e}") }
  if room.height() * room.width > max_squares { fail Failure.drawing_too_large }
  room
}

fn run(options: Options) {
  // What the search is given.

  // It's the room that was drawn, with the tiles and the options about flaws that were given.
  claim before solver.solve(room, stock, _, standard) {
    stock == options.stock()
      and standard.hides_cuts == options.hide_cuts
      and standard.min_strip == options.min_strip
      and last Room.parse returned drawn
      and drawn == room
  }

  // Its budgets depend only on the limit, the drawing and the tiles, and not on --offcuts.
  claim before solver.solve(room, stock, budgets, _) {
    budgets == options.memory.budgets(room.height() * room.width, stock.size)
  }

  // No budget is more than the program, the drawing and the tiles leave of the limit.
  claim before solver.solve(room, stock, budgets, _) {
    every bytes in budgets {
      options.memory.has_room_for(room.height() * room.width, stock.size, bytes)
    }
  }

  // It isn't run twice, so there's only one outcome to report.
  claim solver.solve.calls.size <= 1

  // What the report is given.

  // The layout and the verdict are the search's own.
  claim before report.write(layout, _, _, has_filled_memory, _) {
    last solver.solve returned outcome
      and outcome.layout == layout
      and outcome.has_filled_memory == has_filled_memory
  }

  // Tiles are shared just when --offcuts is given.
  claim before report.write(layout, sources, _, _, _) {
    if options.offcuts {
      last offcuts.share(layout) returned shared and shared == sources
    } else {
      every source in sources { source.offcut_of is none }
    }
  }

  // The fitter is told to keep the factory end wherever an unlisted sawn end would be on show.
  claim before report.write(layout, sources, _, _, _) {
    every at, source in sources {
      if source.offcut_of is not none
          and layout.standard.needs_factory_end(layout.room, layout.pieces[at]) {
        report.names_factory_end(layout, sources, at)
      }
    }
  }

  // How the run ends.

  // It prints just the report.
  claim if succeeds {
    last report.write returned text and io.printed() == text.bytes
  }

  // A room is only called impossible if the search found no layout, and didn't fill the memory.
  claim if fails :no_layout {
    last solver.solve returned outcome and outcome.layout is none and not outcome.has_filled_memory
  }

  // A fitter who may cut a tile larger than 1x1 is never left without a layout.
  claim if fails :no_layout or fails :none_found {
    every size in options.cuttable { size.long == 1 }
  }

  (stock, limit) = (options.stock(), options.memory)
  max_squares = Size.of(limit.max_squares(stock.size)) else fail Failure.too_many_tiles
  room = read_room(options.room, max_squares)
  budgets = limit.budgets(room.height() * room.width, stock.size)
  standard = Standard { hides_cuts: options.hide_cuts, min_strip: options.min_strip }
  outcome = solver.solve(room, stock, budgets, standard) catch e { fail Failure.bad_input("{e}") }
  some(layout) = outcome.layout else {
    fail if outcome.has_filled_memory { Failure.none_found } else { Failure.no_layout }
  }

  sources = if options.offcuts { offcuts.share(layout) } else { offcuts.unshared(layout) }
  text = report.write(layout, sources, stock, outcome.has_filled_memory, limit)
  io.with_stdout(add => add(text)) catch e { fail Failure.output_lost("{e}") }
}

fn main() -> u8 {
  claim (result == 1) == (run failed :no_layout)

  options = cli.read<Options>("floor-tiles") catch e { return cli.report(e) }
  run(options) catch failure {
    return match failure {
      :no_layout => stop(1, "no layout exists. Try a smaller tile, or let one be cut")
      :bad_input(message) => stop(2, message)
      :output_lost(message) => stop(3, "the output is incomplete: {message}")
      :too_many_tiles => stop(4, "there are too many tiles for {options.memory}. Raise --memory")
      :drawing_too_large => stop(4, "the drawing is too large for {options.memory}. Raise --memory")
      :none_found =>
        stop(4, "no layout was found within {options.memory}, but one may exist. Raise --memory")
    }
  }

  0
}

fn stop(exit_code: u8, message: LogLine) -> u8 { io.report(exit_code, "floor-tiles: {message}") }
