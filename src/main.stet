// floor-tiles [ROOM]
//
// Reads a drawing of a room from the named file, or from standard input if there's none.
import cli
import io
import ./room { Room }

// Reads a drawing of a room.
data Options { room: cli.File? }

Options is cli.Cli { room as "ROOM" }

fn read_room(file: cli.File?) -> Room {
  Room.parse(io.reader_or_stdin(file?.path()).read_all().utf8_lossy())
}

fn main() -> u8 {
  options = cli.read<Options>("floor-tiles") catch e { return cli.report(e) }
  room = read_room(options.room) catch e { return io.report(2, "floor-tiles: {e}") }
  Console.print("{room.height()} rows and {room.width} columns")
  0
}
