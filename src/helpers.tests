import random
import ./flaws { Standard }
import ./floor { Floor }
import ./frontier
import ./layout { Piece }
import ./memory
import ./room { Room }
import ./tariff { Tariff }
import ./tiles { Shape, Side, Tile, TileSize }
import ./view { View }

pub fn whole(a: Side, b: Side) -> Tile { Tile { size: TileSize.of_sides(a, b), may_cut: false } }
pub fn cuttable(a: Side, b: Side) -> Tile { Tile { size: TileSize.of_sides(a, b), may_cut: true } }

pub fn whole_shape(height: Side, width: Side) -> Shape {
  Shape { height, width, tile: whole(height, width), cuts: 0 }
}

pub fn rectangle(height: Int, width: Int) -> Text { "{".".repeat(width)}\n".repeat(height) }

// Draws each way to put fixtures in a rectangle that leaves some floor.
pub fn every_drawing(height: Int, width: Int) -> List<Text> {
  List.filled_by((1 << (height * width)) - 1, fixtures => {
    squares = List.filled_by(height * width, at => if (fixtures >> at) & 1 == 1 {
      u8('#')
    } else {
      u8('.')
    })

    squares.chunks(width).map(row => row.utf8_lossy()).join("\n")
  })
}

// Draws a room of up to this many squares each way. About one square in seven is a fixture.
pub fn random_drawing(edit rng: random.Rng, max_side: Int) -> Text {
  (height, width) = (1 + rng.below(max_side), 1 + rng.below(max_side))
  always_floor = rng.below(height * width)
  var drawing = ""
  for at in 0..height * width {
    drawing.push(if at != always_floor and rng.below(7) == 0 { '#' } else { '.' })
    if (at + 1) % width == 0 { drawing.push('\n') }
  }

  drawing
}

pub fn random_stock(edit rng: random.Rng) -> List<Tile> {
  List.filled_by(1 + rng.below(3), _ => Tile {
    size: TileSize.of_sides(1 + rng.below(2 + rng.below(3)), 1 + rng.below(4)),
    may_cut: rng.below(2) == 0,
  })
}

// At least one of the two options is given.
pub fn random_standard(edit rng: random.Rng) -> Standard {
  if rng.below(3) == 0 { return Standard { hides_cuts: true } }
  Standard { hides_cuts: rng.below(3) > 0, min_strip: 1 + rng.below(4) }
}

// Returns what a search is given for this drawing and these tiles.
pub fn floor_and_shapes(drawing: Str, stock: [Tile]) -> (Floor, List<Shape>) {
  floor = View.of(Room.parse(drawing)).floor
  shapes = tiles.shapes(stock, floor.height, floor.width)
  (floor, shapes)
}

// The budgets of a high limit, which begin with the least that a search is ever given.
pub const ample = memory.Limit { bytes: 256 << 20 }.budgets(2000, 1)
pub const top_budget = ample[ample.size - 1]

pub fn bytes_for(states: Size) -> Size { states * frontier.bytes_per_state(1) }

pub fn random_few_states(edit rng: random.Rng) -> Size { 1 + rng.below(1 << rng.below(7)) }

pub fn by_cuts() -> Tariff { Tariff.new(:fewest_cuts, Standard {}, []) }

// Takes pieces from the room's floor to the drawing's coordinates and reading order.
pub fn as_drawn(room: Room, pieces: [Piece]) -> List<Piece> {
  view = View.of(room)
  pieces.map(piece => view.as_drawn(piece)).sorted_by(piece => (piece.row, piece.column))
}

pub const house_stocks: List<List<Tile>> = [
  [cuttable(3, 6)],
  [whole(3, 3), cuttable(3, 6)],
  [whole(2, 2), whole(4, 4), cuttable(2, 4), cuttable(4, 6)],
]

const house = embed "../examples/house/"

pub fn house_room(name: Str) -> Text {
  (house.first_where(file => file.0 == "{name}.txt") else panic("no such room")).1.utf8_lossy()
}
