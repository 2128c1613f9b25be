// Lets pieces with one cut share a tile. A piece is named by its position in the layout, which is
// its order in the cut list.
import sorted { SortedMap }
import ./layout { Layout }
import ./tiles { Shape }

pub data Source {
  offcut_of: Size?,   // This is none for a new tile.
  spare_length: Int,  // The length of the piece's own offcut, or 0 if it leaves none.
}

// Returns a source for each piece.
pub fn share(layout: Layout) -> List<Source> {
  var sources = List<Source>(), pile = Pile.new()
  for at, piece in layout.pieces {
    if piece.shape.cuts != 1 {
      sources.push(Source { offcut_of: none, spare_length: 0 })
      continue
    }

    strip = Strip.of(piece.shape)
    offcut = pile.take_shortest(strip)
    spare_length = (offcut?.length else strip.tile_length) - strip.length
    sources.push(Source { offcut_of: offcut?.left_by, spare_length })
    if spare_length > 0 {
      pile.add(strip, Offcut { length: spare_length, left_by: at })
    }
  }

  sources
}

// A piece with one cut. Its breadth and its tile's length are the two sides of the tile.
data Strip { breadth: Int, length: Int, tile_length: Int }

fn Strip.of(shape: Shape) -> Strip {
  size = shape.tile.size
  breadth = if max(shape.height, shape.width) == size.long { size.long } else { size.short }
  Strip {
    breadth,
    length: shape.height + shape.width - breadth,
    tile_length: size.short + size.long - breadth,
  }
}

data Offcut { length: Int, left_by: Size }

// The offcuts that no piece has taken, in order of their breadth, their tile's length, their own
// length and the piece that left them.
type Pile { offcuts: SortedMap<(Int, Int, Int, Size), ()> }

fn Pile.new() -> Pile { Pile { offcuts: SortedMap.new() } }

fn Pile.add(edit self, strip: Strip, offcut: Offcut) {
  _ = @offcuts.put((strip.breadth, strip.tile_length, offcut.length, offcut.left_by), ())
}

fn Pile.take_shortest(edit self, strip: Strip) -> Offcut? {
  var long_enough = @offcuts.iter().at_least((strip.breadth, strip.tile_length, strip.length, 0))
  key = (try long_enough.next()).key
  (breadth, tile_length, length, left_by) = key
  if breadth != strip.breadth or tile_length != strip.tile_length { return none }
  _ = @offcuts.remove(key)
  Offcut { length, left_by }
}
