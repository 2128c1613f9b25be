// Lets pieces with one cut share a tile. A piece is named by its position in the layout, which is
// its order in the cut list.
import sorted { SortedMap }
import ./layout { Layout, Piece }
import ./tiles { Shape }

pub data Source {
  offcut_of: Size?,   // This is none for a new tile.
  spare_length: Int,  // The length of the piece's own offcut, or 0 if it leaves none.
}

const own_tile = Source { offcut_of: none, spare_length: 0 }

pub fn unshared(layout: Layout) -> List<Source> { List.filled(layout.pieces.size, own_tile) }

// Returns a source for each piece.
//
// A tile's first two pieces each keep one of its factory ends. Any later piece is sawn at both
// ends, so one that needs a factory end passes over the offcuts that have none.
pub fn share(layout: Layout) -> List<Source> {
  var sources = List<Source>(), ends = Pile.new(), middles = Pile.new()
  for at, piece in layout.pieces {
    if piece.shape.cuts != 1 {
      sources.push(own_tile)
      continue
    }

    strip = Strip.of(piece.shape)
    end = ends.shortest_for(strip)
    needs_end = layout.standard.needs_factory_end(layout.room, piece)
    offcut = better(end, if needs_end { none } else { middles.shortest_for(strip) })
    spare_length = (offcut?.length else strip.tile_length) - strip.length
    sources.push(Source { offcut_of: offcut?.left_by, spare_length })

    spare = Offcut { length: spare_length, left_by: at }
    if offcut is some(taken) {
      if taken == end { ends.remove(strip, taken) } else { middles.remove(strip, taken) }
      if spare.length > 0 { middles.add(strip, spare) }
    } else {
      ends.add(strip, spare)
    }
  }

  sources
}

// True if there's a source for each of this many pieces, and each offcut is left before it's taken.
pub spec fn are_in_order(sources: [Source], piece_count: Int) -> Bool {
  sources.size == piece_count and every at, source in sources {
    if source.offcut_of is some(earlier) { earlier < at }
  }
}

pub spec fn bought_for(pieces: [Piece], sources: [Source]) -> [Piece] {
  range_list(0, pieces.size)
    .flat_map(at => if sources[at].offcut_of is none { [pieces[at]] } else { [] })
}

// Returns the pieces that a tile has to be bought for.
pub fn from_new_tiles(pieces: [Piece], sources: [Source]) -> List<Piece> {
  var found = List<Piece>()
  for at, piece in pieces {
    if sources[at].offcut_of is none { found.push(piece) }
  }

  found
}

// A piece with one cut. Its breadth and its tile's length are the two sides of the tile.
data Strip { breadth: Int, length: Int, tile_length: Int }

fn Strip.of(shape: Shape) -> Strip {
  size = shape.tile.size
  breadth = if max(shape.height, shape.width) == size.long { size.long } else { size.short }
  Strip {
    breadth,
    length: shape.height + shape.width - breadth,
    tile_length: size.short + size.long - breadth,
  }
}

data Offcut { length: Int, left_by: Size }

fn better(first: Offcut?, second: Offcut?) -> Offcut? {
  a = first else return second
  b = second else return first
  if (a.length, a.left_by) < (b.length, b.left_by) { a } else { b }
}

// The offcuts that no piece has taken, in order of their breadth, their tile's length, their own
// length and the piece that left them.
type Pile { offcuts: SortedMap<(Int, Int, Int, Size), ()> }

fn Pile.new() -> Pile { Pile { offcuts: SortedMap.new() } }

fn Pile.add(edit self, strip: Strip, offcut: Offcut) {
  _ = @offcuts.put((strip.breadth, strip.tile_length, offcut.length, offcut.left_by), ())
}

fn Pile.remove(edit self, strip: Strip, offcut: Offcut) {
  _ = @offcuts.remove((strip.breadth, strip.tile_length, offcut.length, offcut.left_by))
}

fn Pile.shortest_for(self, strip: Strip) -> Offcut? {
  var long_enough = @offcuts.iter().at_least((strip.breadth, strip.tile_length, strip.length, 0))
  (breadth, tile_length, length, left_by) = (try long_enough.next()).key
  if breadth != strip.breadth or tile_length != strip.tile_length { return none }
  Offcut { length, left_by }
}
