// Lets pieces with one cut share a tile. A piece is named by its position in the layout, which is
// its order in the cut list.
part offcuts_proofs

import sorted { SortedMap }
import ./layout { Layout, Piece }
import ./tiles { Shape, Tile }

pub data Source {
  offcut_of: Size?,   // This is none for a new tile.
  spare_length: Int,  // The length of the piece's own offcut, or 0 if it leaves none.
}

const own_tile = Source { offcut_of: none, spare_length: 0 }

pub fn unshared(layout: Layout) -> List<Source> {
  claim result.size == layout.pieces.size and every source in result { source.offcut_of is none }

  List.filled(layout.pieces.size, own_tile)
}

// Returns a source for each piece.
//
// A tile's first two pieces each keep one of its factory ends. Any later piece is sawn at both
// ends, so one that needs a factory end passes over the offcuts that have none.
pub fn share(layout: Layout) -> List<Source> {
  proved require every piece in layout.pieces {
    piece.shape.tile.cuts_for(piece.shape.height, piece.shape.width) == piece.shape.cuts
  }

  claim are_in_order(result, layout.pieces.size)

  // Each piece takes the shortest offcut that it can, and on a tie the one that was left first.
  claim every at in 0..result.size { takes_the_best(layout, result, at) }

  // The tiles that are bought are enough, and no part of one is used twice.
  claim every at in 0..result.size { is_cut_from_source(layout.pieces, result, at) }
  claim takes_no_offcut_twice(result)

  claim adds_no_flaw(layout, result)

  var sources = List<Source>(), ends = Pile.new(), middles = Pile.new()
  for at, piece in layout.pieces {
    invariant sources.size == at and are_in_order(sources, at) and takes_no_offcut_twice(sources)

    // Each piece so far fits its source.
    invariant every each in 0..at { is_cut_from_source(layout.pieces, sources, each) }

    // No piece so far could have taken a shorter offcut.
    invariant every each in 0..at { takes_the_best(layout, sources, each) }
    invariant adds_no_flaw(layout, sources)
    invariant ends.has_only_unused(layout.pieces, sources, true)
    invariant middles.has_only_unused(layout.pieces, sources, false)
    invariant ends.has_every_unused(layout.pieces, sources, true)
    invariant middles.has_every_unused(layout.pieces, sources, false)

    if piece.shape.cuts != 1 {
      proof earlier_choices_stand(layout, sources, own_tile)
      sources.push(own_tile)
      continue
    }

    strip = Strip.of(piece.shape)
    end = ends.shortest_for(strip)
    needs_end = layout.standard.needs_factory_end(layout.room, piece)
    offcut = better(end, if needs_end { none } else { middles.shortest_for(strip) })
    spare_length = (offcut?.length else strip.tile_length) - strip.length
    prove every other in 0..at {
      if could_take(layout, sources, at, other) {
        offcut is some(best)
          and (best.length, Int(best.left_by)) <= (sources[other].spare_length, other)
      }
    }

    source = Source { offcut_of: offcut?.left_by, spare_length }
    proof earlier_choices_stand(layout, sources, source)
    sources.push(source)

    // Nothing unused is shorter than the better of the two piles' shortest.
    prove takes_the_best(layout, sources, at)

    spare = Offcut { length: spare_length, left_by: at }
    if offcut is some(taken) {
      if taken == end { ends.remove(strip, taken) } else { middles.remove(strip, taken) }
      if spare.length > 0 { middles.add(strip, spare) }
    } else {
      ends.add(strip, spare)
    }
  }

  sources
}

// Returns the pieces that a tile has to be bought for.
pub fn from_new_tiles(pieces: [Piece], sources: [Source]) -> List<Piece> {
  proved require sources.size == pieces.size
  claim result == bought_for(pieces, sources)
  claim every piece in result { pieces.has(piece) }
  claim if sources.all(source => source.offcut_of is none) { result == pieces }

  // Sharing never means buying more of any tile.
  claim every tile: Tile {
    result.count(piece => piece.shape.tile == tile)
      <= pieces.count(piece => piece.shape.tile == tile)
  }

  var found = List<Piece>()
  for at, piece in pieces {
    if sources[at].offcut_of is none { found.push(piece) }
  }

  found
}

// A piece with one cut. Its breadth and its tile's length are the two sides of the tile.
data Strip { breadth: Int, length: Int, tile_length: Int }

fn Strip.of(shape: Shape) -> Strip {
  claim if shape.tile.cuts_for(shape.height, shape.width) == 1 { result.measures(shape) }

  size = shape.tile.size
  breadth = if max(shape.height, shape.width) == size.long { size.long } else { size.short }
  Strip {
    breadth,
    length: shape.height + shape.width - breadth,
    tile_length: size.short + size.long - breadth,
  }
}

data Offcut { length: Int, left_by: Size }

fn better(first: Offcut?, second: Offcut?) -> Offcut? {
  a = first else return second
  b = second else return first
  if (a.length, a.left_by) < (b.length, b.left_by) { a } else { b }
}

// An offcut's breadth, its tile's length, its own length and the piece that left it.
type Label = (Int, Int, Int, Size)

fn label_of(strip: Strip, offcut: Offcut) -> Label {
  (strip.breadth, strip.tile_length, offcut.length, offcut.left_by)
}

// Offcuts that no piece has taken.
type Pile { offcuts: SortedMap<Label, ()> }
  claim @offcuts.is_valid()

fn Pile.new() -> Pile { Pile { offcuts: SortedMap.new() } }

fn Pile.add(edit self, strip: Strip, offcut: Offcut) {
  claim every label: Label {
    @offcuts.has(label) == ((old @offcuts).has(label) or label == label_of(strip, offcut))
  }

  _ = @offcuts.put(label_of(strip, offcut), ())
}

fn Pile.remove(edit self, strip: Strip, offcut: Offcut) {
  claim every label: Label {
    @offcuts.has(label) == ((old @offcuts).has(label) and label != label_of(strip, offcut))
  }

  _ = @offcuts.remove(label_of(strip, offcut))
}

fn Pile.shortest_for(self, strip: Strip) -> Offcut? {
  claim if result is some(offcut) {
    @offcuts.has(label_of(strip, offcut)) and offcut.length >= strip.length
  }

  claim every other: Offcut {
    if @offcuts.has(label_of(strip, other)) and other.length >= strip.length {
      result is some(offcut) and (offcut.length, offcut.left_by) <= (other.length, other.left_by)
    }
  }

  var long_enough = @offcuts.iter().at_least((strip.breadth, strip.tile_length, strip.length, 0))
  (breadth, tile_length, length, left_by) = (try long_enough.next()).key
  if breadth != strip.breadth or tile_length != strip.tile_length { return none }
  Offcut { length, left_by }
}
