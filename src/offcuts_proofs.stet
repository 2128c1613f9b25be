// The terms for the claims about offcuts.
part of offcuts

// True if there's a source for each of this many pieces, and each offcut is left before it's taken.
pub spec fn are_in_order(sources: [Source], piece_count: Int) -> Bool {
  sources.size == piece_count and every at, source in sources {
    if source.offcut_of is some(earlier) { earlier < at }
  }
}

pub spec fn bought_for(pieces: [Piece], sources: [Source]) -> [Piece] {
  range_list(0, pieces.size)
    .flat_map(at => if sources.get(at)?.offcut_of is none { [pieces[at]] } else { [] })
}

// True if the tile's sides are this breadth and length, and one cut across it leaves the shape.
spec fn Strip.measures(self, shape: Shape) -> Bool {
  size = shape.tile.size
  0 < @length < @tile_length
    and ((@breadth == size.short and @tile_length == size.long)
      or (@breadth == size.long and @tile_length == size.short))
    and ((@breadth == shape.height and @length == shape.width)
      or (@breadth == shape.width and @length == shape.height))
}

spec fn are_alike(a: Piece, b: Piece) -> Bool {
  a.shape.cuts == 1
    and b.shape.cuts == 1
    and a.shape.tile.size == b.shape.tile.size
    and Strip.of(a.shape).breadth == Strip.of(b.shape).breadth
}

spec fn length_of(piece: Piece) -> Int { Strip.of(piece.shape).length }

// True if the piece and its offcut add up to just what it's cut from.
spec fn is_cut_from_source(pieces: [Piece], sources: [Source], at: Int) -> Bool {
  (piece, source) = (pieces[at], sources[at])
  source.spare_length >= 0
    and if source.offcut_of is some(earlier) {
      earlier < at
        and are_alike(piece, pieces[earlier])
        and length_of(piece) + source.spare_length == sources[earlier].spare_length
    } else if piece.shape.cuts == 1 {
      length_of(piece) + source.spare_length == Strip.of(piece.shape).tile_length
    } else {
      source.spare_length == 0
    }
}

spec fn is_taken_before(sources: [Source], left_by: Int, end: Int) -> Bool {
  any at in 0..end { sources[at].offcut_of == left_by }
}

spec fn takes_no_offcut_twice(sources: [Source]) -> Bool {
  every later in 0..sources.size {
    every at in 0..later {
      sources[at].offcut_of is none or sources[at].offcut_of != sources[later].offcut_of
    }
  }
}

spec fn could_take(layout: Layout, sources: [Source], at: Int, left_by: Int) -> Bool {
  piece = layout.pieces[at]
  are_alike(piece, layout.pieces[left_by])
    and length_of(piece) <= sources[left_by].spare_length
    and not is_taken_before(sources, left_by, at)
    and (sources[left_by].offcut_of is none
      or not layout.standard.needs_factory_end(layout.room, piece))
}

spec fn takes_the_best(layout: Layout, sources: [Source], at: Int) -> Bool {
  every other in 0..at {
    if could_take(layout, sources, at, other) {
      sources[at].offcut_of is some(taken)
        and (sources[taken].spare_length, Int(taken)) <= (sources[other].spare_length, other)
    }
  }
}

proof fn earlier_choices_stand(layout: Layout, sources: [Source], next: Source) {
  require sources.size < layout.pieces.size, are_in_order(sources, sources.size)
  require every at in 0..sources.size { takes_the_best(layout, sources, at) }
  claim every at in 0..sources.size { takes_the_best(layout, sources + [next], at) }
}

// True if no piece that needs a factory end is its tile's third or a later one.
spec fn adds_no_flaw(layout: Layout, sources: [Source]) -> Bool {
  every at, source in sources {
    if source.offcut_of is some(earlier) and sources[earlier].offcut_of is not none {
      not layout.standard.needs_factory_end(layout.room, layout.pieces[at])
    }
  }
}

// True if each offcut in the pile is one that's still to be had, and has a factory end or not.
spec fn Pile.has_only_unused(
  self,
  pieces: [Piece],
  sources: [Source],
  has_factory_end: Bool,
) -> Bool {
  every label: Label {
    if @offcuts.has(label) {
      (breadth, tile_length, length, at) = label
      at < sources.size
        and pieces[at].shape.cuts == 1
        and breadth == Strip.of(pieces[at].shape).breadth
        and tile_length == Strip.of(pieces[at].shape).tile_length
        and length == sources[at].spare_length
        and (sources[at].offcut_of is none) == has_factory_end
        and not is_taken_before(sources, at, sources.size)
    }
  }
}

spec fn Pile.has_every_unused(
  self,
  pieces: [Piece],
  sources: [Source],
  has_factory_end: Bool,
) -> Bool {
  every at, source in sources {
    if source.spare_length > 0
        and (source.offcut_of is none) == has_factory_end
        and not is_taken_before(sources, at, sources.size) {
      offcut = Offcut { length: source.spare_length, left_by: at }
      @offcuts.has(label_of(Strip.of(pieces[at].shape), offcut))
    }
  }
}
