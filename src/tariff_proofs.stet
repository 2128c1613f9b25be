// What a layout is charged, and why that's just the flaws that it has in the drawing.
part of tariff

pub spec fn Tariff.is_for(self, stock: [Tile]) -> Bool {
  every length: Side, breadth: Side {
    (@longest[breadth] > length) == any tile in stock { tile.can_shorten_to(length, breadth) }
  }
}

pub spec fn Tariff.flaws_at(self, floor: Floor, row: Int, column: Int, shape: Shape) -> Flaws {
  opaque

  claim if shape.cuts == 0 or not @standard.can_find_flaws() { result == 0 }

  (height, width) = (shape.height, shape.width)
  @flaws_if(
    shape,
    @standard.hides_cuts
      and floor.touches(row - 1, column, 1, width)
      and floor.touches(row + height, column, 1, width),
    @standard.hides_cuts
      and floor.touches(row, column - 1, height, 1)
      and floor.touches(row, column + width, height, 1),
  )
}

pub spec fn Tariff.charge_at(self, floor: Floor, row: Int, column: Int, shape: Shape) -> Charge {
  claim result.major <= @dearest().major and result.minor <= @dearest().minor

  @charge_for(@flaws_at(floor, row, column, shape), shape.cuts)
}

pub spec fn Tariff.of_piece(self, floor: Floor, piece: Piece) -> Charge {
  @charge_at(floor, piece.row, piece.column, piece.shape)
}

pub spec fn Tariff.majors(self, floor: Floor, pieces: [Piece]) -> Int {
  pieces.sum(piece => @of_piece(floor, piece).major)
}

pub spec fn Tariff.minors(self, floor: Floor, pieces: [Piece]) -> Int {
  pieces.sum(piece => @of_piece(floor, piece).minor)
}

pub spec fn Tariff.of_layout(self, floor: Floor, pieces: [Piece]) -> Int {
  (@majors(floor, pieces) << 32) + @minors(floor, pieces)
}

pub spec fn Tariff.flaws_in(self, floor: Floor, pieces: [Piece]) -> Int {
  pieces.sum(piece => @flaws_at(floor, piece.row, piece.column, piece.shape))
}

pub proof fn charges_add_up(tariff: Tariff, floor: Floor, pieces: [Piece]) {
  spec flaws = tariff.flaws_in(floor, pieces)
  spec cuts = layout.cuts_in(pieces)
  claim 0 <= flaws <= 4 * pieces.size and 0 <= cuts <= 2 * pieces.size
  claim 0 <= tariff.majors(floor, pieces) <= tariff.dearest().major * pieces.size
  claim 0 <= tariff.minors(floor, pieces) <= tariff.dearest().minor * pieces.size
  claim tariff.minors(floor, pieces) == if tariff.aim is :fewest_flaws { cuts } else { pieces.size }
  claim tariff.majors(floor, pieces) == match tariff.aim {
    :fewest_cuts => cuts
    :fewest_flaws => flaws
    :fewest_pieces(cuts_per_flaw) => cuts_per_flaw * flaws + cuts
  }

  if pieces.size > 0 { charges_add_up(tariff, floor, pieces[..pieces.size - 1]) }
}

pub proof fn aim_changes_no_flaws(tariff: Tariff, aim: Aim, floor: Floor, pieces: [Piece]) {
  claim tariff.with_aim(aim).flaws_in(floor, pieces) == tariff.flaws_in(floor, pieces)

  if pieces.size > 0 {
    aim_changes_no_flaws(tariff, aim, floor, pieces[..pieces.size - 1])
  }
}

// Cropping and flipping the floor changes no flaw.
proof fn flaws_look_the_same(tariff: Tariff, view: View, room: Room, drawn: Piece, seen: Piece) {
  require view.is_of(room), view.shows(drawn, seen)

  spec down = tariff.standard.hides_cuts and shows_down(room, drawn)
  spec across = tariff.standard.hides_cuts and shows_across(room, drawn)
  claim tariff.flaws_at(view.floor, seen.row, seen.column, seen.shape)
    == if view.is_flipped {
      tariff.flaws_if(seen.shape, across, down)
    } else {
      tariff.flaws_if(seen.shape, down, across)
    }

  sides_look_the_same(view, room, drawn, seen)
}

// No way to make a piece has fewer flaws than it's charged for.
proof fn no_piece_is_overcharged(
  tariff: Tariff,
  view: View,
  room: Room,
  stock: [Tile],
  drawn: Piece,
  seen: Piece,
) {
  require tariff.is_for(stock),
    view.is_of(room),
    view.shows(drawn, seen),
    drawn.shape.is_from(stock)
  claim tariff.flaws_at(view.floor, seen.row, seen.column, seen.shape)
    <= tariff.standard.least_flaws(room, drawn)

  flaws_look_the_same(tariff, view, room, drawn, seen)
}

pub proof fn no_layout_is_overcharged(
  tariff: Tariff,
  view: View,
  room: Room,
  stock: [Tile],
  drawn: [Piece],
  seen: [Piece],
) {
  require tariff.is_for(stock), view.is_of(room), seen.size == drawn.size
  require every i in 0..drawn.size {
    view.shows(drawn[i], seen[i]) and drawn[i].shape.is_from(stock)
  }

  claim tariff.flaws_in(view.floor, seen) <= tariff.standard.flaws_in(room, drawn)

  if drawn.size > 0 {
    no_piece_is_overcharged(tariff, view, room, stock, drawn[0], seen[0])
    no_layout_is_overcharged(tariff, view, room, stock, drawn[1..], seen[1..])
  }
}

// The best tile gives a piece no more flaws than it's charged for.
pub proof fn no_piece_is_undercharged(
  tariff: Tariff,
  view: View,
  room: Room,
  stock: [Tile],
  drawn: Piece,
  seen: Piece,
) {
  require tariff.is_for(stock), view.is_of(room), view.shows(drawn, seen)
  require seen.shape.is_from(stock),
    drawn.shape.tile == seen.shape.tile,
    drawn.shape.cuts == seen.shape.cuts
  claim if tariff.standard.with_best_tile(room, stock, drawn) returns made {
    tariff.standard.least_flaws(room, made)
      <= tariff.flaws_at(view.floor, seen.row, seen.column, seen.shape)
  }

  flaws_look_the_same(tariff, view, room, drawn, seen)
  (tile, height, width) = (drawn.shape.tile, drawn.shape.height, drawn.shape.width)
  prove if drawn.shape.cuts == 1 {
    tile.can_shorten_to(height, width) or tile.can_shorten_to(width, height)
  }

  if stock.first_where(other => other.can_shorten_to(height, width)) is some(other) {
    prove other.cuts_for(height, width) == 1
  }

  if stock.first_where(other => other.can_shorten_to(width, height)) is some(other) {
    prove other.cuts_for(height, width) == 1
  }
}
