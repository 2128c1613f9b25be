import ./tiles { Side, Tile, TileSize }

pub fn whole(a: Side, b: Side) -> Tile { Tile { size: TileSize.of_sides(a, b), may_cut: false } }
pub fn cuttable(a: Side, b: Side) -> Tile { Tile { size: TileSize.of_sides(a, b), may_cut: true } }
