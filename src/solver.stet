// Takes a room and its tiles to a checked layout. Everything below this works on the floor as the
// sweep sees it, in these levels:
// - tiers.stet searches within each tier of the memory in turn.
// - stages.stet runs the searches that one tier takes.
// - search.stet runs the sweeps that one search takes.
part solver_proofs

import system
import ./bond
import ./edge
import ./flaws { Standard }
import ./floor { Floor }
import ./layout { Layout, Piece }
import ./memory
import ./room { Room }
import ./search { search_by_tariff, sweeps_missed_nothing }
import ./solution { Solution }
import ./stages { has_fewest_flaws, has_fewest_pieces, is_layout }
import ./tariff { Tariff, no_layout_is_overcharged, no_piece_is_undercharged }
import ./tiers { admits_filling_last_budget, search_in_tiers }
import ./tiles { Shape, Tile }
import ./view { View, every_layout_can_be_swept }

pub data TooWide { width: Int, max_width: Int }

pub TooWide is Shown {
  fn text(self) -> LogLine {
    width = system.unquoted_line(@width.with_commas())
    "the floor is {width} squares across, and the edge holds {@max_width} with these tiles. Draw it with larger squares"
  }
}

// Unless the search filled the memory, the layout has the fewest flaws and then the fewest cuts,
// and none means that there's no layout at all. It may also be known that none with as few of both
// has fewer pieces.
pub data Outcome { layout: Layout?, has_filled_memory: Bool, has_fewest_pieces: Bool }

// Each budget is the bytes for one search. Gives the edge as few words as it can, since each one
// takes time and memory.
pub fn solve(
  room: Room,
  stock: [Tile],
  budgets: [Size],
  standard: Standard = Standard {},
) -> Outcome {
  proved require budgets.size > 0 and memory.are_rising(budgets)
  claim before search_by_tariff(_, _, _, bytes, _) { budgets.has(bytes) }
  claim if succeeds and result.layout is some(found) {
    found.room == room
      and found.standard == standard
      and layout.keeps_the_rules(room, stock, found.pieces)
  }

  // If a tile larger than 1x1 may be cut, it never gives up, however little memory it has.
  claim if succeeds and stock.any(tile => tile.may_cut and tile.size.long > 1) {
    result.layout is not none
  }

  // It admits to filling the last budget, and there's no layout only if the search found none.
  claim if succeeds {
    admits_filling_last_budget<1>(budgets, result.has_filled_memory)
      and admits_filling_last_budget<2>(budgets, result.has_filled_memory)
      and admits_filling_last_budget<4>(budgets, result.has_filled_memory)
  }

  claim if succeeds {
    result.is_from<1>(budgets) or result.is_from<2>(budgets) or result.is_from<4>(budgets)
  }

  // Unless it filled the memory, no layout has fewer flaws, or as few with fewer cuts.
  claim if succeeds
      and (not result.has_filled_memory or result.has_fewest_pieces)
      and no_sweep_missed_anything() {
    no_layout_is_better(room, stock, standard, result.layout)
  }

  // If the pieces were settled too, nothing has as few of both and fewer pieces.
  claim if succeeds and result.has_fewest_pieces and no_sweep_missed_anything() {
    no_layout_has_fewer_pieces(room, stock, standard, result.layout)
  }

  view = View.of(room)
  floor = view.floor
  shapes = tiles.shapes(stock, floor.height, floor.width)
  proof cuttable_tile_gives_a_bond(floor, shapes, stock)
  can_be_flawed = standard.can_find_flaws() and shapes.any(shape => shape.cuts > 0)
  tariff = Tariff.new(if can_be_flawed { :fewest_flaws } else { :fewest_cuts }, standard, stock)
  per_word = edge.columns_per_word(shapes)
  finding = match floor.width.ceil_div(per_word) {
    1 => search_in_tiers<1>(floor, shapes, tariff, budgets)
    2 => search_in_tiers<2>(floor, shapes, tariff, budgets)
    3 | 4 => search_in_tiers<4>(floor, shapes, tariff, budgets)
    else => fail TooWide { width: floor.width, max_width: 4 * per_word }
  }

  checked = finding.best.map(solution => {
    pieces = make_pieces(view, room, stock, tariff, solution.pieces)
    Layout.checked(room, stock, pieces, standard) else panic("the sweep's layout breaks a rule")
  })

  proof floor_stands_for_room(view, shapes, tariff, room, stock, finding.best, checked)
  Outcome {
    layout: checked,
    has_filled_memory: finding.has_filled_memory,
    has_fewest_pieces: finding.has_fewest_pieces,
  }
}

// Returns the pieces as the drawing has them, each from the tile that gives it the fewest flaws.
fn make_pieces(
  view: View,
  room: Room,
  stock: [Tile],
  tariff: Tariff,
  laid: [Piece],
) -> List<Piece> {
  proved require view.is_of(room), tariff.is_for(stock)
  proved require every piece in laid { piece.shape.is_from(stock) }
  claim is_made_as_charged(view.floor, room, tariff, laid, result)

  var pieces = List<Piece>()
  for at, seen in laid {
    invariant is_made_as_charged(view.floor, room, tariff, laid[..at], pieces)

    drawn = view.as_drawn(seen)
    proof no_piece_is_undercharged(tariff, view, room, stock, drawn, seen)
    pieces.push(tariff.standard.with_best_tile(room, stock, drawn))
  }

  pieces.sorted_by(piece => (piece.row, piece.column))
}
