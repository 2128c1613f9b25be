// Draws a layout with box-drawing characters. Each square is four characters by two lines, counting
// the joints above it and on its left, which is about square in a terminal.
part picture_proofs

import ./layout { Layout, Piece, covers, has_corner }

// What's on a square.
type Cover = piece(Int) | fixture | nothing

pub fn draw(layout: Layout) -> Text {
  claim result.bytes == drawn(layout)

  grid = Grid.of(layout)
  margin = "{grid.height}".size + 1
  var picture = ""
  add_line(edit picture, heading(grid.width, margin))
  for row in 0..grid.height {
    invariant picture.bytes
      == ended(drawn_heading(grid.width, margin))
        + range_list(0, row).flat_map(each => drawn_row(layout, each, margin))

    add_line(edit picture, grid.line_above(row, margin, proof_only(layout)))
    add_line(edit picture, grid.line_through(row, margin, layout))
  }

  add_line(edit picture, grid.line_above(grid.height, margin, proof_only(layout)))
  picture
}

fn add_line(edit picture: Text, take line: Text) {
  claim picture.bytes == (old picture).bytes + ended((old line).bytes)

  while line.ends_with(" ") { line.truncate(line.size - 1) }

  picture.add("{line}\n")
}

fn heading(width: Size, margin: Size) -> Text {
  claim result.bytes == drawn_heading(width, margin)

  var line = " ".repeat(margin)
  for column in 0..width {
    spec before = line.bytes

    // A number of four digits or more takes the space over two squares.
    number = column + 1
    if number < 1000 {
      line.add("{"{number}".pad_start(3)} ")
    } else if number % 2 == 0 {
      line.add("{number}".pad_end(8))
    }

    prove line.bytes == before + drawn_number(number)
  }

  line
}

fn Grid.line_above(self, row: Size, margin: Size, layout: ProofOnly<Layout>) -> Text {
  proved require @shows(layout)
  claim result.bytes == drawn_above(layout, row, margin)

  var line = " ".repeat(margin)
  for column in 0..@width + 1 {
    invariant line.bytes
      == repeated_byte(' ', margin)
        + range_list(0, column).flat_map(each => top_of_square(layout, row, each))

    proof joints_are_edges(self, layout, row, column)
    spec before = line.bytes
    line.add(@corner(row, column))
    prove line.bytes == before + drawn_corner(layout, row, column)
    line.add(joint(@at(row - 1, column), @at(row, column), "─").repeat(3))
    prove line.bytes == before + top_of_square(layout, row, column)
  }

  line
}

fn Grid.line_through(self, row: Size, margin: Size, layout: Layout) -> Text {
  proved require @shows(layout)
  claim result.bytes == drawn_through(layout, row, margin)

  var line = "{row + 1} ".pad_start(margin)
  for column in 0..@width + 1 {
    invariant line.bytes
      == padded(row + 1, margin - 1)
        + " ".bytes
        + range_list(0, column).flat_map(each => middle_of_square(layout, row, each))

    proof joints_are_edges(self, layout, row, column)
    proof only_one_piece_covers(self, layout, row, column)
    spec before = line.bytes
    line.add(joint(@at(row, column - 1), @at(row, column), "│"))
    line.add(match @at(row, column) {
      :piece(index) => mark(layout, layout.pieces[index])
      :fixture => "░░░"
      :nothing => "   "
    })

    prove line.bytes == before + middle_of_square(layout, row, column)
  }

  line
}

fn mark(layout: Layout, piece: Piece) -> Str {
  if layout.standard.flaws(layout.room, piece) > 0 {
    " ! "
  } else if piece.shape.cuts > 0 {
    " * "
  } else {
    "   "
  }
}

fn is_joint(a: Cover, b: Cover) -> Bool { a != b and (a is :piece(_) or b is :piece(_)) }

fn joint(a: Cover, b: Cover, line: Str) -> Str {
  if is_joint(a, b) { line } else if a is :fixture and b is :fixture { "░" } else { " " }
}

type Grid { height: Size, width: Size, squares: List<Cover> }

fn Grid.of(layout: Layout) -> Grid {
  claim result.shows(layout)

  (height, width) = (layout.room.height(), layout.room.width)
  var squares = List.filled_by(height * width, at => {
    if layout.room.at(at / width, at % width) is :fixture { Cover.fixture } else { Cover.nothing }
  })

  for index, piece in layout.pieces {
    proof piece_is_inside(layout, index)
    for row in piece.row..piece.row + piece.shape.height {
      invariant every r in 0..height {
        every c in 0..width {
          is_painted(squares[r * width + c], layout, if r < row { index + 1 } else { index }, r, c)
        }
      }

      start = row * width + piece.column
      squares[start..start + piece.shape.width].fill(:piece(index))
    }
  }

  Grid { height, width, squares }
}

fn Grid.at(self, row: Int, column: Int) -> Cover {
  if 0 <= row < @height and 0 <= column < @width {
    @squares[row * @width + column]
  } else {
    :nothing
  }
}

// Draws the point at the top left of a square.
fn Grid.corner(self, row: Int, column: Int) -> Str {
  (a, b) = (@at(row - 1, column - 1), @at(row - 1, column))
  (c, d) = (@at(row, column - 1), @at(row, column))
  if [a, b, c, d].all(cover => cover is :fixture) { return "░" }
  junction(is_joint(a, b), is_joint(c, d), is_joint(a, c), is_joint(b, d))
}

// A joint never ends by itself, so the rest have no joints at all.
table junction(up: Bool, down: Bool, left: Bool, right: Bool) -> Str {
  true  | true  | true  | true  => "┼"
  true  | true  | true  | false => "┤"
  true  | true  | false | true  => "├"
  true  | true  | false | false => "│"
  true  | false | true  | true  => "┴"
  true  | false | true  | false => "┘"
  true  | false | false | true  => "└"
  false | true  | true  | true  => "┬"
  false | true  | true  | false => "┐"
  false | true  | false | true  => "┌"
  false | false | true  | true  => "─"
  _     | _     | _     | _     => " "
}
