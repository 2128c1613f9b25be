// Draws a layout with box-drawing characters. Each square is four characters by two lines, counting
// the joints above it and on its left, which is about square in a terminal.
import ./layout { Layout }

// What's on a square.
type Cover = piece(Int) | fixture | nothing

pub fn draw(layout: Layout) -> Text {
  grid = Grid.of(layout)
  margin = "{grid.height}".size + 1
  var picture = " ".repeat(margin)
  for column in 0..grid.width { picture.add("{"{column + 1}".pad_start(3)} ") }
  end_line(edit picture)

  for row in 0..=grid.height {
    picture.add(" ".repeat(margin))
    for column in 0..=grid.width {
      picture.add(grid.corner(row, column))
      picture.add(joint(grid.at(row - 1, column), grid.at(row, column), "─").repeat(3))
    }

    end_line(edit picture)
    if row == grid.height { break }

    picture.add("{row + 1} ".pad_start(margin))
    for column in 0..=grid.width {
      picture.add(joint(grid.at(row, column - 1), grid.at(row, column), "│"))
      picture.add(match grid.at(row, column) {
        :piece(index) => if layout.pieces[index].shape.cuts > 0 { " * " } else { "   " }
        :fixture => "░░░"
        :nothing => "   "
      })
    }

    end_line(edit picture)
  }

  picture
}

fn end_line(edit picture: Text) {
  while picture.ends_with(" ") { _ = picture.pop() }
  picture.push('\n')
}

fn is_joint(a: Cover, b: Cover) -> Bool { a != b and (a is :piece(_) or b is :piece(_)) }

fn joint(a: Cover, b: Cover, line: Str) -> Str {
  if is_joint(a, b) { line } else if a is :fixture and b is :fixture { "░" } else { " " }
}

type Grid { height: Size, width: Size, covers: List<Cover> }

fn Grid.of(layout: Layout) -> Grid {
  (height, width) = (layout.room.height(), layout.room.width)
  var covers = List.filled_by(height * width, at => {
    if layout.room.at(at / width, at % width) is :fixture { Cover.fixture } else { Cover.nothing }
  })

  for index, piece in layout.pieces {
    for row in piece.row..piece.row + piece.shape.height {
      start = row * width + piece.column
      covers[start..start + piece.shape.width].fill(:piece(index))
    }
  }

  Grid { height, width, covers }
}

fn Grid.at(self, row: Int, column: Int) -> Cover {
  if 0 <= row < @height and 0 <= column < @width {
    @covers[row * @width + column]
  } else {
    :nothing
  }
}

// Draws the point at the top left of a square.
fn Grid.corner(self, row: Int, column: Int) -> Str {
  (a, b) = (@at(row - 1, column - 1), @at(row - 1, column))
  (c, d) = (@at(row, column - 1), @at(row, column))
  if [a, b, c, d].all(cover => cover is :fixture) { return "░" }
  junction(is_joint(a, b), is_joint(c, d), is_joint(a, c), is_joint(b, d))
}

// A joint never ends by itself, so the rest have no joints at all.
table junction(up: Bool, down: Bool, left: Bool, right: Bool) -> Str {
  true  | true  | true  | true  => "┼"
  true  | true  | true  | false => "┤"
  true  | true  | false | true  => "├"
  true  | true  | false | false => "│"
  true  | false | true  | true  => "┴"
  true  | false | true  | false => "┘"
  true  | false | false | true  => "└"
  false | true  | true  | true  => "┬"
  false | true  | true  | false => "┐"
  false | true  | false | true  => "┌"
  false | false | true  | true  => "─"
  _     | _     | _     | _     => " "
}
