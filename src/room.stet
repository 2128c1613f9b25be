// The room, as the fitter drew it. Rows and columns count from 0, at the top left of the drawing.

pub type Square = floor | fixture | outside

// A row may be shorter than the width. The rest of it is outside.
pub type Room { rows: List<List<Square>>, pub readonly width: Size }

pub type DrawingError = unknown_symbol(line: Int, column: Int) | no_floor

pub DrawingError is Shown {
  fn text(self) -> LogLine {
    match self {
      :unknown_symbol(line, column) => "line {line}, column {column}: draw floor as '.', a fixture or wall as '#', and outside as a space"
      :no_floor => "the drawing has no floor, which is drawn as '.'"
    }
  }
}

pub fn Room.parse(drawing: Str) -> Room {
  claim if succeeds {
    lines = drawing.trim_end().lines()
    every row: Int, column: Int {
      result.at(row, column)
        == if lines.get(row) is some(line) { drawn_at(line, column) } else { :outside }
    }
  }

  var rows = List<List<Square>>(), width: Size = 0
  lines = drawing.trim_end().lines()
  for row, line in lines {
    invariant rows.size == row
      and every r in 0..row { rows[r].size <= width and is_read_from(rows[r], lines[r]) }

    var squares = List<Square>()
    for column, symbol in line.trim_end().bytes {
      invariant squares.size == column and every c in 0..column { squares[c] == drawn_at(line, c) }

      squares.push(square_for(symbol) else fail DrawingError.unknown_symbol(row + 1, column + 1))
    }

    width = max(width, squares.size)
    rows.push(squares)
  }

  if not rows.any(squares => squares.has(:floor)) { fail DrawingError.no_floor }
  Room { rows, width }
}

spec fn drawn_at(line: [u8], column: Int) -> Square {
  if line.get(column) == '.' {
    :floor
  } else if line.get(column) == '#' {
    :fixture
  } else {
    :outside
  }
}

spec fn is_read_from(squares: [Square], line: [u8]) -> Bool {
  every column: Int {
    (squares.get(column) else :outside) == drawn_at(line, column)
  }
}

table square_for(symbol: u8) -> Square? {
  '.'  => :floor
  '#'  => :fixture
  ' '  => :outside
  else => none
}

pub fn Room.height(self) -> Size { @rows.size }

// Takes any position, since everything beyond the drawing is outside.
pub fn Room.at(self, row: Int, column: Int) -> Square {
  if 0 <= row < @rows.size and 0 <= column < min(@width, @rows[row].size) {
    @rows[row][column]
  } else {
    :outside
  }
}

pub fn Room.is_floor(self, row: Int, column: Int) -> Bool { @at(row, column) is :floor }

pub fn Room.has_floor_in(self, top: Int, left: Int, height: Int, width: Int) -> Bool {
  claim result == any row in top..top + height {
    any column in left..left + width { @is_floor(row, column) }
  }

  for row in top..top + height {
    for column in left..left + width {
      if @is_floor(row, column) { return true }
    }
  }

  false
}
