test "a drawing has floor, fixtures and outside" {
  room = Room.parse(" .#\n.\n")
  expect room.height() == 2 and room.width == 3
  expect room.at(0, 0) == :outside and room.at(0, 1) == :floor and room.at(0, 2) == :fixture
  expect room.is_floor(1, 0) and not room.is_floor(0, 2)
}

test "everything beyond a short line or the drawing is outside" {
  room = Room.parse("..\n.")
  (row, column) = each((1, 1), (-1, 0), (0, -1), (2, 0), (0, 2))
  expect room.at(row, column) == :outside
}

test "line endings and blanks at the end make no difference" {
  expect Room.parse(each(".#\r\n..\r\n", ".#  \n..\n\n \n")) == Room.parse(".#\n..")
}

test "a bad drawing is refused" {
  expect Room.parse("..\n.x") fails :unknown_symbol(2, 2)
  expect Room.parse("\t.") fails :unknown_symbol(1, 1)
  expect Room.parse(".é") fails :unknown_symbol(1, 2)
  expect Room.parse(each("", "\n", "## #")) fails :no_floor
}
