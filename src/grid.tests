test "an area's cells come in reading order" {
  cells = Cell { x: 1, y: 5 }.square(2).cells().map(cell => (cell.x, cell.y))
  expect cells == [(1, 5), (2, 5), (1, 6), (2, 6)]
}

test "areas that are apart have no cell in common" {
  other = each(Cell { x: 2, y: 0 }, Cell { x: 7, y: 0 }, Cell { x: 0, y: 7 })
  expect Cell { x: 0, y: 0 }.square(2).overlap(other.square(2)).cells().count() == 0
}

test "the cells near a corner stop at the grid's edge" {
  grid = Grid.new(3, 2, [1, 2, 3, 4, 5, 6])
  expect grid.near(Cell { x: 2, y: 0 }, 1).map(cell => grid.at(cell)) == [2, 3, 5, 6]
}

test "a grid prints a line for each row" {
  grid = Grid.new(3, 2, [1, 2, 3, 4, 5, 6]).map(n => n * 2)
  expect grid.to_text(n => "{n}") == "2 4 6\n8 10 12\n"
}

test "pieces join at corners, but not across the grid's edge" {
  grid = Grid.new(4, 2, [1, 0, 0, 1, 0, 1, 0, 1])
  expect grid.pieces().map(piece => (grid.at(piece[0]), piece.size)) == [(1, 2), (0, 4), (1, 2)]
}
