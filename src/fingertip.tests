import random

test "agrees with trying every square" (seed: u32) {
  var rng = random.new(seed)
  width = rng.between(1, 4)
  (columns, rows) = (rng.between(1, 9), rng.between(1, 9))
  grid = Grid.new(columns, rows, List.filled_by(columns * rows, _ => rng.chance(0.85)))

  var expected = grid.map(_ => false)
  for corner in grid.cells() {
    square = corner.square(width)
    if square.cells().all(cell => grid.area().has(cell) and grid.at(cell) == grid.at(corner)) {
      for cell in square.cells() { expected.at(cell) = true }
    }
  }

  expect wide_cells(grid, width).to_text(is_wide => "{is_wide}")
    == expected.to_text(is_wide => "{is_wide}")
}
