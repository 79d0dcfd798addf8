// What a fingertip can feel. A cell is *wide* if it lies in a square of the minimum width that's
// all one region, and otherwise it's *thin*.
import ./embosser { Length }
import ./grid { Cell, Grid }

// Says which cells are wide, in a time that doesn't depend on the width.
pub fn wide_cells<T: Equal>(grid: Grid<T>, width: Length) -> Grid<Bool> {
  // First, find the side of the largest uniform square whose bottom right corner is at each cell.
  var side = grid.map(_ => 1)
  for cell in grid.cells() {
    if cell.x == 0 or cell.y == 0 { continue }
    before = step_back(cell)
    if before.all(other => grid.at(other) == grid.at(cell)) {
      side.at(cell) = 1 + min(side.at(before[0]), min(side.at(before[1]), side.at(before[2])))
    }
  }

  // Then spread each square that's large enough back over its cells, counting down at each step.
  var steps_left = side.map(size => if size >= width { Int(width) } else { 0 })
  for y in reverse 0..grid.height {
    for x in reverse 0..grid.width {
      steps = steps_left.at(Cell { x, y }) - 1
      if steps <= 0 { continue }
      for other in step_back(Cell { x, y }) {
        steps_left.at(other) = max(steps_left.at(other), steps)
      }
    }
  }

  steps_left.map(steps => steps > 0)
}

fn step_back(cell: Cell) -> [Cell; 3] {
  Cell { x, y } = cell
  [Cell { x: x - 1, y }, Cell { x, y: y - 1 }, Cell { x: x - 1, y: y - 1 }]
}
