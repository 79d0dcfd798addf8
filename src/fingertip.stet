// What a fingertip can feel. A cell is *wide* if it lies in a square of the minimum width that's
// all one region, and otherwise it's *thin*.
import ./embosser { Length }
import ./grid { Cell, Grid }

// Says which cells are wide, in a time that doesn't depend on the width.
pub fn wide_cells<T: Equal>(grid: Grid<T>, width: Length) -> Grid<Bool> {
  // Spread each square that's large enough back over its cells, counting down at each step.
  var steps_left = square_sides(grid).map(side => if side >= width { Int(width) } else { 0 })
  for y in reverse 0..grid.height {
    for x in reverse 0..grid.width {
      steps = steps_left.at(Cell { x, y }) - 1
      if steps <= 0 { continue }
      for other in step_back(Cell { x, y }) {
        steps_left.at(other) = max(steps_left.at(other), steps)
      }
    }
  }

  steps_left.map(steps => steps > 0)
}

// Empties every thin cell. That leaves no new one, since a square's cells are all wide.
pub fn clear_thin_cells<T: Equal>(edit grid: Grid<T?>, width: Length) {
  is_wide = wide_cells(grid, width)
  for cell in is_wide.cells() {
    if not is_wide.at(cell) { grid.at(cell) = none }
  }
}

// The side of the largest uniform square whose bottom right corner is at each cell.
pub fn square_sides<T: Equal>(grid: Grid<T>) -> Grid<Int> {
  claim result.width == grid.width and result.height == grid.height
  claim every y in 0..grid.height, x in 0..grid.width {
    is_largest(grid, x, y, result.at(Cell { x, y }))
  }

  var sides = grid.map(_ => 1)
  for y in 0..grid.height {
    for x in 0..grid.width {
      invariant every v in 0..y + 1, u in 0..grid.width {
        if v < y or u < x { is_largest(grid, u, v, sides.at(Cell { x: u, y: v })) }
      }

      (cell, before) = (Cell { x, y }, step_back(Cell { x, y }))
      [left, above, diagonal] = before
      var side = 1
      if x > 0 and y > 0 and before.all(other => grid.at(other) == grid.at(cell)) {
        side = 1 + min(sides.at(left), min(sides.at(above), sides.at(diagonal)))
        proof extends(grid, x, y, sides.at(left), sides.at(above), sides.at(diagonal))
      }

      sides.at(cell) = side
    }
  }

  sides
}

// Whether the square with this bottom right corner is inside the grid, and all has one value.
pub spec fn is_uniform<T: Equal>(grid: Grid<T>, x: Int, y: Int, side: Int) -> Bool {
  1 <= side
    and side - 1 <= x < grid.width
    and side - 1 <= y < grid.height
    and every v in y - side + 1..y + 1, u in x - side + 1..x + 1 {
      grid.at(Cell { x: u, y: v }) == grid.at(Cell { x, y })
    }
}

pub spec fn is_largest<T: Equal>(grid: Grid<T>, x: Int, y: Int, side: Int) -> Bool {
  is_uniform(grid, x, y, side) and not is_uniform(grid, x, y, side + 1)
}

// A square that lies inside a uniform one is uniform too.
pub proof fn holds_smaller<T: Equal>(
  grid: Grid<T>,
  x: Int,
  y: Int,
  side: Int,
  u: Int,
  v: Int,
  smaller: Int,
) {
  require is_uniform(grid, x, y, side), 1 <= smaller
  require x - side + smaller <= u <= x, y - side + smaller <= v <= y
  claim is_uniform(grid, u, v, smaller)
}

// Three squares that overlap, and the cell at their corner, make one that's a cell wider.
proof fn extends<T: Equal>(grid: Grid<T>, x: Int, y: Int, left: Int, above: Int, diagonal: Int) {
  require 0 < x < grid.width, 0 < y < grid.height
  require is_largest(grid, x - 1, y, left),
    is_largest(grid, x, y - 1, above),
    is_largest(grid, x - 1, y - 1, diagonal)
  require grid.at(Cell { x: x - 1, y }) == grid.at(Cell { x, y })
  require grid.at(Cell { x, y: y - 1 }) == grid.at(Cell { x, y })
  require grid.at(Cell { x: x - 1, y: y - 1 }) == grid.at(Cell { x, y })
  claim is_largest(grid, x, y, 1 + min(left, min(above, diagonal)))
}

fn step_back(cell: Cell) -> [Cell; 3] {
  Cell { x, y } = cell
  [Cell { x: x - 1, y }, Cell { x, y: y - 1 }, Cell { x: x - 1, y: y - 1 }]
}
