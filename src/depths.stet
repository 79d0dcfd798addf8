// How deep each cell lies inside its piece of a layout.
import ./fingertip
import ./grid { Cell, Grid }
import ./layout { Layout }

pub type Depths { layout: read Layout, sides: Grid<Int> }
  claim @sides.width == @layout.width and @sides.height == @layout.height
  claim every y in 0..@layout.height, x in 0..@layout.width {
    fingertip.is_largest(@layout, x, y, @sides.at(Cell { x, y }))
  }

pub fn Depths.new(layout: Layout) -> Depths {
  claim identical(result.layout, layout)

  Depths { layout, sides: fingertip.square_sides(layout) }
}

// Whether a finger can stray this many steps from the cell, and meet no other surface and no
// border.
spec fn has_margin(layout: Layout, cell: Cell, steps: Int) -> Bool {
  fingertip.is_uniform(layout, cell.x + steps, cell.y + steps, 2 * steps + 1)
}

spec fn has_at_most(layout: Layout, cell: Cell, widest: Size) -> Bool {
  every steps: Size {
    if steps > widest { not has_margin(layout, cell, steps) }
  }
}

// A cell that has a margin has every narrower one too.
proof fn margins_nest(layout: Layout, cell: Cell, narrow: Size, wide: Size) {
  claim if narrow <= wide and has_margin(layout, cell, wide) { has_margin(layout, cell, narrow) }

  if narrow <= wide and has_margin(layout, cell, wide) {
    fingertip.holds_smaller(
      layout,
      cell.x + wide,
      cell.y + wide,
      2 * wide + 1,
      cell.x + narrow,
      cell.y + narrow,
      2 * narrow + 1,
    )
  }
}

fn Depths.check_margin(self, cell: Cell, steps: Size) -> Bool {
  claim result == has_margin(@layout, cell, steps)

  corner = Cell { x: cell.x + steps, y: cell.y + steps }
  @sides.area().has(corner) and @sides.at(corner) > 2 * steps
}

// The piece's cell with the widest margin. Among equals, it's the nearest to the piece's average,
// then the topmost, and then the leftmost.
pub fn Depths.deepest(self, piece: [Cell]) -> Cell {
  claim piece.has(result)
  claim every cell in piece {
    every steps: Size {
      if has_margin(@layout, cell, steps) { has_margin(@layout, result, steps) }
    }
  }

  var widest: Size = 0
  for done, cell in piece {
    invariant every other in piece[..done] { has_at_most(@layout, other, widest) }

    while @check_margin(cell, widest + 1) { widest += 1 }

    prove every steps: Size {
      if steps > widest { not has_margin(@layout, cell, steps) }
    } by {
      margins_nest(@layout, cell, widest + 1, steps)
    }
  }

  average = Cell.average(piece)
  equals = piece.filter(cell => @check_margin(cell, widest))
  best = equals.min_by(cell => (cell.walk_to(average), cell.y, cell.x)) else panic("there's a cell")
  prove every steps: Size {
    if steps <= widest { has_margin(@layout, best, steps) }
  } by {
    margins_nest(@layout, best, steps, widest)
  }

  best
}
