// The rule that an essential smooth region is never lost in a gap.
//
// A piece is *lost in a gap* if it touches a cell with no label, and each of its cells is within a
// gap of two regions that feel alike.
part of rules

// Every essential smooth region has a piece that isn't lost in a gap.
pub spec fn Comparison.none_is_lost_in_a_gap(self) -> Bool {
  every id, region in @picture.regions {
    if region.essential and region.smooth { @escapes_gaps(id) }
  }
}

spec fn Comparison.escapes_gaps(self, id: RegionId) -> Bool {
  @has_cell_outside_gaps(id) or @has_sealed_piece(id)
}

spec fn Comparison.has_cell_outside_gaps(self, id: RegionId) -> Bool {
  any y in 0..@layout.height, x in 0..@layout.width {
    raised(@layout, x, y) == id and not @is_in_gap(x, y)
  }
}

spec fn Comparison.is_in_gap(self, x: Size, y: Size) -> Bool {
  any a: Cell, b: Cell { @lies_between(x, y, a, b) }
}

// Whether (x, y) is within a gap of both cells, and those have regions that feel alike.
fn Comparison.lies_between(self, x: Size, y: Size, a: Cell, b: Cell) -> Bool {
  near = Cell { x, y }.around(@embosser.gap)
  near.has(a)
    and near.has(b)
    and are_confusable(@embosser, @textures, raised(@layout, a.x, a.y), raised(@layout, b.x, b.y))
}

spec fn Comparison.has_sealed_piece(self, id: RegionId) -> Bool {
  any cells: Set<Cell> { is_sealed(@layout, id, cells) }
}

// Whether these are whole pieces of the region, and touch no cell that's without a label.
fn is_sealed(layout: Layout, id: RegionId, cells: Set<Cell>) -> Bool {
  not cells.is_empty() and cells.all(cell => {
    raised(layout, cell.x, cell.y) == id
      and every y in max(cell.y - 1, 0)..min(cell.y + 2, layout.height), x in max(
        cell.x - 1,
        0,
      )..min(cell.x + 2, layout.width) {
        cells.has(Cell { x, y }) or (raised(layout, x, y) is some(other) and other != id)
      }
  })
}
