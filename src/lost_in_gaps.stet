// The rule that an essential smooth region is never lost in a gap, and its check.
//
// A piece is *lost in a gap* if it touches an unlabeled cell, and each of its cells is within a
// gap of two regions that feel alike.
part of rules

// Every essential smooth region has a piece that isn't lost in a gap.
pub spec fn Comparison.none_is_lost_in_a_gap(self) -> Bool {
  every id, region in @picture.regions {
    if region.essential and region.smooth { @escapes_gaps(id) }
  }
}

spec fn Comparison.escapes_gaps(self, id: RegionId) -> Bool {
  @has_cell_outside_gaps(id) or @has_sealed_piece(id)
}

spec fn Comparison.has_cell_outside_gaps(self, id: RegionId) -> Bool {
  any y in 0..@layout.height, x in 0..@layout.width { @owner(x, y) == id and not @is_in_gap(x, y) }
}

spec fn Comparison.is_in_gap(self, x: Size, y: Size) -> Bool {
  any a: Cell, b: Cell { @lies_between(x, y, a, b) }
}

// Whether (x, y) is within a gap of both cells, and those have regions that feel alike.
fn Comparison.lies_between(self, x: Size, y: Size, a: Cell, b: Cell) -> Bool {
  near = Cell { x, y }.around(@embosser.gap)
  near.has(a) and near.has(b) and @are_confusable(@owner(a.x, a.y), @owner(b.x, b.y))
}

spec fn Comparison.has_sealed_piece(self, id: RegionId) -> Bool {
  any cells: Set<Cell> { @is_sealed(id, cells) }
}

// Whether these are whole pieces of the region, and touch no unlabeled cell.
fn Comparison.is_sealed(self, id: RegionId, cells: Set<Cell>) -> Bool {
  not cells.is_empty() and cells.all(cell => {
    if @owner(cell.x, cell.y) != id { return false }
    (left, right) = (max(cell.x - 1, 0), min(cell.x + 2, @layout.width))
    every y in max(cell.y - 1, 0)..min(cell.y + 2, @layout.height), x in left..right {
      cells.has(Cell { x, y }) or (@owner(x, y) is some(other) and other != id)
    }
  })
}

// An essential smooth region whose pieces are all lost in a gap.
pub fn Comparison.find_lost_in_a_gap(self) -> RegionId? {
  claim if result is none { @none_is_lost_in_a_gap() }

  var is_at_risk = @picture.regions.map(region => region.essential and region.smooth)
  var between = (Cell { x: 0, y: 0 }, Cell { x: 0, y: 0 })
  for y in 0..@layout.height {
    for x in 0..@layout.width {
      id = @owner(x, y) else continue

      // Two cells that feel alike usually do for many in a row.
      if not is_at_risk[id] or @lies_between(x, y, between.0, between.1) { continue }
      if @find_alike_near(x, y) is some(pair) { between = pair } else { is_at_risk[id] = false }
    }
  }

  if not is_at_risk.has(true) { return none }
  for piece in @layout.pieces() {
    invariant @vouches_for_others(is_at_risk)

    id = @layout.at(piece[0]) else continue
    if is_at_risk[id] and @is_sealed(id, Set.of(piece)) { is_at_risk[id] = false }
  }

  is_at_risk.find(true)
}

spec fn Comparison.vouches_for_others(self, is_at_risk: [Bool]) -> Bool {
  is_at_risk.size == @picture.regions.size and every id, region in @picture.regions {
    if region.essential and region.smooth { is_at_risk[id] or @escapes_gaps(id) }
  }
}

fn Comparison.find_alike_near(self, x: Size, y: Size) -> (Cell, Cell)? {
  claim if result is none { not @is_in_gap(x, y) }

  near = Cell { x, y }.around(@embosser.gap)
  cells = @cell_of_each_region(near)
  for id, cell in cells {
    for other, other_cell in cells {
      if @are_confusable(id, other) { return (cell, other_cell) }
    }
  }

  prove every id, _ in cells {
    every other, _ in cells { not @are_confusable(id, other) }
  }

  prove every a: Cell, b: Cell { not @lies_between(x, y, a, b) } by {
    prove if near.has(a) { @is_listed(cells, a.x, a.y) }

    // So both cells' regions are among the pairs that were compared.
    prove if near.has(b) { @is_listed(cells, b.x, b.y) }
  }

  none
}

spec fn Comparison.is_listed(self, cells: Map<RegionId, Cell>, x: Int, y: Int) -> Bool {
  if @owner(x, y) is some(id) { cells.has(id) }
}

// Searches from the right, since a cell there lasts longest.
fn Comparison.cell_of_each_region(self, area: Area) -> Map<RegionId, Cell> {
  claim every y in area.top..area.bottom, x in area.left..area.right { @is_listed(result, x, y) }

  inside = area.overlap(@layout.area())
  var cells = Map<RegionId, Cell>()
  for x in reverse inside.left..inside.right {
    for y in inside.top..inside.bottom {
      invariant every v in inside.top..inside.bottom, u in x..inside.right {
        if u > x or v < y { @is_listed(cells, u, v) }
      }

      if @owner(x, y) is some(id) and not cells.has(id) { cells[id] = Cell { x, y } }
    }
  }

  cells
}
